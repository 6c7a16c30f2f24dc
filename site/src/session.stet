// The game in progress, which is saved in the browser and shared by all of its tabs.
import json { Json }
import storage
import ./rules/game { Game }
import ./rules/lab { Tank, Treatment }
import ./rules/plan { Plan }
import ./rules/world { ReefNumber, World }

data Saved { game: Game, draft: Plan = Plan {} }
Saved is Json

var first_reef = random_reef()

live store = storage.slot("twelve-tanks", Saved { game: Game(World(@first_reef)) })

pub live game = @store.value.game
pub live draft = @store.value.draft

// Without this, a reload before the first move would deal another reef.
task save_first_reef {
  if @store.found is none { @store.set(@store.value) }
}

fn random_reef() -> ReefNumber { 1 + Random.below(9999) }

pub fn toggle(tank: Tank, treatment: Treatment) {
  @store.change(saved => saved.draft.toggle(tank, treatment))
}
