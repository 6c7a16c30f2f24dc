// The twelve tanks on their shelves.
import ../art/aquarium { Aquarium }
import ../rules/equipment {
  Shelf, Tank, Treatment, shelf_of, tank_count, tank_label, tanks_per_shelf,
}
import ../rules/game { Trial }
import ../rules/plan { Plan }
import ./marks { MixMarks, describe_mix }

// `results` are in the order to show them in. While there are none, the tanks can be pressed.
// Each tank keeps its place in the markup and is placed by CSS, so that it slides when it moves.
pub view Rack(
  plan: Plan,
  results: List<Trial>,
  held: Treatment,
  is_by_shelf: Bool,
  sunny: Shelf?,
  on.press: Tank,
) {
  <div class="rack {held.name}" class.grown={not results.is_empty()}>
    for shelf in Shelf.all {
      <div class="plank" style.--row={Int(shelf)}>
        if is_by_shelf {
          if shelf == sunny { "{shelf.label}, in the sun" } else { {shelf.label} }
        }
      </div>
    }
    for tank in 0..tank_count {
      mix = plan.mixes[tank]
      place = results.find_where(trial => trial.tank == tank) else tank
      color = results.get(place)?.color
      <div
        class="tank"
        id="tank-{tank}"
        class.holds={mix.has(held)}
        style.--row={place / tanks_per_shelf}
        style.--column={place % tanks_per_shelf}
        style.--turn={tank}
      >
        <Aquarium
          seed={tank}
          mix={mix}
          color={color.map(score => F64(score))}
          is_sunny={sunny == shelf_of(tank)}
        />
        <div class="caption"><b>{tank_label(tank)}</b><MixMarks mix={mix}/></div>
        <span class="sr-only" id="mix-{tank}">{describe_mix(mix)}</span>
        if color is some(score) {
          <span class="score">{score}</span>
        } else {
          <button
            class="plain"
            aria-label="Tank {tank_label(tank)}"
            aria-describedby="mix-{tank}"
            aria-pressed={mix.has(held)}
            on.click={on.press(tank)}
          ></button>
        }
      </div>
    }
  </div>
}
