// The twelve tanks on their shelves.
import ../art/aquarium { Aquarium }
import ../rules/lab { Shelf, Tank, Treatment, tank_count, tank_label }
import ../rules/plan { Plan }
import ./marks { MixMarks, describe_mix }

pub view Rack(plan: Plan, held: Treatment, on.press: Tank) {
  <div class="rack">
    for shelf in Shelf.all {
      <div class="plank" style.--row={Int(shelf)}><span>{shelf.label}</span></div>
    }
    for tank in 0..tank_count {
      mix = plan.mixes[tank]
      <button
        class="plain tank {held.name}"
        id="tank-{tank}"
        style.--row={tank / 4}
        style.--column={tank % 4}
        aria-label="Tank {tank_label(tank)}"
        aria-description={describe_mix(mix)}
        aria-pressed={mix.has(held)}
        on.click={on.press(tank)}
      >
        <Aquarium seed={tank} mix={mix} color={none}/>
        <span class="caption"><b>{tank_label(tank)}</b><MixMarks mix={mix}/></span>
      </button>
    }
  </div>
}
