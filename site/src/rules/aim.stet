// A plan as the player writes it, in which a wagon may not have a siding yet.
import json { Json }
import ./run { Run }
import ./shift { Push, Shift, Shove }
import ./tracks { Siding }

pub data Aim is Json { siding: Siding? = none, push: Push }

// These pushes would take each wagon about halfway down a siding.
pub fn blank_aims(shift: Shift) -> List<Aim> {
  shift.arrivals.map(kind => Aim { push: if kind.is_loaded { 90 } else { 160 } })
}

// There's a plan to release only once every wagon has a siding.
pub fn plan_from(aims: [Aim]) -> List<Shove>? {
  claim (result is none) == aims.any(aim => aim.siding is none)
  claim if result is some(shoves) {
    shoves.size == aims.size and every place, shove in shoves {
      aims[place] == Aim { siding: shove.siding, push: shove.push }
    }
  }

  var plan = List<Shove>()
  for aim in aims { plan.push(Shove { siding: try aim.siding, push: aim.push }) }
  plan
}

// The plan that a run was released with.
pub fn aims_of(run: Run) -> List<Aim> {
  run.wagons_at_rest()[run.lineup.standing.size..]
    .map(wagon => Aim { siding: wagon.shove.siding, push: wagon.shove.push })
}
