// Why only a held switch sends a wagon astray.
import ../tracks { Switch, lies_beyond }
import ../wagon { Levers, Wagon, wagon_length }
import ./layout { keep_clear }
import ./motion { has_rolled }

// A wagon only goes astray at a switch that an earlier wagon is holding.
pub spec fn strays_were_held(before: [Wagon], after: [Wagon]) -> Bool {
  after.size == before.size
    and every place in 0..before.size { was_held_if_astray(place, before, after[place]) }
}

pub spec fn was_held_if_astray(place: Size, before: [Wagon], after: Wagon) -> Bool {
  require place < before.size

  if after.is_astray() and not before[place].is_astray() {
    before[place].track is :approach(switch)
      and any earlier in 0..place { before[earlier].covers(switch) }
  }
}

// A wagon is astray just if it can no longer reach its siding.
pub proof fn astray_is_out_of_reach(wagon: Wagon) {
  claim wagon.is_astray() == match wagon.track {
    :siding(siding) => siding != wagon.shove.siding
    :approach(switch) => not lies_beyond(:siding(wagon.shove.siding), switch)
  }
}

pub spec fn is_arriving(wagon: Wagon, switch: Switch) -> Bool {
  wagon.track == :approach(switch) and wagon.nose > switch.toe - wagon_length
}

// The switch is either held, or set for any wagon that's about to reach it.
pub spec fn is_ready(switch: Switch, wagons: [Wagon], levers: Levers) -> Bool {
  (any wagon in wagons { wagon.covers(switch) }) or every wagon in wagons {
    if is_arriving(wagon, switch) {
      levers[Int(switch)] == switch.side_toward(wagon.shove.siding)
    }
  }
}

pub proof fn strays_only_if_held(before: [Wagon], levers: Levers, place: Size, after: Wagon) {
  require keep_clear(before), every wagon in before { wagon.is_on_its_track() }
  require every switch: Switch { is_ready(switch, before, levers) }
  require place < before.size, has_rolled(before[place], after, levers)
  claim was_held_if_astray(place, before, after)

  if before[place].track is :approach(switch) {
    prove every other in 0..before.size {
      if before[other].covers(switch) { before[other].follows(before[place]) and other < place }
    }
  }
}
