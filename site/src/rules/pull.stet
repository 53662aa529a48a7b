// Whether a siding can be pulled back over the hill, and what that leaves in the yard.
import ./laws/layout { cuts_are_whole, keep_clear, touches }
import ./laws/pulling { are_linked, is_in_the_way, leaves_in, left_by_trains, stand_alike, stays }
import ./report { Report, Train }
import ./run { Run }
import ./shift { most_releases }
import ./tracks { Siding, Switch, Track, lies_beyond }
import ./wagon { Levers, Wagon, WagonNumber }

pub type Refusal = shift_is_over | empty | blocked(by: WagonNumber)

pub fn offers_pull(run: Run) -> Bool {
  run.lineup.release < most_releases and not Report(run).waiting().is_empty()
}

// Why the siding can't be pulled once the run's trains have left, or none if it can.
pub fn refusal_of(siding: Siding, run: Run) -> Refusal? {
  spec left = left_by_trains(run.wagons_at_rest(), Report(run).trains)
  spec goes_on = run.lineup.release < 4 and any train in Report(run).trains { not train.departs() }
  spec has_wagons = any wagon in left { wagon.track == :siding(siding) }
  claim match result {
    some(:shift_is_over) => not goes_on
    some(:empty) => goes_on and not has_wagons
    some(:blocked(number)) => goes_on and has_wagons and any wagon in left {
      wagon.number == number and is_in_the_way(wagon, siding) and every other in left {
        if is_in_the_way(other, siding) { wagon.nose <= other.nose }
      }
    }
    none => goes_on and has_wagons and every wagon in left { not is_in_the_way(wagon, siding) }
  }

  if not offers_pull(run) { return :shift_is_over }
  trains = Report(run).trains
  staying = run.wagons_at_rest().filter(wagon => not leaves(wagon, trains))
  prove staying == left
  if not staying.any(wagon => wagon.track == :siding(siding)) { return :empty }
  nearest = try staying.filter(wagon => blocks(siding, wagon)).min_by(wagon => wagon.nose)
  :blocked(nearest.number)
}

fn is_on_the_way(switch: Switch, siding: Siding) -> Bool {
  claim result == lies_beyond(:siding(siding), switch)

  Track.approach(switch).leads_to(:siding(siding))
}

fn blocks(siding: Siding, wagon: Wagon) -> Bool {
  claim if wagon.is_on_its_track() { result == is_in_the_way(wagon, siding) }

  wagon.track != :siding(siding)
    and Switch.all.any(
      switch => is_on_the_way(switch, siding)
        and (wagon.track == :approach(switch) or wagon.stands_on(switch))
    )
}

// Wagons can't overtake, so the one that's furthest down comes first.
pub fn wagons_in(siding: Siding, wagons: [Wagon]) -> List<Wagon> {
  wagons.filter(wagon => wagon.track == :siding(siding))
}

fn leaves(wagon: Wagon, trains: [Train]) -> Bool {
  claim result == leaves_in(trains, wagon)

  trains.any(train => wagon.track == :siding(train.order.siding) and train.departs())
}

// What's left once the finished trains have gone, and the siding has been pulled.
pub fn left_after_pull(siding: Siding, wagons: [Wagon], trains: [Train]) -> List<Wagon> {
  proved require keep_clear(wagons) and cuts_are_whole(wagons)
  proved require every one in wagons {
    every other in wagons {
      if one.cut == other.cut { stays(one, siding, trains) == stays(other, siding, trains) }
    }
  }

  claim result == wagons.filter(wagon => stays(wagon, siding, trains))
  claim result.size + wagons.filter(wagon => wagon.track == :siding(siding)).size <= wagons.size
  claim keep_clear(result) and are_linked(result)

  left = wagons.filter(wagon => wagon.track != :siding(siding) and not leaves(wagon, trains))
  prove every place in 0..left.size {
    every earlier in 0..place {
      if left[earlier].cut == left[place].cut {
        any ahead in 0..place {
          left[ahead].cut == left[place].cut and touches(left[place], left[ahead])
        }
      }
    }
  } by {
    prove any ahead in wagons { ahead.cut == left[place].cut and touches(left[place], ahead) }
    prove any ahead in left { ahead.cut == left[place].cut and touches(left[place], ahead) }
  }

  left
}

// A cut is known by its first wagon's place in the list, which changes when others are taken out.
pub fn with_cuts_renumbered(wagons: [Wagon]) -> List<Wagon> {
  claim stand_alike(wagons, result)
  claim if are_linked(wagons) { cuts_are_whole(result) }

  wagons.map(wagon => Wagon {
    ..wagon,
    cut: wagons.find_where(other => other.cut == wagon.cut) else panic("it's in its own cut"),
  })
}

// The octopus sets the road from the siding to the hill, and leaves the other switches alone.
pub fn levers_toward(siding: Siding, before: Levers) -> Levers {
  claim every switch: Switch {
    result[Int(switch)]
      == if lies_beyond(:siding(siding), switch) {
        switch.side_toward(siding)
      } else {
        before[Int(switch)]
      }
  }

  var levers = before
  for switch in Switch.all {
    if is_on_the_way(switch, siding) { levers[Int(switch)] = switch.side_toward(siding) }
  }

  levers
}
