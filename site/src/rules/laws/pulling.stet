// What a pull may do to the yard, and where the wagons are between releases.
import ../report { Train }
import ../shift { Order, Shift }
import ../tracks { Siding, Switch, hill_track, lies_beyond }
import ../wagon { Levers, Wagon, WagonNumber }
import ./layout {
  can_stand, cuts_are_whole, cuts_move_as_one, is_on_the_rails, keep_clear, touches,
}

// The wagon isn't in the siding, but is on the track, or some part of a switch, between it and the
// hill.
pub spec fn is_in_the_way(wagon: Wagon, siding: Siding) -> Bool {
  claim if wagon.track == hill_track { result }

  wagon.track != :siding(siding) and any switch: Switch {
    lies_beyond(:siding(siding), switch)
      and (wagon.track == :approach(switch) or wagon.covers(switch))
  }
}

pub spec fn leaves_in(trains: [Train], wagon: Wagon) -> Bool {
  any train in trains {
    train.departs() and wagon.track == :siding(train.order.siding)
  }
}

pub spec fn left_by_trains(wagons: [Wagon], trains: [Train]) -> [Wagon] {
  wagons.filter(wagon => not leaves_in(trains, wagon))
}

pub spec fn stays(wagon: Wagon, pulled: Siding, trains: [Train]) -> Bool {
  wagon.track != :siding(pulled) and not leaves_in(trains, wagon)
}

// They're the same wagons, in the same places, with the same couplings.
pub spec fn stand_alike(before: [Wagon], after: [Wagon]) -> Bool {
  after.size == before.size and every one in 0..before.size {
    after[one] == Wagon { ..before[one], cut: after[one].cut } and every other in 0..before.size {
      (after[one].cut == after[other].cut) == (before[one].cut == before[other].cut)
    }
  }
}

// Each wagon of a cut but the first touches one further forward, however the cuts are numbered.
pub spec fn are_linked(wagons: [Wagon]) -> Bool {
  every place in 0..wagons.size {
    every earlier in 0..place {
      if wagons[earlier].cut == wagons[place].cut {
        any ahead in 0..place {
          wagons[ahead].cut == wagons[place].cut and touches(wagons[place], wagons[ahead])
        }
      }
    }
  }
}

// A cut lies along the way to its first wagon.
pub proof fn trails_its_cut(wagons: [Wagon], place: Size) {
  require cuts_are_whole(wagons), place < wagons.size
  claim wagons[place].track.leads_to(wagons[wagons[place].cut].track)

  decreases place

  if wagons[..place].find_where(
    wagon => wagon.cut == wagons[place].cut and touches(wagons[place], wagon)
  ) is some(ahead) {
    trails_its_cut(wagons, ahead)
  }
}

// So a pull never has to part a cut.
pub proof fn stragglers_are_in_the_way(wagons: [Wagon], siding: Siding) {
  require cuts_are_whole(wagons)
  claim every inside in 0..wagons.size {
    every other in 0..wagons.size {
      if wagons[inside].track == :siding(siding) and wagons[other].cut == wagons[inside].cut {
        wagons[other].track == :siding(siding) or is_in_the_way(wagons[other], siding)
      }
    }
  } by {
    trails_its_cut(wagons, inside)
    trails_its_cut(wagons, other)
  }
}

// A switch on the road that has a wagon on it, but isn't blocked, already lies for the siding.
pub proof fn road_is_set_under(wagon: Wagon, levers: Levers, siding: Siding, switch: Switch) {
  require is_on_the_rails(wagon, levers), wagon.covers(switch), not is_in_the_way(wagon, siding)
  claim if lies_beyond(:siding(siding), switch) {
    levers[Int(switch)] == switch.side_toward(siding)
  }
}

pub spec fn times_in(numbers: [WagonNumber], number: Int) -> Int {
  numbers.count(other => other == number)
}

pub spec fn times_among(wagons: [Wagon], number: Int) -> Int {
  wagons.count(wagon => wagon.number == number)
}

pub spec fn times_aboard(trains: [Train], number: Int) -> Int {
  trains.sum(train => times_in(train.numbers, number))
}

// Each train has a siding to itself, and has the wagons that are in it.
pub spec fn are_made_of(trains: [Train], wagons: [Wagon]) -> Bool {
  every index, train in trains {
    train.numbers == wagons
        .filter(wagon => wagon.track == :siding(train.order.siding))
        .map(wagon => wagon.number)
      and every earlier in 0..index { trains[earlier].order.siding != train.order.siding }
  }
}

pub proof fn wait_apart(trains: [Train], wagons: [Wagon], orders: [Order]) {
  spec waiting = trains.filter(train => not train.departs())

  require are_made_of(trains, wagons), orders == waiting.map(train => train.order)

  claim every later in 0..orders.size {
    every earlier in 0..later { orders[earlier].siding != orders[later].siding }
  }
}

proof fn trains_take_their_own(trains: [Train], wagons: [Wagon], number: Int) {
  require are_made_of(trains, wagons)
  claim times_aboard(trains.filter(train => train.departs()), number)
    == wagons.count(wagon => wagon.number == number and leaves_in(trains, wagon))

  if trains.size > 0 {
    (rest, last) = (trains[..trains.size - 1], trains[trains.size - 1])
    trains_take_their_own(rest, wagons, number)
    prove times_in(last.numbers, number)
      == wagons.count(wagon => wagon.number == number and wagon.track == :siding(last.order.siding))
    prove wagons.count(wagon => wagon.number == number and leaves_in(trains, wagon))
      == wagons.count(wagon => wagon.number == number and leaves_in(rest, wagon))
        + if last.departs() {
          wagons.count(
            wagon => wagon.number == number and wagon.track == :siding(last.order.siding)
          )
        } else {
          0
        }
  }
}

// Each wagon either stays, or is pulled, or leaves in one train.
pub proof fn each_goes_one_way(wagons: [Wagon], siding: Siding, trains: [Train], number: Int) {
  require are_made_of(trains, wagons)
  require every train in trains { train.order.siding != siding or not train.departs() }
  claim times_among(wagons, number)
    == times_among(wagons.filter(wagon => stays(wagon, siding, trains)), number)
      + times_among(wagons.filter(wagon => wagon.track == :siding(siding)), number)
      + times_aboard(trains.filter(train => train.departs()), number)

  trains_take_their_own(trains, wagons, number)
}

// The wagons that stay can still stand, since no switch has moved under them, and no siding has
// shrunk.
pub proof fn can_still_stand(
  wagons: [Wagon],
  left: [Wagon],
  standing: [Wagon],
  levers: (Levers, Levers),
  shifts: (Shift, Shift),
) {
  require can_stand(wagons, levers.0, shifts.0), every wagon in left { wagons.has(wagon) }
  require keep_clear(left), stand_alike(left, standing), cuts_are_whole(standing)
  require every wagon in left { is_on_the_rails(wagon, levers.1) }
  require every siding: Siding { shifts.1.end_of(siding) >= shifts.0.end_of(siding) }
  claim can_stand(standing, levers.1, shifts.1)

  prove cuts_move_as_one(left)
}
