// How the wagons may stand in the yard.
import ../shift { Shift }
import ../tracks { Switch }
import ../wagon { Levers, Wagon, wagon_length }

// On any one track, the wagons stand in the order of their release, and don't overlap.
pub spec fn keep_clear(wagons: [Wagon]) -> Bool {
  every later in 0..wagons.size {
    every earlier in 0..later {
      if wagons[later].follows(wagons[earlier]) { wagons[later].nose <= wagons[earlier].tail() }
    }
  }
}

// A wagon isn't derailed, since each switch under it lies the way that it's going.
pub spec fn is_on_the_rails(wagon: Wagon, levers: Levers) -> Bool {
  wagon.is_on_its_track() and every switch: Switch {
    if wagon.stands_on(switch) { wagon.has_taken(switch, levers[Int(switch)]) }
  }
}

// The nose of one wagon is against the tail of the other, on the same rails.
pub spec fn touches(behind: Wagon, ahead: Wagon) -> Bool {
  behind.nose == ahead.nose - wagon_length and behind.track.leads_to(ahead.track)
}

// A cut has the number of its first wagon, and each of its others touches one further forward.
pub spec fn cuts_are_whole(wagons: [Wagon]) -> Bool {
  every place in 0..wagons.size {
    wagons[place].cut <= place
      and wagons[wagons[place].cut].cut == wagons[place].cut
      and if wagons[place].cut != place {
        any ahead in 0..place {
          wagons[ahead].cut == wagons[place].cut and touches(wagons[place], wagons[ahead])
        }
      }
  }
}

pub spec fn cuts_move_as_one(wagons: [Wagon]) -> Bool {
  every one in 0..wagons.size {
    every other in 0..wagons.size {
      if wagons[one].cut == wagons[other].cut {
        wagons[one].speed == wagons[other].speed and wagons[one].stage == wagons[other].stage
      }
    }
  }
}

// The wagons are at rest, in places that they could have rolled to.
pub spec fn can_stand(wagons: [Wagon], levers: Levers, shift: Shift) -> Bool {
  keep_clear(wagons)
    and cuts_are_whole(wagons)
    and cuts_move_as_one(wagons)
    and every wagon in wagons {
      wagon.speed == 0
        and wagon.stage != :waiting
        and is_on_the_rails(wagon, levers)
        and if wagon.track is :siding(siding) { wagon.nose <= shift.end_of(siding) }
    }
}

// If two wagons have parted ways and one is still on the switch, the other has cleared it.
pub proof fn other_branch_is_clear(wagon: Wagon, ahead: Wagon, other: Wagon, levers: Levers) {
  require wagon.is_on_its_track(), is_on_the_rails(ahead, levers), is_on_the_rails(other, levers)
  require touches(wagon, ahead), wagon.follows(other), not ahead.follows(other)
  claim other.nose > ahead.nose + wagon_length
}

// Apart from the wagon that it touches, nothing is within a wagon's length of a wagon's nose.
pub proof fn has_room(wagons: [Wagon], levers: Levers, place: Size, ahead: Size) {
  require keep_clear(wagons), every wagon in wagons { is_on_the_rails(wagon, levers) }
  require place < wagons.size, ahead < wagons.size, touches(wagons[place], wagons[ahead])
  claim ahead < place
  claim every other in 0..place {
    if other != ahead and wagons[place].follows(wagons[other]) {
      wagons[other].nose >= wagons[ahead].nose + wagon_length
    }
  } by {
    if not wagons[ahead].follows(wagons[other]) {
      // Here it's the held switch that keeps the two apart, since they're on different branches.
      other_branch_is_clear(wagons[place], wagons[ahead], wagons[other], levers)
    }
  }
}

// Each wagon of a cut but the last has another of that cut against its tail.
proof fn has_follower(wagons: [Wagon], ahead: Size, behind: Size) {
  require keep_clear(wagons), cuts_are_whole(wagons)
  require ahead < behind < wagons.size, wagons[ahead].cut == wagons[behind].cut
  claim any next in ahead + 1..behind + 1 {
    wagons[next].cut == wagons[ahead].cut and touches(wagons[next], wagons[ahead])
  }

  decreases behind

  before = wagons[..behind].find_where(
    wagon => wagon.cut == wagons[behind].cut and touches(wagons[behind], wagon)
  ) else never
  if before > ahead { has_follower(wagons, ahead, before) }
  if before < ahead { has_follower(wagons, before, ahead) }
}

// A cut can only be struck on its last wagon, and so by only one other.
pub proof fn one_strikes_a_cut(wagons: [Wagon], place: Size, struck: Size) {
  require keep_clear(wagons), cuts_are_whole(wagons), struck < place < wagons.size
  require wagons[place].cut == place, touches(wagons[place], wagons[struck])
  claim every later in place + 1..wagons.size {
    every ahead in 0..wagons.size {
      if wagons[later].cut == later and touches(wagons[later], wagons[ahead]) {
        wagons[ahead].cut != wagons[struck].cut
      }
    }
  } by {
    if ahead != struck and wagons[ahead].cut == wagons[struck].cut {
      has_follower(wagons, min(ahead, struck), max(ahead, struck))
    }
  }
}
