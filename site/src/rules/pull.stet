// Whether a siding can be pulled back over the hill, and what that leaves in the yard.
import ./report { Report }
import ./run { Run }
import ./shift { most_releases }
import ./tracks { Siding, Switch, Track }
import ./wagon { Levers, Wagon, WagonNumber }

pub type Refusal = shift_is_over | empty | blocked(by: WagonNumber)

pub fn offers_pull(run: Run) -> Bool {
  run.lineup.release < most_releases and not Report(run).waiting().is_empty()
}

// Why the siding can't be pulled once the run's trains have left, or none if it can.
pub fn refusal_of(siding: Siding, run: Run) -> Refusal? {
  if not offers_pull(run) { return :shift_is_over }
  freed = Report(run).freed()
  staying = run.wagons_at_rest().filter(wagon => not is_in_any(freed, wagon))
  if wagons_in(siding, staying).is_empty() { return :empty }
  nearest = try staying.filter(wagon => blocks(siding, wagon)).min_by(wagon => wagon.nose)
  :blocked(nearest.number)
}

fn is_on_the_way(switch: Switch, siding: Siding) -> Bool {
  Track.approach(switch).leads_to(:siding(siding))
}

fn blocks(siding: Siding, wagon: Wagon) -> Bool {
  wagon.track != :siding(siding)
    and Switch.all.any(
      switch => is_on_the_way(switch, siding)
        and (wagon.track == :approach(switch) or wagon.stands_on(switch))
    )
}

// Wagons can't overtake, so the one that's furthest down comes first.
pub fn wagons_in(siding: Siding, wagons: [Wagon]) -> List<Wagon> {
  wagons.filter(wagon => wagon.track == :siding(siding))
}

fn is_in_any(sidings: [Siding], wagon: Wagon) -> Bool {
  wagon.track is :siding(siding) and sidings.has(siding)
}

// What's left when these sidings are emptied. A cut is known by its first wagon's place in the
// list, so the cuts are numbered again.
pub fn without(sidings: [Siding], wagons: [Wagon]) -> List<Wagon> {
  var kept = List<Wagon>(), new_places = List<Size>()
  for wagon in wagons {
    new_places.push(kept.size)
    if not is_in_any(sidings, wagon) { kept.push(Wagon { ..wagon, cut: new_places[wagon.cut] }) }
  }

  kept
}

// The octopus sets the road from the siding to the hill, and leaves the other switches alone.
pub fn levers_toward(siding: Siding, before: Levers) -> Levers {
  var levers = before
  for switch in Switch.all {
    if is_on_the_way(switch, siding) { levers[Int(switch)] = switch.side_toward(siding) }
  }

  levers
}
