// What stops a train from leaving, and which pull would help it.
import ./pull { refusal_of }
import ./report { Report, Train }
import ./run { Run, Stray }
import ./tracks { Siding }
import ./wagon { WagonNumber }

pub type Holdup =
  | astray(Stray)
  | short(WagonNumber)
  | coupled_on(WagonNumber)
  | unwanted(WagonNumber)
  | missing

// How many of its wagons, from the engine back, are as ordered.
fn right_so_far(train: Train) -> Size {
  for slot, kind in train.wagons {
    if train.order.wagons.get(slot) != kind { return slot }
  }

  train.wagons.size
}

// This is about the first slot that's wrong, since what's behind that may only be wrong because of
// it.
pub fn holdup_of(train: Train, run: Run) -> Holdup {
  require not train.departs()

  slot = right_so_far(train)
  wanted = train.order.wagons.get(slot)
  for place, wagon in run.wagons_at_rest() {
    stray = run.strays.first_where(other => other.place == place)
    if train.numbers.get(slot) == wagon.number {
      return if stray is some(found) { :astray(found) } else { :unwanted(wagon.number) }
    }

    was_sent = wanted == wagon.kind and wagon.shove.siding == train.order.siding
    if not was_sent or train.numbers.has(wagon.number) { continue }
    if stray is some(found) { return :astray(found) }
    if not wagon.is_astray() { return :short(wagon.number) }
  }

  if train.straggler is some(number) { :coupled_on(number) } else { :missing }
}

// A siding that can be pulled, to take away a wrong wagon or else to fetch the one that's wanted
// next.
pub fn helpful_pull(train: Train, run: Run, report: Report) -> Siding? {
  slot = right_so_far(train)
  settled = report.trains.flat_map(other => other.numbers[..right_so_far(other)])
  for wagon in run.wagons_at_rest() {
    :siding(siding) = wagon.track else continue
    has_to_move = match train.numbers.get(slot) {
      some(wrong) => wagon.number == wrong
      none => train.order.wagons.get(slot) == wagon.kind and not settled.has(wagon.number)
    }

    if has_to_move and refusal_of(siding, run) is none { return siding }
  }

  none
}
