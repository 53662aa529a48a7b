// What the page says of the open shift's releases that are set aside.
import ./planning
import ./rules/kept { Outcome, misfit_in }
import ./rules/plans { Kept }
import ./rules/shift { most_releases }
import ./rules/tracks { Siding }
import ./rules/wagon { WagonNumber }

pub live notice: Text? = planning.shift_plans.aside.first().map(first => {
  last_open = planning.release_count
  numbers = List.filled_by(planning.shift_plans.aside.size, index => Int(last_open + index + 1))
  misfit = misfit_in(planning.shift_plans, planning.duty.shift)
  notice_of(numbers, reason_for(first, misfit, last_open))
})

// No notice on this shift is longer than one that names every release, and every wagon twice.
// steady.stet keeps room for it, but never shows it. Any siding would do, and G is a wide letter.
pub live longest_notice: Text = {
  wagons = List.filled_by(planning.duty.shift.arrivals.size, place => WagonNumber(place + 1))
  numbers = List.filled_by(most_releases - 1, index => Int(index + 2))
  notice_of(numbers, mismatch(Siding.g.letter(), wagons, most_releases, wagons))
}

fn notice_of(numbers: [Int], reason: Str) -> Text {
  (noun, verb, them) = if numbers.size == 1 {
    ("Release", "is", "it")
  } else {
    ("Releases", "are", "them")
  }

  "{noun} {listed(numbers)} {verb} set aside. {reason} A change of push can bring {them} back."
}

fn reason_for(kept: Kept, misfit: Outcome?, last_open: Int) -> Text {
  siding = kept.release.pulled.letter()
  match misfit {
    some(:brings(string)) => mismatch(siding, string, last_open + 1, kept.string)
    some(:refused(:empty)) => "Siding {siding} would be empty."
    some(:refused(:blocked(number))) => "Wagon {number} would be in the way of pulling {siding}."
    some(:refused(:shift_is_over)) => "No train would be waiting after release {last_open}."
    none => "An earlier plan can't be released."
  }
}

fn mismatch(siding: Str, held: [WagonNumber], release: Int, planned: [WagonNumber]) -> Text {
  "Siding {siding} would hold {wagons_text(held)}, but release {release} is for {wagons_text(planned)}."
}

fn wagons_text(string: [WagonNumber]) -> Text {
  if string.is_empty() { return "no wagons" }
  "{if string.size == 1 { "wagon" } else { "wagons" }} {listed(string.map(number => Int(number)))}"
}

// As in "2, 1 and 3".
fn listed(numbers: [Int]) -> Text {
  words = numbers.map(number => "{number}")
  last = words.size - 1
  if last == 0 { words[0] } else { "{words[..last].join(", ")} and {words[last]}" }
}
