// What the page says of the open shift's releases that are set aside.
import ./planning
import ./rules/kept { Kept, Outcome }
import ./rules/wagon { WagonNumber }

pub live notice: Text? = planning.entry.aside.first().map(first => {
  last_open = planning.release_count
  numbers = List.filled_by(planning.entry.aside.size, index => Int(last_open + index + 1))
  (noun, verb, them) = if numbers.size == 1 {
    ("Release", "is", "it")
  } else {
    ("Releases", "are", "them")
  }

  reason = reason_for(first, planning.entry.misfit(planning.duty.shift), last_open)
  "{noun} {listed(numbers)} {verb} set aside. {reason} A change of push can bring {them} back."
})

fn reason_for(kept: Kept, misfit: Outcome?, last_open: Int) -> Text {
  siding = kept.release.pulled.letter()
  match misfit {
    some(:brings(string)) => "Siding {siding} would hold {wagons_text(string)}, but release {last_open + 1} is for {wagons_text(kept.string)}."
    some(:refused(:empty)) => "Siding {siding} would be empty."
    some(:refused(:blocked(number))) => "Wagon {number} would be in the way of pulling {siding}."
    some(:refused(:shift_is_over)) => "No train would be waiting after release {last_open}."
    none => "An earlier plan can't be released."
  }
}

fn wagons_text(string: [WagonNumber]) -> Text {
  if string.is_empty() { return "no wagons" }
  "{if string.size == 1 { "wagon" } else { "wagons" }} {listed(string.map(number => Int(number)))}"
}

// As in "2, 1 and 3".
fn listed(numbers: [Int]) -> Text {
  words = numbers.map(number => "{number}")
  last = words.size - 1
  if last == 0 { words[0] } else { "{words[..last].join(", ")} and {words[last]}" }
}
