// After the nights comes overtime: an endless run of shifts, each made up from a seed. A shift is
// built together with its solution, a wagon at a time, so it can always be done for three stars.
import random { Rng }
import ./forecast { carry_percent, push_toward }
import ./lineup { Lineup }
import ./report { Report }
import ./run { Run }
import ./shift { Kind, Order, Shift, Shove, Wind }
import ./tracks { Siding }
import ./units { meter }
import ./wagon { wagon_length }

const most_wagons = 8
const most_tries = 40
const longest_train = 3

pub fn overtime_shift(seed: Int) -> Shift { invent(seed).shift }

data Solved { shift: Shift, plan: List<Shove> = [] }

fn invent(seed: Int) -> Solved {
  var rng = random.new(seed)
  var solved = Solved { shift: empty_yard(edit rng) }
  for _ in 0..most_tries {
    if solved.plan.size == most_wagons { break }
    longer = with_another_wagon(solved, edit rng) else continue
    if Report(Run(Lineup(longer.shift), longer.plan)).stars() == 3 { solved = longer }
  }

  solved.shift.orders.retain(order => not order.wagons.is_empty())
  solved
}

fn empty_yard(edit rng: Rng) -> Shift {
  wind = Wind.all[rng.below(Wind.all.size)]

  // A headwind brings the engines nearer, so that there's room to aim beyond them.
  furthest = 235 * (100 + min(carry_percent(wind), 0)) / 100
  var orders = List<Order>()
  train_count = 3 + rng.below(3)
  for siding in rng.sample(Siding.all, train_count).sorted_by(siding => Int(siding)) {
    orders.push(Order { siding, engine: rng.between(170, furthest) * meter, wagons: [] })
  }

  Shift { wind, arrivals: [], orders }
}

fn with_another_wagon(take solved: Solved, edit rng: Rng) -> Solved? {
  var longer = solved
  kind = Kind.all[rng.below(Kind.all.size)]
  wind = longer.shift.wind
  edit order = longer.shift.orders[rng.below(longer.shift.orders.size)]
  if order.wagons.size == longest_train { return none }

  // Aiming a little off center lets in wagons for which the obvious push wouldn't do.
  target = order.engine - order.wagons.size * wagon_length + rng.between(-5, 5) * meter
  shove = Shove { siding: order.siding, push: push_toward(target, kind, wind) }
  order.wagons.push(kind)
  longer.shift.arrivals.push(kind)
  longer.plan.push(shove)
  longer
}
