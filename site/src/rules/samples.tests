import random
import ./aim { Aim }
import ./lineup { Lineup }
import ./numbering { hand_made }
import ./plans { Later, Plans }
import ./pull { refusal_of }
import ./run { Run }
import ./shift { Kind, Order, Push, Shift, Shove, Wind }
import ./tracks { Siding }
import ./units { meter }

// Soft pushes leave wagons crowded on the switches, where most of them couple.
pub type SoftPush = Push where it <= 110

pub fn order_at_200(siding: Siding, wagons: List<Kind>) -> Order {
  Order { siding, engine: 200 * meter, wagons }
}

pub fn run_of(wagons: [(Kind, Siding, Push)], orders: List<Order> = [], wind: Wind = :calm) -> Run {
  shift = Shift { wind, arrivals: wagons.map(wagon => wagon.0), orders }
  Run(Lineup(shift), wagons.map(((_, siding, push)) => Shove { siding, push }))
}

// Reads a plan such as "c119 g113", which has a siding and a push for each wagon.
pub fn plan_of(text: Str) -> List<Shove> {
  text.split(' ').list().map(word => Shove {
    siding: Siding.from_name(word[..1]) else panic("no such siding"),
    push: word[1..].to_int() else panic("no such push"),
  })
}

pub fn aims_from(text: Str) -> List<Aim> {
  plan_of(text).map(shove => Aim { siding: shove.siding, push: shove.push })
}

pub type Move = release(plan: Text) | pull(Siding)

// Reads plans with the pulls between them, as in "e100 c108 g113, pull e, c118".
pub fn moves_of(text: Str) -> List<Move> {
  text.split_text(", ").list().map(part => match part.strip_prefix("pull ") {
    some(name) => Move.pull(Siding.from_name(name) else panic("no such siding"))
    none => Move.release(Text(part))
  })
}

// These moves as they'd be saved, with nothing set aside.
pub fn plans_of(moves: Str) -> Plans {
  var plans = Plans()
  for move in moves_of(moves) {
    match move {
      :release(plan) => plans.set_onward(plans.later.size, Plans(aims_from(plan)))
      :pull(pulled) => plans.later.push(Later { pulled })
    }
  }

  plans
}

// Gives the last run of these moves.
pub fn play(shift: Shift, moves: Str) -> Run {
  var lineup = Lineup(shift), latest: Run? = none
  for move in moves_of(moves) {
    match move {
      :release(plan) => latest = Run(lineup, plan_of(plan))
      :pull(siding) => lineup = Lineup.after_pull(latest else panic("nothing to pull"), siding)
    }
  }

  latest else panic("nothing was released")
}

pub fn shift_picked_by(seed: Int) -> Shift { hand_made[seed.floor_mod(hand_made.size)].shift }

// Plays the seed's shift for as long as there's a siding to pull. Most wagons are sent to an engine
// that wants their kind, and many are pushed so softly that they stall on the switches.
pub fn play_at_random(seed: Int) -> List<Run> {
  var rng = random.new(seed)
  var runs = List<Run>(), lineup = Lineup(shift_picked_by(seed))
  loop {
    plan = lineup.shift.arrivals.map(kind => {
      wanting =
        lineup.shift.orders.first_where(order => order.wagons.has(kind) and rng.below(3) > 0)
      Shove {
        siding: wanting?.siding else Siding.all[rng.below(9)],
        push: rng.between(40, if rng.below(2) == 0 { 120 } else { 220 }),
      }
    })

    run = Run(lineup, plan)
    runs.push(run)
    choices = Siding.all.filter(siding => refusal_of(siding, run) is none)
    if choices.is_empty() { return runs }
    lineup = Lineup.after_pull(run, choices[rng.below(choices.size)])
  }
}

// A three-star plan for each shift on the roster.
pub const solutions: List<Text> = [
  "c119 g113 c113",
  "b195 f180 b119 f105",
  "d199 h185 d111 h98",
  "d98 b180 b108 d84",
  "h130 f183 e84 b105 h125",
  "c111 a92 g171 g121 c148 c142",
  "h111 i124 g97 h103 i119 f121",
  "i112 e187 a94 b119 g79 b198 i96 a158",
]

pub const night_solutions: List<Text> = [
  "e100 c108 g113, pull e, c118",
  "e110 f110 e100 d115, pull e, f100 d112, pull f, d108 d104",
  "e180 c112 e175 e110 g120 c165, pull e, g175 g170 c100",
  "e195 d110 h195 e100 f110 e180 b118 h190, pull e, f180 b113 f170, pull d, b108",
]
