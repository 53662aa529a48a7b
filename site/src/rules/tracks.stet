// The plan of the yard. One track comes over the hill, and eight switches divide it into nine
// sidings. A position is a distance from the crest, and left and right are as a wagon sees them.
//
//                  ,------ A
//                5 ------- B
//              4 --------- C
//            3 ----------- D
//   hill - 1 - 2 --------- E
//                6 ------- F
//                  7 ----- G
//                    8 --- H
//                      `-- I
import json { Json }
import ./units { meter }

pub const hill_foot = 30 * meter
pub const switch_length = 12 * meter

pub type Siding = a | b | c | d | e | f | g | h | i
pub Siding is Json

pub type Side = left | right

pub fn Siding.letter(self) -> Text { @name.upper_ascii() }

// A stretch of track is known by where it leads.
pub type Track = approach(Switch) | siding(Siding)

pub const hill_track = Track.approach(:one)

// A switch begins at its toe, and leads to the sidings from `first` to `last`.
pub table Switch | toe: Int    | first: Siding | last: Siding {
  one            | 36 * meter  | :a            | :i
  two            | 56 * meter  | :e            | :i
  three          | 56 * meter  | :a            | :d
  four           | 76 * meter  | :a            | :c
  five           | 96 * meter  | :a            | :b
  six            | 76 * meter  | :f            | :i
  seven          | 96 * meter  | :g            | :i
  eight          | 116 * meter | :h            | :i
}

pub fn Switch.number(self) -> Int { Int(self) + 1 }

pub table branch(switch: Switch, side: Side) -> Track {
  :one   | :left  => :approach(:three)
  :one   | :right => :approach(:two)
  :two   | :left  => :siding(:e)
  :two   | :right => :approach(:six)
  :three | :left  => :approach(:four)
  :three | :right => :siding(:d)
  :four  | :left  => :approach(:five)
  :four  | :right => :siding(:c)
  :five  | :left  => :siding(:a)
  :five  | :right => :siding(:b)
  :six   | :left  => :siding(:f)
  :six   | :right => :approach(:seven)
  :seven | :left  => :siding(:g)
  :seven | :right => :approach(:eight)
  :eight | :left  => :siding(:h)
  :eight | :right => :siding(:i)
}

pub fn Track.first(self) -> Siding {
  match self {
    :approach(switch) => switch.first
    :siding(siding) => siding
  }
}

pub fn Track.last(self) -> Siding {
  match self {
    :approach(switch) => switch.last
    :siding(siding) => siding
  }
}

// Whether a wagon on this track could go on to reach `other`, or is there already.
pub fn Track.leads_to(self, other: Track) -> Bool {
  Int(@first()) <= Int(other.first()) and Int(other.last()) <= Int(@last())
}

// The side that leads to a siding. If neither does, it's the side that comes nearer.
pub fn Switch.side_toward(self, siding: Siding) -> Side {
  if Int(siding) <= Int(branch(self, :left).last()) { :left } else { :right }
}

// The switch that a track comes out of. This is the plan again, read from the sidings back.
pub table feeder(track: Track) -> Switch? {
  :approach(:one)                      => none
  :approach(:two) or :approach(:three) => :one
  :siding(:e) or :approach(:six)       => :two
  :siding(:d) or :approach(:four)      => :three
  :siding(:c) or :approach(:five)      => :four
  :siding(:a) or :siding(:b)           => :five
  :siding(:f) or :approach(:seven)     => :six
  :siding(:g) or :approach(:eight)     => :seven
  :siding(:h) or :siding(:i)           => :eight
}

// Whether the way from the hill to this track goes through the switch.
pub spec fn lies_beyond(track: Track, switch: Switch) -> Bool {
  decreases feeder(track)?.toe else 0

  last = feeder(track) else return false
  last == switch or lies_beyond(:approach(last), switch)
}

// The two tables agree: each siding beyond a switch is down just one of its branches.
claim every switch: Switch {
  every siding: Siding {
    every side: Side {
      branch(switch, side).leads_to(:siding(siding))
        == (Track.approach(switch).leads_to(:siding(siding)) and side == switch.side_toward(siding))
    }
  }
}

// A wagon that can't reach its siding is sent toward it.
claim every switch: Switch {
  every siding: Siding {
    (if Int(siding) < Int(switch.first) { switch.side_toward(siding) == :left })
      and if Int(siding) > Int(switch.last) { switch.side_toward(siding) == :right }
  }
}

test "the switches lead from the hill to every siding" {
  siding = each(Siding.all)
  var track = hill_track
  while track is :approach(switch) { track = branch(switch, switch.side_toward(siding)) }
  expect track == :siding(siding)
}
