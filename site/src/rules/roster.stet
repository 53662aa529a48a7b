// The eight shifts that teach the job, one for each arm, and the night shifts that follow them.
import ./shift { Kind, Order, Shift }
import ./tracks { Siding }
import ./units { meter }

pub data Duty { title: Text, brief: Text, shift: Shift }

fn order(siding: Siding, meters: Int, wagons: List<Kind>) -> Order {
  Order { siding, engine: meters * meter, wagons }
}

pub const roster: List<Duty> = [
  Duty {
    title: "First light",
    brief: "Morning! The outlines show what each engine wants. Click a wagon's outline to aim it there, go on to the next, and I'll see to the levers.",
    shift: Shift {
      wind: :calm,
      arrivals: [:coral, :kelp, :ink],
      orders: [order(:c, 215, [:coral, :ink]), order(:g, 205, [:kelp])],
    },
  },
  Duty {
    title: "Running on empty",
    brief: "Empty wagons lose speed fast. They need a harder push, and their green stretch is short.",
    shift: Shift {
      wind: :calm,
      arrivals: [:van, :cage, :pearls, :kelp],
      orders: [order(:b, 225, [:van, :pearls]), order(:f, 200, [:cage, :kelp])],
    },
  },
  Duty {
    title: "Sea breeze",
    brief: "My chalk marks are for still air. Today the empties will fall short of theirs, so aim them further.",
    shift: Shift {
      wind: :head_breeze,
      arrivals: [:cage, :van, :coral, :ink],
      orders: [order(:d, 210, [:cage, :coral]), order(:h, 190, [:van, :ink])],
    },
  },
  Duty {
    title: "The snail and the sailfish",
    brief: "I can't move a switch with a wagon on it. Hurry the ink and hold back the van, or the van will follow it.",
    shift: Shift {
      wind: :calm,
      arrivals: [:ink, :van, :coral, :pearls],
      orders: [order(:b, 205, [:van, :coral]), order(:d, 170, [:ink, :pearls])],
    },
  },
  Duty {
    title: "Twins",
    brief: "Two trains want kelp, and either wagon will do. Which of them should have that van on its heels?",
    shift: Shift {
      wind: :tail_breeze,
      arrivals: [:kelp, :van, :kelp, :coral, :pearls],
      orders: [
        order(:b, 190, [:coral]),
        order(:e, 160, [:kelp]),
        order(:f, 225, [:van]),
        order(:h, 235, [:kelp, :pearls]),
      ],
    },
  },
  Duty {
    title: "Odd one out",
    brief: "Nobody ordered the ink. Park it in a free siding, well clear of the cage that comes next. And mind the gale!",
    shift: Shift {
      wind: :tail_gale,
      arrivals: [:pearls, :ink, :cage, :coral, :van, :cage],
      orders: [order(:c, 200, [:pearls, :van, :cage]), order(:g, 230, [:cage, :coral])],
    },
  },
  Duty {
    title: "Rush hour",
    brief: "They're all going down the same ladder. The longer two wagons share a track, the more their speeds matter.",
    shift: Shift {
      wind: :calm,
      arrivals: [:coral, :kelp, :ink, :pearls, :coral, :ink],
      orders: [
        order(:f, 215, [:ink]),
        order(:g, 170, [:ink]),
        order(:h, 190, [:coral, :pearls]),
        order(:i, 230, [:kelp, :coral]),
      ],
    },
  },
  Duty {
    title: "All arms on deck",
    brief: "Eight wagons, five trains and a headwind. I've stretched every arm. Have you?",
    shift: Shift {
      wind: :head_breeze,
      arrivals: [:ink, :van, :kelp, :coral, :ink, :cage, :pearls, :van],
      orders: [
        order(:a, 170, [:kelp, :van]),
        order(:b, 220, [:coral, :cage]),
        order(:e, 200, [:van]),
        order(:g, 160, [:ink]),
        order(:i, 200, [:ink, :pearls]),
      ],
    },
  },
]

// At night the wagons arrive out of order, so some have to go over the hill again.
pub const nights: List<Duty> = [
  Duty {
    title: "Night 1",
    brief: "The kelp has come too soon! Park it in a spare siding, and send the others home. Then pull that siding back, and hump the kelp again.",
    shift: Shift {
      wind: :calm,
      arrivals: [:kelp, :coral, :ink],
      orders: [order(:c, 215, [:coral, :kelp]), order(:g, 205, [:ink])],
      booked: 2,
    },
  },
  Duty {
    title: "Night 2",
    brief: "Back to front, and only two pulls to mend it. A pull brings back a whole siding, so think who should share one.",
    shift: Shift {
      wind: :calm,
      arrivals: [:pearls, :ink, :kelp, :coral],
      orders: [order(:d, 210, [:coral, :kelp, :ink, :pearls])],
      booked: 3,
    },
  },
  Duty {
    title: "Night 3",
    brief: "Two trains are out of order, and we're booked for one pull. Park the empties gently: that tailwind will carry them on.",
    shift: Shift {
      wind: :tail_breeze,
      arrivals: [:van, :coral, :cage, :pearls, :ink, :van],
      orders: [order(:c, 205, [:coral, :van, :pearls]), order(:g, 220, [:ink, :van, :cage])],
      booked: 2,
    },
  },
  Duty {
    title: "Night 4",
    brief: "Eight wagons, three trains, a headwind and two pulls. Work backward from the wagons that have to go last.",
    shift: Shift {
      wind: :head_breeze,
      arrivals: [:cage, :pearls, :van, :kelp, :ink, :van, :coral, :cage],
      orders: [
        order(:b, 215, [:coral, :kelp, :pearls]),
        order(:f, 195, [:ink, :cage, :van]),
        order(:h, 205, [:van, :cage]),
      ],
      booked: 3,
    },
  },
]
