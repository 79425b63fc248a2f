// The kinds of garden, and the gardener's eight. In those, each gardener's plan was the best that a
// search could find, and gold is set a little under it. Bronze takes more than can be mown with no
// fences.
import ./garden { Bed, Garden, Rectangle }
import ./geometry { Point, line }
import ./lawn { Variety }
import ./layout { Layout }
import ./plan { Objection, Plan, keeps_limits }
import ./report { Targets }

// Saves and links name a garden by its id, so none of those may change.
pub const my_id = "mine"
pub const friends_id = "friend"

// What there is to win in a garden, and a plan that wins it.
pub data Challenge { targets: Targets, gardeners_plan: Plan }

pub type Kind =
  | gardeners(id: Text, challenge: Challenge)
  | mine(Layout)
  | friends(Layout, Challenge)

pub data Level {
  title: Text,
  advice: Text,
  garden: Garden,
  fence_allowance: Int,
  opening_plan: Plan,
  kind: Kind,
}

pub fn Level.id(self) -> Str {
  match @kind {
    :gardeners(id, _) => id
    :mine(_) => my_id
    :friends(_, _) => friends_id
  }
}

pub fn Level.challenge(self) -> read Challenge? {
  match @kind {
    :gardeners(_, challenge) | :friends(_, challenge) => challenge
    :mine(_) => none
  }
}

pub fn Level.layout(self) -> read Layout? {
  match @kind {
    :gardeners(_, _) => none
    :mine(layout) | :friends(layout, _) => layout
  }
}

pub fn Level.objection_to(self, plan: Plan) -> Objection? {
  claim (result is none) == keeps_limits(plan, @garden, @fence_allowance)

  plan.objection(@garden, @fence_allowance)
}

pub const all: List<Level> = [
  cottage,
  potting_shed,
  centerpiece,
  avenue,
  walled,
  serpentine,
  corners,
  show_day,
]

pub fn find(id: Str) -> Level? { all.first_where(level => level.id() == id) }

pub fn Level.next(self) -> Level? {
  position = try all.find_where(level => level.id() == @id())
  all.get(position + 1)
}

fn round_bed(variety: Variety, x: Int, y: Int, radius: Int) -> Bed {
  Bed { variety, spine: line(x, y, x, y), radius }
}

const cottage = Level {
  title: "The Cottage Lawn",
  advice: "One bed and two fences. Make the way to the tulips longer than the rope.",
  garden: Garden { beds: [round_bed(:red_emperor, 6750, 3250, 800)] },
  fence_allowance: 2,
  opening_plan: Plan {
    stake: Point(2750, 4000),
    rope: 4000,
    fences: [line(3500, 2750, 4250, 4500)],
  },
  kind: :gardeners("cottage", Challenge {
    targets: Targets { bronze: 62, silver: 70, gold: 77 },
    gardeners_plan: Plan {
      stake: Point(2000, 7750),
      rope: 7800,
      fences: [line(6000, 4000, 8000, 4000), line(6000, 4000, 6000, 2000)],
    },
  }),
}

const potting_shed = Level {
  title: "The Potting Shed",
  advice: "A rope bends round a shed as well as it does round a fence.",
  garden: Garden {
    beds: [
      round_bed(:ballerina, 2500, 2250, 800),
      Bed { variety: :white_dream, spine: line(6250, 6500, 8000, 6500), radius: 500 },
    ],
    shed: Rectangle { left: 5000, top: 2000, right: 7000, bottom: 4000 },
  },
  fence_allowance: 3,
  opening_plan: Plan { stake: Point(4000, 5250), rope: 2000 },
  kind: :gardeners("shed", Challenge {
    targets: Targets { bronze: 48, silver: 57, gold: 64 },
    gardeners_plan: Plan {
      stake: Point(5750, 1000),
      rope: 5800,
      fences: [
        line(3500, 2500, 2250, 4000), line(1250, 2500, 2500, 1000), line(3500, 2500, 2500, 1000),
      ],
    },
  }),
}

const centerpiece = Level {
  title: "The Centerpiece",
  advice: "The bed is too wide to pen in. Can she graze round both sides of it?",
  garden: Garden { beds: [round_bed(:queen_of_night, 5000, 4000, 1350)] },
  fence_allowance: 4,
  opening_plan: Plan { stake: Point(2000, 5500), rope: 2000 },
  kind: :gardeners("centerpiece", Challenge {
    targets: Targets { bronze: 45, silver: 60, gold: 73 },
    gardeners_plan: Plan {
      stake: Point(7000, 7750),
      rope: 7700,
      fences: [
        line(6750, 3750, 6750, 1750), line(5750, 5250, 6750, 3750), line(5750, 5250, 3750, 5250),
        line(3750, 5250, 2250, 4000),
      ],
    },
  }),
}

const avenue = Level {
  title: "The Avenue",
  advice: "There's more border than there is fence, so mind where the stake goes.",
  garden: Garden {
    beds: [
      Bed { variety: :golden_parade, spine: line(4000, 1500, 6500, 1500), radius: 500 },
      Bed { variety: :pink_diamond, spine: line(4000, 6500, 6500, 6500), radius: 500 },
    ],
  },
  fence_allowance: 3,
  opening_plan: Plan { stake: Point(5250, 4000), rope: 2000 },
  kind: :gardeners("avenue", Challenge {
    targets: Targets { bronze: 41, silver: 45, gold: 49 },
    gardeners_plan: Plan {
      stake: Point(500, 2750),
      rope: 5400,
      fences: [
        line(4750, 3000, 3250, 1750), line(3000, 6750, 4250, 5250), line(3250, 1750, 4250, 250),
      ],
    },
  }),
}

const walled = Level {
  title: "The Walled Garden",
  advice: "The old walls do half of the work, if she's tied on the right side of them.",
  garden: Garden {
    beds: [round_bed(:pink_diamond, 3000, 2500, 800), round_bed(:ballerina, 7000, 5500, 800)],
    walls: [
      line(4250, 1750, 4250, 3750), line(4250, 3750, 2500, 3750), line(5750, 6250, 5750, 4250),
      line(5750, 4250, 7500, 4250),
    ],
  },
  fence_allowance: 3,
  opening_plan: Plan { stake: Point(5000, 4000), rope: 2500 },
  kind: :gardeners("walled", Challenge {
    targets: Targets { bronze: 50, silver: 62, gold: 72 },
    gardeners_plan: Plan {
      stake: Point(500, 250),
      rope: 8900,
      fences: [
        line(2000, 2250, 3500, 1000), line(4250, 2750, 3000, 1250), line(2000, 2250, 3000, 3750),
      ],
    },
  }),
}

const serpentine = Level {
  title: "The Serpentine",
  advice: "Every turn costs rope, and there are tulips in every bay.",
  garden: Garden {
    beds: [
      round_bed(:golden_parade, 1000, 1000, 550),
      Bed { variety: :red_emperor, spine: line(5000, 3750, 5000, 4250), radius: 500 },
      round_bed(:pink_diamond, 9000, 7000, 550),
    ],
    walls: [line(3250, 0, 3250, 5500), line(6750, 8000, 6750, 2500)],
  },
  fence_allowance: 4,
  opening_plan: Plan { stake: Point(2500, 5000), rope: 2000 },
  kind: :gardeners("serpentine", Challenge {
    targets: Targets { bronze: 55, silver: 72, gold: 87 },
    gardeners_plan: Plan {
      stake: Point(5750, 4500),
      rope: 7400,
      fences: [
        line(6000, 3500, 5000, 4750), line(3750, 4750, 5000, 3250), line(5000, 3250, 6000, 4750),
        line(5000, 4750, 4250, 3500),
      ],
    },
  }),
}

const corners = Level {
  title: "Four Corners",
  advice: "Four beds and four fences. Does each bed need one of its own?",
  garden: Garden {
    beds: [
      round_bed(:red_emperor, 2000, 2000, 550),
      round_bed(:golden_parade, 8000, 2000, 550),
      round_bed(:queen_of_night, 2000, 6000, 550),
      round_bed(:white_dream, 8000, 6000, 550),
    ],
  },
  fence_allowance: 4,
  opening_plan: Plan { stake: Point(5000, 4000), rope: 2500 },
  kind: :gardeners("corners", Challenge {
    targets: Targets { bronze: 47, silver: 55, gold: 63 },
    gardeners_plan: Plan {
      stake: Point(3750, 4000),
      rope: 4400,
      fences: [
        line(2750, 5500, 750, 5500), line(2750, 2500, 2250, 750), line(2750, 2500, 750, 2500),
        line(2750, 5500, 2000, 7250),
      ],
    },
  }),
}

const show_day = Level {
  title: "Show Day",
  advice: "The judges come at noon. Five beds, eight fences, and one goat.",
  garden: Garden {
    beds: [
      round_bed(:red_emperor, 1250, 1250, 550),
      round_bed(:golden_parade, 4750, 4000, 550),
      Bed { variety: :queen_of_night, spine: line(8250, 7000, 9000, 6250), radius: 500 },
      Bed { variety: :white_dream, spine: line(1000, 7250, 2500, 7250), radius: 500 },
      Bed { variety: :pink_diamond, spine: line(5500, 750, 6500, 750), radius: 500 },
    ],
    shed: Rectangle { left: 7250, top: 500, right: 9250, bottom: 2500 },
  },
  fence_allowance: 8,
  opening_plan: Plan { stake: Point(7000, 4000), rope: 1500 },
  kind: :gardeners("show", Challenge {
    targets: Targets { bronze: 40, silver: 55, gold: 70 },
    gardeners_plan: Plan {
      stake: Point(6000, 3250),
      rope: 5100,
      fences: [
        line(5500, 5750, 7000, 4750), line(3000, 3000, 4250, 1500), line(4750, 5000, 5500, 3500),
        line(5500, 3500, 3750, 3750), line(5250, 1250, 5000, 0), line(7250, 1250, 5250, 1250),
        line(7000, 4750, 8250, 3250), line(5250, 5000, 3750, 3750),
      ],
    },
  }),
}
