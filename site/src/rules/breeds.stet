// The field guide's breeds, from the easiest to the hardest.
import ./breed { Breed }
import ./coat { Coat }
import ./parts { Bend, Leg, Rule, Way }
import ./strays

pub fn find(id: Str) -> Breed? {
  if strays.number_in(id) is some(number) { return strays.stray(number) }
  listed.first_where(breed => breed.id == id)
}

// This doesn't make a stray up, which is slow. Strays share names, so theirs come with a number.
pub fn name_of(id: Str) -> Text? {
  if strays.number_in(id) is some(number) and strays.id_of(number) == id {
    return "{strays.name_and_coat(number).0} (stray No. {number})"
  }

  listed.first_where(breed => breed.id == id)?.name
}

// This is a function so that package.stet can keep it from the study's views.
pub fn all() -> [Breed] { listed }

const listed: List<Breed> = [
  Breed {
    id: "catercorner",
    name: "Catercorner",
    region: :meadow,
    coat: Coat { wool: :snow, face: :black },
    rumor: "A mild sort, and a good one to begin with. It has never been seen to walk straight up to anybody.",
    lore: "Chess players know this sheep as the bishop. It spends its whole life on one shade of grass.",
    rule: Rule { first: Way { heading: :diagonal, leg: Leg { gait: :roam } } },
    map: """
      . . . . . . #
      H . . # . . .
      H . . . . . .
      . . # . . . .
      . . o . . # S
      # . S . # . #
      . . . . . . .
      """,
  },
  Breed {
    id: "butterfoot",
    name: "Butterfoot",
    region: :meadow,
    coat: Coat { wool: :honey, face: :brown },
    rumor: "It sets off with great confidence. Stopping is another matter.",
    lore: "It moves like a crate on an icy floor. A Butterfoot's best friend is something to bump into.",
    rule: Rule { first: Way { heading: :straight, leg: Leg { gait: :slide } } },
    map: """
      . H H # . . .
      . . . . # . .
      . . . . . . .
      . . . . . # .
      . . . . # S o
      . . . . S . .
      # . . . . . .
      """,
  },
  Breed {
    id: "clingwool",
    name: "Clingwool",
    region: :meadow,
    coat: Coat { wool: :rose, face: :pale },
    rumor: "Left by itself, it stands quite still and looks hopeful.",
    lore: "This is the grasshopper of fairy chess, which T. R. Dawson invented over a century ago.",
    rule: Rule { first: Way { heading: :any_way, leg: Leg { gait: :hop } } },
    map: """
      . # . . . . .
      . H o . . . .
      . H . . . # .
      . . # . . . .
      . . o . o . S
      . . . . . S .
      . . . . . . .
      """,
  },
  Breed {
    id: "summit-shag",
    name: "Summit Shag",
    region: :meadow,
    coat: Coat { wool: :slate, face: :pale, horns: :curled },
    rumor: "It has its eye on something. Try standing it in different places.",
    lore: "Like the lance in shogi, it never goes back. Shepherds carry them down each autumn.",
    rule: Rule { first: Way { heading: :uphill, leg: Leg { gait: :roam } } },
    map: """
      H H H . . . .
      . # . . . # .
      # . . . . . .
      . . . . . . .
      . S # . . . #
      S . . # # o .
      # . S # o . #
      """,
  },
  Breed {
    id: "bedtime-blue",
    name: "Bedtime Blue",
    region: :hill,
    coat: Coat { wool: :blue, face: :black },
    rumor: "This is the one that people count when they can't sleep.",
    lore: "It's a cousin of the alibaba in fairy chess, but far too polite to jump over a friend.",
    rule: Rule { first: Way { heading: :any_way, leg: Leg { gait: :two, jump: :fences } } },
    map: """
      H H . . . . .
      . o # H . . .
      . . . . . # #
      . # . . . # o
      o . . S o # .
      o S # . . # .
      . . . . o . S
      """,
  },
  Breed {
    id: "crookback",
    name: "Crookback",
    region: :hill,
    coat: Coat { wool: :russet, face: :black, horns: :curled },
    rumor: "It never ends up quite where it was heading.",
    lore: "Its tracks are the shape of a shepherd's crook, and they always hook the same way.",
    rule: Rule {
      first: Way { heading: :straight, leg: Leg { gait: :roam }, bend: Bend { turn: :right } },
    },
    map: """
      # # H H . . #
      . . . H # . .
      . . . # o . .
      . . . . . # .
      . . S # . . .
      . # . . o S S
      . . . . . . .
      """,
  },
  Breed {
    id: "paladin",
    name: "Paladin",
    region: :hill,
    coat: Coat { wool: :snow, face: :pale, horns: :tall, marking: :saddle },
    rumor: "An old and noble breed, which thinks that it's a horse.",
    lore: "It's nearly a knight, except that it has to put its feet down to turn.",
    rule: Rule {
      first: Way {
        heading: :straight,
        leg: Leg { gait: :two, jump: :anything },
        bend: Bend { turn: :corner },
      },
    },
    map: """
      . . . H H # .
      o o # . H . .
      # . # . . . .
      . . . . . . .
      S . S # . . #
      S . . . . . .
      . . # # . . #
      """,
  },
  Breed {
    id: "faintheart",
    name: "Faintheart",
    region: :hill,
    coat: Coat { wool: :cream, face: :brown, marking: :spots },
    rumor: "It starts out ever so brave.",
    lore: "It clears a fence without a thought, turns the corner, and has second thoughts about all the rest.",
    rule: Rule {
      first: Way {
        heading: :straight,
        leg: Leg { gait: :two, jump: :fences },
        bend: Bend { turn: :corner, leg: Leg { gait: :slide } },
      },
    },
    map: """
      H H . . o . .
      H . . . # . .
      # o . . . . .
      . . . # . . .
      . # S . S . #
      . . . . . . #
      # . . # . . S
      """,
  },
  Breed {
    id: "chequerback",
    name: "Chequerback",
    region: :moor,
    coat: Coat { wool: :soot, face: :pale, marking: :spots },
    rumor: "It's timid alone, and quite different in company.",
    lore: "It learned its step from checkers and its hop from peg solitaire, and muddles the two.",
    rule: Rule {
      first: Way { heading: :diagonal },
      second: Way { heading: :straight, leg: Leg { gait: :hop } },
    },
    map: """
      . # . . H H H
      . . # . o . .
      . . . . . . .
      . . . . . . .
      o . S . . # .
      . # . . . o S
      # . S # . # #
      """,
  },
  Breed {
    id: "stilehopper",
    name: "Stilehopper",
    region: :moor,
    coat: Coat { wool: :honey, face: :black, horns: :tall },
    rumor: "Farmers complain that fencing it in only encourages it.",
    lore: "To a Stilehopper, a fence is a wall from one side and an invitation from another.",
    rule: Rule {
      first: Way { heading: :diagonal, leg: Leg { gait: :slide } },
      second: Way { heading: :straight, leg: Leg { gait: :vault } },
    },
    map: """
      . . . H # . .
      # . # H H . .
      # . . . . . .
      . # . . . # .
      # . . . S . S
      . S . o . . #
      . . . # . . .
      """,
  },
  Breed {
    id: "gryphon",
    name: "Heather Gryphon",
    region: :moor,
    coat: Coat { wool: :rose, face: :brown, horns: :curled, marking: :saddle },
    rumor: "It takes one careful step, and then loses its head.",
    lore: "Its swerve comes from the gryphon of Grant Acedrex, a Spanish chess of 1283. The hop is its own idea.",
    rule: Rule {
      first: Way { heading: :diagonal, bend: Bend { turn: :veer, leg: Leg { gait: :slide } } },
      second: Way { heading: :uphill, leg: Leg { gait: :hop } },
    },
    map: """
      o H H . . . .
      . . H . . . #
      . . # . . . #
      . . . . . . #
      # . . . . . S
      . . # o S . .
      . S . # . . .
      """,
  },
  Breed {
    id: "old-riddle",
    name: "Old Riddle",
    region: :moor,
    coat: Coat { wool: :soot, face: :black, horns: :curled },
    rumor: "Three shepherds have studied it. They no longer speak to one another.",
    lore: "No known game has a piece like it. Perhaps it's waiting for someone to invent one.",
    rule: Rule {
      first: Way { heading: :uphill, leg: Leg { gait: :two, jump: :anything } },
      second: Way {
        heading: :straight,
        leg: Leg { gait: :hop, jump: :fences },
        bend: Bend { turn: :corner, leg: Leg { gait: :slide } },
      },
    },
    map: """
      H H H . # . .
      . . . . # . o
      . . . . . o .
      . # # . # # .
      . . S . o . #
      . . . . . S .
      # . . . . S .
      """,
  },
]
