// Strays are breeds made up from a number. The same number gives everyone the same sheep.
import random { Rng }
import ./board
import ./breed { Breed, Region }
import ./coat { Coat, Face, Horns, Marking, Wool }
import ./invent
import ./judge
import ./parts { Bend, Gait, Heading, Jump, Leg, Rule, Turn, Way }
import ./puzzle { Puzzle }
import ./routes

pub const last_number = 9999

pub type Number = Int where 1 <= it <= last_number

const first_names: List<Text> = [
  "Mossy", "Misty", "Bracken", "Thistle", "Puddle", "Gorse", "Windy", "Bramble", "Clover", "Craggy",
  "Barley", "Nettle",
]

const last_names: List<Text> = [
  "Tumbler", "Ambler", "Skipper", "Dodger", "Longwool", "Trotter", "Bounder", "Rambler",
  "Shortlegs", "Scamperer",
]

pub fn id_of(number: Number) -> Text { "stray-{number}" }

pub fn number_in(id: Str) -> Number? { Number.of(try (try id.strip_prefix("stray-")).to_int()) }

// These are quick to work out, unlike the rest of a stray.
pub fn name_and_coat(number: Number) -> (Text, Coat) {
  var rng = random.stream(number, 0)
  name = "{any_of(first_names, edit rng)} {any_of(last_names, edit rng)}"
  coat = Coat {
    wool: any_of(Wool.all, edit rng),
    face: any_of(Face.all, edit rng),
    horns: any_of(Horns.all, edit rng),
    marking: any_of(Marking.all, edit rng),
  }

  (name, coat)
}

pub fn stray(number: Number) -> Breed {
  (name, coat) = name_and_coat(number)
  region = if number % 2 == 1 { Region.hill } else { Region.moor }
  puzzle = invent_puzzle(number, region)
  Breed {
    id: id_of(number),
    name,
    region,
    coat,
    rumor: "Stray No. {number} wandered down from the {region.name} in the night.",
    lore: "It's in no field guide. Send a friend this page's address, and they'll meet the same sheep.",
    rule: puzzle.rule,
    map: puzzle.to_map(),
  }
}

// A rule is given up for another if a few fields in a row make no puzzle for it.
fn invent_puzzle(number: Number, region: Region) -> Puzzle {
  var rng = random.stream(number, 1)
  loop {
    rule = any_rule(region, edit rng)
    if not is_fair(rule) { continue }
    for _ in 0..3 {
      if invent.try_puzzle(rule, edit rng) is some(puzzle) { return puzzle }
    }
  }
}

// A sheep with a great many routes gets home too easily, and takes too long to search. A second way
// that added nothing could never be discovered.
fn is_fair(rule: Rule) -> Bool {
  if routes.routes_from(rule, board.center).size > 32 { return false }
  rule.second is none or rule.ways().all(way => judge.judge(Rule { first: way }, rule) != :accepted)
}

fn any_rule(region: Region, edit rng: Rng) -> Rule {
  has_turn = region == :hill or rng.below(3) == 0
  first = any_way(has_turn, edit rng)
  Rule { first, second: if region.has_second_way() { any_way(false, edit rng) } else { none } }
}

fn any_way(has_turn: Bool, edit rng: Rng) -> Way {
  var way = Way { heading: any_of(Heading.all, edit rng), leg: any_leg(edit rng) }
  if has_turn {
    way.bend = Bend { turn: any_of(Turn.all, edit rng), leg: any_leg(edit rng) }
  }

  way
}

fn any_leg(edit rng: Rng) -> Leg {
  Leg { gait: any_of(Gait.all, edit rng), jump: any_of(Jump.all, edit rng) }
}

// `Rng.below` is promised to give the same numbers in later releases of Stet, and `choice` isn't.
fn any_of<T: Copy>(choices: [T], edit rng: Rng) -> T { choices[rng.below(choices.size)] }
