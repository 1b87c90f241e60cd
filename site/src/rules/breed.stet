import ./coat { Coat }
import ./parts { Rule }
import ./pasture
import ./puzzle { Puzzle }

// Each region up the hillside brings more movement parts into play.
pub table Region | title: Str   | summary: Str {
  meadow         | "The Meadow" | "These sheep keep to one line."
  hill           | "The Hill"   | "Up here they may jump things, or turn partway."
  moor           | "The Moor"   | "Moorland sheep may have two ways of moving."
}

pub fn Region.has_jumps_and_turns(self) -> Bool { self != :meadow }

pub fn Region.has_second_way(self) -> Bool { self == :moor }

// Whether a rule can be assembled from the parts that the player is given here.
pub fn Region.has_parts_for(self, rule: Rule) -> Bool {
  is_plain = rule.first.bend is none and rule.first.leg.jump == :nothing
  (@has_jumps_and_turns() or is_plain) and (@has_second_way() or rule.second is none)
}

// `id` names the breed in its address and in what's saved. `rumor` is told before its rule is
// known, and `lore` afterward. `map` lays out its homecoming.
pub data Breed {
  id: Text,
  name: Text,
  region: Region,
  coat: Coat,
  rumor: Text,
  lore: Text,
  rule: Rule,
  map: Text,
}

// Solves the map and checks the solution, so a puzzle that had none could never be shown.
pub fn Breed.homecoming(self) -> Puzzle {
  claim result.rule == @rule
  claim puzzle.lays_out(pasture.symbols_in(@map), result.start, result.fold)

  Puzzle.from_map(@rule, @map) else panic("this flock can't get home")
}
