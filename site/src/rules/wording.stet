// What the movement parts are called, and how a rule reads as sentences.
import ./breed { Region }
import ./parts { Rule }
import ./slots { Part, Place, Slot }

pub table title(place: Place) -> Str {
  :heading            => "Sets off"
  :gait               => "Goes"
  :turn               => "Turns"
  :next_gait          => "Then goes"
  :jump or :next_jump => "Jumps"
}

pub table label(part: Part) -> Str {
  :heading(:straight) => "Straight"
  :heading(:diagonal) => "Diagonally"
  :heading(:any_way)  => "Any way"
  :heading(:uphill)   => "Uphill"
  :gait(:one)         => "One square"
  :gait(:two)         => "Two squares"
  :gait(:roam)        => "Any distance"
  :gait(:slide)       => "Until blocked"
  :gait(:hop)         => "Over a companion"
  :gait(:vault)       => "Over a fence"
  :jump(:nothing)     => "Nothing"
  :jump(:fences)      => "Fences"
  :jump(:anything)    => "Anything"
  :no_turn            => "Never"
  :turn(:veer)        => "45° either way"
  :turn(:corner)      => "90° either way"
  :turn(:right)       => "90° right"
}

pub table meaning(part: Part) -> Str {
  :heading(:straight) => "Up, down, left or right."
  :heading(:diagonal) => "Along any of the four diagonals."
  :heading(:any_way)  => "Straight or diagonally, which makes eight directions."
  :heading(:uphill)   => "Toward the top of the pasture, either straight or diagonally."
  :gait(:one)         => "It steps to the next square, if that's grass."
  :gait(:two)         => "It lands on the second square along, and never on the first."
  :gait(:roam)        => "It may stop on any grass that it can get to."
  :gait(:slide)       => "It stops only on the farthest grass that it can get to."
  :gait(:hop)         => "It runs up to a companion, from any distance, and lands just past it."
  :gait(:vault)       => "It runs up to a fence, from any distance, and lands just past it."
  :jump(:nothing)     => "It refuses fences and companions that are in its way."
  :jump(:fences)      => "It clears fences that are in its way, but companions block it."
  :jump(:anything)    => "It clears both fences and companions that are in its way."
  :no_turn            => "The move ends where the sheep lands."
  :turn(:veer)        => "It lands on grass, and then has to veer off and go on."
  :turn(:corner)      => "It lands on grass, and then has to turn left or right and go on."
  :turn(:right)       => "It lands on grass, and then has to turn to its own right and go on."
}

table phrase(part: Part) -> Str {
  :heading(:straight) => "sets off straight"
  :heading(:diagonal) => "sets off diagonally"
  :heading(:any_way)  => "sets off in any direction"
  :heading(:uphill)   => "sets off uphill"
  :gait(:one)         => " and goes one square"
  :gait(:two)         => " and goes two squares"
  :gait(:roam)        => " and goes any distance"
  :gait(:slide)       => " and slides until it's blocked"
  :gait(:hop)         => " and hops over a companion"
  :gait(:vault)       => " and vaults over a fence"
  :jump(:nothing)     => ", jumping nothing on the way"
  :jump(:fences)      => ", jumping fences on the way"
  :jump(:anything)    => ", jumping anything on the way"
  :no_turn            => ""
  :turn(:veer)        => ". Then it veers 45° either way"
  :turn(:corner)      => ". Then it turns 90° either way"
  :turn(:right)       => ". Then it turns 90° right"
}

fn clause(slot: Slot) -> Text {
  opening = if slot.place != :heading {
    ""
  } else if slot.is_second_way {
    ". Or it "
  } else {
    "It "
  }

  opening + phrase(slot.part)
}

// The rule's description, cut into one piece for each part.
pub fn clauses(rule: Rule, region: Region) -> List<Text> {
  slots.slots_of(rule, region).filter(slot => slot.part != :no_turn).map(clause)
}

pub fn describe(rule: Rule, region: Region) -> Text { clauses(rule, region).join("") + "." }
