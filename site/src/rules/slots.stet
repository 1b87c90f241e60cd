// A rule as the player assembles it: a row of slots for each way of moving, with one part in each.
import ./breed { Region }
import ./parts { Bend, Gait, Heading, Jump, Leg, Rule, Turn, Way }

pub type Part = heading(Heading) | gait(Gait) | jump(Jump) | turn(Turn) | no_turn

// `next_gait` and `next_jump` belong to the leg that follows a turn.
pub type Place = heading | gait | jump | turn | next_gait | next_jump

// `part` is what the slot holds now.
pub data Slot { is_second_way: Bool, place: Place, part: Part }

pub fn Place.choices(self) -> List<Part> {
  match self {
    :heading => Heading.all.map(it => Part.heading(it))
    :gait | :next_gait => Gait.all.map(it => Part.gait(it))
    :jump | :next_jump => Jump.all.map(it => Part.jump(it))
    :turn => [Part.no_turn] + Turn.all.map(it => Part.turn(it))
  }
}

// Only the slots that can make a difference are listed, in the order that a move unfolds.
pub fn slots_of(rule: Rule, region: Region) -> List<Slot> {
  var slots = List<Slot>()
  for at, way in rule.ways() {
    for (place, part) in parts_of(way, region) {
      slots.push(Slot { is_second_way: at == 1, place, part })
    }
  }

  slots
}

fn parts_of(way: Way, region: Region) -> List<(Place, Part)> {
  var found: List<(Place, Part)> = [(:heading, :heading(way.heading)), (:gait, :gait(way.leg.gait))]
  if not region.has_jumps_and_turns() { return found }

  // A step of one square passes over nothing.
  if way.leg.gait != :one { found.push((:jump, :jump(way.leg.jump))) }
  if way.bend is some(bend) {
    found.push((:turn, :turn(bend.turn)))
    found.push((:next_gait, :gait(bend.leg.gait)))
    if bend.leg.gait != :one { found.push((:next_jump, :jump(bend.leg.jump))) }
  } else {
    found.push((:turn, :no_turn))
  }

  found
}

// A change is made to the newest saved theory, which may not be the one that was drawn.
pub type Change = fit(Slot) | add_second_way | remove_second_way

pub fn changed(take rule: Rule, change: Change) -> Rule {
  match change {
    :fit(slot) => fit(edit rule, slot)
    :add_second_way => rule.second = rule.second else Way {}
    :remove_second_way => rule.second = none
  }

  rule
}

// Puts the slot's part into the rule. It does nothing if the rule no longer has that slot, which
// another tab can bring about.
fn fit(edit rule: Rule, slot: Slot) {
  if not slot.is_second_way {
    fit_way(edit rule.first, slot)
  } else if edit rule.second is some(way) {
    fit_way(edit way, slot)
  }
}

fn fit_way(edit way: Way, slot: Slot) {
  match slot.part {
    :heading(heading) => way.heading = heading
    :no_turn => way.bend = none
    :turn(turn) => way.bend = Bend { turn, leg: way.bend?.leg else Leg {} }
    _ if slot.place == :gait or slot.place == :jump => fit_leg(edit way.leg, slot.part)
    else => if edit way.bend is some(bend) { fit_leg(edit bend.leg, slot.part) }
  }
}

fn fit_leg(edit leg: Leg, part: Part) {
  if part is :gait(gait) { leg.gait = gait }
  if part is :jump(jump) { leg.jump = jump }
}
