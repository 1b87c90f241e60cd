// A breed as it's studied. The study's views get this in place of the Breed, so all that they can
// draw, say or label of its rule is what this file gives out.
import ./board { Square }
import ./breed { Breed, Region }
import ./coat { Coat }
import ./judge
import ./moves { can_reach }
import ./parts { Rule }
import ./pasture { Pasture }
import ./reach
import ./study { Note, Reading, Study }
import ./wording

pub type Specimen {
  pub readonly id: Text,
  pub readonly name: Text,
  pub readonly region: Region,
  pub readonly coat: Coat,
  rule: Rule,
  lore: Text,
}

pub fn Specimen.new(breed: Breed) -> Specimen {
  claim (result.id, result.name, result.region, result.coat, result.rule)
    == (breed.id, breed.name, breed.region, breed.coat, breed.rule)

  Breed { id, name, region, coat, rule, lore, .. } = breed
  Specimen { id, name, region, coat, rule, lore }
}

// A note, with its reading under the true rule.
pub data Entry { note: Note, told: Reading }

// Whether a sheep with this rule would have given both numbers, and each ruling.
pub spec fn Entry.admits(self, rule: Rule) -> Bool {
  opaque
  reach.total(rule, @note.pasture) == @told.count
    and reach.with_clover(rule, @note.pasture) == @told.with_clover
    and every ruling in @told.rulings { reach.allows(rule, @note.pasture, ruling.0) == ruling.1 }
}

// That's just what the notebook means by "fits".
pub proof fn admits_what_fits(note: Note, truth: Rule, rule: Rule) {
  claim Entry { note, told: note.reading(truth) }.admits(rule)
    == note.fits(rule, note.reading(truth))
}

// As much of the rule as the shepherd has told.
pub data Clue { words: Text, is_whole_rule: Bool }

// What's shown once the rule has been found.
pub data Discovery { description: Text, lore: Text }

// All that the player has learned.
pub data Findings { study: Study, entries: List<Entry>, clue: Clue?, discovery: Discovery? }

pub fn Specimen.findings(self, study: Study) -> Findings {
  claim result.study == study and result.entries.size == study.notes.size
  claim every at, it in result.entries {
    it.note == study.notes[at] and it.told == it.note.reading(@rule)
  }

  claim every it in result.entries { it.admits(@rule) }
  claim (result.clue is none) == (study.clues == 0)
  claim (result.discovery is none) == not study.is_solved

  Findings {
    study,
    entries: study.notes.map(note => Entry { note, told: note.reading(@rule) }),
    clue: if study.clues > 0 { clue(wording.clauses(@rule, @region), study.clues) } else { none },
    discovery: if study.is_solved { @discovery() } else { none },
  }
}

fn clue(clauses: [Text], told: Size) -> Clue {
  Clue { words: clauses.first_items(told).join(""), is_whole_rule: told >= clauses.size }
}

fn Specimen.discovery(self) -> Discovery {
  Discovery { description: wording.describe(@rule, @region), lore: @lore }
}

// Until the rule is found, two sheep that have given the same counts, the same disputed squares and
// the same clues can't be told apart, however else their rules differ.
pub proof fn gives_no_more_away(study: Study, one: Specimen, other: Specimen) {
  require not study.is_solved
  require every note in study.notes {
    moves.count(one.rule, note.pasture) == moves.count(other.rule, note.pasture)
      and moves.count_clover(one.rule, note.pasture) == moves.count_clover(other.rule, note.pasture)
      and every to in note.disputed {
        can_reach(one.rule, note.pasture, to) == can_reach(other.rule, note.pasture, to)
      }
  }

  require study.clues == 0
    or begin_alike(
      wording.clauses(one.rule, one.region),
      wording.clauses(other.rule, other.region),
      study.clues,
    )
  claim one.findings(study) == other.findings(study)
}

// The shepherd also lets on whether there's more to tell.
spec fn begin_alike(clauses: [Text], others: [Text], told: Size) -> Bool {
  clauses.first_items(told) == others.first_items(told)
    and (told < clauses.size) == (told < others.size)
}

// The pasture that refutes a theory, with its count and the truth about one square.
pub data Refutation { pasture: Pasture, count: Int, square: Square, can_reach: Bool }

pub type Outcome = accepted(Discovery) | rejected(Refutation)

pub fn Specimen.submit(self, edit study: Study) -> Outcome {
  claim (result is :accepted(_)) == (judge.judge(study.theory, @rule) is :accepted)
  claim if result is :accepted(_) { study.is_solved }

  // What the player is shown is true, goes against their theory, and costs the ribbon.
  claim if result is :rejected(it) {
    it.count == moves.count(@rule, it.pasture)
      and it.can_reach == can_reach(@rule, it.pasture, it.square)
      and it.can_reach != can_reach(study.theory, it.pasture, it.square)
      and study.notes.any(note => note.pasture == it.pasture and note.disputed.has(it.square))
  }

  :rejected(dispute) = study.submit(@rule) else return :accepted(@discovery())
  :rejected(Refutation {
    pasture: dispute.pasture,
    count: moves.count(@rule, dispute.pasture),
    square: dispute.square,
    can_reach: can_reach(@rule, dispute.pasture, dispute.square),
  })
}
