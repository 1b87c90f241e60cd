// Answers "Could it be anything else?". It's given only what the player can see, and never the
// sheep.
import ./board { Square }
import ./breed { Region }
import ./candidates { Shortlist, fits_notebook, rule_of }
import ./judge { Dispute }
import ./moves
import ./offers { Version }
import ./parts { Rule }
import ./pasture { Pasture }
import ./reach { move_alike, total, with_clover }
import ./specimen { Entry }
import ./study { Note, Reading, Study }

part proofs/rivals

// What the player is told. The rival stays in this file, so that no view can show it.
pub type Answer = nothing_else | count_this(Pasture)

pub spec fn is_rival(rule: Rule, region: Region, theory: Rule, entries: [Entry]) -> Bool {
  region.has_parts_for(rule) and fits_notebook(rule, entries) and not move_alike(theory, rule)
}

// The numbers differ, and there's clover only if the totals don't.
pub spec fn tells_apart(pasture: Pasture, one: Rule, other: Rule) -> Bool {
  if total(one, pasture) == total(other, pasture) {
    with_clover(one, pasture) != with_clover(other, pasture)
  } else {
    not pasture.has_clover()
  }
}

// It's the dispute's pasture, with no clover but on the dispute's square.
pub spec fn is_as_plain_as(pasture: Pasture, dispute: Dispute) -> Bool {
  pasture.field == dispute.pasture.field
    and pasture.sheep == dispute.pasture.sheep
    and every square: Square { square == dispute.square or not pasture.clover[square] }
}

pub fn may_ask(theory: Rule, entries: [Entry]) -> Bool {
  not entries.is_empty() and entries.all(entry => entry.note.fits(theory, entry.told))
}

pub fn ask(region: Region, theory: Rule, entries: [Entry]) -> Answer {
  claim match result {
    :nothing_else => every rule: Rule { not is_rival(rule, region, theory, entries) }
    :count_this(pasture) => any rival: Rule {
      is_rival(rival, region, theory, entries)
        and tells_apart(pasture, theory, rival)
        and judge.judge(theory, rival) is :rejected(dispute)
        and is_as_plain_as(pasture, dispute)
    }
  }

  // The player is never sent to count a pasture that's in the notebook already.
  claim if result is :count_this(pasture) and fits_notebook(theory, entries) {
    every entry in entries { entry.note.pasture != pasture }
  }

  shortlist = Shortlist(region, entries)
  for first, one in shortlist.candidates {
    invariant every done in 0..first {
      every second in 0..=done { is_settled(shortlist, region, theory, done, second) }
    }

    earliest = if region.has_second_way() { 0 } else { first }
    for second in earliest..first + 1 {
      invariant every done in 0..second { is_settled(shortlist, region, theory, first, done) }

      if not shortlist.fits(first, second) {
        prove is_settled(shortlist, region, theory, first, second)
        continue
      }

      rule = rule_of(one.way, shortlist.candidates[second].way)
      if judge.judge(theory, rule) is :rejected(dispute) {
        prove is_rival(rule, region, theory, entries)
        return :count_this(telling_apart(theory, rule, dispute))
      }

      prove is_settled(shortlist, region, theory, first, second)
    }
  }

  prove every rule: Rule { not is_rival(rule, region, theory, entries) } by {
    none_is_missed(shortlist, region, theory, rule)
  }

  :nothing_else
}

// A player who's told that nothing else fits never loses Sharp eye by testing.
pub proof fn sure_theories_are_accepted(
  region: Region,
  theory: Rule,
  truth: Rule,
  entries: [Entry],
) {
  require region.has_parts_for(truth)
  require fits_notebook(truth, entries)
  claim if ask(region, theory, entries) is :nothing_else { judge.judge(theory, truth) is :accepted }
}

// Whichever sheep is then counted, the new note can't suit both theories.
pub proof fn counting_rules_one_out(pasture: Pasture, theory: Rule, rival: Rule, told: Reading) {
  require tells_apart(pasture, theory, rival)
  claim not Note { pasture }.fits(theory, told) or not Note { pasture }.fits(rival, told)
}

// A rejection can show a square, but a count can't. So if the totals are equal, that square gets
// clover.
fn telling_apart(theory: Rule, rival: Rule, dispute: Dispute) -> Pasture {
  proved require not dispute.pasture.has_clover()
  proved require reach.allows(theory, dispute.pasture, dispute.square)
    != reach.allows(rival, dispute.pasture, dispute.square)
  claim tells_apart(result, theory, rival) and is_as_plain_as(result, dispute)

  var pasture = dispute.pasture
  if moves.count(theory, pasture) == moves.count(rival, pasture) {
    proof moves.never_comes_back(theory, pasture.field, pasture.sheep)
    proof moves.never_comes_back(rival, pasture.field, pasture.sheep)
    pasture.put(dispute.square, :clover)
    prove pasture.field == dispute.pasture.field
    proof moves.same_moves_count_alike(theory, pasture, theory, dispute.pasture)
    proof moves.same_moves_count_alike(rival, pasture, rival, dispute.pasture)
    proof counts_one_patch(theory, pasture, dispute.square)
    proof counts_one_patch(rival, pasture, dispute.square)
  }

  pasture
}

// An answer is an offer too, though there's nothing to take up. It has what it was about.
pub type Asked { pub readonly answer: Answer, theory: Version<Rule>, notebook: Version<List<Note>> }

pub fn Asked.new(answer: Answer, study: Study) -> Asked {
  Asked { answer, theory: study.theory_version(), notebook: study.notebook_version() }
}

// `shown` is the pasture that's on the board.
pub fn Asked.applies_to(self, study: Study, shown: Pasture) -> Bool {
  if study.is_solved { return false }
  if @answer is :count_this(pasture) and pasture != shown { return false }
  @theory == study.theory_version() and @notebook == study.notebook_version()
}
