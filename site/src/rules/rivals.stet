// Answers "Could it be anything else?". It's given only what the player can see, and never the
// sheep.
import ./breed { Region }
import ./candidates { Shortlist }
import ./judge { Dispute }
import ./moves
import ./parts { Rule }
import ./pasture { Pasture }
import ./specimen { Entry }
import ./study { Note, Study }

// The rival stays in this file, so that no view can show it.
pub type Reply = nothing_else | count_this(Pasture)

pub fn may_ask(theory: Rule, entries: [Entry]) -> Bool {
  not entries.is_empty() and entries.all(entry => entry.note.fits(theory, entry.told))
}

pub fn ask(region: Region, theory: Rule, entries: [Entry]) -> Reply {
  (rival, dispute) = find_rival(region, theory, entries) else return :nothing_else
  :count_this(telling_apart(theory, rival, dispute))
}

fn find_rival(region: Region, theory: Rule, entries: [Entry]) -> (Rule, Dispute)? {
  shortlist = Shortlist(region, entries)
  for first in 0..shortlist.candidates.size {
    earliest = if region.has_second_way() { 0 } else { first }
    for second in earliest..=first {
      if not shortlist.fits(first, second) { continue }
      rule = shortlist.rule(first, second)
      if judge.judge(theory, rule) is :rejected(dispute) { return (rule, dispute) }
    }
  }

  none
}

// A rejection can show a square, but a count can't. So if the totals are equal, that square gets
// clover.
fn telling_apart(theory: Rule, rival: Rule, dispute: Dispute) -> Pasture {
  var pasture = dispute.pasture
  if moves.count(theory, pasture) == moves.count(rival, pasture) {
    pasture.put(dispute.square, :clover)
  }

  pasture
}

// A reply, with what it was about. It isn't saved.
pub type Asked { pub readonly reply: Reply, theory: Rule, revision: Size, notes: List<Note> }

pub fn Asked.new(reply: Reply, study: Study) -> Asked {
  Asked { reply, theory: study.theory, revision: study.revision, notes: study.notes }
}

// The reply, for as long as it applies. `shown` is the pasture that's on the board.
pub fn Asked.standing_reply(self, study: Study, shown: Pasture) -> Reply? {
  if study.is_solved or study.notes != @notes { return none }
  if study.theory != @theory or study.revision != @revision { return none }
  if @reply is :count_this(pasture) and pasture != shown { return none }
  @reply
}
