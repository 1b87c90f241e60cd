// What a player has learned about one breed.
import json { Json }
import ./board { Square }
import ./journey { Journey }
import ./judge { Dispute, Verdict }
import ./moves { can_reach }
import ./offers { Version }
import ./parts { Rule }
import ./pasture { Pasture }

// A pasture whose count the player has been told. If it refuted a theory, they've also been told
// whether the sheep can reach the `disputed` squares. What they were told isn't stored, but worked
// out from the true rule whenever it's shown.
pub data Note { pasture: Pasture, disputed: List<Square> = [] }

// What a rule says about a note: the count, how many of those squares have clover, and whether each
// disputed square can be reached.
pub data Reading { count: Int, with_clover: Int, rulings: List<(Square, Bool)> }

pub fn Note.reading(self, rule: Rule) -> Reading {
  claim result.count == moves.count(rule, @pasture) and result.rulings.size == @disputed.size
  claim result.with_clover == moves.count_clover(rule, @pasture)
  claim every at, to in @disputed { result.rulings[at] == (to, can_reach(rule, @pasture, to)) }

  Reading {
    count: moves.count(rule, @pasture),
    with_clover: moves.count_clover(rule, @pasture),
    rulings: @disputed.map(to => (to, can_reach(rule, @pasture, to))),
  }
}

// Whether a theory agrees with all that the player was told about this note.
pub fn Note.fits(self, theory: Rule, told: Reading) -> Bool { @reading(theory) == told }

// The notebook never turns a player away from a theory that would be accepted.
pub proof fn right_theories_fit(note: Note, theory: Rule, truth: Rule) {
  claim if judge.judge(theory, truth) is :accepted { note.fits(theory, note.reading(truth)) }
}

pub type Study {
  pub readonly notes: List<Note> = [],
  pub readonly theory: Rule = Rule {},
  pub readonly is_solved: Bool = false,

  // How many parts of the rule the shepherd has told.
  pub readonly clues: Size = 0,
  pub journey: Journey = Journey(),

  // The pasture that was last laid out, which may not have been counted.
  pub readonly layout: Pasture? = none,

  // How often each has changed, by which a tab can tell that its offer has ended (offers.stet).
  pub readonly theory_revision: Size = 0,
  pub readonly notebook_revision: Size = 0,

  // A rejection still counts as help once its note has gone.
  has_removed_rejection: Bool = false,
}
  // Nothing that the player has been told is lost unless they remove it, by these methods or by one
  // that's added later.
  claim every method except [remove_note, put_back] { keeps_notes(old @notes, @notes) }
  claim every method { @clues >= old @clues }

  // Nothing makes up for a rejection.
  claim every method {
    if old @has_removed_rejection or has_dispute(old @notes) {
      @has_removed_rejection or has_dispute(@notes)
    }
  }

  // An accepted theory stays accepted, and stays as it is.
  claim every method {
    if old @is_solved { @is_solved and @theory == old @theory }
  }

  // No change to the theory goes uncounted.
  claim every method {
    @theory_revision >= old @theory_revision
      and (@theory == old @theory or @theory_revision > old @theory_revision)
  }

  // Every change to the notebook is counted, and nothing else is.
  claim every method {
    if @notes == old @notes {
      @notebook_revision == old @notebook_revision
    } else {
      @notebook_revision > old @notebook_revision
    }
  }

// Each note is still in its place, with all of its disputed squares.
spec fn keeps_notes(before: [Note], after: [Note]) -> Bool {
  before.size <= after.size and every at, note in before {
    after[at].pasture == note.pasture and note.disputed.is_prefix_of(after[at].disputed)
  }
}

spec fn has_dispute(notes: [Note]) -> Bool { notes.any(note => not note.disputed.is_empty()) }

pub Study is Json { theory_revision as "revision" }

// The offer to put a note back. It has the notes from before, and the notebook that was left.
pub type Removal { before: List<Note>, notebook: Version<List<Note>> }
  claim @notebook.value.size < @before.size and every note in @notebook.value { @before.has(note) }

pub fn Removal.applies_to(self, study: Study) -> Bool { @notebook == study.notebook_version() }

pub fn Study.new(first_revision: Size = 0) -> Study {
  claim result.notes.is_empty() and result.clues == 0 and not result.is_solved

  Study {
    theory_revision: first_revision,
    notebook_revision: first_revision,
    journey: Journey(first_revision: first_revision),
  }
}

pub fn Study.theory_version(self) -> Version<Rule> {
  Version { value: @theory, revision: @theory_revision }
}

pub fn Study.notebook_version(self) -> Version<List<Note>> {
  Version { value: @notes, revision: @notebook_revision }
}

// A study that takes this one's place begins here, so that no revision ever comes round again.
pub fn Study.unused_revision(self) -> Size {
  max(@theory_revision, max(@notebook_revision, @journey.revision)) + 1
}

pub spec fn Study.is_past(self, earlier: Study) -> Bool {
  @theory_revision > earlier.theory_revision
    and @notebook_revision > earlier.notebook_revision
    and @journey.revision > earlier.journey.revision
}

// What's on the board when the player comes back.
pub fn Study.pasture(self) -> Pasture { @layout else @notes.last()?.pasture else Pasture.empty() }

pub fn Study.lay_out(edit self, pasture: Pasture) {
  claim @pasture() == pasture and identical(self, Study { ..old self, layout: @layout })

  @layout = pasture
}

pub fn Study.note_on(self, pasture: Pasture) -> Size? {
  claim match result {
    some(at) => at < @notes.size and @notes[at].pasture == pasture
    none => @notes.all(note => note.pasture != pasture)
  }

  @notes.find_where(note => note.pasture == pasture)
}

spec fn Study.is_alike_but_for_notes(self, other: Study) -> Bool {
  identical(self, Study { ..other, notes: @notes, notebook_revision: @notebook_revision })
}

// Each pasture has one note, however often it's counted. Returns the note's position.
pub fn Study.note_down(edit self, pasture: Pasture) -> ignorable Size {
  claim result < @notes.size and @notes[result].pasture == pasture
  claim @is_alike_but_for_notes(old self)
  claim if (old @notes).any(note => note.pasture == pasture) {
    @notes == old @notes
  } else {
    @notes == old @notes + [Note { pasture }]
  }

  // Counting never costs the ribbon.
  claim @is_unaided() == (old self).is_unaided()

  if @note_on(pasture) is some(at) { return at }
  @notes.push(Note { pasture })
  @notebook_revision += 1
  @notes.size - 1
}

// A note is named by its pasture, since another tab may have changed its number. Returns none if
// it has gone already.
pub fn Study.remove_note(edit self, pasture: Pasture) -> Removal? {
  claim @notes == (old @notes).filter(note => note.pasture != pasture)
  claim match result {
    some(it) => it.before == old @notes and it.applies_to(self)
    none => identical(self, old self)
  }

  // The board and the theory stay as they are, and no clue or ribbon comes or goes.
  claim @pasture() == (old self).pasture() and @is_unaided() == (old self).is_unaided()
  claim @is_alike_but_for_notes(Study {
    ..old self,
    layout: @layout,
    has_removed_rejection: @has_removed_rejection,
  })

  if @note_on(pasture) is none { return none }

  // With no layout saved, the board would go back to whichever note is then the newest.
  @layout = @pasture()
  if @notes.any(note => note.pasture == pasture and not note.disputed.is_empty()) {
    @has_removed_rejection = true
  }

  before = copy @notes
  @notes.retain(note => note.pasture != pasture)
  @notebook_revision += 1
  Removal { before, notebook: @notebook_version() }
}

pub fn Study.put_back(edit self, removal: Removal) {
  claim if removal.applies_to(old self) { @notes == removal.before }
  claim @is_alike_but_for_notes(old self) and not removal.applies_to(self)

  // No note is lost, and no change since the removal is undone, whichever tab it came from.
  claim every note in old @notes { @notes.has(note) }
  claim if old @notebook_revision != removal.notebook.revision { identical(self, old self) }

  if not removal.applies_to(self) { return }
  @notes = removal.before
  @notebook_revision += 1
}

// Putting a note back leaves the notebook, the board and Sharp eye as they were before it went.
pub proof fn putting_back_undoes_a_removal(study: Study, pasture: Pasture) {
  claim if after_removal_and_putting_back(study, pasture) returns it {
    it.notes == study.notes
      and it.pasture() == study.pasture()
      and it.is_unaided() == study.is_unaided()
  }
}

fn after_removal_and_putting_back(study: Study, pasture: Pasture) -> Study {
  var now = study
  if now.remove_note(pasture) is some(removal) { now.put_back(removal) }
  now
}

pub spec fn Study.is_alike_but_for_theory(self, other: Study) -> Bool {
  identical(self, Study { ..other, theory: @theory, theory_revision: @theory_revision })
}

pub fn Study.set_theory(edit self, theory: Rule) {
  claim @is_alike_but_for_theory(old self)
  claim @is_solved or @theory == theory
  claim if @theory == old @theory { @theory_revision == old @theory_revision }

  if @is_solved or theory == @theory { return }
  @theory = theory
  @theory_revision += 1
}

pub fn Study.take_clue(edit self) {
  claim identical(self, Study { ..old self, clues: @clues })
  claim if @is_solved { @clues == old @clues } else { @clues == old @clues + 1 }
  claim @is_solved or not @is_unaided()

  if not @is_solved { @clues += 1 }
}

// Whether the player has had nothing to go on but counts.
pub fn Study.is_unaided(self) -> Bool {
  @clues == 0 and not @has_removed_rejection and @notes.all(note => note.disputed.is_empty())
}

spec fn adds_only(dispute: Dispute, before: [Note], after: [Note]) -> Bool {
  every at, note in after {
    if note.pasture == dispute.pasture {
      every square in note.disputed {
        square == dispute.square or (at < before.size and before[at].disputed.has(square))
      }
    } else {
      before.get(at) == note
    }
  }
}

pub fn Study.submit(edit self, truth: Rule) -> Verdict {
  claim result == judge.judge(@theory, truth)
  claim @is_alike_but_for_notes(Study { ..old self, is_solved: @is_solved })
  claim @is_solved == (old @is_solved or result is :accepted)

  // The evidence against a rejected theory is kept.
  claim if result is :rejected(it) {
    @notes.any(note => note.pasture == it.pasture and note.disputed.has(it.square))
  }

  // That pasture, and that one square of it, are all that's added.
  claim match result {
    :accepted => @notes == old @notes
    :rejected(it) => adds_only(it, old @notes, @notes)
  }

  // A wrong theory costs the ribbon, and a right one doesn't.
  claim @is_unaided() == ((old self).is_unaided() and result is :accepted)

  verdict = judge.judge(@theory, truth)
  match verdict {
    :accepted => @is_solved = true
    :rejected(dispute) => {
      at = @note_down(dispute.pasture)
      if not @notes[at].disputed.has(dispute.square) {
        @notes[at].disputed.push(dispute.square)
        @notebook_revision += 1
      }
    }
  }

  verdict
}
