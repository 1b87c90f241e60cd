// What a player has learned about one breed.
import json { Json }
import ./board { Square }
import ./journey { Journey }
import ./judge { Verdict }
import ./moves { can_reach }
import ./parts { Rule }
import ./pasture { Pasture }

// A pasture whose count the player has been told. If it refuted a theory, they've also been told
// whether the sheep can reach the `disputed` squares. The answers aren't stored, but worked out
// from the true rule whenever they're shown.
pub data Note { pasture: Pasture, disputed: List<Square> = [] }

// What a rule says about a note: the count, and whether each disputed square can be reached.
pub data Answer { count: Int, rulings: List<(Square, Bool)> }

pub fn Note.answer(self, rule: Rule) -> Answer {
  Answer {
    count: moves.count(rule, @pasture),
    rulings: @disputed.map(to => (to, can_reach(rule, @pasture, to))),
  }
}

// Whether a theory agrees with all that this note tells the player.
pub fn Note.fits(self, theory: Rule, truth: Rule) -> Bool { @answer(theory) == @answer(truth) }

// The notebook never turns a player away from a theory that would be accepted.
pub proof fn right_theories_fit(note: Note, theory: Rule, truth: Rule) {
  claim if judge.judge(theory, truth) is :accepted { note.fits(theory, truth) }
}

pub type Study {
  pub readonly notes: List<Note> = [],
  pub readonly theory: Rule = Rule {},
  pub readonly is_solved: Bool = false,

  // How many parts of the rule the shepherd has told.
  pub readonly clues: Size = 0,
  pub journey: Journey = Journey(),
}

pub Study is Json

pub fn Study.new() -> Study { Study {} }

pub fn Study.note_on(self, pasture: Pasture) -> Size? {
  @notes.find_where(note => note.pasture == pasture)
}

// Each pasture has one note, however often it's counted. Returns the note's position.
pub fn Study.note_down(edit self, pasture: Pasture) -> ignorable Size {
  claim result < @notes.size and @notes[result].pasture == pasture
  claim identical(self, Study { ..old self, notes: @notes })

  if @note_on(pasture) is some(at) { return at }
  @notes.push(Note { pasture })
  @notes.size - 1
}

// A theory that has been accepted stays as it is.
pub fn Study.set_theory(edit self, theory: Rule) {
  if not @is_solved { @theory = theory }
}

pub fn Study.take_clue(edit self) {
  if not @is_solved { @clues += 1 }
}

// Whether the player has had nothing to go on but counts.
pub fn Study.is_unaided(self) -> Bool {
  @clues == 0 and @notes.all(note => note.disputed.is_empty())
}

pub fn Study.submit(edit self, truth: Rule) -> Verdict {
  claim result == judge.judge(@theory, truth) and @theory == old @theory
  claim @is_solved == (old @is_solved or result is :accepted)

  // The evidence against a rejected theory is kept.
  claim if result is :rejected(it) {
    @notes.any(note => note.pasture == it.pasture and note.disputed.has(it.square))
  }

  verdict = judge.judge(@theory, truth)
  match verdict {
    :accepted => @is_solved = true
    :rejected(dispute) => {
      at = @note_down(dispute.pasture)
      @notes[at].disputed.push_unique(dispute.square)
    }
  }

  verdict
}
