// The changes that one tab has made to a theory, and can take back.
import extra/undo { History }
import ./offers { Version }
import ./parts { Rule }
import ./ribbons { Ribbon }
import ./slots { Change }
import ./study { Study }

// The offer to undo a change. It has the theories from before, and the one that was left.
pub type TheorySteps { history: History<Rule>, theory: Version<Rule> }
  claim @history.max_steps == Size.largest()

pub fn TheorySteps.new(study: Study) -> TheorySteps {
  claim result.applies_to(study) and not result.can_undo(study)

  history = History<Rule>.new(max_steps: Size.largest())
  TheorySteps { history, theory: study.theory_version() }
}

pub fn TheorySteps.applies_to(self, study: Study) -> Bool { @theory == study.theory_version() }

pub fn TheorySteps.can_undo(self, study: Study) -> Bool {
  @history.can_undo() and @applies_to(study) and not study.is_solved
}

pub fn TheorySteps.change(edit self, edit study: Study, change: Change) {
  claim study.is_alike_but_for_theory(old study)
  claim study.is_solved or study.theory == slots.changed(old study.theory, change)

  // Choosing the part that's already there is no step.
  claim if study.theory == old study.theory { @can_undo(study) == (old self).can_undo(old study) }

  if not @applies_to(study) { self = TheorySteps(study) }
  @history.change(edit @theory.value, it => it = slots.changed(it, change))
  @save_to(edit study)
}

pub fn TheorySteps.undo(edit self, edit study: Study) {
  // No note, clue or ribbon comes or goes.
  claim study.is_alike_but_for_theory(old study)
  claim every ribbon: Ribbon { ribbon.is_won_by(study) == ribbon.is_won_by(old study) }

  // Another tab's change to the theory is never undone.
  claim if old study.theory_revision != old @theory.revision { identical(study, old study) }

  if not @can_undo(study) { return }
  @history.undo(edit @theory.value)
  @save_to(edit study)
}

fn TheorySteps.save_to(edit self, edit study: Study) {
  study.set_theory(@theory.value)
  @theory.revision = study.theory_revision
}

pub proof fn undo_takes_back_a_change(steps: TheorySteps, study: Study, change: Change) {
  claim if after_change_and_undo(steps, study, change) returns undone {
    slots.changed(study.theory, change) == study.theory or undone.theory == study.theory
  }
}

fn after_change_and_undo(steps: TheorySteps, study: Study, change: Change) -> Study {
  var mine = steps, now = study
  mine.change(edit now, change)
  mine.undo(edit now)
  now
}
