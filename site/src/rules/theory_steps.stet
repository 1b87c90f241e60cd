// The changes that one tab has made to a theory, and can take back. They aren't saved.
import extra/undo { History }
import ./parts { Rule }
import ./ribbons { Ribbon }
import ./slots { Change }
import ./study { Study }

// `theory` and `revision` are the study's, as these steps left them.
pub type TheorySteps { history: History<Rule>, theory: Rule, revision: Size }
  claim @history.max_steps == Size.largest()

pub fn TheorySteps.new(study: Study) -> TheorySteps {
  claim result.lead_to(study) and not result.can_undo(study)

  history = History<Rule>.new(max_steps: Size.largest())
  TheorySteps { history, theory: study.theory, revision: study.revision }
}

// This is false once anything else has changed the theory, even if it has been changed back.
pub fn TheorySteps.lead_to(self, study: Study) -> Bool {
  @theory == study.theory and @revision == study.revision
}

pub fn TheorySteps.can_undo(self, study: Study) -> Bool {
  @history.can_undo() and @lead_to(study) and not study.is_solved
}

pub fn TheorySteps.change(edit self, edit study: Study, change: Change) {
  claim study.is_alike_but_for_theory(old study)
  claim study.is_solved or study.theory == slots.changed(old study.theory, change)

  // Choosing the part that's already there is no step.
  claim if study.theory == old study.theory { @can_undo(study) == (old self).can_undo(old study) }

  if not @lead_to(study) { self = TheorySteps(study) }
  @history.change(edit @theory, it => it = slots.changed(it, change))
  @save_to(edit study)
}

pub fn TheorySteps.undo(edit self, edit study: Study) {
  // No note, clue or ribbon comes or goes.
  claim study.is_alike_but_for_theory(old study)
  claim every ribbon: Ribbon { ribbon.is_won_by(study) == ribbon.is_won_by(old study) }

  // Another tab's change to the theory is never undone.
  claim if old study.revision != old @revision { identical(study, old study) }

  if not @can_undo(study) { return }
  @history.undo(edit @theory)
  @save_to(edit study)
}

fn TheorySteps.save_to(edit self, edit study: Study) {
  study.set_theory(@theory)
  @revision = study.revision
}

pub proof fn undo_takes_back_a_change(steps: TheorySteps, study: Study, change: Change) {
  claim if after_change_and_undo(steps, study, change) returns undone {
    slots.changed(study.theory, change) == study.theory or undone.theory == study.theory
  }
}

fn after_change_and_undo(steps: TheorySteps, study: Study, change: Change) -> Study {
  var mine = steps, now = study
  mine.change(edit now, change)
  mine.undo(edit now)
  now
}
