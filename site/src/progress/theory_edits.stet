// Changing a theory, and this tab's steps for undoing that.
import ../holder { holder }
import ../rules/slots { Change }
import ../rules/specimen { Specimen }
import ../rules/study { Study }
import ../rules/theory_steps { TheorySteps }
import ./store

live steps = holder<TheorySteps>((id, it) => it.applies_to(store.study_of(id)))

pub fn make(specimen: Specimen, change: Change) {
  take_step(specimen.id, (mine, study) => mine.change(edit study, change))
}

pub fn can_undo(specimen: Specimen) -> Bool {
  @steps.standing(specimen.id)?.can_undo(store.study_of(specimen.id)) else false
}

// Steps that can be undone have been checked against the newest study, so this needs no
// `change_shown`.
pub fn undo(specimen: Specimen) {
  store.catch_up()
  if can_undo(specimen) {
    take_step(specimen.id, (mine, study) => mine.undo(edit study))
  }
}

// A save may run its closure twice, so each run has its own copy of the steps.
fn take_step(id: Str, step: pure fn(edit TheorySteps, edit Study)) {
  before = @steps.standing(id) else TheorySteps(store.study_of(id))
  after = store.change_or_begin(id, study => {
    var mine = before
    step(edit mine, edit study)
    mine
  })

  @steps.hold(id, after)
}
