// Why no offer that a tab holds about a forgotten study applies to the fresh one. That begins past
// it, and no method takes a revision back.
import ./journey { Abandoned }
import ./pasture { Pasture }
import ./rivals { Asked }
import ./study { Removal, Study }
import ./theory_steps { TheorySteps }

pub proof fn no_note_comes_back(forgotten: Study, fresh: Study, removal: Removal) {
  require fresh.is_past(forgotten) and removal.applies_to(forgotten)
  claim not removal.applies_to(fresh)
}

pub proof fn no_theory_comes_back(forgotten: Study, fresh: Study, steps: TheorySteps) {
  require fresh.is_past(forgotten) and steps.applies_to(forgotten)
  claim not steps.applies_to(fresh) and not steps.can_undo(fresh)
}

pub proof fn no_move_comes_back(forgotten: Study, fresh: Study, abandoned: Abandoned) {
  require fresh.is_past(forgotten) and abandoned.applies_to(forgotten.journey)
  claim not abandoned.applies_to(fresh.journey)
}

pub proof fn no_answer_stands(forgotten: Study, fresh: Study, asked: Asked, was_shown: Pasture) {
  require fresh.is_past(forgotten) and asked.applies_to(forgotten, was_shown)
  claim every shown: Pasture { not asked.applies_to(fresh, shown) }
}
