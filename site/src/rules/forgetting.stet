// Why nothing that a tab holds of a forgotten study applies to the fresh one. That begins past it,
// and no method takes a revision back.
import ./journey { Abandoned }
import ./pasture { Pasture }
import ./rivals { Asked }
import ./study { Removal, Study }
import ./theory_steps { TheorySteps }

pub proof fn no_note_comes_back(forgotten: Study, fresh: Study, removal: Removal) {
  require fresh.is_past(forgotten) and forgotten.can_put_back(removal)
  claim not fresh.can_put_back(removal)
}

pub proof fn no_theory_comes_back(forgotten: Study, fresh: Study, steps: TheorySteps) {
  require fresh.is_past(forgotten) and steps.lead_to(forgotten)
  claim not steps.lead_to(fresh) and not steps.can_undo(fresh)
}

pub proof fn no_move_comes_back(forgotten: Study, fresh: Study, abandoned: Abandoned) {
  require fresh.is_past(forgotten) and forgotten.journey.can_bring_back(abandoned)
  claim not fresh.journey.can_bring_back(abandoned)
}

pub proof fn no_answer_stands(forgotten: Study, fresh: Study, asked: Asked, was_shown: Pasture) {
  require fresh.is_past(forgotten) and asked.standing_answer(forgotten, was_shown) is not none
  claim every shown: Pasture { asked.standing_answer(fresh, shown) is none }
}
