// What the study screen may read and do, apart from changing the theory.
import ../rules/pasture { Pasture }
import ../rules/rivals { Asked }
import ../rules/specimen { Findings, Outcome, Specimen }
import ../rules/study { Removal }
import ./store

pub fn findings_on(specimen: Specimen) -> Findings {
  specimen.findings(store.study_of(specimen.id))
}

pub fn lay_out(specimen: Specimen, pasture: Pasture) {
  store.change_or_begin(specimen.id, it => it.lay_out(pasture))
}

pub fn count(specimen: Specimen, pasture: Pasture) {
  store.change_or_begin(specimen.id, it => _ = it.note_down(pasture))
}

pub fn remove_note(specimen: Specimen, pasture: Pasture) -> Removal? {
  try store.change_shown(specimen.id, it => it.remove_note(pasture))
}

pub fn put_note_back(specimen: Specimen, removal: Removal) {
  _ = store.change_shown(specimen.id, it => it.put_back(removal))
}

// Nothing is saved. It's none if another tab has meanwhile left nothing to ask.
pub fn ask_for_rival(specimen: Specimen) -> Asked? {
  store.catch_up()
  Findings { study, entries, .. } = findings_on(specimen)
  if study.is_solved or not rivals.may_ask(study.theory, entries) { return none }
  Asked(rivals.ask(specimen.region, study.theory, entries), study)
}

pub fn take_clue(specimen: Specimen) { store.change_or_begin(specimen.id, it => it.take_clue()) }

pub fn submit(specimen: Specimen) -> Outcome {
  store.change_or_begin(specimen.id, it => specimen.submit(edit it))
}

pub fn forget(specimen: Specimen) { store.forget(specimen.id) }
