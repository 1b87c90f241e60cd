// The player's studies, which are saved in the browser and shared by its tabs.
import json { Json }
import storage
import ./rules/breed { Breed }
import ./rules/breeds
import ./rules/flock { Move }
import ./rules/pasture { Pasture }
import ./rules/puzzle { Puzzle }
import ./rules/slots
import ./rules/specimen { Findings, Outcome, Specimen }
import ./rules/strays
import ./rules/study { Study }

// The keys are the breeds' ids.
data Saved { studies: Map<Text, Study> = Map() }
Saved is Json

live saved = storage.slot("sheep", Saved {}, from_text: read_saved)

// A study that can't be read is left out, so that it costs no other breed its progress.
fn read_saved(text: Str) -> Saved? {
  if json.try_decode<Saved>(text) is some(whole) { return whole }

  doc = json.parse(text) catch _ { return none }
  var studies = Map<Text, Study>()
  for member in try doc.at("studies").as_object() {
    studies[member.name] = member.value.decode<Study>() catch _ { continue }
  }

  Saved { studies }
}

fn Saved.study(edit self, id: Str) -> edit Study { @studies.get_or_insert(id, Study()) }

fn saved_study(id: Str) -> Study { @saved.value.studies.get(id) else Study() }

pub fn study_of(breed: Breed) -> Study { saved_study(breed.id) }

pub fn is_home(breed: Breed) -> Bool { study_of(breed).journey.has_come_home }

// The next breed in the guide whose flock is still out, going back to the top if need be.
pub fn next_breed(current: Breed) -> Breed? {
  later = breeds.all()[(breeds.all().find(current) else 0)..]
  later.first_where(it => not is_home(it)) else breeds.all().first_where(it => not is_home(it))
}

pub fn strays_met() -> List<strays.Number> {
  @saved.value.studies.keys().filter_map(id => strays.number_in(id))
}

pub fn findings_on(specimen: Specimen) -> Findings { specimen.findings(saved_study(specimen.id)) }

pub fn forget(specimen: Specimen) { @saved.change(it => _ = it.studies.swap_remove(specimen.id)) }

pub fn lay_out(specimen: Specimen, pasture: Pasture) {
  @saved.change(it => it.study(specimen.id).lay_out(pasture))
}

pub fn count(specimen: Specimen, pasture: Pasture) {
  @saved.change(it => _ = it.study(specimen.id).note_down(pasture))
}

pub fn change_theory(specimen: Specimen, change: slots.Change) {
  @saved.change(it => {
    edit study = it.study(specimen.id)
    study.set_theory(slots.changed(study.theory, change))
  })
}

pub fn take_clue(specimen: Specimen) { @saved.change(it => it.study(specimen.id).take_clue()) }

pub fn submit(specimen: Specimen) -> Outcome {
  @saved.change(it => specimen.submit(edit it.study(specimen.id)))
}

pub fn make_move(breed: Breed, puzzle: Puzzle, move: Move) -> Bool {
  @saved.change(it => it.study(breed.id).journey.make(puzzle, move))
}

pub fn hint_move(breed: Breed, puzzle: Puzzle) -> Move? {
  @saved.change(it => it.study(breed.id).journey.hint(puzzle))
}

pub fn undo_move(breed: Breed) { @saved.change(it => it.study(breed.id).journey.undo()) }

pub fn start_journey_over(breed: Breed) {
  @saved.change(it => it.study(breed.id).journey.start_over())
}
