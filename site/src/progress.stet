// The player's studies, which are saved in the browser and shared by its tabs.
import json { Json }
import storage
import ./holder { holder }
import ./rules/breed { Breed }
import ./rules/breeds
import ./rules/flock { Move }
import ./rules/journey { Abandoned }
import ./rules/pasture { Pasture }
import ./rules/puzzle { Puzzle }
import ./rules/rivals { Asked }
import ./rules/slots
import ./rules/specimen { Findings, Outcome, Specimen }
import ./rules/strays
import ./rules/study { Removal, Study }
import ./rules/theory_steps { TheorySteps }

// What couldn't be read: the studies with these ids, or the whole text.
pub data Loss { ids: List<Text> = [], is_total: Bool = false }
pub Loss is Json

// The keys are the breeds' ids. `loss` is saved until its notice is dismissed, since the next save
// replaces the text that showed it. `forgotten` has the revision at which each forgotten breed's
// fresh study begins.
data Saved {
  studies: Map<Text, Study> = Map(),
  loss: Loss = Loss {},
  forgotten: Map<Text, Size> = Map(),
}

Saved is Json

const storage_key = "sheep"

// After a failed save, the slot keeps this tab's game and takes in no other tab's. It saves again
// only if the storage still has the text that it had then.
live saved = storage.slot(storage_key, Saved {}, from_text: read_saved, shows_notice: false)

live other_tabs = storage.watch(storage_key, on.outside_change: catch_up())

// While saves are failing, what the storage had when that began, and at the last look.
var text_at_failure: Text? = none
var latest_text: Text? = none

// Why this tab has play that isn't saved.
pub type Unsaved = no_room | overtaken

pub live unsaved: Unsaved? = if not @saved.has_failed {
  none
} else if @latest_text == @text_at_failure {
  :no_room
} else {
  :overtaken
}

// What this tab can undo of each breed's theory.
live steps = holder<TheorySteps>((id, it) => it.applies_to(saved_study(id)))

// A study that can't be read is left out, so that it costs no other breed its progress.
fn read_saved(text: Str) -> Saved? {
  if json.try_decode<Saved>(text) is some(whole) { return whole }

  doc = json.parse(text) catch _ { return none }
  var rest = Saved {
    loss: doc.at("loss").decode<Loss>() catch _ { Loss {} },
    forgotten: doc.at("forgotten").decode<Map<Text, Size>>() catch _ { Map() },
  }

  for member in try doc.at("studies").as_object() {
    rest.studies[member.name] = member.value.decode<Study>() catch _ {
      rest.loss.ids.push_unique(member.name)
      continue
    }
  }

  rest
}

// A tab that had a game before the text went bad carries on with that, and has lost nothing.
live is_all_lost = @saved.is_unreadable and @saved.found is none

// A tab that can't save keeps its own game, except for the breeds that others have forgotten.
fn catch_up() {
  @saved.read_again()
  if not @saved.has_failed { return }
  text = Storage.get(:local, storage_key)
  if text == @latest_text { return }

  (before, now) = (saved_in(@latest_text), saved_in(text))
  @latest_text = text
  for id, revision in now.forgotten {
    if revision > before.first_revision(id) { @saved.change(it => it.forget(id)) }
  }
}

fn saved_in(text: Str?) -> Saved { read_saved(text else "") else Saved {} }

// Every change comes through here, so that none can fail or replace unreadable text without a word.
fn save<R: Owned>(make_change: pure fn(edit Saved) -> R) -> R {
  catch_up()
  had_failed = @saved.has_failed
  if @is_all_lost { @saved.change(it => it.loss.is_total = true) }
  outcome = @saved.change(make_change)
  if @saved.has_failed and not had_failed {
    @text_at_failure = Storage.get(:local, storage_key)
    @latest_text = @text_at_failure
  }

  outcome
}

pub live loss = if @is_all_lost { Loss { is_total: true } } else { @saved.value.loss }

// Another release may have saved an id that's no sheep of this one's.
pub fn Loss.names(self) -> List<Text> { @ids.filter_map(id => breeds.name_of(id)) }

pub fn dismiss(shown: Loss) {
  save(it => if it.loss == shown { it.loss = Loss {} })
}

fn Saved.first_revision(self, id: Str) -> Size { @forgotten.get(id) else 0 }

fn Saved.fresh_study(self, id: Str) -> Study { Study(first_revision: @first_revision(id)) }

fn Saved.study(edit self, id: Str) -> edit Study { @studies.get_or_insert(id, @fresh_study(id)) }

fn Saved.current_study(self, id: Str) -> Study { @studies.get(id) else @fresh_study(id) }

fn Saved.forget(edit self, id: Str) {
  claim not @studies.has(id) and @current_study(id).is_past((old self).current_study(id))
  claim every other: Text {
    other == id or @current_study(other) == (old self).current_study(other)
  }

  @forgotten[id] = @current_study(id).unused_revision()
  _ = @studies.swap_remove(id)
}

fn saved_study(id: Str) -> Study { @saved.value.current_study(id) }

// Takes a step in the study that this tab has shown, or returns none if that has gone. So a tab
// that's behind neither starts a study of a forgotten sheep, nor alters its fresh one.
fn carry_on<R: Owned>(id: Str, step: pure fn(edit Study) -> R) -> R? {
  shown = @saved.value.first_revision(id)
  save(it => if it.first_revision(id) == shown and edit it.studies.get(id) is some(study) {
    some(step(edit study))
  } else {
    none
  })
}

pub fn study_of(breed: Breed) -> Study { saved_study(breed.id) }

pub fn is_home(breed: Breed) -> Bool { study_of(breed).journey.has_come_home }

// The next breed in the guide whose flock is still out, going back to the top if need be.
pub fn next_breed(current: Breed) -> Breed? {
  later = breeds.all()[(breeds.all().find(current) else 0)..]
  later.first_where(it => not is_home(it)) else breeds.all().first_where(it => not is_home(it))
}

pub fn strays_met() -> List<strays.Number> {
  @saved.value.studies.keys().filter_map(id => strays.number_in(id))
}

pub fn findings_on(specimen: Specimen) -> Findings { specimen.findings(saved_study(specimen.id)) }

pub fn forget(specimen: Specimen) { save(it => it.forget(specimen.id)) }

pub fn lay_out(specimen: Specimen, pasture: Pasture) {
  save(it => it.study(specimen.id).lay_out(pasture))
}

pub fn count(specimen: Specimen, pasture: Pasture) {
  save(it => _ = it.study(specimen.id).note_down(pasture))
}

pub fn remove_note(specimen: Specimen, pasture: Pasture) -> Removal? {
  try carry_on(specimen.id, it => it.remove_note(pasture))
}

pub fn put_note_back(specimen: Specimen, removal: Removal) {
  _ = carry_on(specimen.id, it => it.put_back(removal))
}

pub fn change_theory(specimen: Specimen, change: slots.Change) {
  step_theory(specimen.id, (mine, study) => mine.change(edit study, change))
}

pub fn undo_theory(specimen: Specimen) {
  catch_up()
  if can_undo_theory(specimen) {
    step_theory(specimen.id, (mine, study) => mine.undo(edit study))
  }
}

pub fn can_undo_theory(specimen: Specimen) -> Bool {
  @steps.standing(specimen.id)?.can_undo(saved_study(specimen.id)) else false
}

// A save may run its closure twice, so each run has its own copy of the steps.
fn step_theory(id: Str, step: pure fn(edit TheorySteps, edit Study)) {
  before = @steps.standing(id) else TheorySteps(saved_study(id))
  after = save(it => {
    var mine = before
    step(edit mine, edit it.study(id))
    mine
  })

  @steps.hold(id, after)
}

// Nothing is saved. It's none if another tab has meanwhile left nothing to ask.
pub fn ask_for_rival(specimen: Specimen) -> Asked? {
  catch_up()
  Findings { study, entries, .. } = findings_on(specimen)
  if study.is_solved or not rivals.may_ask(study.theory, entries) { return none }
  Asked(rivals.ask(specimen.region, study.theory, entries), study)
}

pub fn take_clue(specimen: Specimen) { save(it => it.study(specimen.id).take_clue()) }

pub fn submit(specimen: Specimen) -> Outcome {
  save(it => specimen.submit(edit it.study(specimen.id)))
}

// These two return none if the breed has been forgotten, and otherwise the journey's own result.
pub fn make_move(breed: Breed, puzzle: Puzzle, move: Move) -> Bool? {
  carry_on(breed.id, it => it.journey.make(puzzle, move))
}

pub fn hint_move(breed: Breed, puzzle: Puzzle) -> Move?? {
  carry_on(breed.id, it => it.journey.hint(puzzle))
}

// A tab that's behind doesn't take back a move that it hasn't shown.
pub fn undo_move(breed: Breed, shown: [Move]) {
  _ = carry_on(breed.id, it => if it.journey.moves == shown { it.journey.undo() })
}

pub fn start_journey_over(breed: Breed) -> Abandoned? {
  try carry_on(breed.id, it => it.journey.start_over())
}

pub fn bring_journey_back(breed: Breed, abandoned: Abandoned) {
  _ = carry_on(breed.id, it => it.journey.bring_back(abandoned))
}
