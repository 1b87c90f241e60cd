// Keeps the saved game in the browser, the same in every tab, and tracks what couldn't be saved or
// read. The other files here hold the game's actions, and each of those writes in one of two ways:
//
// - `change_or_begin` is for new play, such as a count, which suits any study.
// - `change_shown` is for acting on what the tab has shown, such as a note or a flock.
import storage
import ../rules/study { Study }
import ./saved_game { Loss, Saved }

const storage_key = "sheep"

// After a failed save, the slot keeps this tab's game and takes in no other tab's. It saves again
// only if the storage still has the text that it had then.
live saved = storage.slot(storage_key, Saved {}, from_text: saved_game.read, shows_notice: false)

live other_tabs = storage.watch(storage_key, on.outside_change: catch_up())

// While saves are failing, what the storage had when that began, and at the last look.
var text_at_failure: Text? = none
var latest_text: Text? = none

// Why this tab has play that isn't saved.
pub type Unsaved = no_room | overtaken

pub live unsaved: Unsaved? = if not @saved.has_failed {
  none
} else if @latest_text == @text_at_failure {
  :no_room
} else {
  :overtaken
}

// A tab that had a game before the text went bad carries on with that, and has lost nothing.
live is_all_lost = @saved.is_unreadable and @saved.found is none

// Takes in what other tabs have saved. A tab that can't save keeps its own game, except for the
// breeds that others have forgotten.
internal fn catch_up() {
  @saved.read_again()
  if not @saved.has_failed { return }
  text = Storage.get(:local, storage_key)
  if text == @latest_text { return }

  (before, now) = (saved_in(@latest_text), saved_in(text))
  @latest_text = text
  for id, revision in now.forgotten {
    if revision > before.first_revision(id) { @saved.change(it => it.forget(id)) }
  }
}

fn saved_in(text: Str?) -> Saved { saved_game.read(text else "") else Saved {} }

// Every change comes through here, so that none can fail or replace unreadable text without a word.
fn save<R: Owned>(make_change: pure fn(edit Saved) -> R) -> R {
  catch_up()
  had_failed = @saved.has_failed
  if @is_all_lost { @saved.change(it => it.loss.is_total = true) }
  outcome = @saved.change(make_change)
  if @saved.has_failed and not had_failed {
    @text_at_failure = Storage.get(:local, storage_key)
    @latest_text = @text_at_failure
  }

  outcome
}

pub live loss = if @is_all_lost { Loss { is_total: true } } else { @saved.value.loss }

pub fn dismiss(shown: Loss) {
  save(it => if it.loss == shown { it.loss = Loss {} })
}

internal fn study_of(id: Str) -> Study { @saved.value.study_of(id) }

internal fn saved_ids() -> List<Text> { @saved.value.studies.keys() }

// Takes a step in the breed's newest study, and begins one if there's none.
internal fn change_or_begin<R: Owned>(id: Str, step: pure fn(edit Study) -> R) -> R {
  save(it => step(edit it.get_or_insert(id)))
}

// Takes a step in the study that this tab has shown, or returns none if that has gone. So a tab
// that's behind neither starts a study of a forgotten sheep, nor alters its fresh one.
internal fn change_shown<R: Owned>(id: Str, step: pure fn(edit Study) -> R) -> R? {
  shown = @saved.value.first_revision(id)
  save(it => if it.first_revision(id) == shown and edit it.studies.get(id) is some(study) {
    some(step(edit study))
  } else {
    none
  })
}

internal fn forget(id: Str) { save(it => it.forget(id)) }
