// What the player can do in a homecoming.
import ../rules/breed { Breed }
import ../rules/flock { Move }
import ../rules/journey { Abandoned }
import ../rules/puzzle { Puzzle }
import ./store

pub type MoveOutcome = made | refused | study_gone

pub fn make_move(breed: Breed, puzzle: Puzzle, move: Move) -> MoveOutcome {
  is_made =
    store.change_shown(breed.id, it => it.journey.make(puzzle, move)) else return :study_gone
  if is_made { :made } else { :refused }
}

pub type HintOutcome = hinted(Move) | no_move_helps | study_gone

pub fn hint_move(breed: Breed, puzzle: Puzzle) -> HintOutcome {
  hint = store.change_shown(breed.id, it => it.journey.hint(puzzle)) else return :study_gone
  if hint is some(move) { :hinted(move) } else { :no_move_helps }
}

// A tab that's behind doesn't take back a move that it hasn't shown.
pub fn undo_move(breed: Breed, shown: [Move]) {
  _ = store.change_shown(breed.id, it => if it.journey.moves == shown { it.journey.undo() })
}

pub fn start_over(breed: Breed) -> Abandoned? {
  try store.change_shown(breed.id, it => it.journey.start_over())
}

pub fn bring_back(breed: Breed, abandoned: Abandoned) {
  _ = store.change_shown(breed.id, it => it.journey.bring_back(abandoned))
}
