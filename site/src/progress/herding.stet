// What the player can do in a homecoming.
import ../rules/breed { Breed }
import ../rules/flock { Move }
import ../rules/journey { Abandoned }
import ../rules/puzzle { Puzzle }
import ./store

// These two return none if the breed has been forgotten, and otherwise the journey's own result.
pub fn make_move(breed: Breed, puzzle: Puzzle, move: Move) -> Bool? {
  store.change_shown(breed.id, it => it.journey.make(puzzle, move))
}

pub fn hint_move(breed: Breed, puzzle: Puzzle) -> Move?? {
  store.change_shown(breed.id, it => it.journey.hint(puzzle))
}

// A tab that's behind doesn't take back a move that it hasn't shown.
pub fn undo_move(breed: Breed, shown: [Move]) {
  _ = store.change_shown(breed.id, it => if it.journey.moves == shown { it.journey.undo() })
}

pub fn start_over(breed: Breed) -> Abandoned? {
  try store.change_shown(breed.id, it => it.journey.start_over())
}

pub fn bring_back(breed: Breed, abandoned: Abandoned) {
  _ = store.change_shown(breed.id, it => it.journey.bring_back(abandoned))
}
