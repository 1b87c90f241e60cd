// Every pasture that has been counted, newest first.
import icons { Icon }
import ../art/ground { Grass }
import ../rules/board
import ../rules/breed { Breed }
import ../rules/moves
import ../rules/parts { Rule }
import ../rules/pasture { Pasture }
import ../rules/study { Note, Study }

// `shown` is the pasture that's on the board.
pub view Notebook(breed: Breed, study: Study, shown: Pasture, on.open: Pasture) {
  <section aria-label="Notebook">
    <h2>"Notebook"</h2>
    if study.notes.is_empty() {
      <p class="blank">
        "Each pasture that you count is kept here. A bare one makes a good start."
      </p>
    }
    <ol>
      for at, note in reverse study.notes key at {
        <li>
          <NoteCard
            number={at + 1}
            note={note}
            truth={breed.rule()}
            theory={study.theory}
            is_shown={note.pasture == shown}
            on.open={on.open(note.pasture)}
          />
        </li>
      }
    </ol>
  </section>
}

view NoteCard(number: Int, note: Note, truth: Rule, theory: Rule, is_shown: Bool, on.open) {
  live count = moves.count(truth, note.pasture)
  live predicted = moves.count(theory, note.pasture)

  <button class="plain note" aria-current={is_shown} on.click={on.open()}>
    <span class="sr-only">"Note {number}: "</span>
    <Sketch note={note}/>
    <span class="count">{@count}</span>
    if @predicted == @count {
      <span class="fit"><Icon name={icons.check}/>"fits"</span>
    } else {
      <span class="fit wrong"><Icon name={icons.x}/>"not {@predicted}"</span>
    }
  </button>
}

// The figures would be smudges at this size, so a sketch uses plain shapes.
view Sketch(note: Note) {
  live pasture = note.pasture

  <svg viewBox="0 0 {ground.width} {ground.width}" aria-hidden="true">
    <Grass/>
    for square in board.all_squares() {
      (x, y) = (ground.x_of(square), ground.y_of(square))
      match @pasture.field[square] {
        :grass => {}
        :fence => <rect class="fence" x={x - 42} y={y - 42} width="84" height="84" rx="12"/>
        :companion => <circle class="companion" cx={x} cy={y} r="38"/>
      }
    }
    <circle class="sheep" transform={ground.place(@pasture.sheep)} r="40"/>
  </svg>
}
