// Every pasture that has been counted and kept, newest first.
import icons { Icon }
import ../art/ground { Grass }
import ../art/tracks { Ruling }
import ../holder { holder }
import ../progress/studying
import ../rules/board
import ../rules/parts { Rule }
import ../rules/pasture { Pasture }
import ../rules/specimen { Findings, Specimen }
import ../rules/study { Note, Reading, Removal }

table next_step(notes: Size) -> Str? {
  0    => "Each pasture that you count is kept here. A bare one makes a good start."
  1    => "Now change one thing, such as a fence next to the sheep, and count again."
  2    => "Try parts in your theory until it fits every note."
  else => none
}

// `shown` is the pasture that's on the board.
pub view Notebook(specimen: Specimen, findings: Findings, shown: Pasture, on.open: Pasture) {
  live study = findings.study

  // Unlike the findings, these stay as they are when the pasture is saved.
  live entries = findings.entries
  live theory = findings.study.theory

  live removals = holder<Removal>((_, it) => it.applies_to(@study))
  live removal = @removals.standing(specimen.id)

  fn remove(pasture: Pasture) {
    @removals.hold(specimen.id, studying.remove_note(specimen, pasture))
  }

  // This takes the focus from a button that goes, and "Put it back" is then one Tab away.
  <section aria-label="Notebook" tabindex="-1">
    <header class.offering={@removal is not none}>
      <h2>"Notebook"</h2>
      <p role="status">
        if @removal is not none { "Note removed" }
      </p>
      if @removal is some(it) {
        <button class="small" on.click={studying.put_note_back(specimen, it)}>"Put it back"</button>
      }
    </header>
    <ol>
      for at, entry in reverse @entries key entry.note.pasture {
        note = entry.note
        <li class="entry">
          <NoteCard
            number={at + 1}
            note={note}
            told={entry.told}
            theory={@theory}
            is_shown={note.pasture == shown}
            on.open={on.open(note.pasture)}
          />
          <button
            class="ghost small remove"
            aria-label="Remove note {at + 1}"
            on.click={remove(note.pasture)}
          >
            "Remove"
          </button>
        </li>
      }
      if not @study.is_solved and next_step(@study.notes.size) is some(advice) {
        <li class="advice">
          <p>{advice}</p>
          <p>
            "Plant clover for a finer count. Once your theory fits, ask “Could it be anything else?” before you test it."
          </p>
        </li>
      }
    </ol>
  </section>
}

view NoteCard(number: Int, note: Note, told: Reading, theory: Rule, is_shown: Bool, on.open) {
  <button class="plain note" aria-current={is_shown} on.click={on.open()}>
    <span class="sr-only">"Note {number}: "</span>
    <Sketch pasture={note.pasture} told={told}/>
    <span class="count">{told.count}</span>
    if note.pasture.has_clover() {
      <span class="sr-only">", "</span>
      <span class="with-clover">"{told.with_clover} with clover"</span>
    }
    if objection(told, note.reading(theory)) is some(words) {
      <span class="fit wrong"><Icon name={icons.x}/>{words}</span>
    } else {
      <span class="fit"><Icon name={icons.check}/>"fits"</span>
    }
  </button>
}

// The first thing that the theory has wrong, if there is one.
fn objection(told: Reading, predicted: Reading) -> Text? {
  if predicted.count != told.count { return "your theory says {predicted.count}" }
  if predicted.with_clover != told.with_clover {
    return "your theory says {predicted.with_clover} with clover"
  }

  (square, can_reach) = try told.rulings.first_where(ruling => not predicted.rulings.has(ruling))
  "{if can_reach { "also" } else { "not" }} {board.name_of(square)}"
}

const four_leaves =
  "M -22 -22 a 23 23 0 1 1 44 0 a 23 23 0 1 1 0 44 a 23 23 0 1 1 -44 0 a 23 23 0 1 1 0 -44 z"

// The figures would be smudges at this size, so a sketch uses plain shapes.
view Sketch(pasture: Pasture, told: Reading) {
  <svg viewBox="0 0 {ground.width} {ground.width}" aria-hidden="true">
    <Grass/>
    for square in board.all_squares() {
      (x, y) = (ground.x_of(square), ground.y_of(square))
      match pasture.cover(square) {
        :grass => {}
        :fence => <rect class="fence" x={x - 42} y={y - 42} width="84" height="84" rx="12"/>
        :companion => <circle class="companion" cx={x} cy={y} r="38"/>
        :clover => <path class="clover" transform={ground.place(square)} d={four_leaves}/>
      }
    }
    <circle class="sheep" transform={ground.place(pasture.sheep)} r="40"/>
    for (square, can_reach) in told.rulings key square {
      <Ruling square={square} can_reach={can_reach}/>
    }
  </svg>
}
