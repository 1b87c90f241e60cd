// The first half of the game, in which a breed's rule is worked out.
import ../progress
import ../rules/breed { Breed }
import ../rules/moves
import ../rules/pasture { Pasture }
import ./editor { Editor }
import ./notebook { Notebook }
import ./workbench { Workbench }

pub view StudyScreen(breed: Breed) {
  live study = progress.study_of(breed)
  var bench = Workbench(@study.notes.last()?.pasture else Pasture.empty())

  // The count is a secret until it's asked for.
  live count = @study.note_on(@bench.pasture).map(_ => moves.count(breed.rule(), @bench.pasture))

  <section class="board-side" aria-label="Lay out a pasture">
    <Editor bench={edit @bench} coat={breed.coat} count={@count}/>
    <Counter count={@count} on.count={progress.count(breed, @bench.pasture)}/>
  </section>
  <div class="paper-side">
    <Notebook breed={breed} study={@study} shown={@bench.pasture} on.open={@bench.lay_out(value)}/>
  </div>
}

// The button is never disabled, since that would drop the keyboard's focus as it's pressed.
view Counter(count: Int?, on.count) {
  <div class="counter">
    <p role="status">
      if count is some(squares) {
        "The sheep can reach " <strong>{squares.with_noun("square", "squares")}</strong> "."
      } else {
        "How many squares can the sheep reach?"
      }
    </p>
    <button class.primary={count is none} on.click={on.count()}>"Count"</button>
  </div>
}
