// The first half of the game, in which a breed's rule is worked out.
import ../progress
import ../rules/breed { Breed }
import ../rules/moves
import ../rules/pasture { Pasture }
import ../rules/routes { Route }
import ./editor { Editor }
import ./notebook { Notebook }
import ./theory_card { TheoryCard }
import ./workbench { Workbench }

pub view StudyScreen(breed: Breed) {
  live study = progress.study_of(breed)
  var bench = Workbench(@study.notes.last()?.pasture else Pasture.empty())
  var shows_tracks = true

  // The count is a secret until it's asked for.
  live count = @study.note_on(@bench.pasture).map(_ => moves.count(breed.rule(), @bench.pasture))
  live predicted = moves.moves(@study.theory, @bench.pasture)
  live tracks: List<Route> = if @shows_tracks { @predicted } else { [] }

  <section class="board-side" aria-label="Lay out a pasture">
    <Editor bench={edit @bench} coat={breed.coat} count={@count} predicted={@tracks}/>
    <Counter
      count={@count}
      predicted={@predicted.size}
      on.count={progress.count(breed, @bench.pasture)}
    />
  </section>
  <div class="paper-side">
    <TheoryCard breed={breed} study={@study} shows_tracks={edit @shows_tracks}/>
    <Notebook breed={breed} study={@study} shown={@bench.pasture} on.open={@bench.lay_out(value)}/>
  </div>
}

// The button is never disabled, since that would drop the keyboard's focus as it's pressed.
view Counter(count: Int?, predicted: Int, on.count) {
  <div class="counter">
    <div>
      <p role="status">
        if count is some(squares) {
          "The sheep can reach " <strong>{squares.with_noun("square", "squares")}</strong> "."
        } else {
          "How many squares can the sheep reach?"
        }
      </p>
      <p class="prediction">"Your theory says " <strong>{predicted}</strong> "."</p>
    </div>
    <button class.primary={count is none} on.click={on.count()}>"Count"</button>
  </div>
}
