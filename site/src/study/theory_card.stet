import widgets/dialog
import ../progress
import ../rules/breed { Breed }
import ../rules/study { Study }
import ../rules/wording
import ./builder { Builder }
import ./shepherd { Shepherd }

pub view TheoryCard(breed: Breed, study: Study, edit shows_tracks: Bool, on.submit, on.go_home) {
  <section class="sheet" aria-label="Your theory">
    <header>
      <h2>
        if study.is_solved { "You've found its rule" } else { "Your theory" }
      </h2>
      <label>
        <input type="checkbox" role="switch" checked={edit @shows_tracks}/>
        "Draw it on the pasture"
      </label>
    </header>
    if not study.is_solved {
      <Builder
        theory={study.theory}
        region={breed.region}
        on.change={progress.set_theory(breed, value)}
      />
    }
    <p class="sentence">{wording.describe(study.theory, breed.region)}</p>
    if study.is_solved {
      <p class="muted">{breed.lore}</p>
      <footer>
        <button class="primary" on.click={on.go_home()}>"Bring the flock home"</button>
        <button class="ghost small" on.click={await forget(breed)}>"Forget this breed"</button>
      </footer>
    } else {
      <footer>
        <Agreement breed={breed} study={study}/>
        <button class="submit" on.click={on.submit()}>"Test my theory"</button>
      </footer>
      <Shepherd breed={breed} study={study}/>
    }
  </section>
}

fn forget(breed: Breed) {
  is_sure = await dialog.confirm(
    "Forget the {breed.name}?",
    detail: "Its notes, its rule and its ribbons will be gone, and you can study it afresh.",
    accept: "Forget",
    is_destructive: true,
  )

  if is_sure { progress.forget(breed) }
}

view Agreement(breed: Breed, study: Study) {
  live misfits = study.notes.count(note => not note.fits(study.theory, breed.rule))

  <p class="agreement" class.wrong={@misfits > 0}>
    if study.notes.is_empty() {
      "It's only a guess until you've counted."
    } else if @misfits == 0 {
      "It fits everything in your notebook."
    } else {
      "It goes against {@misfits} of your notes."
    }
  </p>
}
