import ../progress
import ../rules/breed { Breed }
import ../rules/study { Study }
import ../rules/wording
import ./builder { Builder }

pub view TheoryCard(breed: Breed, study: Study, edit shows_tracks: Bool) {
  <section class="sheet" aria-label="Your theory">
    <header>
      <h2>"Your theory"</h2>
      <label>
        <input type="checkbox" role="switch" checked={edit @shows_tracks}/>
        "Draw it on the pasture"
      </label>
    </header>
    <Builder
      theory={study.theory}
      region={breed.region}
      on.change={progress.set_theory(breed, value)}
    />
    <p class="sentence">{wording.describe(study.theory, breed.region)}</p>
  </section>
}
