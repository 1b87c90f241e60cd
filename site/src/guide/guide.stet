// The first screen, which explains the game and lists the breeds.
import ../art/figures { Portrait }
import ../art/hillside { Hillside }
import ../art/rosette { Rosette }
import ../layout { Layout }
import ../progress/overview
import ../rules/breed { Breed, Region }
import ../rules/breeds
import ../rules/ribbons { Ribbon }
import ../rules/wording
import ./stray_pen { StrayPen }

pub view Guide() at "/" in Layout {
  <title>"How These Sheep Jump"</title>
  <header class="hero">
    <h1>"How These Sheep Jump"</h1>
    <p>
      "Every breed moves like a piece from a game that nobody knows. Find out how, by counting."
    </p>
    if breeds.all().first_where(breed => not overview.is_home(breed)) is some(next) {
      <a class="button primary" href="/sheep/{next.id}">"Meet the {next.name}"</a>
    }
    <Score/>
    <Hillside/>
  </header>
  <main>
    <HowToPlay/>
    for region in Region.all {
      <section>
        <hgroup><h2>{region.title}</h2><p>{region.summary}</p></hgroup>
        <ul class="breeds">
          for breed in breeds.all() if breed.region == region key breed.id {
            <li><BreedCard breed={breed}/></li>
          }
        </ul>
      </section>
    }
    <section>
      <hgroup>
        <h2>"Strays"</h2><p>"Thousands more, each with a made-up rule and a way home."</p>
      </hgroup>
      <StrayPen/>
    </section>
  </main>
}

view Score() {
  live flocks = breeds.all().count(breed => overview.is_home(breed))
  live won = breeds.all().sum(breed => ribbons.count_won(overview.study_of(breed)))

  if @won > 0 {
    <p class="score">
      "{@flocks} of {breeds.all().size} flocks home, and {@won} of {breeds.all().size * Ribbon.all.size} ribbons won"
    </p>
  }
}

view HowToPlay() {
  <ol class="how-to-play">
    <li>
      <strong>"Count"</strong>
      "Lay out fences and companions. You're told only how many squares the sheep could reach in one move. Each square counts once. Plant clover, and you're also told how many of them have it."
    </li>
    <li>
      <strong>"Work it out"</strong>
      "Assemble a theory from movement parts. To be sure of it, ask “Could it be anything else?” before you test it. If it's wrong, you're shown a pasture that proves it."
    </li>
    <li>
      <strong>"Bring them home"</strong>
      "Use the rule that you've found to get the whole flock into its fold."
    </li>
  </ol>
}

view BreedCard(breed: Breed) {
  live study = overview.study_of(breed)

  <a class="breed" href="/sheep/{breed.id}">
    <div class="picture"><Portrait coat={breed.coat}/></div>
    <h3>{breed.name}</h3>
    if @study.is_solved {
      <p class="known">{wording.describe(breed.rule, breed.region)}</p>
      <div class="ribbons">
        for ribbon in Ribbon.all {
          <Rosette ribbon={ribbon} is_won={ribbon.is_won_by(@study)}/>
        }
      </div>
    } else {
      <p>{breed.rumor}</p>
    }
  </a>
}
