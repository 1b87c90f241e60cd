// The frame round one breed's game.
import icons { Icon }
import widgets/tooltips
import ../art/figures { Portrait }
import ../rules/breed { Breed }
import ../rules/breeds
import ../study/study_screen { StudyScreen }

pub view BreedScreen(id: Text) at "/sheep/{id}" {
  live found = breeds.find(id)

  if @found is some(breed) { <Game breed={breed}/> } else { <NotFound/> }
}

view Game(breed: Breed) {
  <title>"{breed.name} · How These Sheep Jump"</title>
  <div class="game">
    <header>
      <a class="button ghost icon" href="/" aria-label="Field guide" data-tip="Field guide">
        <Icon name={icons.arrow_left}/>
      </a>
      <div class="picture"><Portrait coat={breed.coat}/></div>
      <hgroup><h1>{breed.name}</h1><p>{breed.rumor}</p></hgroup>
    </header>
    <main><StudyScreen breed={breed}/></main>
    <tooltips.Tooltips/>
  </div>
}

pub view NotFound() {
  <title>"No sheep here"</title>
  <main class="flow narrow">
    <h1>"No sheep here"</h1>
    <p>"This address doesn't lead to any breed."</p>
    <p><a href="/">"Back to the field guide"</a></p>
  </main>
}
