// The frame round one breed's game.
import icons { Icon }
import widgets/dialog
import widgets/tabs
import widgets/tooltips
import ../art/figures { Portrait }
import ../homecoming/homecoming_screen { HomecomingScreen }
import ../layout { Layout }
import ../progress/overview
import ../rules/breed { Breed }
import ../rules/breeds
import ../rules/specimen { Specimen }
import ../study/study_screen { StudyScreen }

pub table Stage | label: Str {
  study         | "Study"
  homecoming    | "Homecoming"
}

pub view BreedScreen(id: Text, edit stage: Stage = :study) at "/sheep/{id}" in Layout {
  live found = breeds.find(id)

  if @found is some(breed) { <Game breed={breed} stage={edit @stage}/> } else { <NotFound/> }
}

view Game(breed: Breed, edit stage: Stage) {
  // The homecoming shows the true moves, so it's shut until the player has found them.
  live is_solved = overview.study_of(breed).is_solved
  live shown = if @is_solved { @stage } else { Stage.study }
  live shut: List<Int> = if @is_solved { [] } else { [Int(Stage.homecoming)] }

  // A link from a friend may name the homecoming, which would then cut the good news short.
  task begin_with_study {
    restart on @is_solved

    if not @is_solved { @stage = :study }
  }

  fn go_home() {
    @stage = :homecoming
    Window.scroll_into_view("top")
  }

  <title>"{breed.name} · How These Sheep Jump"</title>
  <div class="game">
    <header id="top">
      <a class="button ghost icon" href="/" aria-label="Field guide" data-tip="Field guide">
        <Icon name={icons.arrow_left}/>
      </a>
      <div class="picture"><Portrait coat={breed.coat}/></div>
      <hgroup><h1>{breed.name}</h1><p>{breed.rumor}</p></hgroup>
      <tabs.Tabs
        id="stage"
        aria-label="Stage"
        items={Stage.all}
        selected={@shown}
        disabled={@shut}
        on.select={@stage = value}
      >
        view label(each_stage) {
          if @shut.has(Int(each_stage)) { <Icon name={icons.lock}/> }
          {each_stage.label}
        }
      </tabs.Tabs>
    </header>
    <main>
      <tabs.Panel id="stage" class="sides">
        match @shown {
          :study => <StudyScreen specimen={Specimen(breed)} on.go_home={go_home()}/>
          :homecoming => <HomecomingScreen breed={breed}/>
        }
      </tabs.Panel>
    </main>
    <tooltips.Tooltips/>
    <dialog.ConfirmDialog/>
  </div>
}

pub view NotFound() {
  <title>"No sheep here"</title>
  <main class="flow narrow">
    <h1>"No sheep here"</h1>
    <p>"This address doesn't lead to any breed."</p>
    <p><a href="/">"Back to the field guide"</a></p>
  </main>
}
