// The first half of the game, in which a breed's rule is worked out.
import ../rules/breed { Breed }
import ../rules/pasture { Pasture }
import ./editor { Editor }
import ./workbench { Workbench }

pub view StudyScreen(breed: Breed) {
  var bench = Workbench(Pasture.empty())

  <section class="board-side" aria-label="Lay out a pasture">
    <Editor bench={edit @bench} coat={breed.coat}/>
  </section>
}
