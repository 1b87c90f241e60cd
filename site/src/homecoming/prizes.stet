// What there is to win with this breed, and where to go once its flock is home.
import ../art/figures { Portrait }
import ../art/rosette { Rosette }
import ../progress/overview
import ../rules/breed { Breed }
import ../rules/puzzle { Puzzle }
import ../rules/ribbons { Ribbon }
import ../rules/study { Study }

pub view Prizes(study: Study) {
  <section class="sheet">
    <h2>"Ribbons"</h2>
    <ul>
      for ribbon in Ribbon.all {
        <li>
          <span class="large"><Rosette ribbon={ribbon} is_won={ribbon.is_won_by(study)}/></span>
          <div><strong>{ribbon.title}</strong><small>{ribbon.terms}</small></div>
        </li>
      }
    </ul>
  </section>
}

pub view Arrival(breed: Breed, puzzle: Puzzle, moves: Int) {
  live fewest = puzzle.solution.size

  <section class="sheet arrival">
    <div class="flock">
      for at in 0..puzzle.start.squares.size {
        <div style.animation-delay="{at * 150}ms"><Portrait coat={breed.coat}/></div>
      }
    </div>
    <h2>"Home in {moves} moves"</h2>
    <p>
      if moves > @fewest { "It can be done in {@fewest}." } else { "There's no shorter way." }
    </p>
    if overview.next_breed(breed) is some(next) {
      <a class="button primary" href="/sheep/{next.id}">"Meet the {next.name}"</a>
    } else {
      <a class="button primary" href="/">"Every flock in the guide is home"</a>
    }
  </section>
}
