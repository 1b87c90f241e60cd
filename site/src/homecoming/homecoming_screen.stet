// The second half of the game, in which the rule is used to get a flock home.
import icons { Icon }
import ../progress/herding
import ../progress/overview
import ../rules/board { Square }
import ../rules/breed { Breed }
import ../rules/flock { Move }
import ../rules/journey { Abandoned, Journey }
import ../rules/puzzle { Puzzle }
import ../rules/wording
import ./flock_board { FlockBoard }
import ./prizes { Arrival, Prizes }

type Remark = out_of_reach(Move) | hint(Move) | dead_end

pub view HomecomingScreen(breed: Breed) {
  var chosen: Size = 0

  // A remark is about the journey as it was then, and isn't shown once that has changed.
  var last_remark: (Journey, Remark)? = none

  // This offer has no holder, since losing the study shuts the homecoming, and it goes with that.
  var abandoned: Abandoned? = none

  live puzzle = breed.homecoming()
  live study = overview.study_of(breed)
  live journey = @study.journey
  live can_bring_back = @abandoned is some(it) and it.applies_to(@journey)
  live flock = @journey.flock(@puzzle)
  live is_home = @flock.is_in(@puzzle.fold)
  live chosen_square = @flock.squares[@chosen]
  live remark: Remark? = match @last_remark {
    some((_, :out_of_reach(move))) if move.from != @chosen_square => none
    some((then, said)) if then.is_at_same_point(@journey) => said
    else => none
  }

  live hinted: Square? = match @remark {
    some(:hint(move)) if move.from == @chosen_square => move.to
    else => none
  }

  fn try_move(move: Move) {
    if @is_home { return }
    match herding.make_move(breed, @puzzle, move) {
      :made => @last_remark = none
      :refused => @last_remark = (@journey, :out_of_reach(move))
      :study_gone => {}
    }
  }

  fn undo() {
    if @can_bring_back and @abandoned is some(it) {
      herding.bring_back(breed, it)
    } else {
      herding.undo_move(breed, @journey.moves)
    }
  }

  fn ask_for_hint() {
    match herding.hint_move(breed, @puzzle) {
      :hinted(move) => {
        @chosen = @flock.squares.find(move.from) else @chosen
        @last_remark = (@journey, :hint(move))
      }
      :no_move_helps => @last_remark = (@journey, :dead_end)
      :study_gone => {}
    }
  }

  <section class="board-side" aria-label="Bring the flock home">
    <div class="toolbar">
      <button disabled={@journey.moves.is_empty() and not @can_bring_back} on.click={undo()}>
        <Icon name={icons.undo_2}/>"Undo"
      </button>
      <button disabled={@journey.is_fresh()} on.click={@abandoned = herding.start_over(breed)}>
        <Icon name={icons.rotate_ccw}/>"Start over"
      </button>
      <button class="end" disabled={@is_home} on.click={ask_for_hint()}>
        <Icon name={icons.lightbulb}/>"Hint"
      </button>
    </div>
    <FlockBoard
      puzzle={@puzzle}
      flock={@flock}
      coat={breed.coat}
      chosen={edit @chosen}
      hint={@hinted}
      on.move={try_move(value)}
    />
    <p class="remark" role="status">
      if @is_home { "Everyone's home!" } else { {words_for(@remark)} }
    </p>
  </section>
  <div class="paper-side">
    if @is_home {
      <Arrival breed={breed} puzzle={@puzzle} moves={@journey.moves.size}/>
    } else {
      <Errand breed={breed} puzzle={@puzzle} journey={@journey}/>
    }
    <Prizes study={@study}/>
  </div>
}

fn words_for(remark: Remark?) -> Text {
  match remark {
    none => "Choose a sheep, and then one of its rings."
    some(:out_of_reach(move)) => "That sheep can't get to {board.name_of(move.to)} in one move."
    some(:hint(move)) => "Try {board.name_of(move.from)} to {board.name_of(move.to)}."
    some(:dead_end) => "There's no way home from here. Undo a move, or start over."
  }
}

view Errand(breed: Breed, puzzle: Puzzle, journey: Journey) {
  live flock = journey.flock(puzzle)

  <section class="sheet">
    <h2>"Get every sheep onto the straw"</h2>
    <p class="sentence">{wording.describe(breed.rule, breed.region)}</p>
    <p class="muted">
      "The sheep are companions to one another. The ones that are asleep stay put."
    </p>
    <dl class="tally">
      <div>
        <dt>"In the fold"</dt><dd>"{@flock.count_in(puzzle.fold)} of {@flock.squares.size}"</dd>
      </div>
      <div><dt>"Your moves"</dt><dd>{journey.moves.size}</dd></div>
      <div><dt>"Shortest way"</dt><dd>{puzzle.solution.size}</dd></div>
    </dl>
  </section>
}
