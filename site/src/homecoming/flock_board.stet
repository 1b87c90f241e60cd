// The board on which a flock is driven home, by two clicks or by one drag.
import ../art/figures { Shadow, Sheep }
import ../art/ground { Fold, Pieces }
import ../art/tracks { Tracks }
import ../play/grid { Grid }
import ../rules/board { Square }
import ../rules/coat { Coat }
import ../rules/flock { Flock, Move }
import ../rules/moves
import ../rules/puzzle { Puzzle }
import ../rules/routes { Route }

// A move that has just been made, to be played out on the screen.
data Leap { from: Square, corner: Square, to: Square }

// `chosen` is a position in the flock, so it follows its sheep. `on.move` is sent any move that's
// tried, even one that isn't allowed.
pub view FlockBoard(
  puzzle: Puzzle,
  flock: Flock,
  coat: Coat,
  edit chosen: Size,
  hint: Square?,
  on.move: Move,
) {
  var leap: Leap? = none
  var is_holding = false

  live from = flock.squares[@chosen]
  live is_home = flock.is_in(puzzle.fold)
  live open: List<Route> = if @is_home { [] } else { moves.moves(puzzle.rule, flock.around(@from)) }
  live contents = board.all_squares().map(square => describe(square, puzzle, flock, @from, @open))

  fn choose(square: Square) -> Bool {
    @chosen = flock.squares.find(square) else return false
    true
  }

  fn send_to(to: Square) {
    if @open.first_where(route => route.to == to) is some(route) {
      @leap = Leap { from: @from, corner: route.corner else to, to }
    }

    on.move(Move { from: @from, to })
  }

  // A leap is forgotten once it's over, so that Undo can't play it again.
  task land {
    restart on @leap

    await sleep(600ms)
    @leap = none
  }

  <Grid
    contents={@contents}
    on.pick={if not choose(value) { send_to(value) }}
    on.press={@is_holding = choose(value)}
    on.drop={if @is_holding and value != @from { send_to(value) }}
    on.release={@is_holding = false}
  >
    <Fold squares={puzzle.fold}/>
    if not @is_home {
      <circle
        class="chosen"
        data-square={board.name_of(@from)}
        transform={ground.place(@from)}
        r="45"
      />
    }
    <Tracks from={@from} moves={@open}/>
    if hint is some(square) {
      <circle
        class="hint"
        data-square={board.name_of(square)}
        transform={ground.place(square)}
        r="34"
      />
    }
    <Pieces field={flock.field}/>
    for square in flock.squares {
      <Member square={square} coat={coat} leap={@leap} is_glad={@is_home}/>
    }
  </Grid>
}

fn describe(square: Square, puzzle: Puzzle, flock: Flock, chosen: Square, open: [Route]) -> Text {
  var words: List<Text> = [if puzzle.fold.has(square) { "fold" } else { flock.field[square].name }]
  if flock.squares.has(square) {
    words.push(if square == chosen { "chosen sheep" } else { "sheep" })
  }

  if open.any(route => route.to == square) { words.push("in reach") }
  words.join(", ")
}

// The style sheet takes a leaping sheep from where it was, by way of its corner, to where it is.
view Member(square: Square, coat: Coat, leap: Leap?, is_glad: Bool) {
  live path = match leap {
    some(its_own) if its_own.to == square => its_own
    else => Leap { from: square, corner: square, to: square }
  }

  <g class="sheep" data-square={board.name_of(square)} transform={ground.place(square)}>
    <g
      class.leaping={@path.from != square}
      class.turning={@path.corner != square}
      style.--from-x="{ground.x_of(@path.from) - ground.x_of(square)}px"
      style.--from-y="{ground.y_of(@path.from) - ground.y_of(square)}px"
      style.--corner-x="{ground.x_of(@path.corner) - ground.x_of(square)}px"
      style.--corner-y="{ground.y_of(@path.corner) - ground.y_of(square)}px"
    >
      <Shadow/>
      <g class="body" class.glad={is_glad} style.--wait="{square % 3 * 130}ms">
        <Sheep coat={coat}/>
      </g>
    </g>
  </g>
}
