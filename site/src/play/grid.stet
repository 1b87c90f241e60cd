// The board that both halves of the game are played on: a drawing, under a button for each square.
import ../art/frame { Frame }
import ../art/ground { Grass, Tufts }
import ../rules/board { Direction, Square }

table arrow(key: Str) -> Direction? {
  "ArrowUp"    => :north
  "ArrowRight" => :east
  "ArrowDown"  => :south
  "ArrowLeft"  => :west
  else         => none
}

// `contents` says what's on each square, for someone who can't see the drawing. A drag sends
// `on.press`, then `on.enter` at each new square, then `on.drop` if it ends on the board, and
// `on.release` however it ends.
pub view Grid(
  contents: [Text],
  on.pick: Square,
  on.press: Square,
  on.enter: Square,
  on.drop: Square,
  on.release,
  children: view(),
) {
  // Tab stops at just this square, and the arrow keys go on from it.
  var cursor: Square = board.center

  // A drag that ends where it began is followed by a click, which isn't meant as one.
  var has_wandered = false

  task hear_releases {
    loop {
      await Window.wait_for(["pointerup", "pointercancel", "blur"])
      on.release()
    }
  }

  fn move_cursor(event: KeyEvent) {
    // The browser has its own uses for these, such as Alt+Left for Back.
    if event.alt or event.ctrl or event.meta { return }
    direction = arrow(event.key) else return
    event.prevent_default()
    if board.neighbor(@cursor, direction) is some(next) {
      Window.focus("square-{board.name_of(next)}")
    }
  }

  <div class="board">
    <Frame>
      <svg viewBox="0 0 {ground.width} {ground.width}" aria-hidden="true">
        <Grass/>
        <Tufts/>
        children()
      </svg>
      <div class="squares" role="group" aria-label="Pasture" on.keydown={move_cursor(event)}>
        for square in board.all_squares() {
          <button
            id="square-{board.name_of(square)}"
            class="plain"
            aria-label="{board.name_of(square)}, {contents[square]}"
            tabindex={if square == @cursor { 0 } else { -1 }}
            on.focus={@cursor = square}
            on.click={if event.click_count == 0 or not @has_wandered { on.pick(square) }}
            on.pointerdown={
              @has_wandered = false
              if event.button == 0 and not event.ctrl { on.press(square) }
            }
            on.pointerup={if @has_wandered { on.drop(square) }}
            on.pointerenter={
              @has_wandered = true

              // A finger stays with its first square, so one that enters is a second finger.
              if not event.touch { on.enter(square) }
            }
          ></button>
        }
      </div>
    </Frame>
  </div>
}
