// The board on which a pasture is laid out, and the tools for it.
import icons { Icon }
import ../art/figures { Clover, Companion, Fence, Shadow, Sheep }
import ../art/ground { Patches, Pieces }
import ../art/tracks { Ruling, Tracks }
import ../play/grid { Grid }
import ../rules/board
import ../rules/coat { Coat }
import ../rules/pasture { Pasture }
import ../rules/routes { Route }
import ../rules/study { Reading }
import ./keys
import ./workbench { Tool, Workbench }

// `reading` is what the player has been told about this pasture, and `predicted` has the theory's
// moves in it.
pub view Editor(edit bench: Workbench, coat: Coat, reading: Reading?, predicted: [Route]) {
  live pasture = @bench.pasture
  live contents = board.all_squares().map(square => {
    if square == @pasture.sheep { return "the sheep" }
    cover = @pasture.cover(square).name
    if predicted.any(route => route.to == square) { return "{cover}, in your theory's reach" }
    "{cover}"
  })

  <Toolbar bench={edit @bench} coat={coat}/>
  <Grid
    contents={@contents}
    on.pick={@bench.click(value)}
    on.press={@bench.press(value)}
    on.enter={@bench.enter(value)}
    on.release={@bench.release()}
  >
    <Patches clover={@pasture.clover}/>
    <Tracks from={@pasture.sheep} moves={predicted}/>
    <Pieces field={@pasture.field}/>
    <g
      class="subject"
      style.translate="{ground.x_of(@pasture.sheep)}px {ground.y_of(@pasture.sheep)}px"
    >
      <Shadow/>
      <Sheep coat={coat}/>
      if reading is some(told) { <Bubble count={told.count}/> }
    </g>
    if reading is some(told) {
      for (square, can_reach) in told.rulings key square {
        <Ruling square={square} can_reach={can_reach}/>
      }
    }
  </Grid>
}

// It keeps to the corner of the sheep's own square, so that it hides nothing on the others.
view Bubble(count: Int) {
  <g transform="translate(-28 -36)">
    <g class="bubble">
      <path d="M 23 5 L 35 17 L 16 17 A 23.5 23.5 0 1 1 23 5 Z"/>
      <text y="10">{count}</text>
    </g>
  </g>
}

view Toolbar(edit bench: Workbench, coat: Coat) {
  <div class="toolbar">
    <div class="tools" role="group" aria-label="Tool">
      for tool in Tool.all {
        <button
          aria-pressed={@bench.tool == tool}
          data-tip={tool.advice}
          data-tip-keys={keys.tip_for(:take_up(tool))}
          on.click={@bench.tool = tool}
        >
          <svg viewBox="-50 -45 100 90" aria-hidden="true">
            match tool {
              :fence => <Fence/>
              :companion => <Companion/>
              :sheep => <Sheep coat={coat}/>
              :clover => <Clover/>
            }
          </svg>
          {tool.label}
        </button>
      }
    </div>
    <button
      class="ghost icon"
      aria-label="Undo"
      data-tip="Undo"
      data-tip-keys={keys.tip_for(:undo)}
      disabled={not @bench.can_undo()}
      on.click={@bench.undo()}
    >
      <Icon name={icons.undo_2}/>
    </button>
    <button
      class="ghost icon"
      aria-label="Clear the pasture"
      data-tip="Clear the pasture"
      disabled={@bench.pasture == Pasture.empty()}
      on.click={@bench.lay_out(Pasture.empty())}
    >
      <Icon name={icons.eraser}/>
    </button>
  </div>
}
