// The board on which a pasture is laid out, and the tools for it.
import icons { Icon }
import ../art/figures { Companion, Fence, Shadow, Sheep }
import ../art/ground { Pieces }
import ../play/grid { Grid }
import ../rules/board
import ../rules/coat { Coat }
import ../rules/pasture { Pasture }
import ./workbench { Tool, Workbench }

pub view Editor(edit bench: Workbench, coat: Coat) {
  live pasture = @bench.pasture
  live contents = board.all_squares().map(square => {
    if square == @pasture.sheep { "the sheep" } else { "{@pasture.field[square].name}" }
  })

  // The pointer may be let go anywhere.
  task end_drags {
    loop {
      await Window.wait_for(["pointerup", "pointercancel", "blur"])
      @bench.release()
    }
  }

  <Toolbar bench={edit @bench} coat={coat}/>
  <Grid
    contents={@contents}
    on.pick={@bench.click(value)}
    on.press={@bench.press(value)}
    on.enter={@bench.enter(value)}
  >
    <Pieces field={@pasture.field}/>
    <g
      class="subject"
      style.translate="{ground.x_of(@pasture.sheep)}px {ground.y_of(@pasture.sheep)}px"
    >
      <Shadow/>
      <Sheep coat={coat}/>
    </g>
  </Grid>
  <p class="advice">{@bench.tool.advice}</p>
}

view Toolbar(edit bench: Workbench, coat: Coat) {
  <div class="toolbar">
    <div class="tools" role="group" aria-label="Tool">
      for tool in Tool.all {
        <button aria-pressed={@bench.tool == tool} on.click={@bench.tool = tool}>
          <svg viewBox="-50 -45 100 90" aria-hidden="true">
            match tool {
              :fence => <Fence/>
              :companion => <Companion/>
              :sheep => <Sheep coat={coat}/>
            }
          </svg>
          {tool.label}
        </button>
      }
    </div>
    <button
      class="ghost icon"
      aria-label="Undo"
      data-tip="Undo"
      disabled={not @bench.can_undo()}
      on.click={@bench.undo()}
    >
      <Icon name={icons.undo_2}/>
    </button>
    <button
      class="ghost icon"
      aria-label="Clear the pasture"
      data-tip="Clear the pasture"
      disabled={@bench.pasture == Pasture.empty()}
      on.click={@bench.lay_out(Pasture.empty())}
    >
      <Icon name={icons.eraser}/>
    </button>
  </div>
}
