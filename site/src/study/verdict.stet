// What the player is shown when a theory has been judged.
import widgets/dialog
import ../art/figures { Portrait, Sheep }
import ../art/frame { Frame }
import ../art/ground { Grass, Pieces }
import ../art/tracks { Ruling, Tracks }
import ../rules/board
import ../rules/coat { Coat }
import ../rules/moves
import ../rules/parts { Rule }
import ../rules/specimen { Discovery, Refutation, Specimen }
import ../rules/wording

pub view Rejection(coat: Coat, theory: Rule, refutation: Refutation, on.close) {
  live pasture = refutation.pasture
  live square = board.name_of(refutation.square)
  live can_reach = refutation.can_reach
  live count = refutation.count
  live predicted = moves.moves(theory, @pasture)

  <dialog.Dialog aria-label="Not quite" on.close={on.close()}>
    <div class="verdict">
      <h2>"Not quite"</h2>
      <div class="evidence">
        <Frame>
          <svg viewBox="0 0 {ground.width} {ground.width}" aria-hidden="true">
            <Grass/>
            <Tracks from={@pasture.sheep} moves={@predicted}/>
            <Pieces field={@pasture.field}/>
            <g transform={ground.place(@pasture.sheep)}><Sheep coat={coat}/></g>
            <Ruling square={refutation.square} can_reach={@can_reach}/>
          </svg>
        </Frame>
      </div>
      <p class="finding">
        if @can_reach {
          "Here the sheep can reach {@square}, but your theory says that it can't."
        } else {
          "Here your theory lets the sheep reach {@square}, but it can't."
        }
      </p>
      <p class="muted">
        if @count == @predicted.size {
          "The count is {@count} either way, but the squares are different."
        } else {
          "The count is {@count}, and your theory says {@predicted.size}."
        }
        " This pasture is in your notebook."
      </p>
      <button class="primary" on.click={on.close()}>"Think again"</button>
    </div>
  </dialog.Dialog>
}

pub view Acceptance(specimen: Specimen, theory: Rule, discovery: Discovery, on.go_home, on.close) {
  live own_words = wording.describe(theory, specimen.region)
  live guide_words = discovery.description

  <dialog.Dialog aria-label="That's how it moves" on.close={on.close()}>
    <div class="verdict">
      <div class="delighted"><Portrait coat={specimen.coat}/></div>
      <h2>"That's how it moves!"</h2>
      <p class="sentence">{@guide_words}</p>
      if @own_words != @guide_words {
        <p>"You put it differently, but your theory gives the same moves in every pasture."</p>
      }
      <p class="muted">{discovery.lore}</p>
      <button class="primary" on.click={on.go_home()}>"Bring the flock home"</button>
    </div>
  </dialog.Dialog>
}
