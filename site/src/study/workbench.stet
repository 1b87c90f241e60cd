// The pasture that's being laid out, with the tool in hand and the changes that can be undone.
import extra/undo { History }
import ../rules/board { Square }
import ../rules/pasture { Cover, Pasture }

pub table Tool | label: Str  | advice: Str {
  fence        | "Fence"     | "Choose a square to put up a fence, or to take one down."
  companion    | "Companion" | "Choose a square to add a companion, or to send one away."
  sheep        | "Sheep"     | "Choose a square of grass for the sheep to stand on."
  clover       | "Clover"    | "Choose a square to plant clover, or to pull it up. A count then also says how many clover squares are in reach."
}

type Brush = add(Cover) | remove(Cover) | carry

// A press becomes a drag when it reaches a second square. Until then it may still be a click.
type Gesture = idle | pressed(Square) | dragging(brush: Brush, before: Pasture)

pub type Workbench {
  pub readonly pasture: Pasture,
  pub tool: Tool = :fence,
  gesture: Gesture = :idle,
  history: History<Pasture> = History<Pasture>.new(),
}

pub fn Workbench.new(take pasture: Pasture) -> Workbench { Workbench { pasture } }

// A tool takes away its own kind of piece, and replaces any other.
fn Workbench.brush_for(self, square: Square) -> Brush {
  cover = match @tool {
    :fence => Cover.fence
    :companion => Cover.companion
    :clover => Cover.clover
    :sheep => return :carry
  }

  if square == @pasture.sheep { return :carry }
  if @pasture.cover(square) == cover { :remove(cover) } else { :add(cover) }
}

fn apply(edit pasture: Pasture, brush: Brush, square: Square) {
  match brush {
    :add(cover) => pasture.put(square, cover)
    :remove(cover) => if pasture.cover(square) == cover { pasture.put(square, :grass) }
    :carry => pasture.move_sheep(square)
  }
}

pub fn Workbench.click(edit self, square: Square) {
  @release()
  if square == @pasture.sheep { @tool = :sheep }
  brush = @brush_for(square)
  @history.change(edit @pasture, it => apply(edit it, brush, square))
}

pub fn Workbench.press(edit self, square: Square) {
  @release()
  @gesture = :pressed(square)
}

pub fn Workbench.enter(edit self, square: Square) {
  if @gesture is :pressed(start) and start != square {
    brush = @brush_for(start)
    @gesture = :dragging(brush, @pasture)
    apply(edit @pasture, brush, start)
  }

  if @gesture is :dragging(brush, _) { apply(edit @pasture, brush, square) }
}

// A whole drag is undone as one step.
pub fn Workbench.release(edit self) {
  if replace(edit @gesture, :idle) is :dragging(_, before) and before != @pasture {
    @history.record(before)
  }
}

pub fn Workbench.lay_out(edit self, pasture: Pasture) {
  @release()
  @history.change(edit @pasture, it => it = copy pasture)
}

pub fn Workbench.can_undo(self) -> Bool { @history.can_undo() }

pub fn Workbench.undo(edit self) {
  @release()
  @history.undo(edit @pasture)
}
