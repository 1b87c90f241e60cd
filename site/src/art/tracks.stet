// Draws moves on the board, as a track to a ring on each square that can be reached.
import ../rules/board { Square }
import ../rules/routes { Route }
import ./ground

fn point(square: Square) -> Text { "{ground.x_of(square)} {ground.y_of(square)}" }

pub fn track(from: Square, route: Route) -> Text {
  "M {point(from)} L {point(route.corner else from)} L {point(route.to)}"
}

pub view Tracks(from: Square, moves: [Route]) {
  <path class="tracks" d={moves.map(route => track(from, route)).join(" ")}/>
  for route in moves key route.to {
    <circle
      class="ring"
      data-square={board.name_of(route.to)}
      transform={ground.place(route.to)}
      r="19"
    />
  }
}

// A square that a theory got wrong, marked with the truth about it.
pub view Ruling(square: Square, can_reach: Bool) {
  <g
    class={if can_reach { "reached" } else { "refused" }}
    data-square={board.name_of(square)}
    transform={ground.place(square)}
  >
    <circle r="31"/>
    <path
      d={if can_reach { "M -14 1 l 10 10 l 18 -21" } else { "M -12 -12 l 24 24 m 0 -24 l -24 24" }}
    />
  </g>
}
