// A small diagram for each movement part. A dot is where the sheep starts, and a ring is where it
// may land.
import ../rules/parts { Heading }
import ../rules/slots { Part }

data Diagram {
  start: (Int, Int),
  track: Text,
  landings: List<(Int, Int)> = [],
  fences: List<Int> = [],
  companions: List<Int> = [],
}

fn compass(heading: Heading) -> Diagram {
  y = if heading == :uphill { 29 } else { 20 }
  spokes = heading.directions().map(it => {
    length = if it.across != 0 and it.down != 0 { 13 } else { 17 }
    "M 32 {y} l {it.across * length} {it.down * length}"
  })

  Diagram { start: (32, y), track: spokes.join(" ") }
}

const spring = "M 6 27 H 22 C 26 2 48 2 53 22"

fn diagram(part: Part) -> Diagram {
  match part {
    :heading(heading) => compass(heading)
    :gait(:one) => Diagram { start: (22, 20), track: "M 22 20 H 42", landings: [(42, 20)] }
    :gait(:two) => Diagram {
      start: (12, 20),
      track: "M 12 20 H 52 M 32 16 v 8",
      landings: [(52, 20)],
    }
    :gait(:roam) => Diagram {
      start: (7, 20),
      track: "M 7 20 H 56",
      landings: [(24, 20), (40, 20), (56, 20)],
    }
    :gait(:slide) => Diagram {
      start: (6, 20),
      track: "M 6 20 H 48 M 58 9 v 22",
      landings: [(48, 20)],
    }
    :gait(:hop) => Diagram { start: (6, 27), track: spring, landings: [(54, 27)], companions: [38] }
    :gait(:vault) => Diagram { start: (6, 27), track: spring, landings: [(54, 27)], fences: [38] }
    :jump(:nothing) => Diagram { start: (10, 27), track: "M 10 27 H 35 m 0 -6 v 12", fences: [48] }
    :jump(:fences) => Diagram {
      start: (6, 27),
      track: "M 6 27 H 15 C 20 2 44 2 49 27 H 60",
      fences: [32],
    }
    :jump(:anything) => Diagram {
      start: (5, 27),
      track: "M 5 27 C 12 0 52 0 60 29",
      fences: [23],
      companions: [42],
    }
    :no_turn => Diagram { start: (32, 34), track: "M 32 34 V 8", landings: [(32, 8)] }
    :turn(:veer) => Diagram {
      start: (32, 35),
      track: "M 32 35 V 20 L 19 7 M 32 20 L 45 7",
      landings: [(19, 7), (45, 7)],
    }
    :turn(:corner) => Diagram {
      start: (32, 34),
      track: "M 32 34 V 11 M 13 11 H 51",
      landings: [(13, 11), (51, 11)],
    }
    :turn(:right) => Diagram { start: (23, 34), track: "M 23 34 V 11 H 43", landings: [(43, 11)] }
  }
}

pub view Glyph(part: Part) {
  live drawn = diagram(part)

  <svg viewBox="0 0 64 40" aria-hidden="true">
    <path class="track" d={@drawn.track}/>
    <circle class="start" cx={@drawn.start.0} cy={@drawn.start.1} r="4.5"/>
    for (x, y) in @drawn.landings key x { <circle class="landing" cx={x} cy={y} r="4.5"/> }
    for x in @drawn.fences {
      <path class="fence" d="M {x - 4} 19 v 16 m 8 0 v -16 m -11 5 h 14 m 0 6 h -14"/>
    }
    for x in @drawn.companions { <circle class="companion" cx={x} cy="27" r="6.5"/> }
  </svg>
}
