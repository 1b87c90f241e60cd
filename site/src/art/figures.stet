// The things that stand in a pasture. Each is drawn round the origin, to fit a square 100 wide.
import math { tau }
import ../rules/coat { Coat, Horns, Marking }

const body = fleece(28.0, 19.0, 12)
const topknot = fleece(9.0, 4.5, 6)
const curled_up = fleece(26.0, 14.0, 11)

// An oval whose edge is a ring of tufts.
fn fleece(half_width: F64, half_height: F64, tufts: Int) -> Text {
  radius = ((half_width + half_height) * 1.85 / F64(tufts)).to_fixed(1)
  var path = "M {half_width} 0"
  for tuft in 1..=tufts {
    angle = tau * F64(tuft) / F64(tufts)
    (x, y) = (half_width * angle.cos(), half_height * angle.sin())
    path.add(" A {radius} {radius} 0 0 1 {x.to_fixed(1)} {y.to_fixed(1)}")
  }

  path + " Z"
}

pub view Shadow() { <ellipse class="shadow" cy="35" rx="32" ry="7"/> }

pub view Sheep(coat: Coat) {
  <g class="figure">
    <path class="leg-edges" d="M -22 14 v 20 M -11 16 v 20 M 5 16 v 20 M 15 14 v 20"/>
    <path
      class="legs"
      d="M -22 14 v 20 M -11 16 v 20 M 5 16 v 20 M 15 14 v 20"
      stroke={coat.face.color}
    />
    <circle cx="-38" cy="-5" r="6" fill={coat.wool.color}/>
    <g transform="translate(-5 2)">
      <path d={body} fill={coat.wool.color}/>
      <path
        class="curls"
        d="M -20 7 q 4 6 9 2 M -4 11 q 5 4 9 -1 M -15 -7 q 3 -5 8 -3"
        stroke={coat.wool.shade}
      />
      <Markings marking={coat.marking}/>
    </g>
    <g transform="translate(22 -9)"><Head coat={coat}/></g>
  </g>
}

view Markings(marking: Marking) {
  match marking {
    :plain => {}
    :spots => <g class="marking">
      <circle cx="-17" cy="-2" r="5.5"/>
      <circle cx="-2" cy="-11" r="4.5"/>
      <circle cx="-1" cy="6" r="6.5"/>
    </g>
    :saddle => <path class="marking" d="M -17 -17 q 13 -8 26 -2 q 2 24 -12 24 q -14 0 -14 -22"/>
  }
}

view Head(coat: Coat) {
  <circle class="bell" cx="-1" cy="19" r="4.5"/>
  <ellipse cx="-16" cy="-3" rx="8" ry="4" transform="rotate(-20 -16 -3)" fill={coat.face.color}/>
  <ellipse cx="16" cy="-3" rx="8" ry="4" transform="rotate(20 16 -3)" fill={coat.face.color}/>
  <path d="M -12 -8 q 12 -12 24 0 q 3 24 -12 24 q -15 0 -12 -24" fill={coat.face.color}/>
  <Horn horns={coat.horns}/>
  <g transform="scale(-1 1)"><Horn horns={coat.horns}/></g>
  <path d={topknot} transform="translate(0 -14)" fill={coat.wool.color}/>
  <g class="eyes">
    <circle cx="-5" cy="0" r="3.6" fill="white"/>
    <circle cx="5" cy="0" r="3.6" fill="white"/>
    <circle cx="-4.3" cy="0.4" r="1.9" fill="#221d1c"/>
    <circle cx="5.7" cy="0.4" r="1.9" fill="#221d1c"/>
  </g>
  <path class="nose" d="M -3 8 h 6 l -3 3.5 z"/>
}

view Horn(horns: Horns) {
  match horns {
    :hornless => {}
    :curled => <path
      class="horn"
      d="M 6 -17 c 12 -9 22 2 17 11 c -3 6 -11 4 -10 -1 c 4 1 5 -5 -4 -3 z"
    />
    :tall => <path class="horn" d="M 4 -16 q 1 -14 13 -19 q -5 10 -5 22 z"/>
  }
}

// Companions lie down and doze, so that they can't be taken for a sheep that moves.
pub view Companion() {
  <g class="figure">
    <ellipse class="shadow" cy="29" rx="35" ry="7"/>
    <g transform="translate(3 12)">
      <path d={curled_up} fill="#cdbba3"/>
      <path class="curls" d="M 2 -5 q 4 -5 9 -2 M 8 7 q 5 3 9 -2" stroke="#a8937a"/>
    </g>
    <g transform="translate(-19 12) rotate(-12)">
      <ellipse cx="-14" cy="-1" rx="7" ry="3.5" transform="rotate(-30 -14 -1)" fill="#8a7361"/>
      <ellipse cx="14" cy="-1" rx="7" ry="3.5" transform="rotate(30 14 -1)" fill="#8a7361"/>
      <path d="M -11 -7 q 11 -10 22 0 q 2 21 -11 21 q -13 0 -11 -21" fill="#8a7361"/>
      <path d={topknot} transform="translate(0 -12) scale(0.9)" fill="#cdbba3"/>
      <path fill="none" d="M -7.5 1 q 2.5 3 5 0 M 2.5 1 q 2.5 3 5 0"/>
    </g>
    <path class="snore" d="M 6 -22 h 7 l -7 8 h 7 M 19 -34 h 9 l -9 10 h 9"/>
  </g>
}

pub view Fence() {
  <g class="figure">
    <ellipse class="shadow" cy="32" rx="42" ry="6"/>
    <rect x="-43" y="-15" width="86" height="11" rx="3" fill="#d6a266"/>
    <rect x="-43" y="8" width="86" height="11" rx="3" fill="#d6a266"/>
    for x in [-34, -6, 22] {
      <path d="M {x} 32 v -54 l 6 -8 l 6 8 v 54 z" fill="#b97d45"/>
    }
  </g>
}

// The bed is the color of clover in flower, since leaves alone would be lost in the grass. The
// leaves reach well past a ring that's drawn on them.
pub view Clover() {
  <rect class="clover-bed" x="-45" y="-45" width="90" height="90" rx="24"/>
  for angle in [45, 135, 225, 315] {
    <path
      class="clover-leaf"
      transform="rotate({angle})"
      d="M 0 0 C -30 -22 -16 -50 0 -36 C 16 -50 30 -22 0 0 Z"
    />
  }
}

// One sheep as a picture of its own.
pub view Portrait(coat: Coat) {
  <svg class="portrait" viewBox="-52 -50 104 96" aria-hidden="true">
    <Shadow/>
    <Sheep coat={coat}/>
  </svg>
}
