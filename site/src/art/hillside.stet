// The picture at the top of the field guide, where sheep jump a fence forever.
import ../rules/coat { Coat }
import ./figures { Fence, Sheep }

const jumpers: List<Coat> = [
  Coat { wool: :snow, face: :black },
  Coat { wool: :honey, face: :brown, horns: :curled },
  Coat { wool: :blue, face: :black },
]

pub view Hillside() {
  <svg viewBox="0 0 1600 240" preserveAspectRatio="xMidYMax slice" aria-hidden="true">
    <circle class="sun" cx="1380" cy="-70" r="42"/>
    for (x, y) in [(150, -40), (420, 40), (1130, 10), (1390, -26)] key x {
      <path
        class="cloud"
        d="M {x} {y} a 13 13 0 0 1 7 -24 a 22 22 0 0 1 41 -4 a 15 15 0 0 1 20 8 a 10 10 0 0 1 0 20 z"
      />
    }
    <path class="far" d="M 0 110 Q 200 10 460 90 T 980 80 T 1600 60 V 240 H 0 Z"/>
    <path class="middle" d="M 0 130 Q 300 190 640 135 T 1240 130 T 1600 120 V 240 H 0 Z"/>
    for (x, y) in [(300, 150), (345, 158), (1130, 108), (1290, 132), (1335, 142)] key x {
      <g transform="translate({x} {y})">
        <rect class="trunk" x="-3" y="-14" width="6" height="18"/>
        <circle class="tree" cy="-30" r="21"/>
      </g>
    }
    <path class="near" d="M 0 200 Q 800 170 1600 200 V 240 H 0 Z"/>
    <g transform="translate(800 184) scale(0.85)"><Fence/></g>
    for at, coat in jumpers key at {
      <g class="jumper" style.animation-delay="{-7 - 5 * at}s"><Sheep coat={coat}/></g>
    }
  </svg>
}
