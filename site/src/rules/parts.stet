// The movement parts that rules are assembled from. A breed's rule and a player's theory are both
// made of these, so every breed can be matched.
import ./board { Direction, Tile }

// Where the sheep may set off to.
pub type Heading = straight | diagonal | any_way | uphill

pub fn Heading.directions(self) -> List<Direction> {
  match self {
    :straight => [:north, :east, :south, :west]
    :diagonal => [:north_east, :south_east, :south_west, :north_west]
    :any_way => Direction.all.list()
    :uphill => [:north_west, :north, :north_east]
  }
}

// Where the sheep may land, along a line.
pub type Gait = one | two | roam | slide | hop | vault

// What the sheep can pass over before it lands.
pub type Jump = nothing | fences | anything

pub table clears(jump: Jump, tile: Tile) -> Bool {
  _         | :grass => true
  :fences   | :fence => true
  :anything | _      => true
  _         | _      => false
}

pub type Turn = veer | corner | right

// The turns that the sheep may take, in eighths of a circle, clockwise.
pub fn Turn.eighths(self) -> List<Int> {
  match self {
    :veer => [-1, 1]
    :corner => [-2, 2]
    :right => [2]
  }
}

// A run along one line. It always ends on grass.
pub data Leg { gait: Gait = :one, jump: Jump = :nothing }

// A turn, and the leg that has to follow it.
pub data Bend { turn: Turn, leg: Leg = Leg {} }

// One way of moving.
pub data Way { heading: Heading = :straight, leg: Leg = Leg {}, bend: Bend? = none }

// A sheep that has two ways of moving may use either.
pub data Rule { first: Way = Way {}, second: Way? = none }

pub fn Rule.ways(self) -> List<Way> {
  if @second is some(second) { [@first, second] } else { [@first] }
}
