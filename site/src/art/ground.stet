// A field seen from above. Each square is 100 wide, and the board's top left corner is the origin.
import ../rules/board { Field, Square }
import ../rules/pasture { Planting }
import ./figures { Clover, Companion, Fence }

pub const width = board.side * 100

pub fn x_of(square: Square) -> Int { board.column_of(square) * 100 + 50 }

pub fn y_of(square: Square) -> Int { board.row_of(square) * 100 + 50 }

// The transform that puts a figure on this square.
pub fn place(square: Square) -> Text { "translate({x_of(square)} {y_of(square)})" }

const dark_squares = board.all_squares()
  .filter(square => square % 2 == 0)
  .map(square => "M {x_of(square) - 50} {y_of(square) - 50} h 100 v 100 h -100 z")
  .join(" ")

pub view Grass() {
  <rect class="grass" width={width} height={width}/>
  <path class="dark-grass" d={dark_squares}/>
}

// The tufts keep to the squares' corners, where they can't be taken for pieces.
pub view Tufts() {
  for square in board.all_squares() if square * square % 11 < 4 {
    <path
      class="tuft"
      transform={place(square)}
      d="M {if square % 3 == 0 { -34 } else { 33 }} 41 l -5 -8 m 5 8 v -11 m 0 11 l 5 -8"
    />
  }
}

pub view Pieces(field: Field) {
  for square in board.all_squares() if field[square] != :grass {
    <g
      class="piece {field[square].name}"
      data-square={board.name_of(square)}
      transform={place(square)}
    >
      if field[square] == :fence { <Fence/> } else { <Companion/> }
    </g>
  }
}

// These lie flat, so they're drawn before the tracks that cross them.
pub view Patches(clover: Planting) {
  for square in board.all_squares() if clover[square] {
    <g class="clover" data-square={board.name_of(square)} transform={place(square)}><Clover/></g>
  }
}

// Each square of the fold is a bed of straw, marked with a barn.
pub view Fold(squares: [Square]) {
  for square in squares {
    <g class="fold" data-square={board.name_of(square)} transform={place(square)}>
      <rect x="-47" y="-47" width="94" height="94" rx="14"/>
      <path class="straw" d="M -36 -30 l 12 -6 M 22 -37 l 13 7 M -37 28 l 11 8 M 24 37 l 12 -8"/>
      <path class="barn" d="M -24 24 v -28 l 24 -22 l 24 22 v 28 h -15 v -21 h -18 v 21 z"/>
    </g>
  }
}
