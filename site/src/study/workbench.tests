import ../rules/board

// Drags keep to the top row, so that they often cross a piece, the sheep and their own path.
type Column = Int where 0 <= it < board.side

test "a drag adds or takes away the tool's own kind, and changes nothing else" (
  tiles: [Tile; 7],
  sheep: Column,
  start: Column,
  rest: List<Column>,
) {
  (tool, kind) = each((Tool.fence, Tile.fence), (Tool.companion, Tile.companion))
  var before = Pasture(board.empty_field(), sheep)
  for square, tile in tiles { before.put(square, tile) }

  var bench = Workbench(before)
  bench.tool = tool
  bench.press(start)
  for square in rest { bench.enter(square) }
  bench.release()

  // A press that stays on its square isn't a drag, and one on the sheep only carries it.
  is_drag = start != sheep and rest.any(square => square != start)
  for square, tile in before.field {
    is_crossed = is_drag and square != sheep and (square == start or rest.any(it => it == square))
    expected = if not is_crossed {
      tile
    } else if before.field[start] != kind {
      kind
    } else if tile == kind {
      Tile.grass
    } else {
      tile
    }

    expect bench.pasture.field[square] == expected
  }

  bench.undo()
  expect bench.pasture == before and not bench.can_undo()
}
