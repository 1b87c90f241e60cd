import ../rules/board

// Drags keep to the top row, so that they often cross a piece, the sheep and their own path.
type Column = Int where 0 <= it < board.side

test "a drag adds or takes away the tool's own kind, and changes nothing else" (
  covers: [Cover; 7],
  sheep: Column,
  start: Column,
  rest: List<Column>,
) {
  (tool, kind) =
    each((Tool.fence, Cover.fence), (Tool.companion, Cover.companion), (Tool.clover, Cover.clover))
  var before = Pasture(board.empty_field(), sheep)
  for square, cover in covers { before.put(square, cover) }

  var bench = Workbench(before)
  bench.tool = tool
  bench.press(start)
  for square in rest { bench.enter(square) }
  bench.release()

  // A press that stays on its square isn't a drag, and one on the sheep only carries it.
  is_drag = start != sheep and rest.any(square => square != start)
  for square in board.all_squares() {
    cover = before.cover(square)
    is_crossed = is_drag and square != sheep and (square == start or rest.any(it => it == square))
    expected = if not is_crossed {
      cover
    } else if before.cover(start) != kind {
      kind
    } else if cover == kind {
      Cover.grass
    } else {
      cover
    }

    expect bench.pasture.cover(square) == expected
  }

  bench.undo()
  expect bench.pasture == before and not bench.can_undo()
}
