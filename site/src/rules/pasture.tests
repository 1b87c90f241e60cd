test "the sheep never shares a square with a fence, a companion or clover" {
  cover = each(Cover.fence, Cover.companion, Cover.clover)
  var pasture = Pasture.empty()
  pasture.put(board.center, cover)
  expect pasture == Pasture.empty()

  pasture.put(0, cover)
  pasture.move_sheep(0)
  expect pasture.sheep == board.center
  pasture.move_sheep(1)
  expect pasture.sheep == 1
}

test "a pasture reads back from its map" (pieces: List<(Square, Cover)>, sheep: Square) {
  var pasture = Pasture(board.empty_field(), sheep)
  for (square, cover) in pieces { pasture.put(square, cover) }
  expect Pasture.from_map(pasture.to_map()) == pasture
}

test "a map needs every square, and just one sheep" {
  expect Pasture.from_map("S#o" + ".".repeat(46))?.clutter() == 2
  expect Pasture.from_map("S" + ".".repeat(47)) is none
  expect Pasture.from_map("SS" + ".".repeat(47)) is none
  expect Pasture.from_map(".".repeat(49)) is none
}
