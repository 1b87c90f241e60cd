import ./helpers { turning }

test "a stray can be matched with its region's parts, and its flock can get home" {
  set_time_limit(120s)
  breed = stray(each(1, 2, 3, 4, 500, 501, 9998, 9999))
  expect breed.region.has_parts_for(breed.rule)
  puzzle = breed.homecoming()
  expect 7 <= puzzle.solution.size <= 11
  helpers.expect_walks_home(puzzle)
}

test "only a number in range names a stray" {
  expect number_in(id_of(42)) == 42
  for id in ["stray-0", "stray-10000", "stray--3", "stray-", "42"] { expect number_in(id) is none }
}

// Saved notes and shared links would be about another sheep if this changed.
test "a number always gives the same stray" {
  breed = stray(7)
  expect breed.name == "Clover Skipper"
  expect breed.rule
    == turning(:diagonal, Leg { gait: :two, jump: :anything }, :veer, Leg { jump: :anything })
  expect breed.map == "..#HH##....H........#.#....oo.S.#.....#oo..S..S.#"
}
