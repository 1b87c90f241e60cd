import random
import ./helpers { either, pasture_of, plain, turning }
import ./parts { Leg }

const yard = """
  . . . . . . .
  . . . # . . .
  . . . . . . .
  . o . S # . #
  . . . o . . .
  . . . # . . .
  . . . . . . .
  """

fn reached(rule: Rule, map: Str = yard) -> Text {
  moves(rule, pasture_of(map)).map(route => board.name_of(route.to)).sorted().join(" ")
}

test "each gait lands where it should" {
  expect reached(plain(:straight, :one)) == "c4 d5"
  expect reached(plain(:diagonal, :two)) == "b2 b6 f2 f6"
  expect reached(plain(:uphill, :roam)) == "a7 b6 c5 d5 e5 f6 g7"
  expect reached(plain(:any_way, :slide)) == "a1 a7 c4 d5 g1 g7"
  expect reached(plain(:straight, :hop)) == "a4"
  expect reached(plain(:straight, :vault)) == "d7 f4"
}

test "a jump clears what's in the way, but the sheep still lands on grass" {
  expect reached(plain(:straight, :two)) == ""
  expect reached(plain(:straight, :two, jump: :fences)) == "f4"
  expect reached(plain(:straight, :slide, jump: :fences)) == "c4 d7 f4"
  expect reached(plain(:straight, :slide, jump: :anything)) == "a4 d1 d7 f4"
  expect reached(plain(:straight, :vault, jump: :anything)) == "d1 d7 f4"
}

test "a sheep can jump fences before it turns, and refuse them afterward" {
  rule = turning(:straight, Leg { gait: :two, jump: :fences }, :right, Leg { gait: :roam })
  map = """
    . . . . . . .
    . . . . . # .
    . . . # . . .
    . . . S . . .
    . . . . . . .
    . . # . . . .
    . o . . . . .
    """
  expect reached(rule, map: map) == "b5 b6 b7 e6 f1 f2 f3"
}

test "a square that's reached two ways is counted once" {
  two = Leg { gait: :two }
  expect count(turning(:straight, two, :corner, two), Pasture.empty()) == 4
  expect count(either(plain(:any_way, :one), plain(:straight, :roam)), Pasture.empty()) == 16
}

test "the moves and their count match a plain walk" (rule: Rule, seed: u32) {
  var rng = random.new(seed)
  for _ in 0..10 {
    pasture = helpers.random_pasture(edit rng)
    expected = helpers.walk(rule, pasture)
    expect moves(rule, pasture).map(route => route.to).sorted() == expected
    expect count(rule, pasture) == expected.size
    expect count_clover(rule, pasture) == expected.count(to => pasture.cover(to) == :clover)
    expect not expected.has(pasture.sheep)
  }
}
