import random
import ./helpers
import ./parts { Rule }

test "the squares that a way reaches, and their number, match a plain walk" (way: Way, seed: u32) {
  var rng = random.new(seed)
  for _ in 0..10 {
    pasture = helpers.random_pasture(edit rng)
    (found, expected) = (reached(way, pasture), helpers.walk(Rule { first: way }, pasture))
    expect board.all_squares().filter(square => found.has(square)) == expected
    expect found.size() == expected.size
  }
}
