// Saved notes, saved moves and shared links name a sheep only by its id. These pins fail if an id
// comes to mean another sheep, so don't update one to get a test to pass.
import codec
import sha256
import ./breed { Breed }
import ./breeds
import ./helpers
import ./parts { Leg, Way }
import ./strays

fn spelled_leg(leg: Leg) -> Text { "{leg.gait.name}/{leg.jump.name}" }

fn spelled_way(way: Way) -> Text {
  bend = way.bend.map(it => " {it.turn.name} {spelled_leg(it.leg)}") else ""
  "{way.heading.name} {spelled_leg(way.leg)}{bend}"
}

// This doesn't use the page's wording, which is free to change.
fn rule_of(breed: Breed) -> Text { breed.rule.ways().map(spelled_way).join(", or ") }

fn map_of(breed: Breed) -> Text { breed.map.words().list().join("") }

fn pedigree(breed: Breed) -> Text {
  coat = [
    breed.coat.wool.name,
    breed.coat.face.name,
    breed.coat.horns.name,
    breed.coat.marking.name,
  ]
  "{breed.id}|{breed.name}|{breed.region.name}|{coat.join(" ")}|{rule_of(breed)}|{map_of(breed)}\n"
}

// The first hundred is strays 1 to 99, and the next is 100 to 199.
fn strays_in(hundred: Int) -> List<Breed> {
  var found = List<Breed>()
  for number in max(1, hundred * 100)..hundred * 100 + 100 { found.push(strays.stray(number)) }
  found
}

fn digest(breeds: [Breed]) -> Text { codec.hex(sha256.sha256(breeds.map(pedigree).join(""))[..4]) }

pub fn expect_unchanged_and_playable(hundred: Int) {
  breeds = strays_in(hundred)
  expect digest(breeds) == digests[hundred]
  for breed in breeds {
    expect breed.region.has_parts_for(breed.rule)
    puzzle = breed.homecoming()
    expect 7 <= puzzle.solution.size <= 11
    expect helpers.fewest_moves(puzzle.rule, puzzle.start, puzzle.fold) == puzzle.solution.size
    helpers.expect_walks_home(puzzle)
  }
}

// One for each hundred strays.
const digests: List<Text> = [
  "f428a85b", "03f185b1", "953058a5", "ee4879b0", "aaf87365", "cb97d10d", "ed3493ca", "fcb4ed23",
  "125f957c", "7a1562d2", "23cdd93f", "01f5bf39", "acb7cc77", "9a07c2f8", "4d1b5764", "3ed83048",
  "adfe910a", "13616c8b", "6e68c69a", "609398f4", "e2ae5c98", "b20d3c30", "8e75df23", "3b3363bf",
  "63ca92be", "bc3e5cd5", "8a810ed5", "1081058e", "378349c8", "7ab9b127", "d4e75807", "9929acc4",
  "4e9c4a62", "ab293e22", "a9a3e74b", "2ac612a4", "10ba8ad2", "ffa2ea7d", "b8daeda2", "461f5b7e",
  "c526454c", "03f41e13", "6d45a91d", "66f09877", "26ab0990", "2d885830", "3b73f07b", "f27febec",
  "fb0c0ee3", "21f48ae1", "399620d4", "b2f4815a", "a076acb5", "b142bbbc", "cfe8b5ca", "8aa0cd2c",
  "01fa1295", "08e01070", "b28923b6", "be77dc23", "5ac34d9f", "75380bc2", "b9847664", "05ceaf7f",
  "d2aa156f", "83aa2dba", "1f145899", "33e7d1a0", "9fb57262", "be601568", "c3323f5f", "78b24084",
  "1856fd43", "349a1273", "b3bcb48d", "5b554c71", "34a2008b", "4ef70cb2", "b84a7cb5", "8a2ddb69",
  "26cf8e69", "4d687f5e", "8632a4c8", "547cf451", "8b37de64", "4334f9aa", "44e9c5b1", "bd05decf",
  "df526dde", "a87fca50", "4eb7d6b5", "b951435e", "a122c412", "bc49d812", "b98d0c26", "eb5c898b",
  "fcfaacdb", "53da5467", "19c373b1", "bb3af7ff",
]

test "each breed keeps its rule" {
  expect breeds.all().map(breed => "{breed.id}: {rule_of(breed)}") == [
    "catercorner: diagonal roam/nothing",
    "butterfoot: straight slide/nothing",
    "clingwool: any_way hop/nothing",
    "summit-shag: uphill roam/nothing",
    "bedtime-blue: any_way two/fences",
    "crookback: straight roam/nothing right one/nothing",
    "paladin: straight two/anything corner one/nothing",
    "faintheart: straight two/fences corner slide/nothing",
    "chequerback: diagonal one/nothing, or straight hop/nothing",
    "stilehopper: diagonal slide/nothing, or straight vault/nothing",
    "gryphon: diagonal one/nothing veer slide/nothing, or uphill hop/nothing",
    "old-riddle: uphill two/anything, or straight hop/fences corner slide/nothing",
  ]
}

test "each breed keeps its homecoming" {
  expect breeds.all().map(map_of) == [
    "......#H..#...H........#......o..#S#.S.#.#.......",
    ".HH#.......#..............#.....#So....S..#......",
    ".#......Ho.....H...#...#......o.o.S.....S........",
    "HHH.....#...#.#..............S#...#S..##o.#.S#o.#",
    "HH......o#H........##.#...#oo..So#.oS#..#.....o.S",
    "##HH..#...H#.....#o.......#...S#....#..oSS.......",
    "...HH#.oo#.H..#.#...........S.S#..#S........##..#",
    "HH..o..H...#..#o........#....#S.S.#......##..#..S",
    ".#..HHH..#.o................o.S..#..#...oS#.S#.##",
    "...H#..#.#HH..#.......#...#.#...S.S.S.o..#...#...",
    "oHH......H...#..#...#......##.....S..#oS...S.#...",
    "HHH.#......#.o.....o..##.##...S.o.#.....S.#....S.",
  ]
}

// A digest only says that something changed, so these show what.
test "a stray with two ways of moving keeps its rule and its homecoming" {
  (first, turner) = (strays.stray(2), strays.stray(8))
  expect rule_of(first) == "straight hop/nothing, or any_way one/fences"
  expect map_of(first) == "#H#.....HH#o...#.#...........#..S....#..#.ooS..S."
  expect rule_of(turner) == "diagonal hop/anything veer two/fences, or uphill one/nothing"
  expect map_of(turner) == "...HHH.....o.......#.......#.....#.#.S..SS.#....."
}

// slow/strays.sh does this for all of them.
test "the first and the last hundred strays are unchanged, and can be played" {
  set_time_limit(3m)
  expect_unchanged_and_playable(each(0, 99))
}
