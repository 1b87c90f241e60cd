import random
import ./breed { Breed }
import ./breeds
import ./helpers { either, plain }
import ./parts { Bend, Gait, Heading, Jump, Leg, Turn, Way }
import ./study { Note }

fn entry(truth: Rule, pasture: Pasture) -> Entry {
  note = Note { pasture }
  Entry { note, told: note.reading(truth) }
}

// Both numbers, by the plain walk.
fn numbers(rule: Rule, pasture: Pasture) -> (Int, Int) {
  reached = helpers.walk(rule, pasture)
  (reached.size, reached.count(square => pasture.cover(square) == :clover))
}

// Counts the bare pasture with the true rule as the theory, and then asks and counts by turns.
pub fn notebook_when_sure(breed: Breed) -> List<Entry> {
  var entries: List<Entry> = [entry(breed.rule, Pasture.empty())]
  while ask(breed.region, breed.rule, entries) is :count_this(pasture) {
    expect entries.all(it => it.note.pasture != pasture) and pasture.clover.count(it => it) <= 1
    entries.push(entry(breed.rule, pasture))
  }

  entries
}

test "asking and counting by turns makes sure of every breed within thirty counts" {
  set_time_limit(2m)
  breed = breeds.all()[each(0..12)]
  expect notebook_when_sure(breed).size <= 30
  if breed.rule.second is some(second) {
    rule = Rule { first: second, second: breed.rule.first }
    expect notebook_when_sure(Breed { ..breed, rule }).size <= 30
  }
}

test "a rival has only the region's parts" {
  truth = plain(:uphill, :roam)
  entries = [entry(truth, Pasture.empty())]
  expect ask(:meadow, truth, entries) == :nothing_else
  expect ask(:hill, truth, entries) != :nothing_else
}

test "the same moves in other words are no rival" {
  set_time_limit(2m)
  king = either(plain(:straight, :one), plain(:diagonal, :one))
  entries = notebook_when_sure(Breed { ..breeds.all()[0], region: :moor, rule: king })
  expect ask(:moor, plain(:any_way, :one, jump: :fences), entries) == :nothing_else
}

test "a rival has to fit the disputed squares too" {
  truth = plain(:diagonal, :roam)
  expect ask(:meadow, truth, [entry(truth, Pasture.empty())]) != :nothing_else

  // One of these is in the sheep's reach, and the other in the rival's.
  note = Note { pasture: Pasture.empty(), disputed: [each(0, 3)] }
  expect ask(:meadow, truth, [Entry { note, told: note.reading(truth) }]) == :nothing_else
}

// Every rule that has one way, in all of its spellings.
fn one_way_rules() -> List<Rule> {
  legs = Gait.all.flat_map(gait => Jump.all.map(jump => Leg { gait, jump }))
  var rules = List<Rule>()
  for heading in Heading.all {
    for leg in legs {
      rules.push(Rule { first: Way { heading, leg } })
      for turn in Turn.all {
        for next in legs { rules.push(helpers.turning(heading, leg, turn, next)) }
      }
    }
  }

  rules
}

test "the answer matches a plain search, which walks every rule that has one way" (
  way: Way,
  seed: u32,
) {
  var rng = random.new(seed)
  is_plain = rng.chance(0.3)
  region = if is_plain { Region.meadow } else { Region.hill }
  truth = if is_plain { plain(way.heading, way.leg.gait) } else { Rule { first: way } }
  var pastures = List<Pasture>()
  for _ in 0..=rng.below(8) { pastures.push(helpers.random_pasture(edit rng)) }

  told = pastures.map(pasture => (pasture, numbers(truth, pasture)))
  fitting = one_way_rules().filter(rule => {
    region.has_parts_for(rule) and told.all(((pasture, theirs)) => numbers(rule, pasture) == theirs)
  })

  theory = fitting[rng.below(fitting.size)]
  match ask(region, theory, pastures.map(pasture => entry(truth, pasture))) {
    :nothing_else => expect fitting.all(rule => judge.judge(theory, rule) == :accepted)
    :count_this(pasture) => {
      own = numbers(theory, pasture)
      expect fitting.any(rule => {
        other = numbers(rule, pasture)
        other != own and pasture.has_clover() == (other.0 == own.0)
      })
    }
  }
}

test "on the Moor, a near miss is never told that nothing else fits" (
  truth: Rule,
  leg: Leg,
  seed: u32,
) {
  var theory = truth
  if edit theory.first.bend is some(bend) { bend.leg = leg } else { theory.first.leg = leg }
  if judge.judge(theory, truth) == :accepted { return }

  // The notebook has just the pastures that fail to tell the two apart.
  var rng = random.new(seed), entries = List<Entry>()
  for _ in 0..30 {
    pasture = helpers.random_pasture(edit rng)
    if numbers(theory, pasture) == numbers(truth, pasture) { entries.push(entry(truth, pasture)) }
  }

  expect ask(:moor, theory, entries) != :nothing_else
}
