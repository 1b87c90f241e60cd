import ./breeds
import ./helpers { plain, turning }
import ./judge

fn assembled(rule: Rule, region: Region) -> Rule {
  var built = Rule { second: rule.second.map(_ => Way {}) }
  for slot in slots_of(rule, region) {
    expect slot.place.choices().has(slot.part)
    fit(edit built, slot)
  }

  built
}

test "every breed can be assembled in the slots that its region offers" {
  for breed in breeds.all() { expect assembled(breed.rule, breed.region) == breed.rule }
}

test "the slots that are left out never change how a sheep moves" (rule: Rule) {
  expect judge.judge(assembled(rule, :moor), rule) == :accepted
}

test "changing the turn keeps the leg that follows it" {
  var rule = turning(:uphill, Leg {}, :veer, Leg { gait: :hop })
  fit(edit rule, Slot { is_second_way: false, place: :turn, part: :turn(:right) })
  expect rule == turning(:uphill, Leg {}, :right, Leg { gait: :hop })
}

test "a part for a slot that has gone is ignored" {
  var rule = plain(:uphill, :two)
  fit(edit rule, Slot { is_second_way: true, place: :gait, part: :gait(:hop) })
  fit(edit rule, Slot { is_second_way: false, place: :next_gait, part: :gait(:hop) })
  expect rule == plain(:uphill, :two)
}

test "adding a second way keeps one that's already there" {
  rule = helpers.either(plain(:uphill, :two), plain(:diagonal, :hop))
  expect changed(rule, :add_second_way) == rule
}
