// "Could it be anything else?", as the player meets it.
import json
import random
import test_tabs { BrowserTab, becomes_true, css, open_tab }
import ../player {
  another_fits, ask, assemble, board_shown, drawn, first_theory, fit, is_in_window, is_offered,
  nothing_else, pick, square, test_and_go_home, theory, uncounted, undo_theory,
}
import ../tabs { fall_behind, open_saved }
import ../rules/breeds
import ../rules/helpers
import ../rules/parts { Rule }
import ../rules/rivals
import ../rules/study { Study }

with test_tabs

fn answer(tab: BrowserTab) -> Text {
  [nothing_else, another_fits].filter(words => tab.is_visible(words)).join(" ")
}

fn expect_sharp_eye(tab: BrowserTab) {
  test_and_go_home(tab)
  expect tab.count(css(".sharp_eye.won")) == 1
}

test "asking leads from the Butterfoot's step to its slide, and keeps Sharp eye" {
  tab = open_tab("/sheep/butterfoot")
  for target in ["Count", square("d5"), "Count", square("d5"), square("d6"), "Count"] {
    tab.click(target)
  }

  expect is_offered(tab)
  tab.click(ask)
  offered = board_shown(tab)
  expect answer(tab) == another_fits and (drawn(tab, "clover"), drawn(tab, "fence")) == ("d5", "")
  expect tab.is_visible(uncounted)
  expect tab.texts(css(".note .count")) == ["4", "3", "4"]
  expect theory(tab) == first_theory

  tab.click("Undo")
  expect answer(tab) == "" and (drawn(tab, "clover"), drawn(tab, "fence")) == ("", "d6")
  tab.click(ask)
  expect board_shown(tab) == offered
  tab.click("Count")
  expect tab.is_visible("It goes against 1 of your notes.")
  expect answer(tab) == "" and not is_offered(tab)

  fit(tab, "gait", "Until blocked")
  tab.click(ask)
  expect answer(tab) == nothing_else and not tab.is_visible("You've found its rule")
  expect_sharp_eye(tab)
  tab.click("Study")
  expect answer(tab) == "" and not is_offered(tab)
}

fn open_sure() -> BrowserTab {
  tab = open_tab("/sheep/summit-shag")
  fit(tab, "heading", "Uphill")
  fit(tab, "gait", "Any distance")
  expect not is_offered(tab)
  for label in ["Count", ask] { tab.click(label) }
  expect answer(tab) == nothing_else
  tab
}

fn open_invited() -> BrowserTab {
  tab = open_tab("/sheep/catercorner")
  tab.click("Count")
  fit(tab, "heading", "Diagonally")
  fit(tab, "gait", "Any distance")
  tab.click(ask)
  expect answer(tab) == another_fits
  tab
}

test "one count makes sure of the Summit Shag, and two of the Catercorner" {
  expect open_sure().texts(css(".note .count")) == ["9"]

  tab = open_invited()
  for label in ["Count", ask] { tab.click(label) }
  expect answer(tab) == nothing_else and tab.texts(css(".note .count")) == ["12", "12"]
}

test "three sheep that have given the same count get the same pasture, whatever the shepherd told" {
  set_time_limit(2m)
  var pastures = Set<Text>()
  for id in ["bedtime-blue", "paladin", "faintheart"] {
    tab = open_tab("/sheep/{id}")
    tab.click("Count")
    fit(tab, "heading", "Any way")
    if id == "paladin" {
      for label in ["Ask the shepherd", "Ask"] { tab.click(label) }
    }

    tab.click(ask)
    expect answer(tab) == another_fits and tab.texts(css(".note .count")) == ["8"]
    pastures.add(board_shown(tab))

    fit(open_tab("/sheep/{id}"), "heading", "Uphill")
    expect answer(tab) == ""
  }

  expect pastures.size == 1
}

type Change = theory | notebook | solve

test "an answer goes for good when any tab changes the theory or the notebook, or finds the rule" {
  set_time_limit(3m)
  tab = if each(false, true) { open_sure() } else { open_invited() }
  actor = if each(false, true) { tab } else { open_tab(tab.address()) }
  match each(Change.all) {
    :theory => {
      fit(actor, "gait", "Two squares")
      actor.click(undo_theory)
    }
    :notebook => for target in [square("b1"), "Count", "Undo"] { actor.click(target) }
    :solve => {
      actor.click("Test my theory")
      actor.press("escape")
      expect not is_offered(tab)
    }
  }

  expect answer(tab) == ""
}

test "only the invitation goes with its pasture, and a clue ends neither answer" {
  (sure, invited) = (open_sure(), open_invited())
  for tab in [sure, invited] {
    for label in ["Ask the shepherd", "Ask"] { tab.click(label) }
  }

  expect (answer(sure), answer(invited)) == (nothing_else, another_fits)
  for target in [square("b1"), "Undo"] {
    for tab in [sure, invited] { tab.click(target) }
    expect (answer(sure), answer(invited)) == (nothing_else, "")
  }
}

test "a tab that's behind doesn't vouch for a theory that another has changed" {
  tab = open_sure()
  fall_behind(tab, other => fit(other, "gait", "One square"))
  tab.click(ask)
  expect answer(tab) == "" and tab.is_visible("It goes against 1 of your notes.")
}

test "every breed can be made sure of within thirty counts, which wins Sharp eye" {
  set_time_limit(5m)
  (id, is_swapped) = each(breeds.all().map(it => (it.id, false)) + [("chequerback", true)])
  breed = breeds.find(id) else panic("it's in the guide")
  tab = open_tab("/sheep/{id}")
  ways = if is_swapped { breed.rule.ways().reversed() } else { breed.rule.ways() }
  assemble(tab, Rule { first: ways[0], second: ways.get(1) }, breed.region)
  for counts in 1..=30 {
    for label in ["Count", ask] { tab.click(label) }
    expect tab.count(css(".note")) == counts
    if answer(tab) != another_fits { break }
  }

  expect answer(tab) == nothing_else
  expect_sharp_eye(tab)
}

test "in a window of any shape, asking brings the pasture, its invitation and Count into sight" {
  set_time_limit(3m)
  tab = open_invited()
  for (width, height) in [(340, 700), (900, 610), (932, 400), (1280, 680), (1280, 800)] {
    tab.click("Undo")
    tab.resize(width, height)
    tab.click(ask)
    for target in [css(".invitation"), "Count"] {
      expect becomes_true(1s, () => is_in_window(tab, target, height))
    }

    expect height == 400 or is_in_window(tab, css(".board"), height)
    expect not tab.overflows_horizontally(css("html"))
  }
}

test "a newcomer meets clover and the question in the guide, and beside each of their first notes" {
  tab = open_tab("/")
  for words in ["clover", ask] { expect tab.has_text(css(".how-to-play"), words) }
  tab.click("Meet the Catercorner")
  for name in ["a1", "b1", "c1"] {
    for words in ["clover", ask] { expect tab.has_text(css(".advice"), words) }
    pick(tab, name)
    tab.click("Count")
  }
}

// A test's clock is simulated, so time this one with `stet profile`. Of 2,000 strays on the Moor,
// this took the longest to be sure of.
test "on the Moor, a notebook of over thirty notes gets its answer" {
  set_time_limit(3m)
  breed = breeds.find("stray-8396") else panic("it's a stray")
  var study = Study(), rng = random.new(1)
  study.set_theory(breed.rule)
  for entry in rivals.notebook_when_sure(breed) { study.note_down(entry.note.pasture) }
  for _ in 0..20 { study.note_down(helpers.random_pasture(edit rng)) }
  expect study.notes.size > 30

  tab = open_saved("\{\"studies\":\{\"{breed.id}\":{json.encode(study)}}}", "/sheep/{breed.id}")
  expect tab.count(css(".note")) == study.notes.size
  tab.click(ask)
  expect answer(tab) == nothing_else
}
