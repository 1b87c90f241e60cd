// Forgetting a breed, as the player meets it in this tab and in others.
import test_tabs { BrowserTab, css, open_blank_tab, open_tab }
import ./player {
  ask, assemble, drawn, find_butterfoot_rule, first_theory, fit, forget_breed, nothing_else,
  offers_put_back, overtaken, pick, put_back, ribbons_won, solve_butterfoot, square, tally, theory,
  undo_theory, unsaved,
}
import ./tabs { come_back, go_away, saved_text }
import ./rules/strays

with test_tabs

fn forget_butterfoot(tab: BrowserTab) {
  if not tab.is_visible("You've found its rule") { find_butterfoot_rule(tab) }
  forget_breed(tab)
}

test "a breed can be forgotten, which leaves the others alone" {
  tab = open_tab("/sheep/catercorner")
  tab.click("Count")
  solve_butterfoot(tab)
  tab.click("Study")
  forget_breed(tab)
  expect tab.is_visible(first_theory) and tab.is_disabled("Homecoming")
  tab.visit("/sheep/catercorner")
  expect tab.texts(css(".note .count")) == ["12"]
}

test "forgetting ends another tab's offer to put a note back, for good" {
  set_time_limit(2m)
  tab = open_tab("/sheep/butterfoot")
  tab.click("Count")
  find_butterfoot_rule(tab)
  tab.click("Remove note 1")
  expect offers_put_back(tab)

  other = open_tab("/sheep/butterfoot")
  forget_breed(other)
  for label in ["Count", "Remove note 1"] { other.click(label) }
  expect tab.count(css(".note")) == 0 and not offers_put_back(tab)
}

test "the theory's Undo has no steps when the breed is studied afresh, whichever tab forgot it" {
  set_time_limit(2m)
  tabs = [open_tab("/sheep/butterfoot"), open_tab("/sheep/butterfoot")]
  find_butterfoot_rule(tabs[0])
  forget_breed(tabs[each(0, 1)])
  expect tabs[0].is_disabled(undo_theory)
  fit(tabs[1], "gait", "Until blocked")
  expect tabs[0].is_disabled(undo_theory)
}

test "a forgotten note can't be put back by a tab that was away" {
  set_time_limit(2m)
  tab = open_tab("/sheep/butterfoot")
  for target in [square("d5"), "Count", "Remove note 1"] { tab.click(target) }
  other = go_away(tab, "/sheep/butterfoot")
  forget_butterfoot(other)
  expect drawn(other, "fence") == "d5"
  for label in ["Clear the pasture", "Count", "Remove note 1"] { other.click(label) }

  come_back(tab, other)
  expect not tab.is_visible(put_back)
  other.click(put_back)
  expect other.texts(css(".note .count")) == ["4"] and other.count(css(".note .fence")) == 0
}

test "a forgotten theory can't be brought back by a tab that was away" {
  set_time_limit(2m)
  tab = open_tab("/sheep/butterfoot")
  for part in ["Diagonally", "Uphill"] { fit(tab, "heading", part) }
  other = go_away(tab, "/sheep/butterfoot")
  forget_butterfoot(other)
  for part in ["Any way", "Uphill"] { fit(other, "heading", part) }

  come_back(tab, other)
  expect tab.is_disabled(undo_theory)
  other.click(undo_theory)
  expect other.texts(css(".tray [aria-pressed=true]")) == ["Any way"]
}

test "a forgotten move can't be brought back by a tab that was away" {
  set_time_limit(2m)
  tab = open_tab("/")
  solve_butterfoot(tab)
  for target in [square("f3"), square("f1"), "Start over"] { tab.click(target) }
  other = go_away(tab, "/sheep/butterfoot")
  forget_butterfoot(other)
  solve_butterfoot(other)
  for target in [square("e2"), square("e1"), "Start over"] { other.click(target) }

  come_back(tab, other)
  expect tab.is_disabled("Undo")
  other.click("Undo")
  expect drawn(other, "sheep") == "e1 f3" and tally(other)[1] == "1"
}

test "a breed that has been forgotten twice can be played afresh, with every kind of Undo" {
  set_time_limit(2m)
  tab = open_tab("/sheep/butterfoot")
  for _ in 0..2 { forget_butterfoot(tab) }
  for label in ["Count", "Remove note 1", put_back] { tab.click(label) }
  expect tab.texts(css(".note .count")) == ["4"]
  fit(tab, "heading", "Uphill")
  tab.click(undo_theory)
  expect theory(tab) == first_theory

  find_butterfoot_rule(tab)
  for target in ["Homecoming", square("f3"), square("f1"), "Start over", "Undo"] {
    tab.click(target)
  }

  expect drawn(tab, "sheep") == "e2 f1" and tally(tab)[1] == "1"
  expect ribbons_won(tab) == ["sharp_eye"]
}

test "forgetting one breed ends nothing for another" {
  set_time_limit(2m)
  tab = open_tab("/sheep/paladin")
  for label in ["Count", "Remove note 1"] { tab.click(label) }
  fit(tab, "heading", "Diagonally")
  forget_butterfoot(open_tab("/sheep/butterfoot"))
  for label in [put_back, undo_theory] { tab.click(label) }
  expect tab.texts(css(".note .count")) == ["8"]
  expect theory(tab) == first_theory
}

test "forgetting leaves the pasture on an open board, with its Undo" {
  set_time_limit(2m)
  tab = open_tab("/sheep/butterfoot")
  pick(tab, "a1 b1")
  forget_butterfoot(tab)
  expect drawn(tab, "fence") == "a1 b1"
  tab.click("Undo")
  expect drawn(tab, "fence") == "a1"
}

// All that a tab holds on to of a study, and doesn't save.
type Offer = note | theory | journey | invitation | certainty

fn earn(tab: BrowserTab, offer: Offer) {
  if tab.is_enabled("Clear the pasture") { tab.click("Clear the pasture") }
  match offer {
    :note => for label in ["Count", "Remove note 1"] { tab.click(label) }
    :theory => fit(tab, "heading", "Uphill")
    :journey => {
      find_butterfoot_rule(tab)
      for target in ["Homecoming", square("f1"), "Start over"] { tab.click(target) }
    }
    :invitation => for label in ["Count", ask] { tab.click(label) }
    :certainty => {
      fit(tab, "gait", "Until blocked")
      while not tab.is_visible(nothing_else) {
        for label in ["Count", ask] { tab.click(label) }
      }
    }
  }

  expect has(tab, offer)
}

fn has(tab: BrowserTab, offer: Offer) -> Bool {
  match offer {
    :note => tab.is_visible(put_back)
    :theory => tab.is_enabled(undo_theory)
    :journey => tab.is_visible("Start over") and tab.is_enabled("Undo")
    :invitation => tab.is_visible(css(".invitation", showing: "Another theory"))
    :certainty => tab.is_visible(nothing_else)
  }
}

// An answer can't be taken up, so the player asks for a clue, which would leave it standing.
fn take_up(tab: BrowserTab, offer: Offer) {
  match offer {
    :note => tab.click(put_back)
    :theory => tab.click(undo_theory)
    :journey => tab.click("Undo")
    :invitation | :certainty => for label in ["Ask the shepherd", "Ask"] { tab.click(label) }
  }
}

// The notes, the theory and the moves that are saved.
fn saved_play(tab: BrowserTab) -> List<Text> {
  tab.visit("/sheep/butterfoot?stage=homecoming")
  tab.texts(css(".note, .sentence, .tally dd"))
}

test "no offer or answer outlasts a forgetting, even if the fresh study is just like the old" {
  set_time_limit(3m)
  (offer, is_saved, is_heard) = (each(Offer.all), each(true, false), each(true, false))
  tab = open_tab("/sheep/butterfoot")
  tab.set_storage_full(not is_saved)
  earn(tab, offer)
  tab.set_storage_full(false)

  other = go_away(tab, "/sheep/butterfoot")
  forget_butterfoot(other)
  earn(other, offer)
  come_back(tab, other, is_heard: is_heard)
  if not is_heard { take_up(tab, offer) }
  expect not has(tab, offer) and has(other, offer)
  expect saved_play(open_blank_tab()) == saved_play(other)
}

test "a tab that can't save drops a breed that's forgotten, once, and no other" {
  set_time_limit(2m)
  tab = open_tab("/sheep/paladin")
  tab.set_storage_full(true)
  for target in ["Count", "Field guide", css(".breed", showing: "Butterfoot"), "Count"] {
    tab.click(target)
  }

  tab.set_storage_full(false)
  other = open_tab("/sheep/butterfoot")
  other.click("Count")
  expect tab.count(css(".note")) == 1
  forget_butterfoot(other)
  expect tab.count(css(".note")) == 0
  tab.click("Count")
  pick(other, "a1")
  expect tab.count(css(".note")) == 1 and unsaved(tab) == overtaken
  for _ in 0..2 { tab.back() }
  expect tab.texts(css(".note .count")) == ["8"]
}

test "a homecoming that has been forgotten does nothing to the fresh study" {
  set_time_limit(3m)
  tab = open_tab("/")
  solve_butterfoot(tab)
  pick(tab, "f1")
  other = go_away(tab, "/sheep/butterfoot")
  forget_butterfoot(other)
  if each(false, true) {
    solve_butterfoot(other)
    pick(other, "f1")
  }

  come_back(tab, other, is_heard: false)
  for target in each<List<Text>>(["Undo"], ["Start over"], ["Hint"], [square("e2"), square("e1")]) {
    tab.click(target)
  }

  expect saved_text(tab) == saved_text(other)
}

test "a forgotten stray leaves the guide, whatever a tab that's behind tries to bring back" {
  set_time_limit(2m)
  tab = open_tab("/sheep/stray-8")
  for label in ["Count", "Remove note 1"] { tab.click(label) }
  fit(tab, "heading", "Uphill")
  other = go_away(tab, "/sheep/stray-8")
  stray = strays.stray(8)
  assemble(other, stray.rule, stray.region)
  other.click("Test my theory")
  other.press("escape")
  forget_breed(other)

  come_back(tab, other, is_heard: false)
  tab.click(each(put_back, undo_theory))
  tab.click("Field guide")
  expect tab.count(css(".pen a")) == 0
  tab.back()
  tab.click("Count")
  tab.click("Field guide")
  expect tab.count(css(".pen a")) == 1
}

test "a tab that's behind doesn't list a forgotten stray again" {
  tab = open_tab("/sheep/stray-8")
  tab.click("Count")
  tab.store(:local, "sheep", `{"studies":{}}`, is_heard: false)
  tab.click("Remove note 1")
  expect tab.count(css(".note")) == 0 and not saved_text(tab).contains("stray-8")
}
