// Forgetting a breed, as the player meets it in another tab.
import test_tabs { BrowserTab, css, open_blank_tab, open_tab }
import ./player { drawn, fit, pick, solve_butterfoot, square }

with test_tabs

const put_back = "Put it back"
const undo_theory = "Undo theory change"

// Returns a tab that has the same game, and that `away` hears nothing of until it comes back.
fn go_away(away: BrowserTab) -> BrowserTab {
  other = open_blank_tab(browser: "other")
  other.store(:local, "sheep", away.stored(:local, "sheep"))
  other.visit("/sheep/butterfoot")
  other
}

fn come_back(away: BrowserTab, other: BrowserTab) {
  away.store(:local, "sheep", other.stored(:local, "sheep"))
}

fn find_rule(tab: BrowserTab) {
  fit(tab, "heading", "Straight")
  fit(tab, "gait", "Until blocked")
  tab.click("Test my theory")
  tab.press("escape")
}

fn forget(tab: BrowserTab) {
  if not tab.is_visible("You've found its rule") { find_rule(tab) }
  for label in ["Forget this breed", "Forget"] { tab.click(label) }
}

fn theory(tab: BrowserTab) -> Text { tab.texts(css(".sentence"))[0] }

test "a forgotten note can't be put back by a tab that was away" {
  set_time_limit(2m)
  tab = open_tab("/sheep/butterfoot")
  for target in [square("d5"), "Count", "Remove note 1"] { tab.click(target) }
  other = go_away(tab)
  forget(other)
  expect drawn(other, "fence") == "d5"
  for label in ["Clear the pasture", "Count", "Remove note 1"] { other.click(label) }

  come_back(tab, other)
  expect not tab.is_visible(put_back)
  other.click(put_back)
  expect other.texts(css(".note .count")) == ["4"] and other.count(css(".note .fence")) == 0
}

test "a forgotten theory can't be brought back by a tab that was away" {
  set_time_limit(2m)
  tab = open_tab("/sheep/butterfoot")
  for part in ["Diagonally", "Uphill"] { fit(tab, "heading", part) }
  other = go_away(tab)
  forget(other)
  for part in ["Any way", "Uphill"] { fit(other, "heading", part) }

  come_back(tab, other)
  expect tab.is_disabled(undo_theory)
  other.click(undo_theory)
  expect other.texts(css(".tray [aria-pressed=true]")) == ["Any way"]
}

test "a forgotten move can't be brought back by a tab that was away" {
  set_time_limit(2m)
  tab = open_tab("/")
  solve_butterfoot(tab)
  for target in [square("f3"), square("f1"), "Start over"] { tab.click(target) }
  other = go_away(tab)
  forget(other)
  solve_butterfoot(other)
  for target in [square("e2"), square("e1"), "Start over"] { other.click(target) }

  come_back(tab, other)
  expect tab.is_disabled("Undo")
  other.click("Undo")
  expect drawn(other, "sheep") == "e1 f3" and other.texts(css(".tally dd"))[1] == "1"
}

test "forgetting one breed ends nothing for another" {
  set_time_limit(2m)
  tab = open_tab("/sheep/paladin")
  for label in ["Count", "Remove note 1"] { tab.click(label) }
  fit(tab, "heading", "Diagonally")
  forget(open_tab("/sheep/butterfoot"))
  for label in [put_back, undo_theory] { tab.click(label) }
  expect tab.texts(css(".note .count")) == ["8"]
  expect theory(tab) == "It sets off straight and goes one square."
}

test "forgetting leaves the pasture on an open board, with its Undo" {
  set_time_limit(2m)
  tab = open_tab("/sheep/butterfoot")
  pick(tab, "a1 b1")
  forget(tab)
  expect drawn(tab, "fence") == "a1 b1"
  tab.click("Undo")
  expect drawn(tab, "fence") == "a1"
}
