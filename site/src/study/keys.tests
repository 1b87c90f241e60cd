// The study's keys, as the player meets them.
import test_tabs { BrowserTab, css, open_tab }
import ../player {
  ask, drawn, find_butterfoot_rule, fit, pick, put, put_back, solve_butterfoot, square, undo_theory,
}
import ../tabs { open_saved, saved_text }

with test_tabs

// The tool in hand, the board and the notes.
fn state(tab: BrowserTab) -> List<Text> {
  tab.texts(css(".tools [aria-pressed=true], .note"))
    + [drawn(tab, "fence"), drawn(tab, "companion")]
}

test "tools, Count and Undo have keys, so the focus can stay on the board" {
  tab = open_tab("/sheep/clingwool")
  tab.focus(square("d4"))
  for key in ["2", "up", "enter", "1", "up", "enter", "c"] { tab.press(key) }
  expect (drawn(tab, "companion"), drawn(tab, "fence")) == ("d5", "d6")
  expect tab.is_visible("The sheep can reach 0 squares.")

  for key in ["u", "c"] { tab.press(key) }
  expect tab.is_visible("The sheep can reach 1 square.")
  for key in ["control+z", "3", "enter"] { tab.press(key) }
  expect drawn(tab, "companion") == "" and tab.name_of(square("d6")) == "d6, the sheep"
}

test "the keys work on a page that has just loaded, after asking, and not in a dialog" {
  set_time_limit(2m)
  tab = open_tab("/sheep/butterfoot")
  tab.press("c")
  expect tab.texts(css(".note .count")) == ["4"]
  tab.click(ask)
  expect drawn(tab, "clover") == "d5"
  tab.press("c")
  expect tab.is_visible("The sheep can reach 4 squares, 0 with clover.")
  expect tab.has_text(css(".note[aria-current=true]"), "Note 2")

  fit(tab, "gait", "Until blocked")
  tab.press("u")
  expect drawn(tab, "clover") == ""
  expect tab.is_visible("It sets off straight and slides until it's blocked.")
  tab.press("2")
  pick(tab, "a1")
  expect drawn(tab, "companion") == "a1"

  before = state(tab)
  tab.click("Test my theory")
  for key in ["c", "u", "1", "escape"] { tab.press(key) }
  expect state(tab) == before
}

test "U takes a rejection's pasture off the board, and leaves its note" {
  set_time_limit(2m)
  tab = open_tab("/sheep/butterfoot")
  put(tab, "Clover", "d7")
  put(tab, "Fence", "b4")
  tab.click("Count")
  counted = "The sheep can reach 4 squares, 1 with clover."
  expect tab.is_visible(counted)
  tab.click("Test my theory")
  expect tab.is_visible("Here your theory lets the sheep reach d5, but it can't.")
  tab.click("Think again")
  expect (drawn(tab, "clover"), drawn(tab, "fence"), drawn(tab, "refused")) == ("", "", "d5")

  tab.press("u")
  expect (drawn(tab, "clover"), drawn(tab, "fence")) == ("d7", "b4")
  expect tab.is_visible(counted) and tab.count(css(".note")) == 2
}

test "the sheep, clover and a companion are each taken up by a key, and counted by C" {
  set_time_limit(2m)
  tab = open_tab("/sheep/catercorner")
  for (key, names, told, predicted) in [
    ("3", "a1", "6 squares", "2"),
    ("4", "g7 a2", "6 squares, 1 with clover", "2, and 1 with clover"),
    ("2", "b2", "0 squares, 0 with clover", "2, and 1 with clover"),
  ] {
    tab.press(key)
    pick(tab, names)
    tab.press("c")
    expect tab.is_visible("The sheep can reach {told}.")
    expect tab.texts(css(".prediction")) == ["Your theory says {predicted}."]
  }

  expect tab.texts(css(".note .fit")) == List.filled(3, "your theory says 2")
}

test "each tip names its button's key" {
  tab = open_tab("/sheep/catercorner")
  labels = ["Fence", "Companion", "Sheep", "Clover", "Count", "Undo"]
  expect labels.filter_map(label => tab.attribute(label, "data-tip-keys")).join(" ")
    == "1 2 3 4 C U"
}

fn tool(tab: BrowserTab) -> Text { tab.texts(css(".tools [aria-pressed=true]")).join(" ") }

test "the keys work at every stop of the Tab key, and on the notice's button" {
  set_time_limit(3m)
  tab = open_saved(`{"studies":{"paladin":7}}`, "/sheep/old-riddle")
  for target in ["Count", square("a1"), "Count", "Remove note 2"] { tab.click(target) }
  fit(tab, "heading", "Uphill")
  tab.focus("Dismiss")
  for stop in 0..40 {
    for (key, label) in [("2", "Companion"), ("3", "Sheep"), ("4", "Clover"), ("1", "Fence")] {
      tab.press(key)
      expect tool(tab) == label
    }

    if tab.is_focused("Remove note 1") {
      expect stop > 15
      return
    }

    tab.press("tab")
  }

  panic("the Tab key never reached the notebook")
}

test "wherever the focus is, C and U act once, and Control+Z only on the board's side" {
  set_time_limit(2m)
  tab = open_saved(`{"studies":{"paladin":7}}`, "/sheep/butterfoot")
  pick(tab, "a1 b1 c1")
  target =
    each("Fence", "Dismiss", "Field guide", "Study", "Draw it on the pasture", "Test my theory")
  tab.focus(target)
  for key in ["u", "c"] { tab.press(key) }
  expect drawn(tab, "fence") == "a1 b1" and tab.count(css(".note .fence")) == 2
  tab.press("control+z")
  expect drawn(tab, "fence") == if target == "Fence" { "a1" } else { "a1 b1" }
}

test "the keys work when the button that had the focus has been disabled or removed" {
  set_time_limit(2m)
  tab = open_tab("/sheep/butterfoot")
  for target in [square("a1"), "Count"] { tab.click(target) }
  fit(tab, "heading", "Uphill")
  for at, label in [undo_theory, "Clear the pasture", "Remove note 1", put_back] {
    tab.click(label)
    tab.press(["2", "3", "4", "1"][at])
    expect tool(tab) == ["Companion", "Sheep", "Clover", "Fence"][at]
  }
}

fn open_uncounted() -> BrowserTab {
  tab = open_tab("/sheep/butterfoot")
  pick(tab, "a1")
  tab
}

const untouched: List<Text> = ["Fence", "a1", ""]

test "the keys do nothing with Alt, Control or Meta held" {
  set_time_limit(2m)
  tab = open_uncounted()
  for target in [square("a1"), "Test my theory"] {
    tab.focus(target)
    for held in ["alt", "control", "meta"] {
      for key in ["c", "u", "2"] { tab.press("{held}+{key}") }
    }
  }

  expect state(tab) == untouched
}

test "the keys do nothing in any dialog, and work again once it's shut" {
  set_time_limit(2m)
  tab = open_uncounted()
  opener = each("Ask the shepherd", "Forget this breed", "Test my theory")
  if opener == "Forget this breed" { find_butterfoot_rule(tab) }

  tab.click(opener)
  saved = saved_text(tab)
  for _ in 0..2 {
    for key in ["u", "c", "2"] { tab.press(key) }
    tab.click(css("dialog h2"))
  }

  tab.press("escape")
  expect saved_text(tab) == saved and tool(tab) == "Fence"
  tab.press("2")
  expect tool(tab) == "Companion"
}

test "the keys do nothing on other screens, and work again on coming back" {
  set_time_limit(2m)
  tab = open_uncounted()
  solve_butterfoot(tab)
  (there, back) = each<(Text, Text)>(
    ("Homecoming", "Study"),
    ("Field guide", css(".breed", showing: "Butterfoot")),
  )
  for target in [square("f1"), "Study", there] { tab.click(target) }
  saved = saved_text(tab)
  for key in ["u", "c", "2"] { tab.press(key) }
  tab.click(back)
  expect saved_text(tab) == saved and state(tab) == untouched

  pick(tab, "b1 c1")
  for key in ["u", "c"] { tab.press(key) }
  expect tab.count(css(".note .fence")) == 2
}
