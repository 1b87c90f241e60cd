import test_tabs { css, open_tab }
import ../player { drawn, first_theory, fit, pick, test_and_go_home, theory, undo_theory }
import ../tabs { come_back, fall_behind, go_away }

with test_tabs

test "the board draws the theory's moves, and not the sheep's" {
  tab = open_tab("/sheep/catercorner")
  expect drawn(tab, "ring") == "c4 d3 d5 e4"
  fit(tab, "heading", "Uphill")
  fit(tab, "gait", "Until blocked")
  pick(tab, "d6")
  expect drawn(tab, "ring") == "a7 d5 g7"
  expect tab.texts(css(".prediction")) == ["Your theory says 3."]
  expect tab.is_visible("It sets off uphill and slides until it's blocked.")

  tab.click("Draw it on the pasture")
  expect drawn(tab, "ring") == ""
}

test "a turn is drawn through its corner" {
  tab = open_tab("/sheep/crookback")
  fit(tab, "heading", "Uphill")
  fit(tab, "turn", "90° right")
  fit(tab, "next_gait", "Two squares")
  pick(tab, "c5 f4")
  expect drawn(tab, "ring") == "f5"
  expect tab.attribute(css(".tracks"), "d") == "M 350 350 L 350 250 L 550 250"
}

test "each region offers more slots than the last" {
  tab = open_tab("/sheep/catercorner")
  fit(tab, "gait", "Two squares")
  expect tab.texts(css(".slot small")) == ["Sets off", "Goes"]

  tab.visit("/sheep/paladin")
  fit(tab, "gait", "Two squares")
  expect tab.texts(css(".slot small")) == ["Sets off", "Goes", "Jumps", "Turns"]
  expect not tab.is_visible("Add a second way")

  tab.visit("/sheep/chequerback")
  tab.click("Add a second way")
  expect tab.texts(css(".slot small"))
    == ["Sets off", "Goes", "Turns", "Or sets off", "Goes", "Turns"]
}

test "a second way adds its squares to the first's, until it's removed" {
  tab = open_tab("/sheep/chequerback")
  tab.click("Add a second way")
  expect tab.texts(css(".prediction")) == ["Your theory says 4."]
  fit(tab, "heading", "Uphill", in_second_way: true)
  tab.reload()
  expect drawn(tab, "ring") == "c4 c5 d3 d5 e4 e5"

  fit(tab, "gait", "Two squares", in_second_way: true)
  tab.click("Remove the second way")
  tab.click(css(".tray button", text: "Diagonally"))
  expect drawn(tab, "ring") == "c3 c5 e3 e5"
}

test "each note says whether the theory fits it" {
  tab = open_tab("/sheep/butterfoot")
  tab.click("Count")
  pick(tab, "d4 d6")
  tab.click("Count")
  pick(tab, "d7")
  tab.click("Count")
  expect tab.texts(css(".note .count")) == ["3", "4", "4"]
  expect tab.texts(css(".note .fit")) == ["fits", "fits", "fits"]

  fit(tab, "gait", "Two squares")
  expect tab.texts(css(".note .fit")) == ["fits", "your theory says 3", "fits"]
}

test "a tab that hasn't yet heard of another's part doesn't take it out again" {
  tab = open_tab("/sheep/catercorner")
  fall_behind(tab, other => fit(other, "gait", "Any distance"))
  fit(tab, "heading", "Diagonally")
  expect theory(tab) == "It sets off diagonally and goes any distance."
}

test "Undo brings back a second way with its parts, and then takes back a change at a time" {
  tab = open_tab("/sheep/old-riddle")
  tab.click("Add a second way")
  fit(tab, "gait", "Two squares", in_second_way: true)
  tab.click("Remove the second way")
  tab.click(undo_theory)
  expect theory(tab)
    == "{first_theory} Or it sets off straight and goes two squares, jumping nothing on the way."
  for _ in 0..2 { tab.click(undo_theory) }
  expect theory(tab) == first_theory and tab.is_disabled(undo_theory)
}

test "Undo brings back a turn with its leg, but not the ribbon that a rejection cost" {
  tab = open_tab("/sheep/paladin")
  fit(tab, "turn", "90° right")
  fit(tab, "next_gait", "Until blocked")
  fit(tab, "turn", "Never")
  for label in ["Test my theory", "Think again", undo_theory] { tab.click(label) }

  words = "{first_theory} Then it turns 90° right and slides until it's blocked, jumping nothing on the way."
  expect theory(tab) == words and tab.count(css(".note .refused")) == 1
  tab.reload()
  expect theory(tab) == words and tab.is_disabled(undo_theory)

  fit(tab, "gait", "Two squares")
  fit(tab, "jump", "Anything")
  fit(tab, "turn", "90° either way")
  fit(tab, "next_gait", "One square")
  test_and_go_home(tab)
  expect tab.count(css(".sharp_eye")) == 1 and tab.count(css(".won")) == 0
}

test "choosing the part that's already there is nothing to undo" {
  tab = open_tab("/sheep/paladin")
  fit(tab, "heading", "Straight")
  expect tab.is_disabled(undo_theory)
  for _ in 0..2 { fit(tab, "heading", "Uphill") }
  tab.click(undo_theory)
  expect theory(tab) == first_theory and tab.is_disabled(undo_theory)
}

test "the theory's Undo and the pasture's each leave the other's work alone" {
  tab = open_tab("/sheep/paladin")
  pick(tab, "a1")
  fit(tab, "heading", "Uphill")
  pick(tab, "b1 c1")
  for key in ["u", "control+z"] { tab.press(key) }
  expect drawn(tab, "fence") == "a1" and theory(tab) == "It sets off uphill and goes one square."
  tab.click(undo_theory)
  expect drawn(tab, "fence") == "a1" and theory(tab) == first_theory
}

test "each breed has its own steps, which outlast a visit to the guide" {
  tab = open_tab("/sheep/paladin")
  fit(tab, "heading", "Uphill")
  tab.click("Field guide")
  tab.click("Meet the Catercorner")
  expect tab.is_disabled(undo_theory)
  for _ in 0..2 { tab.back() }
  tab.click(undo_theory)
  expect theory(tab) == first_theory
}

test "another tab's change to the theory ends this tab's steps, and its other work doesn't" {
  (first, second) = (open_tab("/sheep/paladin"), open_tab("/sheep/paladin"))
  fit(first, "heading", "Diagonally")
  second.click("Count")
  fit(second, "heading", "Diagonally")
  expect first.is_enabled(undo_theory) and second.is_disabled(undo_theory)

  fit(second, "gait", "Two squares")
  expect first.is_disabled(undo_theory)
  second.click(undo_theory)
  for tab in [first, second] {
    expect theory(tab) == "It sets off diagonally and goes one square."
      and tab.is_disabled(undo_theory)
  }
}

test "a tab that's behind doesn't undo another's theory, even one that was changed back" {
  tab = open_tab("/sheep/paladin")
  fit(tab, "heading", "Diagonally")
  other = go_away(tab, "/sheep/paladin")
  fit(other, "heading", "Uphill")
  if each(false, true) { fit(other, "heading", "Diagonally") }

  come_back(tab, other, is_heard: false)
  tab.click(undo_theory)
  expect theory(tab) == theory(other) and tab.is_disabled(undo_theory)
}

test "Undo is gone once the rule is found" {
  tab = open_tab("/sheep/butterfoot")
  fit(tab, "gait", "Until blocked")
  expect tab.is_visible(undo_theory)
  tab.click("Test my theory")
  tab.press("escape")
  expect not tab.is_visible(undo_theory)
}

test "Undo stays under the pointer as the parts come and go" {
  tab = open_tab("/sheep/old-riddle")
  tab.resize(each(340, 900, 1280), 1600)
  place = tab.bounding_box(undo_theory)
  tab.click("Add a second way")
  fit(tab, "turn", "90° right")
  expect tab.bounding_box(undo_theory) == place
}
