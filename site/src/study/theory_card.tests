import test_tabs { css, open_tab }
import ../player { drawn, fit, pick }

with test_tabs

test "the board draws the theory's moves, and not the sheep's" {
  tab = open_tab("/sheep/catercorner")
  expect drawn(tab, "ring") == "c4 d3 d5 e4"
  fit(tab, "heading", "Uphill")
  fit(tab, "gait", "Until blocked")
  pick(tab, "d6")
  expect drawn(tab, "ring") == "a7 d5 g7"
  expect tab.texts(css(".prediction")) == ["Your theory says 3."]
  expect tab.is_visible("It sets off uphill and slides until it's blocked.")

  tab.click("Draw it on the pasture")
  expect drawn(tab, "ring") == ""
}

test "a turn is drawn through its corner" {
  tab = open_tab("/sheep/crookback")
  fit(tab, "heading", "Uphill")
  fit(tab, "turn", "90° right")
  fit(tab, "next_gait", "Two squares")
  pick(tab, "c5 f4")
  expect drawn(tab, "ring") == "f5"
  expect tab.attribute(css(".tracks"), "d") == "M 350 350 L 350 250 L 550 250"
}

test "each region offers more slots than the last" {
  tab = open_tab("/sheep/catercorner")
  fit(tab, "gait", "Two squares")
  expect tab.texts(css(".slot small")) == ["Sets off", "Goes"]

  tab.visit("/sheep/paladin")
  fit(tab, "gait", "Two squares")
  expect tab.texts(css(".slot small")) == ["Sets off", "Goes", "Jumps", "Turns"]
  expect not tab.is_visible("Add a second way")

  tab.visit("/sheep/chequerback")
  tab.click("Add a second way")
  expect tab.texts(css(".slot small"))
    == ["Sets off", "Goes", "Turns", "Or sets off", "Goes", "Turns"]
}

test "a second way adds its squares to the first's, until it's removed" {
  tab = open_tab("/sheep/chequerback")
  tab.click("Add a second way")
  expect tab.texts(css(".prediction")) == ["Your theory says 4."]
  fit(tab, "heading", "Uphill", in_second_way: true)
  tab.reload()
  expect drawn(tab, "ring") == "c4 c5 d3 d5 e4 e5"

  fit(tab, "gait", "Two squares", in_second_way: true)
  tab.click("Remove the second way")
  tab.click(css(".tray button", text: "Diagonally"))
  expect drawn(tab, "ring") == "c3 c5 e3 e5"
}

test "each note says whether the theory fits it" {
  tab = open_tab("/sheep/butterfoot")
  tab.click("Count")
  pick(tab, "d4 d6")
  tab.click("Count")
  pick(tab, "d7")
  tab.click("Count")
  expect tab.texts(css(".note .count")) == ["3", "4", "4"]
  expect tab.texts(css(".note .fit")) == ["fits", "fits", "fits"]

  fit(tab, "gait", "Two squares")
  expect tab.texts(css(".note .fit")) == ["fits", "not 3", "fits"]
}

test "a tab that hasn't yet heard of another's part doesn't take it out again" {
  (tab, other) = (open_tab("/sheep/catercorner"), open_tab("/sheep/catercorner", browser: "other"))
  fit(other, "gait", "Any distance")
  tab.store(:local, "sheep", other.stored(:local, "sheep") else "", is_heard: false)
  fit(tab, "heading", "Diagonally")
  expect tab.texts(css(".sentence")) == ["It sets off diagonally and goes any distance."]
}
