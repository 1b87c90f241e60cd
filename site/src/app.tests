import test_tabs { css, open_blank_tab, open_tab, wait }
import ./player { drawn, solve_butterfoot, square }

with test_tabs

test "the field guide lists four breeds in each region" {
  tab = open_tab("/")
  expect tab.texts(css("section h2")) == ["The Meadow", "The Hill", "The Moor", "Strays"]
  expect tab.texts(css("section:first-of-type h3"))
    == ["Catercorner", "Butterfoot", "Clingwool", "Summit Shag"]
  expect tab.count(css(".breed")) == 12
}

test "an unknown address leads back to the guide" {
  tab = open_tab(each("/nowhere", "/sheep/goat", "/sheep/stray-0"))
  tab.click("Back to the field guide")
  expect tab.is_visible("The Meadow")
}

test "the game fits a phone, and can be played by touch" {
  tab = open_blank_tab()
  tab.add_touch_screen()
  tab.resize(340, 700)
  tab.visit("/")
  expect not tab.overflows_horizontally(css("html"))

  tab.visit("/sheep/butterfoot")
  for target in [square("d5"), square("a1"), square("a1"), "Count"] { tab.tap(target) }
  expect tab.is_visible("The sheep can reach 3 squares.") and drawn(tab, "fence") == "d5"
  expect not tab.overflows_horizontally(css("html"))

  // Opening a note brings the board back into the window.
  tab.tap(css(".note"))
  wait(1s)
  expect tab.bounding_box(css(".board")).y >= 0.0

  solve_butterfoot(tab)
  wait(1s)
  expect tab.bounding_box(css(".board")).y >= 0.0
  for name in ["e2", "a2"] { tab.tap(square(name)) }
  expect drawn(tab, "sheep") == "a2 f3"
  expect not tab.overflows_horizontally(css("html"))
}
