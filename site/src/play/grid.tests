import test_tabs { becomes_true, css, open_tab }
import ../player { drawn, solve_butterfoot, square }

with test_tabs

test "the arrow keys cross the board, and stop at its edge" {
  tab = open_tab("/sheep/catercorner")
  tab.focus(square("f6"))
  for key in ["right", "right", "up", "enter", "down", "left", "space"] { tab.press(key) }
  expect drawn(tab, "fence") == "f6 g7"
}

test "Alt+Left, which is the browser's Back, doesn't move the focus as Left does" {
  tab = open_tab("/sheep/catercorner")
  tab.press_in(square("c2"), "alt+left")
  expect tab.is_focused(square("c2"))
  tab.press("left")
  expect tab.is_focused(square("b2"))
}

test "on either board, an arrow moves the focus just when Alt, Control and Meta are all up" {
  set_time_limit(2m)
  tab = open_tab("/sheep/butterfoot")
  if each(false, true) { solve_butterfoot(tab) }
  for held in ["", "alt+", "control+", "meta+", "control+alt+"] {
    for shift in ["", "shift+"] {
      for (key, next) in [("left", "b2"), ("right", "d2"), ("up", "c3"), ("down", "c1")] {
        tab.press_in(square("c2"), held + shift + key)
        expect tab.is_focused(square(if held == "" { next } else { "c2" }))
      }
    }
  }
}

// A test's browser has no Back key, but it does scroll by a page for Alt+Down.
test "the browser acts on an arrow that the board leaves to it" {
  tab = open_tab("/sheep/catercorner")
  tab.resize(1280, 400)
  tab.press_in(square("c7"), "alt+down")
  expect becomes_true(2s, () => tab.bounding_box(css("h1")).y < 0.0)
}
