import test_tabs { BrowserTab, css, open_blank_tab, open_tab, wait }
import ../player { drawn, pick, square }

with test_tabs

fn drag_through(tab: BrowserTab, names: Str) {
  for at, name in names.split(' ').list() {
    tab.hover(square(name))
    if at == 0 { tab.pointer_down() }
  }

  tab.pointer_up()
}

test "a tool adds its piece, takes it away again, and replaces the other kind" {
  tab = open_tab("/sheep/catercorner")
  pick(tab, "a1 b2 c3 b2")
  tab.click("Companion")
  pick(tab, "c3 g7")
  expect drawn(tab, "fence") == "a1"
  expect drawn(tab, "companion") == "c3 g7"
  expect tab.name_of(square("g7")) == "g7, companion"
}

test "the sheep is picked up by a click, and won't stand on a fence" {
  tab = open_tab("/sheep/catercorner")
  pick(tab, "a1 d4 a1")
  expect tab.name_of(square("d4")) == "d4, the sheep"
  pick(tab, "b6")
  expect tab.name_of(square("b6")) == "b6, the sheep"
  expect drawn(tab, "fence") == "a1"
}

test "a drag lays a row of fences round the sheep, and is undone as one step" {
  tab = open_tab("/sheep/catercorner")
  pick(tab, "a1")
  drag_through(tab, "b4 c4 d4 e4")
  tab.hover(square("f4"))
  expect drawn(tab, "fence") == "a1 b4 c4 e4"
  tab.click("Undo")
  expect drawn(tab, "fence") == "a1"
}

test "a drag that comes back to its first square isn't also a click" {
  tab = open_tab("/sheep/catercorner")
  drag_through(tab, "a1 a2 a1")
  expect drawn(tab, "fence") == "a1 a2"
}

test "the sheep can be dragged with any tool" {
  tab = open_tab("/sheep/catercorner")
  drag_through(tab, "d4 d5 d6")
  expect tab.name_of(square("d6")) == "d6, the sheep"
  expect drawn(tab, "fence") == ""
}

test "clearing the pasture can be undone" {
  tab = open_tab("/sheep/catercorner")
  expect tab.is_disabled("Undo") and tab.is_disabled("Clear the pasture")
  pick(tab, "a1 g2")
  tab.click("Clear the pasture")
  expect drawn(tab, "fence") == ""
  tab.click("Undo")
  expect drawn(tab, "fence") == "a1 g2"
}

test "the arrow keys cross the board, and stop at its edge" {
  tab = open_tab("/sheep/catercorner")
  tab.focus(square("f6"))
  for key in ["right", "right", "up", "enter", "down", "left", "space"] { tab.press(key) }
  expect drawn(tab, "fence") == "f6 g7"
}

test "tools, Count and Undo have keys, so the focus can stay on the board" {
  tab = open_tab("/sheep/clingwool")
  tab.focus(square("d4"))
  for key in ["2", "up", "enter", "1", "up", "enter", "c"] { tab.press(key) }
  expect (drawn(tab, "companion"), drawn(tab, "fence")) == ("d5", "d6")
  expect tab.is_visible("The sheep can reach 0 squares.")

  for key in ["u", "c"] { tab.press(key) }
  expect tab.is_visible("The sheep can reach 1 square.")
  for key in ["control+z", "3", "enter"] { tab.press(key) }
  expect drawn(tab, "companion") == "" and tab.name_of(square("d6")) == "d6, the sheep"
}

test "two fingers on the board, as for a pinch, aren't a drag from one to the other" {
  tab = open_blank_tab()
  tab.add_touch_screen()
  tab.visit("/sheep/catercorner")
  tab.finger_down(square("b2"), 10.0, 10.0)
  tab.finger_down(square("f6"), 10.0, 10.0, finger: 2)
  tab.cancel_touch()
  expect drawn(tab, "fence") == ""
}

test "the sheep and the pieces are drawn on the squares that were chosen" {
  tab = open_tab("/sheep/catercorner")
  pick(tab, "f7 d4 a3")
  wait(1s)
  for (name, figure) in [("f7", ".board .fence"), ("a3", ".subject")] {
    (place, box) = (tab.bounding_box(square(name)), tab.bounding_box(css(figure)))
    expect place.x < box.x + box.width / 2.0 < place.x + place.width
    expect place.y < box.y + box.height / 2.0 < place.y + place.height
  }
}

test "a pasture that hasn't been counted yet outlasts a reload" {
  tab = open_tab("/sheep/catercorner")
  tab.click("Count")
  pick(tab, "a1 b2 d4 f6")
  tab.reload()
  expect drawn(tab, "fence") == "a1 b2" and tab.name_of(square("f6")) == "f6, the sheep"
  expect tab.is_visible("How many squares can the sheep reach?") and tab.count(css(".note")) == 1
}

test "a drag that takes pieces away leaves the other kind, and is undone as one step" {
  (tool, other) = each(("Fence", "Companion"), ("Companion", "Fence"))
  tab = open_tab("/sheep/catercorner")
  tab.click(other)
  pick(tab, "b1")
  tab.click(tool)
  pick(tab, "a1 c1")
  drag_through(tab, "a1 b1 c1")
  expect (drawn(tab, tool.lower_ascii()), drawn(tab, other.lower_ascii())) == ("", "b1")
  tab.click("Undo")
  expect (drawn(tab, tool.lower_ascii()), drawn(tab, other.lower_ascii())) == ("a1 c1", "b1")
}
