import test_tabs { BrowserTab, css, open_blank_tab, open_tab, wait }
import ../player { drawn, pick, square, uncounted }

with test_tabs

fn drag_through(tab: BrowserTab, names: Str) {
  for at, name in names.split(' ').list() {
    tab.hover(square(name))
    if at == 0 { tab.pointer_down() }
  }

  tab.pointer_up()
}

// The fences, the companions and the clover.
fn pieces(tab: BrowserTab) -> (Text, Text, Text) {
  (drawn(tab, "fence"), drawn(tab, "companion"), drawn(tab, "clover"))
}

test "a tool adds its piece, takes it away again, and replaces the other kind" {
  tab = open_tab("/sheep/catercorner")
  pick(tab, "a1 b2 c3 b2")
  tab.click("Companion")
  pick(tab, "c3 g7")
  expect drawn(tab, "fence") == "a1"
  expect drawn(tab, "companion") == "c3 g7"
  expect tab.name_of(square("g7")) == "g7, companion"
}

test "the sheep is picked up by a click, and won't stand on a fence" {
  tab = open_tab("/sheep/catercorner")
  pick(tab, "a1 d4 a1")
  expect tab.name_of(square("d4")) == "d4, the sheep"
  pick(tab, "b6")
  expect tab.name_of(square("b6")) == "b6, the sheep"
  expect drawn(tab, "fence") == "a1"
}

test "a drag lays a row of fences round the sheep, and is undone as one step" {
  tab = open_tab("/sheep/catercorner")
  pick(tab, "a1")
  drag_through(tab, "b4 c4 d4 e4")
  tab.hover(square("f4"))
  expect drawn(tab, "fence") == "a1 b4 c4 e4"
  tab.click("Undo")
  expect drawn(tab, "fence") == "a1"
}

test "a drag that comes back to its first square isn't also a click" {
  tab = open_tab("/sheep/catercorner")
  drag_through(tab, "a1 a2 a1")
  expect drawn(tab, "fence") == "a1 a2"
}

test "the sheep can be dragged with any tool" {
  tab = open_tab("/sheep/catercorner")
  drag_through(tab, "d4 d5 d6")
  expect tab.name_of(square("d6")) == "d6, the sheep"
  expect drawn(tab, "fence") == ""
}

test "clearing the pasture can be undone" {
  tab = open_tab("/sheep/catercorner")
  expect tab.is_disabled("Undo") and tab.is_disabled("Clear the pasture")
  pick(tab, "a1 g2")
  tab.click("Clear the pasture")
  expect drawn(tab, "fence") == ""
  tab.click("Undo")
  expect drawn(tab, "fence") == "a1 g2"
}

test "two fingers on the board, as for a pinch, aren't a drag from one to the other" {
  tab = open_blank_tab()
  tab.add_touch_screen()
  tab.visit("/sheep/catercorner")
  tab.finger_down(square("b2"), 10.0, 10.0)
  tab.finger_down(square("f6"), 10.0, 10.0, finger: 2)
  tab.cancel_touch()
  expect drawn(tab, "fence") == ""
}

test "the sheep and the pieces are drawn on the squares that were chosen" {
  tab = open_tab("/sheep/catercorner")
  pick(tab, "f7 d4 a3")
  wait(1s)
  for (name, figure) in [("f7", ".board .fence"), ("a3", ".subject")] {
    (place, box) = (tab.bounding_box(square(name)), tab.bounding_box(css(figure)))
    expect place.x < box.x + box.width / 2.0 < place.x + place.width
    expect place.y < box.y + box.height / 2.0 < place.y + place.height
  }
}

test "a pasture that hasn't been counted yet outlasts a reload" {
  tab = open_tab("/sheep/catercorner")
  tab.click("Count")
  pick(tab, "a1 b2 d4 f6")
  tab.reload()
  expect drawn(tab, "fence") == "a1 b2" and tab.name_of(square("f6")) == "f6, the sheep"
  expect tab.is_visible(uncounted) and tab.count(css(".note")) == 1
}

test "a drag that takes pieces away leaves the other kind, and is undone as one step" {
  (tool, other) = each(("Fence", "Companion"), ("Companion", "Fence"))
  tab = open_tab("/sheep/catercorner")
  tab.click(other)
  pick(tab, "b1")
  tab.click(tool)
  pick(tab, "a1 c1")
  drag_through(tab, "a1 b1 c1")
  expect (drawn(tab, tool.lower_ascii()), drawn(tab, other.lower_ascii())) == ("", "b1")
  tab.click("Undo")
  expect (drawn(tab, tool.lower_ascii()), drawn(tab, other.lower_ascii())) == ("a1 c1", "b1")
}

test "clover is dragged over pieces and pulled up round them, and the sheep won't stand on it" {
  tab = open_tab("/sheep/catercorner")
  pick(tab, "a1")
  tab.click("Companion")
  pick(tab, "b1")
  tab.press("4")
  drag_through(tab, "a1 b1 c1")
  expect pieces(tab) == ("", "", "a1 b1 c1")

  tab.click("Fence")
  pick(tab, "b1")
  tab.click("Clover")
  drag_through(tab, "a1 b1 c1")
  expect pieces(tab) == ("b1", "", "")
  tab.click("Undo")
  expect pieces(tab) == ("b1", "", "a1 c1")

  tab.click("Sheep")
  pick(tab, "a1")
  for _ in 0..2 {
    expect pieces(tab) == ("b1", "", "a1 c1") and tab.name_of(square("d4")) == "d4, the sheep"
    tab.reload()
  }
}

test "clover is planted by the keyboard, named on its square, and cleared with the rest" {
  tab = open_tab("/sheep/catercorner")
  tab.focus(square("d5"))
  for key in ["4", "enter", "up", "enter", "up", "enter", "enter"] { tab.press(key) }
  expect ["d5", "d6", "d7"].map(name => tab.name_of(square(name)))
    == ["d5, clover, in your theory's reach", "d6, clover", "d7, grass"]

  tab.click("Clear the pasture")
  expect drawn(tab, "clover") == ""
  tab.click("Undo")
  drag_through(tab, "c4 d4 e4")
  expect drawn(tab, "clover") == "c4 d5 d6 e4" and drawn(tab, "ring") == "c4 d3 d5 e4"
}

test "the four tools share one row with Undo and Clear, in a window of any width" {
  set_time_limit(2m)
  tab = open_tab("/sheep/catercorner")
  for width in [340, 479, 480, 560, 895, 896, 1280] {
    for height in [500, 700, 768, 800, 1080] {
      tab.resize(width, height)
      (boxes, board) = (tab.bounding_boxes(css(".toolbar button")), tab.bounding_box(css(".board")))
      expect boxes.size == 6 and boxes[5].x + boxes[5].width < board.x + board.width + 1.0
      for at in 1..6 {
        expect boxes[at].x > boxes[at - 1].x + boxes[at - 1].width - 1.0
      }

      expect not tab.overflows_horizontally(css(".toolbar button, html"))
    }
  }
}
