import test_tabs { css, open_tab, wait }
import ../player { drawn, fit, is_offered, pick, put, uncounted }

with test_tabs

test "the count is hidden until it's asked for, and again when the pasture changes" {
  tab = open_tab("/sheep/catercorner")
  expect tab.is_visible(uncounted)
  tab.click("Count")
  expect tab.is_visible("The sheep can reach 12 squares.")
  expect tab.texts(css(".bubble")) == ["12"]

  pick(tab, "f6")
  expect tab.is_visible(uncounted)
  expect tab.count(css(".bubble")) == 0
  tab.click("Count")
  expect tab.is_visible("The sheep can reach 10 squares.")
  expect tab.texts(css(".note .count")) == ["10", "12"]
}

test "a pasture that's counted twice gets one note" {
  tab = open_tab("/sheep/clingwool")
  tab.double_click("Count")
  pick(tab, "a1 a1")
  expect tab.is_visible("The sheep can reach 0 squares.")
  expect tab.texts(css(".note .count")) == ["0"]
}

test "a note sketches its pasture, and puts it back on the board" {
  tab = open_tab("/sheep/clingwool")
  pick(tab, "b7")
  tab.click("Companion")
  pick(tab, "f4 d4 b4")
  tab.click("Count")
  expect tab.is_visible("The sheep can reach 1 square.")
  expect tab.attribute(css(".note .companion"), "cx") == "550"
  expect tab.attribute(css(".note .companion"), "cy") == "350"
  expect tab.attribute(css(".note .fence"), "x") == "108"
  expect tab.attribute(css(".note .sheep"), "transform") == "translate(150 350)"

  tab.click("Clear the pasture")
  tab.click(css(".note"))
  expect (drawn(tab, "fence"), drawn(tab, "companion")) == ("b7", "f4")
}

test "notes outlast a reload, and each breed has its own" {
  tab = open_tab("/sheep/catercorner")
  pick(tab, "c3")
  tab.click("Count")
  tab.reload()
  expect tab.is_visible("The sheep can reach 9 squares.")
  expect drawn(tab, "fence") == "c3"
  tab.click("Field guide")
  tab.click(css(".breed", showing: "Butterfoot"))
  expect tab.count(css(".note")) == 0 and drawn(tab, "fence") == ""
}

test "two tabs add to the same notebook" {
  (first, second) = (open_tab("/sheep/catercorner"), open_tab("/sheep/catercorner"))
  pick(first, "c3")
  second.click("Count")
  first.click("Count")
  expect second.texts(css(".note .count")) == ["9", "12"]
}

test "two tabs that are each rejected keep one another's notes, squares and clues" {
  (first, second) = (open_tab("/sheep/catercorner"), open_tab("/sheep/catercorner"))
  pick(first, "c3")
  first.click("Count")
  second.click("Test my theory")
  first.click("Ask the shepherd")
  fit(first, "heading", "Diagonally")
  first.click("Test my theory")

  second.click("Think again")
  expect second.is_visible("The sheep can reach 12 squares. It can't reach d5. It can reach f6.")
  expect second.texts(css(".note .count")) == ["12", "9"]
  expect second.texts(css("aside p")) == ["“It sets off diagonally…”"]
}

test "a note sketches its clover, and puts it back on the board" {
  tab = open_tab("/sheep/clingwool")
  put(tab, "Clover", "b7")
  for label in ["Count", "Clear the pasture", "Count"] { tab.click(label) }
  tab.reload()
  expect tab.attribute(css(".note .clover"), "transform") == "translate(150 50)"
  tab.click(css(".note", showing: "Note 1"))
  expect drawn(tab, "clover") == "b7"
}

test "clover tells the Butterfoot's slide from a step" {
  tab = open_tab("/sheep/butterfoot")
  put(tab, "Clover", "d5 d7 g4")
  expect tab.texts(css(".prediction")) == ["Your theory says 4, and 1 with clover."]
  tab.click("Count")
  expect tab.is_visible("The sheep can reach 4 squares, 2 with clover.")
  expect tab.texts(css(".note :is(.count, .with-clover, .fit)"))
    == ["4", "2 with clover", "your theory says 1 with clover"]
  expect tab.is_visible("It goes against 1 of your notes.")

  fit(tab, "gait", "Until blocked")
  expect tab.texts(css(".prediction")) == ["Your theory says 4, and 2 with clover."]
  expect tab.texts(css(".note .fit")) == ["fits"]
  expect tab.is_visible("It fits everything in your notebook.")

  fit(tab, "gait", "Any distance")
  expect tab.texts(css(".note .fit")) == ["your theory says 12"]
}

test "clover that two routes end on counts once, and a sheep can turn on it" {
  tab = open_tab("/sheep/faintheart")
  pick(tab, "g6 f7")
  put(tab, "Clover", "d6 e6 f6")
  tab.click("Count")
  expect tab.is_visible("The sheep can reach 7 squares, 1 with clover.")
}

test "a sheep can hop onto clover, but not over it" {
  tab = open_tab("/sheep/clingwool")
  put(tab, "Companion", "d5")
  put(tab, "Clover", "d6 e4")
  tab.click("Count")
  expect tab.is_visible("The sheep can reach 1 square, 1 with clover.")
}

test "pastures that differ only in clover are separate notes, and a rejection has none" {
  tab = open_tab("/sheep/butterfoot")
  tab.click("Count")
  expect tab.is_visible("The sheep can reach 4 squares.")
  put(tab, "Clover", "d5")
  expect tab.is_visible(uncounted)
  tab.click("Count")
  expect tab.is_visible("The sheep can reach 4 squares, 0 with clover.")
  expect tab.count(css(".note")) == 2

  for label in ["Test my theory", "Think again"] { tab.click(label) }
  expect drawn(tab, "clover") == "" and drawn(tab, "fence") == ""
  expect tab.count(css(".note")) == 2 and tab.count(css(".note:has(.reached, .refused)")) == 1
  expect tab.count(css(".note:has(.clover):has(.reached, .refused)")) == 0
  expect not is_offered(tab)
}

test "a wrong clover number takes three lines of a note at most" {
  set_time_limit(2m)
  (id, gait, clover, predicted) = each(
    ("butterfoot", "One square", "d5", 1),
    ("catercorner", "Any distance", "d1 d2 d3 d5 d6 d7 a4 b4 c4 e4 f4 g4", 12),
  )
  tab = open_tab("/sheep/{id}")
  fit(tab, "gait", gait)
  put(tab, "Clover", clover)
  tab.click("Count")
  expect tab.texts(css(".note .fit")) == ["your theory says {predicted} with clover"]

  // A note grows as it's pinned up. Its lines are 14 pixels high, and it's narrowest at 330.
  wait(1s)
  for width in [1280, 340, 330] {
    tab.resize(width, 800)
    expect tab.bounding_box(css(".note .fit")).height < 3.5 * 14.0
    expect not tab.overflows_horizontally(css(".note"))
  }
}
