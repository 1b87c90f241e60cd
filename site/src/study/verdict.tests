import test_tabs { css, open_tab, wait }
import ../player { drawn, fit, pick }

with test_tabs

test "a theory that fits every count can still be refuted, by a pasture that goes on the board" {
  tab = open_tab("/sheep/faintheart")
  fit(tab, "gait", "Two squares")
  fit(tab, "jump", "Fences")
  fit(tab, "turn", "90° either way")
  fit(tab, "next_gait", "Until blocked")
  fit(tab, "next_jump", "Fences")
  tab.click("Count")
  expect tab.is_visible("It fits everything in your notebook.")

  tab.click("Test my theory")
  expect tab.is_visible("Here your theory lets the sheep reach a6, but it can't.")
  expect tab.has_text(css("dialog"), "The count is 7, and your theory says 8.")
  expect tab.count(css(".evidence .ring")) == 8
  expect tab.attribute(css(".evidence .fence"), "data-square") == "c6"
  expect tab.attribute(css(".evidence .refused"), "data-square") == "a6"

  tab.click("Think again")
  expect (drawn(tab, "fence"), drawn(tab, "refused")) == ("c6", "a6")
  expect tab.is_visible("The sheep can reach 7 squares. It can't reach a6.")
  expect tab.is_visible("It goes against 1 of your notes.")

  // The ruling is about that pasture alone.
  pick(tab, "a1")
  expect drawn(tab, "refused") == ""
}

test "when the counts agree, the rejection still shows a square" {
  tab = open_tab("/sheep/catercorner")
  fit(tab, "gait", "Any distance")
  tab.click("Test my theory")
  expect tab.has_text(css("dialog"), "The count is 12 either way, but the squares are different.")
  tab.press("escape")
  expect tab.texts(css(".note .fit")) == ["not d5"]

  tab.click("Test my theory")
  tab.click("Think again")
  expect tab.count(css(".note")) == 1
}

test "a theory that's too narrow is shown a square that it missed" {
  tab = open_tab("/sheep/catercorner")
  fit(tab, "heading", "Diagonally")
  tab.click("Test my theory")
  expect tab.is_visible("Here the sheep can reach f6, but your theory says that it can't.")
  tab.click("Think again")
  expect drawn(tab, "reached") == "f6"
  expect tab.is_visible("The sheep can reach 12 squares. It can reach f6.")

  // This has the right count, so only the square tells against it.
  fit(tab, "heading", "Straight")
  fit(tab, "gait", "Any distance")
  expect tab.texts(css(".note .fit")) == ["also f6"]
}

test "the right theory is accepted, and stays accepted" {
  tab = open_tab("/sheep/butterfoot")
  fit(tab, "gait", "Until blocked")
  tab.click("Test my theory")
  expect tab.is_visible("That's how it moves!")
  expect not tab.has_text(css("dialog"), "You put it differently")
  tab.reload()
  expect tab.is_visible("You've found its rule") and not tab.is_visible("Test my theory")
}

test "the two ways of moving may be given in either order" {
  tab = open_tab("/sheep/chequerback")
  fit(tab, "gait", "Over a companion")
  tab.click("Add a second way")
  fit(tab, "heading", "Diagonally", in_second_way: true)
  tab.click("Test my theory")
  expect tab.has_text(css("dialog"), "You put it differently")
}

test "a rejection's picture has letters and numbers, in line with the square that it names" {
  tab = open_tab("/sheep/catercorner")
  (width, height) = each((1280, 800), (340, 700), (932, 320))
  tab.resize(width, height)
  fit(tab, "heading", "Diagonally")
  tab.click("Test my theory")
  expect tab.has_text(css("dialog"), "can reach f6")
  expect tab.texts(css(".evidence span")).join("") == "7654321abcdefg"

  wait(1s)
  mark = tab.bounding_box(css(".evidence .reached"))
  letter = tab.bounding_box(css(".evidence span", text: "f"))
  number = tab.bounding_box(css(".evidence span", text: "6"))
  expect mark.x < letter.x + letter.width / 2.0 < mark.x + mark.width
  expect mark.y < number.y + number.height / 2.0 < mark.y + mark.height
}
