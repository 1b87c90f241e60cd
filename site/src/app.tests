import test_tabs { BrowserTab, becomes_true, css, open_blank_tab, open_tab, wait }
import ./player {
  another_fits, ask, assemble, drawn, first_theory, fit, is_in_window, nothing_else, pick,
  ribbons_won, solve_butterfoot, square, test_and_go_home, theory,
}
import ./rules/board
import ./rules/breed { Breed }
import ./rules/breeds
import ./rules/strays
import ./rules/wording

with test_tabs

test "the field guide lists four breeds in each region" {
  tab = open_tab("/")
  expect tab.texts(css("section h2")) == ["The Meadow", "The Hill", "The Moor", "Strays"]
  expect tab.texts(css("section:first-of-type h3"))
    == ["Catercorner", "Butterfoot", "Clingwool", "Summit Shag"]
  expect tab.count(css(".breed")) == 12
}

test "until its rule is found, a breed's card has only its name and its rumor" {
  tab = open_tab("/sheep/catercorner")
  tab.click("Test my theory")
  tab.click("Think again")
  tab.click("Ask the shepherd")
  tab.click("Field guide")
  expect tab.texts(css(".breed :is(h3, p)")) == breeds.all().flat_map(it => [it.name, it.rumor])
}

test "an unknown address leads back to the guide" {
  tab = open_tab(each("/nowhere", "/sheep/goat", "/sheep/stray-0"))
  tab.click("Back to the field guide")
  expect tab.is_visible("The Meadow")
}

test "the game fits a phone, and can be played by touch" {
  tab = open_blank_tab()
  tab.add_touch_screen()
  tab.resize(340, 700)
  tab.visit("/")
  expect not tab.overflows_horizontally(css("html"))

  tab.visit("/sheep/butterfoot")
  for target in [square("d5"), square("a1"), square("a1"), "Count"] { tab.tap(target) }
  expect tab.is_visible("The sheep can reach 3 squares.") and drawn(tab, "fence") == "d5"
  expect not tab.overflows_horizontally(css("html"))

  // Opening a note brings the board back into the window.
  tab.tap(css(".note"))
  wait(1s)
  expect tab.bounding_box(css(".board")).y >= 0.0

  solve_butterfoot(tab)
  wait(1s)
  expect tab.bounding_box(css(".board")).y >= 0.0
  for name in ["e2", "a2"] { tab.tap(square(name)) }
  expect drawn(tab, "sheep") == "a2 f3"
  expect not tab.overflows_horizontally(css("html"))
}

// Assembles the true rule with the page's own controls, and then clicks through its solution.
fn play(tab: BrowserTab, breed: Breed) {
  assemble(tab, breed.rule, breed.region)
  words = wording.describe(breed.rule, breed.region)
  tab.click("Test my theory")
  expect tab.texts(css("dialog .sentence")) == [words]
  tab.click(css("dialog button", text: "Bring the flock home"))
  expect tab.texts(css(".sentence")) == [words]
  for move in breed.homecoming().solution {
    pick(tab, "{board.name_of(move.from)} {board.name_of(move.to)}")
  }

  expect tab.is_visible("There's no shorter way.")
}

test "every breed can be played to its end, each leading on to the next" {
  set_time_limit(5m)
  tab = open_tab("/")
  for breed in breeds.all() {
    tab.click("Meet the {breed.name}")
    play(tab, breed)
  }

  tab.click("Every flock in the guide is home")
  expect tab.texts(css(".score")) == ["12 of 12 flocks home, and 36 of 36 ribbons won"]
  expect tab.texts(css(".known")) == breeds.all().map(it => wording.describe(it.rule, it.region))
}

test "the short game in README.md goes as it's told" {
  set_time_limit(2m)
  tab = open_tab("/")
  for target in [css(".breed", showing: "Butterfoot"), "Count"] { tab.click(target) }
  expect tab.is_visible("The sheep can reach 4 squares.") and theory(tab) == first_theory
  for target in [square("d5"), "Count"] { tab.click(target) }
  expect tab.is_visible("The sheep can reach 3 squares.")
  expect tab.is_visible("It fits everything in your notebook.")

  tab.click(ask)
  expect tab.is_visible(another_fits) and drawn(tab, "clover") == "d5"
  tab.click("Count")
  expect tab.is_visible("The sheep can reach 4 squares, 0 with clover.")
  fit(tab, "gait", "Until blocked")
  for label in [ask, "Count"] { tab.click(label) }
  expect drawn(tab, "clover") == "d7"
  expect tab.is_visible("The sheep can reach 4 squares, 1 with clover.")
  tab.click(ask)
  expect tab.is_visible(nothing_else)

  test_and_go_home(tab)
  pick(tab, "f3 f1 e2 e1 e1 b1 f1 c1 b1 b7 c1 c7")
  expect tab.is_visible("Home in 6 moves") and ribbons_won(tab).size == 3
}

test "a stray can be played to its end" {
  set_time_limit(2m)
  play(open_tab("/sheep/stray-8"), strays.stray(8))
}

test "no run of random steps breaks either half of the game" {
  set_time_limit(2m)
  tab = open_tab("/sheep/old-riddle")
  tab.run_random_steps(80)

  friend = open_tab("/", browser: "friend")
  solve_butterfoot(friend)
  friend.run_random_steps(80)
}

// A long notebook lets the page scroll a long way past the board.
fn open_with_notes() -> BrowserTab {
  tab = open_tab("/sheep/old-riddle")
  for name in "a7 b7 c7 d7 e7 f7 g7 a6 b6 c6 d6 e6".words() {
    pick(tab, name)
    tab.press("c")
  }

  tab
}

test "in a wide, low window, the arrow keys bring the bottom row into sight" {
  tab = open_with_notes()
  tab.resize(932, 400)
  for _ in 0..5 { tab.press("down") }
  wait(1s)
  expect tab.is_focused(square("e1")) and is_in_window(tab, square("e1"), 400)
}

test "in a window of any shape, whatever has the focus on the board's side is in sight" {
  set_time_limit(3m)
  width = each(340, 880, 900, 1920)
  tab = open_with_notes()
  for height in [320, 480, 560, 600, 620, 700, 1080] {
    tab.resize(width, height)
    for target in ["Fence", square("a7"), square("g1"), "Count"] {
      tab.focus(target)
      expect becomes_true(1s, () => is_in_window(tab, target, height))
    }
  }
}
