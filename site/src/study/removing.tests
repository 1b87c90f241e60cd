// Removing a note and putting it back, as the player meets it.
import test_tabs { BrowserTab, css, open_blank_tab, open_tab, wait }
import ../player {
  another_fits, ask, drawn, find_butterfoot_rule, fit, is_in_window, is_offered, nothing_else,
  offers_put_back, pick, put, put_back, square, theory, uncounted, undo_theory,
}
import ../tabs { fall_behind }
import ../rules/board

with test_tabs

fn count_three(tab: BrowserTab) {
  tab.visit("/sheep/butterfoot")
  for target in ["Count", square("d5"), "Count", square("d5"), square("d6"), "Count"] {
    tab.click(target)
  }
}

fn open_three() -> BrowserTab {
  tab = open_blank_tab()
  count_three(tab)
  expect notes(tab) == ["bare 4", "d5 3", "d6 4"]
  tab
}

// Where each note's sketch has its fence, and its count, from Note 1 on.
fn notes(tab: BrowserTab) -> List<Text> {
  var found = List<Text>()
  for at, count in tab.texts(css(".note .count")).reversed() {
    entry = ".entry:has([aria-label='Remove note {at + 1}'])"
    expect tab.texts(css("{entry} .sr-only:first-child")) == ["Note {at + 1}:"]
    (name, _) = [("d5", 208), ("d6", 108)].first_where(((_, y)) => {
      tab.count(css("{entry} .fence[x='308'][y='{y}']")) == 1
    }) else ("bare", 0)

    found.push("{name} {count}")
  }

  found
}

test "a removed note leaves every tab for good, and the board and the theory stay" {
  set_time_limit(2m)
  (tab, other) = (open_three(), open_tab("/sheep/butterfoot"))
  fit(tab, "gait", "Two squares")
  tab.click("Remove note 2")
  for each_tab in [tab, other] {
    expect notes(each_tab) == ["bare 4", "d6 4"] and drawn(each_tab, "fence") == "d6"
    expect each_tab.is_visible("The sheep can reach 4 squares.")
    expect theory(each_tab) == "It sets off straight and goes two squares."
  }

  for label in ["Undo", undo_theory] { tab.click(label) }
  expect notes(tab) == ["bare 4", "d6 4"] and drawn(tab, "fence") == ""
  expect offers_put_back(tab) and not offers_put_back(other)
  tab.reload()
  expect notes(tab) == ["bare 4", "d6 4"] and not offers_put_back(tab)
}

test "a removed note's count is hidden again, and counting makes it the newest" {
  tab = open_three()
  tab.click(css(".note", showing: "Note 2"))
  tab.click("Remove note 2")
  expect drawn(tab, "fence") == "d5" and tab.is_visible(uncounted)
  expect tab.count(css(".bubble")) == 0
  tab.click("Count")
  expect tab.is_visible("The sheep can reach 3 squares.")
  expect notes(tab) == ["bare 4", "d6 4", "d5 3"] and not offers_put_back(tab)
}

test "the last note that was removed goes back to its place, once" {
  set_time_limit(2m)
  (tab, other) = (open_three(), open_tab("/sheep/butterfoot"))
  for label in ["Remove note 1", put_back] { tab.click(label) }
  expect notes(tab) == ["bare 4", "d5 3", "d6 4"] and notes(other) == notes(tab)
  for label in ["Remove note 1", "Remove note 2"] { tab.click(label) }
  expect notes(tab) == ["d5 3"]
  tab.click(put_back)
  expect notes(tab) == ["d5 3", "d6 4"] and not offers_put_back(tab)
  expect tab.is_visible("The sheep can reach 4 squares.")
  tab.reload()
  expect notes(tab) == ["d5 3", "d6 4"]
}

test "a note that's put back goes against the theory again, and ends an answer" {
  tab = open_tab("/sheep/butterfoot")
  for target in ["Count", "Clover", square("d5"), "Count"] { tab.click(target) }
  expect tab.texts(css(".note :is(.count, .with-clover, .fit)"))
    == ["4", "0 with clover", "your theory says 1 with clover", "4", "fits"]
  tab.click("Remove note 2")
  expect tab.is_visible("It fits everything in your notebook.")
  tab.click(ask)
  expect tab.is_visible(another_fits)
  tab.click(put_back)
  expect not tab.is_visible(another_fits) and tab.is_visible("It goes against 1 of your notes.")
}

test "a rejection's note comes back with its square, even one that the tab hadn't heard of" {
  tab = open_tab("/sheep/catercorner")
  tab.click("Count")
  fall_behind(tab, other => other.click("Test my theory"))
  tab.click("Remove note 1")
  expect notes(tab) == [] and tab.is_visible("“Stuck? I've kept these for years.”")
  tab.click(put_back)
  expect tab.is_visible("The sheep can reach 12 squares. It can't reach d5.")
}

test "the offer outlasts all that leaves the notebook alone" {
  set_time_limit(2m)
  (tab, other) = (open_three(), open_tab("/sheep/catercorner"))
  tab.click("Remove note 2")
  other.click("Count")
  for target in ["Count", square("a1"), "Ask the shepherd", "Ask"] { tab.click(target) }
  find_butterfoot_rule(tab)
  tab.click(put_back)
  expect notes(tab) == ["bare 4", "d5 3", "d6 4"] and tab.is_visible("You've found its rule")
}

test "another tab's change to the notebook ends the offer, heard of or not, and isn't undone" {
  set_time_limit(4m)
  (steps, left): (List<Text>, List<Text>) = each(
    (["Remove note 1"], ["d6 4"]),
    (["Remove note 1", put_back], ["bare 4", "d6 4"]),
    ([square("d6"), square("d5"), "Count"], ["bare 4", "d6 4", "d5 3"]),
    (["Test my theory"], ["bare 4", "d6 4"]),
  )
  tab = open_three()
  tab.click("Remove note 2")
  if each(false, true) {
    other = open_tab("/sheep/butterfoot")
    for target in steps { other.click(target) }
  } else {
    fall_behind(tab, other => for target in steps { other.click(target) })
    tab.click(put_back)
  }

  expect notes(tab) == left and not offers_put_back(tab)
}

test "the offer ends on leaving the screen" {
  set_time_limit(2m)
  tab = open_tab("/sheep/butterfoot")
  tab.click("Count")
  find_butterfoot_rule(tab)
  tab.click("Remove note 1")
  expect offers_put_back(tab)
  steps =
    each<List<Text>>(["Homecoming", "Study"], ["Field guide", css(".breed", showing: "Butterfoot")])
  for target in steps { tab.click(target) }
  expect notes(tab) == [] and not offers_put_back(tab)
}

test "the question, the fit and the advice go by the notes that are left" {
  tab = open_tab("/sheep/summit-shag")
  for target in ["Count", square("a1"), "Count"] { tab.click(target) }
  expect tab.texts(css(".note .count")) == ["9", "9"]
  fit(tab, "heading", "Uphill")
  fit(tab, "gait", "Any distance")
  for number in [2, 1] {
    tab.click(ask)
    expect tab.is_visible(nothing_else)
    tab.click("Remove note {number}")
    expect not tab.is_visible(nothing_else)
  }

  expect tab.is_visible("It's only a guess until you've counted.") and not is_offered(tab)
  expect tab.is_visible("Each pasture that you count is kept here. A bare one makes a good start.")
  expect offers_put_back(tab)
}

test "an answer goes even if the notebook is as it was by the time that the tab hears" {
  set_time_limit(2m)
  tab = open_three()
  fit(tab, "gait", "Until blocked")
  for label in [ask, "Count", ask] { tab.click(label) }
  expect tab.is_visible(nothing_else)
  count = tab.count(css(".note"))
  fall_behind(tab, other => {
    for target in [square("a1"), "Count", "Remove note {count + 1}"] { other.click(target) }
  })

  pick(tab, "b1")
  expect tab.count(css(".note")) == count and not tab.is_visible(nothing_else)
}

test "a tab that's behind removes just the note that it showed" {
  set_time_limit(2m)
  (number, left): (Int, List<Text>) = each((2, ["d6 4"]), (1, ["d5 3", "d6 4"]))
  tab = open_three()
  fall_behind(tab, other => other.click("Remove note 1"))
  tab.click("Remove note {number}")
  expect notes(tab) == left and notes(open_tab("/sheep/butterfoot")) == left
  expect offers_put_back(tab) == (number == 2)
}

test "of two tabs that each remove a note, only the later offers to put one back" {
  (first, second) = (open_three(), open_tab("/sheep/butterfoot"))
  for tab in [second, first] { tab.click("Remove note 1") }
  expect notes(first) == ["d6 4"] and notes(second) == ["d6 4"]
  expect offers_put_back(first) and not offers_put_back(second)
  first.click(put_back)
  expect notes(second) == ["d5 3", "d6 4"] and not offers_put_back(second)
}

test "a note can be removed and put back by keyboard, and the focus stays in the notebook" {
  notebook = css("[aria-label=Notebook]")
  tab = open_three()
  tab.focus("Ask the shepherd")
  for _ in 0..2 { tab.press("tab") }
  expect tab.is_focused("Remove note 3")
  tab.press("enter")
  expect notes(tab) == ["bare 4", "d5 3"] and tab.is_focused(notebook)
  tab.press("tab")
  expect tab.is_focused(put_back)
  tab.press("enter")
  expect notes(tab) == ["bare 4", "d5 3", "d6 4"] and tab.is_focused(notebook)
}

test "the focus stays with its note when another tab removes an older one" {
  (tab, other) = (open_three(), open_tab("/sheep/butterfoot"))
  tab.focus("Remove note 2")
  other.click("Remove note 1")
  tab.press("enter")
  expect notes(tab) == ["d6 4"]
}

test "a double click removes one note" {
  set_time_limit(2m)
  tab = open_three()
  tab.resize(1280, 1000)
  wait(1s)
  tab.double_click("Remove note 3")
  expect notes(tab) == ["bare 4", "d5 3"]
}

test "a rule stays found without its notes, and Sharp eye is neither lost nor won back" {
  set_time_limit(2m)
  is_rejected = each(false, true)
  tab = open_tab("/sheep/butterfoot")
  tab.click("Count")
  if is_rejected {
    for label in ["Test my theory", "Think again"] { tab.click(label) }
  }

  find_butterfoot_rule(tab)
  tab.click("Remove note 1")
  for _ in 0..2 {
    expect notes(tab) == [] and tab.is_visible("You've found its rule")
    tab.click("Homecoming")
    expect tab.is_visible("Get every sheep onto the straw")
    expect tab.is_visible(css(".sharp_eye.won")) == not is_rejected
    tab.click("Study")
    tab.reload()
  }
}

test "on a phone, Remove covers nothing, and a tap on a sketch only opens its note" {
  set_time_limit(2m)
  tab = open_blank_tab()
  tab.add_touch_screen()
  tab.resize(340, 700)
  count_three(tab)
  put(tab, "Clover", "d5")
  tab.click("Count")
  wait(1s)
  expect not tab.overflows_horizontally(css("html, .entry"))
  for button in tab.bounding_boxes(css(".remove")) {
    expect button.height >= 24.0
    for part in tab.bounding_boxes(css(".note > :is(svg, .count, .with-clover, .fit)")) {
      expect not button.overlaps(part)
    }
  }

  tab.tap("Remove note 4")
  expect offers_put_back(tab) and not tab.overflows_horizontally(css("html"))
  tab.tap(css(".entry:nth-child(2) .note > svg"))
  expect notes(tab) == ["bare 4", "d5 3", "d6 4"] and drawn(tab, "fence") == "d5"
}

test "far down a long notebook, the offer is in sight, and the other notes stay where they were" {
  set_time_limit(2m)
  tab = open_tab("/sheep/butterfoot")
  for at in 0..21 {
    pick(tab, board.name_of(at))
    tab.press("c")
  }

  tab.resize(340, 500)
  tab.focus("Remove note 2")
  wait(1s)
  place = tab.bounding_box("Remove note 3")
  tab.click("Remove note 2")
  wait(1s)
  expect is_in_window(tab, put_back, 500) and tab.bounding_box("Remove note 2") == place
  tab.click(put_back)
  wait(1s)
  expect tab.bounding_box("Remove note 3") == place
}
