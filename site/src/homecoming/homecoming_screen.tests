import random { Rng }
import test_tabs { BrowserTab, css, open_tab, wait }
import ../player {
  butterfoot_solution, drawn, fit, pick, solve_butterfoot, square, tally, test_and_go_home,
}
import ../tabs { come_back, go_away, saved_text }

with test_tabs

fn open_homecoming() -> BrowserTab {
  tab = open_tab("/")
  solve_butterfoot(tab)
  tab
}

test "the homecoming stays shut until the rule is found, whatever the address says" {
  tab = open_tab("/sheep/butterfoot?stage=homecoming")
  expect tab.is_visible("Test my theory") and tab.is_disabled("Homecoming")
  expect drawn(tab, "fold") == ""

  fit(tab, "gait", "Until blocked")
  tab.click("Test my theory")
  expect tab.is_visible("That's how it moves!")
}

test "the board shows the puzzle, and the chosen sheep's moves" {
  tab = open_homecoming()
  expect (drawn(tab, "sheep"), drawn(tab, "fold")) == ("e2 f3", "b7 c7")
  expect (drawn(tab, "fence"), drawn(tab, "companion")) == ("a1 d7 e3 e6 f4", "g3")
  expect (drawn(tab, "chosen"), drawn(tab, "ring")) == ("f3", "f1")
  pick(tab, "e2")
  expect (drawn(tab, "chosen"), drawn(tab, "ring")) == ("e2", "a2 e1 g2")
  expect tab.name_of(square("a2")) == "a2, grass, in reach"
  expect tally(tab) == ["0 of 2", "0", "6"]
}

test "the flock gets home by stopping against each other, and then stays there" {
  tab = open_homecoming()
  pick(tab, butterfoot_solution.replace(" c1 c7", ""))
  expect tally(tab) == ["1 of 2", "5", "6"]
  pick(tab, "c1 c7")
  expect tab.is_visible("Everyone's home!") and tab.is_disabled("Hint")
  pick(tab, "c7 c1")
  expect drawn(tab, "sheep") == "b7 c7" and drawn(tab, "ring") == ""
  expect tab.is_visible("Home in 6 moves")
}

test "a move that the rule forbids is explained, and isn't counted" {
  tab = open_homecoming()
  pick(tab, "e2 c2")
  expect tab.is_visible("That sheep can't get to c2 in one move.")
  expect drawn(tab, "sheep") == "e2 f3" and tally(tab)[1] == "0"
}

test "a double click makes one move" {
  tab = open_homecoming()
  tab.double_click(square("f1"))
  expect drawn(tab, "sheep") == "e2 f1" and tally(tab)[1] == "1"
}

test "a sheep can be dragged to a ring, but a drag from bare grass moves nobody" {
  tab = open_homecoming()
  tab.drag(square("c4"), square("f1"))
  expect drawn(tab, "sheep") == "e2 f3"
  tab.drag(square("e2"), square("a2"))
  expect drawn(tab, "sheep") == "a2 f3"

  // A sheep that's let go off the board isn't still held at the next drop.
  tab.drag(square("f3"), css("h1"))
  tab.drag(css(".remark"), square("f1"))
  expect drawn(tab, "sheep") == "a2 f3"
}

test "moves outlast a reload, and can be undone one by one or all at once" {
  tab = open_homecoming()
  pick(tab, "f1 e2 e1 b1")
  tab.reload()
  expect drawn(tab, "sheep") == "b1 f1"
  tab.click("Undo")
  expect drawn(tab, "sheep") == "e1 f1" and tally(tab)[1] == "2"
  tab.click("Start over")
  expect drawn(tab, "sheep") == "e2 f3" and tally(tab)[1] == "0"
}

test "Undo brings back a journey that was started over, and then takes back its moves" {
  tab = open_homecoming()
  pick(tab, "f1 e2 e1")
  tab.click("Start over")

  // A move that's refused is no move.
  pick(tab, "e2 c2")
  for (sheep, moves) in [("e1 f1", "2"), ("e2 f1", "1"), ("e2 f3", "0")] {
    tab.click("Undo")
    expect (drawn(tab, "sheep"), tally(tab)[1]) == (sheep, moves)
  }

  expect tab.is_disabled("Undo")
}

test "a move or a hint in either tab ends the chance to bring a journey back" {
  set_time_limit(2m)
  tabs = [open_homecoming(), open_tab("/sheep/butterfoot?stage=homecoming")]
  (tab, actor) = (tabs[0], tabs[each(0, 1)])
  pick(tab, "f3 f1 e2 e1")
  tab.click("Start over")
  expect tab.is_enabled("Undo") and tabs[1].is_disabled("Undo")

  if each(false, true) {
    actor.click("Hint")
  } else {
    pick(actor, "f3 f1")
    tab.click("Undo")
  }

  expect (drawn(tab, "sheep"), tally(tab)[1]) == ("e2 f3", "0") and tab.is_disabled("Undo")
}

test "in a tab that's behind, Undo leaves the other tab's journey as it is" {
  set_time_limit(2m)
  tab = open_homecoming()
  pick(tab, "f3 f1")
  if each(false, true) { tab.click("Start over") }
  other = go_away(tab, "/sheep/butterfoot?stage=homecoming")
  pick(other, "e2 e1")
  if each(false, true) { other.click("Start over") }

  come_back(tab, other, is_heard: false)
  tab.click("Undo")
  expect saved_text(tab) == saved_text(other)
  expect drawn(tab, "sheep") == drawn(other, "sheep")
}

test "a hint chooses the sheep and marks its square, until the flock moves" {
  tab = open_homecoming()
  pick(tab, "f1 e2 e1 b1 b7")
  tab.click("Undo")
  tab.click("Hint")
  expect tab.is_visible("Try f1 to c1.")
  expect (drawn(tab, "chosen"), drawn(tab, "hint")) == ("f1", "c1")
  tab.click("Undo")
  expect drawn(tab, "hint") == "" and not tab.is_visible("Try f1 to c1.")
}

test "a hint says when the flock can no longer get home" {
  tab = open_tab("/sheep/summit-shag")
  fit(tab, "heading", "Uphill")
  fit(tab, "gait", "Any distance")
  test_and_go_home(tab)
  pick(tab, "b3 f7")
  tab.click("Hint")
  expect tab.is_visible("There's no way home from here. Undo a move, or start over.")
}

test "two tabs drive the same flock" {
  first = open_homecoming()
  second = open_tab("/sheep/butterfoot?stage=homecoming")
  pick(first, "f3 f1")
  pick(second, "e2 e1")
  expect drawn(first, "sheep") == "e1 f1"
}

test "a sheep leaps from where it was, by way of its corner, and only once" {
  tab = open_tab("/sheep/crookback")
  fit(tab, "gait", "Any distance")
  fit(tab, "turn", "90° right")
  test_and_go_home(tab)
  pick(tab, "c3 d6")

  // These are measured from d6, so they're c3 and then c6.
  style = tab.attribute(css("[data-square=d6] .leaping.turning"), "style") else ""
  for offset in ["from-x:-100px", "from-y:300px", "corner-x:-100px", "corner-y:0px"] {
    expect style.replace(" ", "").contains(offset)
  }

  wait(1s)
  expect tab.count(css(".leaping")) == 0
}

test "a refusal isn't repeated of another sheep, which can get there" {
  tab = open_homecoming()
  pick(tab, "f3 a2")
  expect tab.is_visible("That sheep can't get to a2 in one move.")
  pick(tab, "e2")
  expect drawn(tab, "ring") == "a2 e1 g2"
  expect tab.texts(css(".remark")) == ["Choose a sheep, and then one of its rings."]
}

type Step = choose_other | move | try_others_move | hint | undo | start_over

fn any_ring(tab: BrowserTab, edit rng: Rng) -> Text {
  rng.choice(drawn(tab, "ring").words().list()) else panic("a Butterfoot can always slide back")
}

fn choose_other(tab: BrowserTab) { tab.click(css(`.squares [aria-label*=", sheep"]`)) }

fn take_step(tab: BrowserTab, step: Step, edit rng: Rng) {
  match step {
    :choose_other => choose_other(tab)
    :move => pick(tab, any_ring(tab, edit rng))
    :try_others_move => {
      ring = any_ring(tab, edit rng)
      choose_other(tab)
      pick(tab, ring)
    }
    :hint => if tab.is_enabled("Hint") { tab.click("Hint") }
    :undo => if tab.is_enabled("Undo") { tab.click("Undo") }
    :start_over => if tab.is_enabled("Start over") { tab.click("Start over") }
  }
}

fn expect_true_remark(tab: BrowserTab) {
  match tab.texts(css(".remark"))[0].replace(".", "").words().list() {
    ["That", "sheep", "can't", "get", "to", to, ..] => {
      expect not tab.name_of(square(to)).contains("in reach")
    }
    ["Try", from, "to", _] => {
      expect tab.name_of(square(from)).contains("sheep")
      expect saved_text(tab).contains(`"was_helped":true`)
    }
    ["Choose", ..] | ["Everyone's", "home!"] => {}
    else => panic("nothing else should be said this close to the start")
  }
}

test "in either of two tabs, what's said under the board is true of the board" {
  set_time_limit(3m)
  first = each(Step.try_others_move, Step.hint)
  var rng = random.new(1)
  tabs = [open_homecoming(), open_tab("/sheep/butterfoot?stage=homecoming")]
  for actor in tabs {
    for next in Step.all {
      take_step(actor, :start_over, edit rng)
      take_step(tabs[0], first, edit rng)
      take_step(actor, next, edit rng)
      for tab in tabs { expect_true_remark(tab) }
    }
  }
}
