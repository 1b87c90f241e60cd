import random { Rng }
import test_tabs { BrowserTab, css, open_tab }
import ../player { drawn, fit, pick, play_shown, put_back, square, undo_theory }
import ../tabs { come_back, saved_text }
import ../rules/board
import ../rules/judge
import ../rules/strays

with test_tabs

// Some strays have the same name and coat, but different rules. For as long as their counts agree,
// the page has to be the same for both.
data Twin { number: strays.Number, tab: BrowserTab }

fn open_twin(number: strays.Number, query: Str) -> Twin {
  Twin { number, tab: open_tab("/sheep/stray-{number}{query}", browser: "{number}") }
}

// The words and labels, how many elements there are, and what's marked on the board.
fn sight(twin: Twin) -> List<Text> {
  tab = twin.tab
  marks = ["ring", "reached", "refused", "fold"].filter(class => tab.count(css(".{class}")) > 0)
  [
    tab.title(),
    tab.screen().replace("{twin.number}", "N"),
    "{tab.count(css("body *"))}",
    marks.map(class => "{class} {drawn(tab, class)}").join("/"),
  ]
}

fn expect_alike_after(twins: [Twin], step: fn(BrowserTab)) {
  for twin in twins { step(twin.tab) }
  expect sight(twins[0]) == sight(twins[1])
}

test "two sheep that have given the same counts can't be told apart" {
  set_time_limit(5m)

  // Each part of a first way differs in one of these pairs at least, and the last have two ways.
  (one, other, query) = each((55, 2317, ""), (115, 523, ""), (146, 8380, "?stage=homecoming"))
  expect judge.judge(strays.stray(one).rule, strays.stray(other).rule) != :accepted

  twins = [open_twin(one, query), open_twin(other, query)]
  expect_alike_after(twins, _ => {})
  expect_alike_after(twins, tab => tab.click("Count"))
  for gait in ["Two squares", "Any distance", "Over a companion", "Over a fence"] {
    expect_alike_after(twins, tab => fit(tab, "gait", gait))
  }

  expect_alike_after(twins, tab => tab.click("Ask the shepherd"))
  expect_alike_after(twins, tab => tab.press("escape"))
  expect_alike_after(twins, tab => pick(tab, "c5 d5 e3 f4"))
  expect_alike_after(twins, tab => tab.click("Field guide"))
  expect_alike_after(twins, tab => tab.click(css(".pen a")))

  // The last pasture had different counts all along.
  for twin in twins { twin.tab.click("Count") }
  expect sight(twins[0]) != sight(twins[1])
}

// Each kind of thing that a player can do while they study.
type Step =
  | place
  | drag
  | change_tool
  | undo
  | clear
  | count
  | open_note
  | fit_part
  | add_way
  | undo_theory
  | ask_shepherd
  | test_theory
  | recount_note
  | put_note_back

fn take_step(tab: BrowserTab, step: Step, edit rng: Rng) {
  (here, there) = (board.name_of(rng.below(49)), board.name_of(rng.below(49)))
  match step {
    :place => pick(tab, here)
    :drag => tab.drag(square(here), square(there))
    :change_tool => tab.click(["Fence", "Companion", "Sheep", "Clover"][rng.below(4)])
    :undo => if tab.is_enabled("Undo") { tab.click("Undo") }
    :clear => if tab.is_enabled("Clear the pasture") { tab.click("Clear the pasture") }
    :count => tab.click("Count")
    :open_note => tab.click(css(".note", showing: "Note 1:"))
    :fit_part => fit(tab, "heading", ["Diagonally", "Any way", "Uphill"][rng.below(3)])
    :add_way => if tab.is_visible("Add a second way") { tab.click("Add a second way") }
    :undo_theory => {
      fit(tab, "turn", "90° right")
      tab.click(undo_theory)
    }
    :ask_shepherd => {
      tab.click(css("aside button"))
      if tab.is_visible("Ask the shepherd?") { tab.click("Ask") }
    }
    :test_theory => for label in ["Test my theory", "Think again"] { tab.click(label) }
    :recount_note => for label in ["Remove note 1", "Count"] { tab.click(label) }
    :put_note_back => for label in ["Remove note 1", put_back] { tab.click(label) }
  }
}

test "whatever a player has made is still there when they come back" {
  set_time_limit(3m)
  last = each(Step.all)
  var rng = random.new(Int(last))
  tab = open_tab("/sheep/gryphon")
  tab.click("Count")
  for is_reload in [true, false] {
    for _ in 0..3 { take_step(tab, Step.all[rng.below(Step.all.size)], edit rng) }
    for step in [Step.place, last] { take_step(tab, step, edit rng) }

    made = play_shown(tab)
    if is_reload {
      tab.reload()
    } else {
      tab.click("Field guide")
      tab.click(css(".breed", showing: "Gryphon"))
    }

    expect play_shown(tab) == made
  }
}

test "a step saves the same in a tab that's behind as in one that's up to date" {
  set_time_limit(3m)
  step = each(Step.all)
  (abreast, behind) = (open_tab("/sheep/gryphon"), open_tab("/sheep/gryphon", browser: "behind"))
  for tab in [abreast, behind] {
    for target in [square("a1"), "Count"] { tab.click(target) }
  }

  for target in [square("b2"), "Count", "Undo", "Ask the shepherd", "Ask"] { abreast.click(target) }
  fit(abreast, "gait", "Two squares")
  come_back(behind, abreast, is_heard: false)

  for tab in [abreast, behind] {
    var rng = random.new(1)
    take_step(tab, step, edit rng)
  }

  expect saved_text(behind) == saved_text(abreast)
}
