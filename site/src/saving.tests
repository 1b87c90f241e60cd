// Play that can't be saved, as the player meets it.
import random { Rng }
import test_tabs { BrowserTab, becomes_true, css, open_tab, role }
import ./player {
  drawn, find_butterfoot_rule, fit, forget_breed, is_in_window, loss_notice, no_room, overtaken,
  paladin_is_lost, pick, play_shown, ribbons_won, solve_butterfoot, square, tally, unsaved,
}
import ./tabs { first_release, open_saved, with_unknown_part }
import ./rules/board

with test_tabs

fn count_with(tab: BrowserTab, fence: Str) {
  pick(tab, fence)
  tab.click("Count")
}

// From Note 1 on.
fn counts(tab: BrowserTab) -> Text { tab.texts(css(".note .count")).reversed().join(" ") }

fn open_with_two_unsaved() -> BrowserTab {
  tab = open_tab("/sheep/butterfoot")
  tab.click("Count")
  expect unsaved(tab) == ""
  tab.set_storage_full(true)
  for fence in ["d5", "d6"] {
    count_with(tab, fence)
    expect unsaved(tab) == no_room and not tab.is_visible("Dismiss")
  }

  tab
}

test "play goes on when there's no room to save it" {
  tab = open_saved(each(first_release, "oops"), "/sheep/catercorner")
  tab.set_storage_full(true)
  for target in ["Count", square("c3"), "Count"] { tab.click(target) }
  expect tab.texts(css(".note .count")) == ["9", "12"]
}

test "unsaved play is told of until there's room, and the next change then saves it all" {
  set_time_limit(2m)
  tab = open_with_two_unsaved()
  for target in [css("#unsaved"), "Count"] { expect is_in_window(tab, target, 800) }
  tab.click("Field guide")
  expect unsaved(tab) == no_room
  tab.set_storage_full(false)
  tab.back()
  expect unsaved(tab) == no_room
  count_with(tab, "e4")
  expect unsaved(tab) == ""
  tab.reload()
  expect counts(tab) == "4 3 3 2" and unsaved(tab) == ""
}

test "once another tab has saved, its work is kept, and this tab says what a reload will do" {
  set_time_limit(2m)
  tab = open_with_two_unsaved()
  tab.set_storage_full(false)
  other = open_tab("/sheep/paladin")
  pick(other, "a1")
  expect unsaved(tab) == overtaken and unsaved(other) == ""
  for fence in ["e4", "c4"] { count_with(tab, fence) }
  expect counts(tab) == "4 3 3 2 1" and unsaved(tab) == overtaken

  tab.reload()
  expect counts(tab) == "4" and unsaved(tab) == ""
  count_with(tab, "d5")
  for each_tab in [tab, other] { each_tab.reload() }
  expect counts(tab) == "4 3" and drawn(other, "fence") == "a1"
}

test "a notice that's dismissed before any play doesn't return, even with no room to save" {
  set_time_limit(2m)
  (text, key) = each((with_unknown_part("paladin"), "sheep.replaced"), ("oops", "sheep.unread"))
  is_full = each(false, true)
  tab = open_saved(text, "/sheep/clingwool")
  tab.set_storage_full(is_full)
  tab.click("Dismiss")
  expect not tab.is_visible(css(".alert.warning"))

  // The dismissal is saved along with the next change that can be.
  if is_full {
    tab.set_storage_full(false)
    tab.click("Count")
  }

  tab.reload()
  expect loss_notice(tab) == [] and tab.stored(:local, key) == text
}

test "a forgetting that can't be saved is dropped by a reload, or saved with the next change" {
  set_time_limit(2m)
  tab = open_tab("/sheep/butterfoot")
  tab.click("Count")
  find_butterfoot_rule(tab)
  tab.set_storage_full(true)
  forget_breed(tab)
  expect counts(tab) == "" and tab.is_disabled("Homecoming") and unsaved(tab) == no_room

  is_saved = each(false, true)
  if is_saved {
    tab.set_storage_full(false)
    pick(tab, "a1")
    expect unsaved(tab) == ""
  }

  tab.reload()
  expect (drawn(tab, "fence"), counts(tab)) == if is_saved { ("a1", "") } else { ("", "4") }
  expect tab.is_visible("You've found its rule") == not is_saved
  expect tab.count(role(:alert)) == 0
}

test "ribbons that were won with no room are saved by an Undo, once there's room" {
  set_time_limit(2m)
  tab = open_tab("/")
  solve_butterfoot(tab)
  tab.set_storage_full(true)
  pick(tab, "f3 f1 e2 e1 e1 b1 f1 c1 b1 b7 c1 c7")
  expect tab.is_visible("Home in 6 moves") and ribbons_won(tab).size == 3
  expect unsaved(tab) == no_room

  tab.set_storage_full(false)
  tab.click("Undo")
  expect unsaved(tab) == ""
  tab.reload()
  expect drawn(tab, "sheep") == "b7 c1" and tally(tab)[1] == "5" and ribbons_won(tab).size == 3
}

test "the notice of unsaved play is above that of a loss, and Dismiss ends only the loss's" {
  set_time_limit(2m)
  tab = open_saved(`{"studies":{"paladin":7}}`, "/sheep/butterfoot")
  tab.set_storage_full(true)
  tab.click("Count")
  expect counts(tab) == "4" and (unsaved(tab), loss_notice(tab)) == (no_room, [paladin_is_lost])
  expect tab.bounding_box(css("#unsaved")).y < tab.bounding_box(css(".alert.warning")).y
  tab.click("Dismiss")
  expect unsaved(tab) == no_room and loss_notice(tab) == []

  tab.set_storage_full(false)
  pick(tab, "a1")
  expect tab.count(role(:alert)) == 0
  tab.reload()
  expect counts(tab) == "4" and tab.count(role(:alert)) == 0
}

// The first four change the game, and the last is a change in another tab.
type Step = fence | count | remove_note | fit_part | fill | free | reload | elsewhere

// `fresh` is a square that no earlier step has used.
fn change(tab: BrowserTab, step: Step, fresh: Str) {
  match step {
    :fence => pick(tab, fresh)
    :count => count_with(tab, fresh)
    :remove_note => {
      count_with(tab, fresh)
      tab.click("Remove note 1")
    }
    else => {
      is_uphill = tab.has_text(css(".sentence"), "uphill")
      fit(tab, "heading", if is_uphill { "Any way" } else { "Uphill" })
    }
  }
}

test "however the room comes and goes, a tab tells of just the play that a reload would drop" {
  set_time_limit(3m)
  var rng = random.new(each(0..8))
  (tab, other, witness) = (open_tab("/sheep/butterfoot"), open_tab("/sheep/paladin"), open_tab("/"))
  var is_full = false, told = "", others_fences = List<Text>()
  var steps = Step.all[..] + [Step.count, :elsewhere, :fill]
  rng.shuffle(edit steps)
  for at, step in [Step.fill, :count] + steps {
    match step {
      :fill | :free => {
        is_full = step == :fill
        tab.set_storage_full(is_full)
      }
      :reload => {
        tab.reload()
        told = ""
      }
      :elsewhere => {
        tab.set_storage_full(false)
        others_fences.push(board.name_of(at))
        pick(other, board.name_of(at))
        tab.set_storage_full(is_full)
        if told != "" { told = overtaken }
      }
      else => {
        change(tab, step, board.name_of(at))
        if told != overtaken {
          told = if is_full { no_room } else { "" }
        }
      }
    }

    witness.visit("/sheep/butterfoot")
    expect (play_shown(tab) != play_shown(witness)) == (unsaved(tab) != "")
    expect unsaved(tab) == told
  }

  other.reload()
  expect drawn(other, "fence") == others_fences.sorted().join(" ")
}

fn expect_told_in_sight(tab: BrowserTab, words: Str) {
  expect unsaved(tab) == words
  expect becomes_true(1s, () => is_in_window(tab, css("#unsaved"), 800))
  notice = tab.bounding_box(css("#unsaved"))
  for control in tab.bounding_boxes(css("a, button, input")) { expect not notice.overlaps(control) }
  expect not tab.overflows_horizontally(css("html, #unsaved"))
}

test "on every screen, unsaved play is told of in sight, and no control is covered" {
  set_time_limit(3m)
  tab = open_tab("/")
  tab.resize(each(390, 1280), 800)
  solve_butterfoot(tab)
  tab.visit("/sheep/old-riddle")
  for name in ["a1", "b1", "c1"] { count_with(tab, name) }
  tab.set_storage_full(true)

  // This is a long way down the page.
  tab.click("Remove note 1")
  expect_told_in_sight(tab, no_room)
  for target in ["Field guide", css(".breed", showing: "Butterfoot"), "Homecoming", square("f1")] {
    tab.click(target)
    expect_told_in_sight(tab, no_room)
  }

  tab.scroll_by(css(".remark"), 0.0, 800.0)
  tab.set_storage_full(false)
  pick(open_tab("/sheep/paladin"), "a1")
  expect_told_in_sight(tab, overtaken)
  expect tab.count(role(:alert)) == 1
}
