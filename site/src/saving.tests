// Play that can't be saved, as the player meets it.
import test_tabs { BrowserTab, css, open_tab }
import ./player { drawn, no_room, overtaken, pick, unsaved }

with test_tabs

fn count_with(tab: BrowserTab, fence: Str) {
  pick(tab, fence)
  tab.click("Count")
}

// From Note 1 on.
fn counts(tab: BrowserTab) -> Text { tab.texts(css(".note .count")).reversed().join(" ") }

fn open_with_two_unsaved() -> BrowserTab {
  tab = open_tab("/sheep/butterfoot")
  tab.click("Count")
  expect unsaved(tab) == ""
  tab.set_storage_full(true)
  for fence in ["d5", "d6"] {
    count_with(tab, fence)
    expect unsaved(tab) == no_room and not tab.is_visible("Dismiss")
  }

  tab
}

test "unsaved play is told of until there's room, and the next change then saves it all" {
  set_time_limit(2m)
  tab = open_with_two_unsaved()
  tab.click("Field guide")
  expect unsaved(tab) == no_room
  tab.set_storage_full(false)
  tab.back()
  expect unsaved(tab) == no_room
  count_with(tab, "e4")
  expect unsaved(tab) == ""
  tab.reload()
  expect counts(tab) == "4 3 3 2" and unsaved(tab) == ""
}

test "once another tab has saved, its work is kept, and this tab says what a reload will do" {
  set_time_limit(2m)
  tab = open_with_two_unsaved()
  tab.set_storage_full(false)
  other = open_tab("/sheep/paladin")
  pick(other, "a1")
  expect unsaved(tab) == overtaken and unsaved(other) == ""
  for fence in ["e4", "c4"] { count_with(tab, fence) }
  expect counts(tab) == "4 3 3 2 1" and unsaved(tab) == overtaken

  tab.reload()
  expect counts(tab) == "4" and unsaved(tab) == ""
  count_with(tab, "d5")
  for each_tab in [tab, other] { each_tab.reload() }
  expect counts(tab) == "4 3" and drawn(other, "fence") == "a1"
}
