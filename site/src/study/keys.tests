// The study's keys, as the player meets them.
import test_tabs { BrowserTab, css, open_tab }
import ../player { drawn, fit, pick }

with test_tabs

// The tool in hand, the board and the notes.
fn state(tab: BrowserTab) -> List<Text> {
  tab.texts(css(".tools [aria-pressed=true], .note"))
    + [drawn(tab, "fence"), drawn(tab, "companion")]
}

test "the keys work on a page that has just loaded, after asking, and not in a dialog" {
  set_time_limit(2m)
  tab = open_tab("/sheep/butterfoot")
  tab.press("c")
  expect tab.texts(css(".note .count")) == ["4"]
  tab.click("Could it be anything else?")
  expect drawn(tab, "clover") == "d5"
  tab.press("c")
  expect tab.is_visible("The sheep can reach 4 squares, 0 with clover.")
  expect tab.has_text(css(".note[aria-current=true]"), "Note 2")

  fit(tab, "gait", "Until blocked")
  tab.press("u")
  expect drawn(tab, "clover") == ""
  expect tab.is_visible("It sets off straight and slides until it's blocked.")
  tab.press("2")
  pick(tab, "a1")
  expect drawn(tab, "companion") == "a1"

  before = state(tab)
  tab.click("Test my theory")
  for key in ["c", "u", "1", "escape"] { tab.press(key) }
  expect state(tab) == before
}
