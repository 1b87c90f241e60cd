import test_tabs { css, open_tab }
import ../player { pick }

with test_tabs

test "a stray that has been counted can be found again, and a friend meets the same one" {
  tab = open_tab("/")
  tab.click("Find a stray")
  tab.click("Count")
  (address, name, counts) = (tab.address(), tab.texts(css("h1")), tab.texts(css(".note .count")))

  tab.click("Field guide")
  tab.click(css(".pen a"))
  expect tab.address() == address and tab.texts(css(".note .count")) == counts

  friend = open_tab(address, browser: "friend")
  friend.click("Count")
  expect friend.texts(css("h1")) == name and friend.texts(css(".note .count")) == counts
}

test "a stray is listed once a pasture has been laid out for it, and not for a mere look" {
  tab = open_tab("/sheep/stray-7")
  tab.click("Field guide")
  expect tab.count(css(".pen a")) == 0

  tab.back()
  pick(tab, "a1")
  tab.click("Field guide")
  expect tab.texts(css(".pen a")) == ["Clover Skipper No. 7"]
}
