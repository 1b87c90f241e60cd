import test_tabs { css, open_tab }

with test_tabs

test "a stray that has been counted can be found again, and a friend meets the same one" {
  tab = open_tab("/")
  tab.click("Find a stray")
  tab.click("Count")
  (address, name, counts) = (tab.address(), tab.texts(css("h1")), tab.texts(css(".note .count")))

  tab.click("Field guide")
  tab.click(css(".pen a"))
  expect tab.address() == address and tab.texts(css(".note .count")) == counts

  friend = open_tab(address, browser: "friend")
  friend.click("Count")
  expect friend.texts(css("h1")) == name and friend.texts(css(".note .count")) == counts
}
