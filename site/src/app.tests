import test_tabs { css, open_tab }

with test_tabs

test "the field guide lists four breeds in each region" {
  tab = open_tab("/")
  expect tab.texts(css("section h2")) == ["The Meadow", "The Hill", "The Moor", "Strays"]
  expect tab.texts(css("section:first-of-type h3"))
    == ["Catercorner", "Butterfoot", "Clingwool", "Summit Shag"]
  expect tab.count(css(".breed")) == 12
}

test "an unknown address leads back to the guide" {
  tab = open_tab(each("/nowhere", "/sheep/goat", "/sheep/stray-0"))
  tab.click("Back to the field guide")
  expect tab.is_visible("The Meadow")
}
