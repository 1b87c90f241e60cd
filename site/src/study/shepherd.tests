import test_tabs { css, open_tab }

with test_tabs

test "the shepherd asks once, and then tells the rule a part at a time" {
  tab = open_tab("/sheep/bedtime-blue")
  tab.click("Ask the shepherd")
  tab.click("Ask")
  expect tab.texts(css("aside p")) == ["“It sets off in any direction…”"]
  tab.click("Ask for more")
  tab.reload()
  expect tab.texts(css("aside p")) == ["“It sets off in any direction and goes two squares…”"]
  tab.click("Ask for more")
  expect tab.is_visible(
    "“It sets off in any direction and goes two squares, jumping fences on the way.”"
  )
  expect not tab.is_visible("Ask for more")
}

test "a player who thinks better of it is told nothing" {
  tab = open_tab("/sheep/bedtime-blue")
  tab.click("Ask the shepherd")
  tab.press("escape")
  expect not tab.has_text(css("aside"), "sets off") and tab.is_visible("Ask the shepherd")
}

test "there's no warning once a wrong theory has already cost the ribbon" {
  tab = open_tab("/sheep/catercorner")
  tab.click("Test my theory")
  tab.click("Think again")
  tab.click("Ask the shepherd")
  expect tab.is_visible("“It sets off diagonally…”")
}
