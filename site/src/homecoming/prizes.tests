import test_tabs { css, open_tab }
import ../player { butterfoot_solution, drawn, pick, ribbons_won, solve_butterfoot, tally }

with test_tabs

test "a perfect game wins three ribbons, and leads on to the next breed" {
  tab = open_tab("/")
  solve_butterfoot(tab)
  expect ribbons_won(tab) == ["sharp_eye"]
  pick(tab, butterfoot_solution)
  expect ribbons_won(tab) == ["sharp_eye", "all_home", "shortest"]
  expect tab.is_visible("Home in 6 moves") and tab.is_visible("There's no shorter way.")
  tab.click("Meet the Clingwool")
  expect tab.texts(css("h1")) == ["Clingwool"] and tab.is_visible("Test my theory")
}

test "a wrong theory and a long way round each cost their ribbon" {
  tab = open_tab("/sheep/butterfoot")
  tab.click("Test my theory")
  solve_butterfoot(tab)
  pick(tab, "f1 f3 {butterfoot_solution}")
  expect ribbons_won(tab) == ["all_home"]
  expect tab.is_visible("Home in 8 moves") and tab.is_visible("It can be done in 6.")

  tab.click("Start over")
  pick(tab, butterfoot_solution)
  expect ribbons_won(tab) == ["all_home", "shortest"]
}

test "a clue and a hint each cost their ribbon" {
  tab = open_tab("/sheep/butterfoot")
  tab.click("Ask the shepherd")
  tab.click("Ask")
  solve_butterfoot(tab)
  tab.click("Hint")
  pick(tab, butterfoot_solution)
  expect ribbons_won(tab) == ["all_home"]
}

test "a journey that's brought back wins what it would have won, and keeps its ribbons" {
  (has_hint, ribbons) = each((false, "sharp_eye all_home shortest"), (true, "sharp_eye all_home"))
  tab = open_tab("/")
  solve_butterfoot(tab)
  if has_hint { tab.click("Hint") }
  pick(tab, "f3 f1 e2 e1 e1 b1 f1 c1 b1 b7")
  for label in ["Start over", "Undo"] { tab.click(label) }
  expect drawn(tab, "sheep") == "b7 c1" and tally(tab)[1] == "5"
  pick(tab, "c1 c7")
  expect ribbons_won(tab).join(" ") == ribbons

  for label in ["Start over", "Undo"] { tab.click(label) }
  expect tab.is_visible("Home in 6 moves") and ribbons_won(tab).join(" ") == ribbons
  tab.click("Undo")
  expect ribbons_won(tab).join(" ") == ribbons
}

test "the guide shows the ribbons, and only the rules that have been found" {
  tab = open_tab("/")
  expect tab.is_visible("Meet the Catercorner") and tab.count(css(".won")) == 0
  solve_butterfoot(tab)
  tab.click("Hint")
  pick(tab, butterfoot_solution)
  tab.click("Field guide")
  expect tab.texts(css(".score")) == ["1 of 12 flocks home, and 2 of 36 ribbons won"]
  expect tab.texts(css(".breed:has(.won) h3")) == ["Butterfoot"]
  expect tab.texts(css(".breed .known")) == ["It sets off straight and slides until it's blocked."]
}
