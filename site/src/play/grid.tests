import test_tabs { open_tab }
import ../player { square }

with test_tabs

test "Alt+Left, which is the browser's Back, doesn't move the focus as Left does" {
  tab = open_tab("/sheep/catercorner")
  tab.press_in(square("c2"), "alt+left")
  expect tab.is_focused(square("c2"))
  tab.press("left")
  expect tab.is_focused(square("b2"))
}
