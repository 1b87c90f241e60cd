import test_tabs { BrowserTab, css, open_tab }

with test_tabs

fn open_slot(tab: BrowserTab, place: Str) {
  tab.click(css("[role=tab]:has(.slot[data-place={place}])"))
}

// How many parts each row of the tray has.
fn rows(tab: BrowserTab) -> List<Int> {
  var counts = Map<Int, Int>()
  for box in tab.bounding_boxes(css(".tray button")) {
    counts.get_or_insert(box.y.to_int() else panic("it's on the page"), 0) += 1
  }

  counts.values()
}

test "in a window 1280 wide, no part sits alone on its row" {
  tab = open_tab("/sheep/paladin")
  open_slot(tab, "gait")
  expect rows(tab) == [3, 3]
}
