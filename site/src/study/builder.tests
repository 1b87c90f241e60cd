import test_tabs { BrowserTab, css, open_tab }
import ../player { fit }

with test_tabs

fn open_slot(tab: BrowserTab, place: Str) {
  tab.click(css("[role=tab]:has(.slot[data-place={place}])"))
}

// How many parts each row of the tray has.
fn rows(tab: BrowserTab) -> List<Int> {
  var counts = Map<Int, Int>()
  for box in tab.bounding_boxes(css(".tray button")) {
    counts.get_or_insert(box.y.to_int() else panic("it's on the page"), 0) += 1
  }

  counts.values()
}

test "in a window 1280 wide, no part sits alone on its row" {
  tab = open_tab("/sheep/paladin")
  open_slot(tab, "gait")
  expect rows(tab) == [3, 3]
}

// The board grows with the window's height, so that changes the tray's width too.
test "in a window of any shape, each slot's parts fill their rows evenly, and their words fit" {
  set_time_limit(3m)
  tab = open_tab("/sheep/paladin")
  fit(tab, "gait", "Two squares")
  open_slot(tab, each("heading", "gait", "jump", "turn"))
  for width in [340, 440, 575, 576, 895, 896, 1000, 1087, 1088, 1180, 1280, 1920] {
    for height in [500, 760, 800, 1080] {
      tab.resize(width, height)
      counts = rows(tab)
      expect counts.all(count => count == counts[0])
      expect not tab.overflows_horizontally(css(".tray button, html"))
    }
  }
}
