// What a player does and sees, for the page tests to share.
import test_tabs { BrowserTab, css, role }
import ./rules/breed { Region }
import ./rules/parts { Rule }
import ./rules/slots
import ./rules/wording

pub fn square(name: Str) -> Text { css("#square-{name}") }

// `names` is a list of squares, such as "c5 e3".
pub fn pick(tab: BrowserTab, names: Str) {
  for name in names.split(' ') { tab.click(square(name)) }
}

// Takes up a tool, and uses it on these squares.
pub fn put(tab: BrowserTab, tool: Str, names: Str) {
  tab.click(tool)
  pick(tab, names)
}

// The squares of the board on which something of this class is drawn.
pub fn drawn(tab: BrowserTab, class: Str) -> Text {
  var names = List<Text>()
  for column in "abcdefg".chars {
    for row in 1..=7 {
      if tab.count(css(".board .{class}[data-square={column}{row}]")) > 0 {
        names.push("{column}{row}")
      }
    }
  }

  names.join(" ")
}

pub fn is_in_window(tab: BrowserTab, target: Str, height: Int) -> Bool {
  box = tab.bounding_box(target)
  box.y > -1.0 and box.y + box.height < F64(height) + 1.0
}

// The notebook's advice has these words too, so this looks for the button.
pub fn is_offered(tab: BrowserTab) -> Bool {
  tab.is_visible(role(:button, "Could it be anything else?"))
}

// Opens one of the theory's slots, and puts a part in it.
pub fn fit(tab: BrowserTab, place: Str, part: Str, in_second_way: Bool = false) {
  way = if in_second_way { ".second-way" } else { ":not(.second-way)" }
  tab.click(css("[role=tab]:has(.slot{way}[data-place={place}])"))
  tab.click(css(".tray button", text: part))
}

pub fn assemble(tab: BrowserTab, rule: Rule, region: Region) {
  if rule.second is not none { tab.click("Add a second way") }
  for slot in slots.slots_of(rule, region) {
    fit(tab, slot.place.name, wording.label(slot.part), in_second_way: slot.is_second_way)
  }
}

// Works out the Butterfoot's rule, and goes on to its homecoming.
pub fn solve_butterfoot(tab: BrowserTab) {
  tab.visit("/sheep/butterfoot")
  fit(tab, "gait", "Until blocked")
  tab.click("Test my theory")
  tab.click(css("dialog button", text: "Bring the flock home"))
}

// The clicks that then get its flock home in six moves.
pub const butterfoot_way = "f3 f1 e2 e1 b1 f1 c1 b1 b7 c1 c7"

pub const no_room = "Your latest play isn't saved, since the browser's storage is full or turned off. Once there's room, your next change saves it all."

pub const overtaken = "Your latest play isn't saved, and the saved game has since changed outside this tab. A reload will drop the unsaved play and start saving again."

// What the page says of play that it hasn't saved.
pub fn unsaved(tab: BrowserTab) -> Text { tab.texts(css("#unsaved")).join(" ") }
