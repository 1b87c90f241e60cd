// What a player does and sees, for the page tests to share.
import test_tabs { BrowserTab, css, role }
import ./rules/breed { Region }
import ./rules/parts { Rule }
import ./rules/slots
import ./rules/wording

// The labels and sentences that several files look for.
pub const ask = "Could it be anything else?"
pub const nothing_else = "Nothing else fits your notebook."
pub const another_fits = "Another theory fits too. Count this pasture to tell them apart."
pub const put_back = "Put it back"
pub const undo_theory = "Undo theory change"
pub const uncounted = "How many squares can the sheep reach?"
pub const first_theory = "It sets off straight and goes one square."

pub const no_room = "Your latest play isn't saved, since the browser's storage is full or turned off. Once there's room, your next change saves it all."

pub const overtaken = "Your latest play isn't saved, and the saved game has since changed outside this tab. A reload will drop the unsaved play and start saving again."

pub const paladin_is_lost =
  "Your saved progress with the Paladin couldn't be read, so it starts afresh."

pub fn square(name: Str) -> Text { css("#square-{name}") }

// `names` is a list of squares, such as "c5 e3".
pub fn pick(tab: BrowserTab, names: Str) {
  for name in names.split(' ') { tab.click(square(name)) }
}

// Takes up a tool, and uses it on these squares.
pub fn put(tab: BrowserTab, tool: Str, names: Str) {
  tab.click(tool)
  pick(tab, names)
}

// The squares of the board on which something of this class is drawn.
pub fn drawn(tab: BrowserTab, class: Str) -> Text {
  var names = List<Text>()
  for column in "abcdefg".chars {
    for row in 1..=7 {
      if tab.count(css(".board .{class}[data-square={column}{row}]")) > 0 {
        names.push("{column}{row}")
      }
    }
  }

  names.join(" ")
}

// The spoken name of every square. `screen` gives the board's buttons on one line, each in
// brackets, and the first is the top left square's, such as "[a7, grass]".
pub fn board_shown(tab: BrowserTab) -> Text {
  [squares] = tab.screen().lines().filter(line => line.starts_with("[a7, "))
    else panic("the board should be showing")
  squares
}

// The board, the theory and the notes.
pub fn play_shown(tab: BrowserTab) -> List<Text> {
  [board_shown(tab)] + tab.texts(css(".sentence, .note"))
}

pub fn theory(tab: BrowserTab) -> Text {
  [sentence] = tab.texts(css(".sentence")) else panic("one theory should be showing")
  sentence
}

// A homecoming's sheep in the fold, its moves, and the fewest that it can take.
pub fn tally(tab: BrowserTab) -> List<Text> { tab.texts(css(".tally dd")) }

pub fn ribbons_won(tab: BrowserTab) -> List<Str> {
  ["sharp_eye", "all_home", "shortest"].filter(name => tab.count(css(".won.{name}")) > 0)
}

pub fn is_in_window(tab: BrowserTab, target: Str, height: Int) -> Bool {
  box = tab.bounding_box(target)
  box.y > -1.0 and box.y + box.height < F64(height) + 1.0
}

// The notebook's advice has these words too, so this looks for the button.
pub fn is_offered(tab: BrowserTab) -> Bool { tab.is_visible(role(:button, ask)) }

pub fn offers_put_back(tab: BrowserTab) -> Bool {
  expect tab.is_visible("Note removed") == tab.is_visible(put_back)
  tab.is_visible(put_back)
}

// Opens one of the theory's slots, and puts a part in it.
pub fn fit(tab: BrowserTab, place: Str, part: Str, in_second_way: Bool = false) {
  way = if in_second_way { ".second-way" } else { ":not(.second-way)" }
  tab.click(css("[role=tab]:has(.slot{way}[data-place={place}])"))
  tab.click(css(".tray button", text: part))
}

pub fn assemble(tab: BrowserTab, rule: Rule, region: Region) {
  if rule.second is not none { tab.click("Add a second way") }
  for slot in slots.slots_of(rule, region) {
    fit(tab, slot.place.name, wording.label(slot.part), in_second_way: slot.is_second_way)
  }
}

// Tests a theory that's right, and goes on to the homecoming.
pub fn test_and_go_home(tab: BrowserTab) {
  tab.click("Test my theory")
  tab.click(css("dialog button", text: "Bring the flock home"))
}

fn assemble_butterfoot(tab: BrowserTab) {
  if not theory(tab).starts_with("It sets off straight") { fit(tab, "heading", "Straight") }
  fit(tab, "gait", "Until blocked")
}

// Works out the rule in a tab that has the Butterfoot's study open, and stays there.
pub fn find_butterfoot_rule(tab: BrowserTab) {
  assemble_butterfoot(tab)
  tab.click("Test my theory")
  tab.press("escape")
}

// Opens the Butterfoot, works out its rule, and goes on to its homecoming.
pub fn solve_butterfoot(tab: BrowserTab) {
  tab.visit("/sheep/butterfoot")
  assemble_butterfoot(tab)
  test_and_go_home(tab)
}

// The clicks that then get its flock home in six moves.
pub const butterfoot_solution = "f3 f1 e2 e1 b1 f1 c1 b1 b7 c1 c7"

// Only a breed whose rule has been found can be forgotten.
pub fn forget_breed(tab: BrowserTab) {
  for label in ["Forget this breed", "Forget"] { tab.click(label) }
}

// What the page says of play that it hasn't saved.
pub fn unsaved(tab: BrowserTab) -> Text { tab.texts(css("#unsaved")).join(" ") }

// What it says of saved progress that couldn't be read.
pub fn loss_notice(tab: BrowserTab) -> List<Text> { tab.texts(css("[role=alert] p")) }
