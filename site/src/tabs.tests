// Tabs that begin with a saved game, or fall behind it, for the page tests to share.
import test_tabs { BrowserTab, open_blank_tab }

// The first release saved this. It has to go on meaning the same game.
pub const first_release = `
  {"studies":{
    "butterfoot":{
      "notes":[
        {"pasture":"..........#...........o..S.......................","disputed":[]},
        {"pasture":"........................S........................","disputed":[18]}
      ],
      "theory":{"first":{"heading":"straight","leg":{"gait":"slide","jump":"nothing"}}},
      "is_solved":true,
      "clues":0,
      "journey":{
        "moves":[{"from":33,"to":47},{"from":39,"to":46}],
        "was_helped":true,"has_come_home":false,"has_found_shortest":false
      }
    },
    "stray-8":{
      "notes":[{"pasture":"........................S........................","disputed":[]}],
      "theory":{
        "first":{
          "heading":"straight","leg":{"gait":"one","jump":"nothing"},
          "bend":{"turn":"right","leg":{"gait":"one","jump":"nothing"}}
        },
        "second":{"heading":"straight","leg":{"gait":"one","jump":"nothing"}}
      },
      "is_solved":false,
      "clues":1,
      "journey":{"moves":[],"was_helped":false,"has_come_home":false,"has_found_shortest":false}
    }
  }}
  `

// The same, but its second study has this id, and can't be read.
pub fn with_unknown_part(id: Str) -> Text {
  first_release.replace("stray-8", id).replace(`"turn":"right"`, `"turn":"left"`)
}

pub fn saved_text(tab: BrowserTab) -> Text {
  tab.stored(:local, "sheep") else panic("nothing's saved")
}

pub fn open_saved(text: Str, address: Str) -> BrowserTab {
  tab = open_blank_tab()
  tab.store(:local, "sheep", text)
  tab.visit(address)
  tab
}

// Returns a tab that has the same game, and that `away` hears nothing of until it comes back. The
// tabs of one browser hear each other at once, so this one is in another.
pub fn go_away(away: BrowserTab, address: Str) -> BrowserTab {
  other = open_blank_tab(browser: "other")
  other.store(:local, "sheep", away.stored(:local, "sheep"))
  other.visit(address)
  other
}

// Gives `away` all that the other has saved, in one change. If that isn't heard, it's left behind.
pub fn come_back(away: BrowserTab, other: BrowserTab, is_heard: Bool = true) {
  away.store(:local, "sheep", saved_text(other), is_heard: is_heard)
}

// Another tab plays on the same screen, and this one hasn't heard of that yet. Returns the other.
pub fn fall_behind(tab: BrowserTab, play: fn(BrowserTab)) -> ignorable BrowserTab {
  other = go_away(tab, tab.address())
  play(other)
  come_back(tab, other, is_heard: false)
  other
}
