import test_tabs { css, open_tab }
import ../player {
  drawn, fit, loss_notice, offers_put_back, paladin_is_lost, put_back, square, theory, undo_theory,
}
import ../tabs { first_release, open_saved, saved_text, with_unknown_part }
import ../rules/pasture { Pasture }

with test_tabs

test "a game that the first release saved comes back as it was left" {
  set_time_limit(2m)
  tab = open_tab("/")
  tab.store(:local, "sheep", first_release)
  tab.visit("/sheep/butterfoot")
  expect tab.is_visible("The sheep can reach 4 squares. It can't reach e5.")
  tab.click(css(".note", showing: "Note 1"))
  expect (drawn(tab, "fence"), drawn(tab, "companion"), drawn(tab, "ring"))
    == ("d6", "b4", "c4 e1 e7 g4")
  tab.click("Homecoming")
  expect drawn(tab, "sheep") == "e1 f1"

  tab.visit("/sheep/stray-8")
  expect tab.is_visible("The sheep can reach 3 squares.")
  expect tab.texts(css(".prediction")) == ["Your theory says 8."]
  expect tab.texts(css("aside p")) == ["“It sets off diagonally…”"]
}

test "removing the first release's newest note keeps its board, and its rejection's cost" {
  tab = open_saved(
    first_release.replace(`.","disputed":[18]`, `#","disputed":[18]`),
    "/sheep/butterfoot",
  )
  expect loss_notice(tab) == [] and drawn(tab, "fence") == "g1"
  tab.click("Remove note 2")
  tab.reload()
  expect tab.count(css(".note")) == 1 and drawn(tab, "fence") == "g1"
  tab.click("Homecoming")
  expect tab.count(css(".sharp_eye")) == 1 and tab.count(css(".sharp_eye.won")) == 0
}

test "a study that can't be read doesn't take another breed's progress with it" {
  tab = open_tab("/")

  // A later release might have such a part, and then be rolled back.
  later_release = first_release.replace(`"turn":"right"`, `"turn":"left"`)
  tab.store(:local, "sheep", later_release)
  tab.visit("/sheep/catercorner")
  tab.click("Count")
  tab.visit("/sheep/butterfoot")
  expect tab.is_visible("You've found its rule") and tab.count(css(".note")) == 2

  // The study that was left out can still be recovered by hand.
  expect tab.stored(:local, "sheep.replaced") == later_release
}

// Each of these has a value for every field that's saved.
fn three_studies() -> Map<Text, Study> {
  Map.of(["paladin", "old-riddle", "gryphon"], id => {
    breed = breeds.find(id) else panic("it's in the guide")
    var study = Study()
    study.lay_out(Pasture.empty())
    study.take_clue()
    _ = study.submit(breed.rule)
    study.set_theory(breed.rule)
    _ = study.submit(breed.rule)
    puzzle = breed.homecoming()
    for move in puzzle.solution { expect study.journey.make(puzzle, move) }
    (id, study)
  })
}

// Every way to give one field of this text, or the whole of it, a value that it can't have.
fn spoiled(text: Str) -> List<Text> {
  // Each piece but the last ends with a field's name.
  pieces = text.split_text(`":`).list()
  names = Set.of(pieces[..pieces.size - 1].filter_map(before => before.cut_last('"').1))
  names.keys().map(name => text.replace(`"` + name + `":`, `"` + name + `":"?","was":`))
    + ["null", "7", "[]"]
}

fn save_with(studies: Map<Text, Study>, victims: [Text], damage: Str) -> Text {
  members =
    studies.map((id, it) => "\"{id}\":{if victims.has(id) { damage } else { json.encode(it) }}")
  "\{\"studies\":\{{members.join(",")}}}"
}

test "whatever is wrong with one study, the others come back whole and are saved again" {
  set_time_limit(2m)
  studies = three_studies()
  victim = studies.keys()[each(0..3)]
  tab = open_tab("/sheep/catercorner")
  for damage in spoiled(json.encode(studies[victim])) {
    tab.store(:local, "sheep", save_with(studies, [victim], damage))
    tab.click("Count")

    kept = json.decode<Saved>(saved_text(tab)).studies
    expect kept.has("catercorner")
    expect studies.all((id, study) => id == victim or kept.get(id) == study)
  }
}

test "text that has no studies to read gives a fresh start, and is set aside" {
  text = each(first_release.first_bytes(200), `{"studies":[]}`)
  tab = open_tab("/sheep/butterfoot")
  tab.store(:local, "sheep", text)
  tab.click("Count")
  expect tab.count(css(".note")) == 1 and tab.stored(:local, "sheep.unread") == text
}

test "saved text that can't be read gives a fresh notebook" {
  tab = open_tab("/")
  tab.store(:local, "sheep", `{"studies": {"catercorner": {"notes": [{"pasture": "SS"}]}}}`)
  tab.visit("/sheep/catercorner")
  tab.click("Count")
  expect tab.texts(css(".note .count")) == ["12"]
}

test "the guide names a breed whose progress can't be read, until that's dismissed" {
  tab = open_tab("/")
  tab.store(:local, "sheep", with_unknown_part("paladin"))
  tab.reload()
  expect loss_notice(tab)
    == ["Your saved progress with the Paladin couldn't be read, so it starts afresh."]

  tab.click("Dismiss")
  expect loss_notice(tab) == []
  tab.reload()
  expect loss_notice(tab) == []
  tab.visit("/sheep/butterfoot")
  expect tab.count(css(".note")) == 2
}

const all_is_lost = "Your saved progress couldn't be read, so every breed and stray starts afresh."

test "whatever is wrong with a study, the player is told of that breed alone" {
  set_time_limit(2m)
  studies = three_studies()
  tab = open_tab("/")
  for damage in spoiled(json.encode(studies["paladin"])) {
    tab.store(:local, "sheep", save_with(studies, ["paladin"], damage))
    expect loss_notice(tab) == [paladin_is_lost]
    tab.click("Dismiss")
    expect loss_notice(tab) == []
  }
}

test "any loss is told on every screen and in every tab, through play, until it's dismissed" {
  set_time_limit(3m)
  (text, words) = each(
    (with_unknown_part("paladin"), paladin_is_lost),
    (
      with_unknown_part("stray-7"),
      "Your saved progress with the Clover Skipper (stray No. 7) couldn't be read, so it starts afresh.",
    ),
    (
      `{"studies":{"gryphon":7,"paladin":{},"catercorner":[],"goat":7,"butterfoot":null}}`,
      "Your saved progress with the Heather Gryphon, the Catercorner and the Butterfoot couldn't be read, so they start afresh.",
    ),
    ("oops", all_is_lost),
    ("", all_is_lost),
    (first_release.first_bytes(200), all_is_lost),
    (`{"studies":[]}`, all_is_lost),
  )
  tab = open_saved(text, "/")
  for address in ["/", "/nowhere", "/sheep/goat", "/sheep/clingwool"] {
    tab.visit(address)
    expect loss_notice(tab) == [words]
  }

  // The text is left as it was until there's something to save.
  expect saved_text(tab) == text

  tab.click("Count")
  other = open_tab("/")
  expect loss_notice(tab) == [words] and loss_notice(other) == [words]

  other.click("Dismiss")
  expect loss_notice(tab) == [] and loss_notice(other) == []
  tab.reload()
  expect loss_notice(tab) == [] and tab.count(css(".note")) == 1
}

test "a loss is told even by a tab that saves before it has heard of it" {
  (text, words) = each((with_unknown_part("paladin"), paladin_is_lost), ("oops", all_is_lost))
  tab = open_tab("/sheep/clingwool")
  tab.store(:local, "sheep", text, is_heard: false)
  tab.click("Count")
  tab.reload()
  expect loss_notice(tab) == [words]
}

test "a second loss is told with the first, or alone if that has been dismissed" {
  is_dismissed = each(false, true)
  tab = open_saved(with_unknown_part("paladin"), "/sheep/butterfoot?stage=homecoming")
  tab.click("Start over")
  expect loss_notice(tab) == [paladin_is_lost]
  if is_dismissed { tab.click("Dismiss") }

  tab.store(:local, "sheep", saved_text(tab).replace("slide", "glide"))
  expect loss_notice(tab) == [
    if is_dismissed {
      paladin_is_lost.replace("Paladin", "Butterfoot")
    } else {
      "Your saved progress with the Paladin and the Butterfoot couldn't be read, so they start afresh."
    },
  ]
}

test "a loss isn't dismissed before it has been shown" {
  tab = open_saved(with_unknown_part("paladin"), "/")
  tab.store(:local, "sheep", with_unknown_part("gryphon"), is_heard: false)
  tab.click("Dismiss")
  expect loss_notice(tab) == [paladin_is_lost.replace("Paladin", "Heather Gryphon")]
}

test "a tab that still has the game when its text goes bad saves it again, and tells of no loss" {
  tab = open_saved(first_release, "/sheep/butterfoot")
  tab.store(:local, "sheep", "oops")
  expect loss_notice(tab) == []
  tab.click(square("a1"))
  tab.reload()
  expect loss_notice(tab) == [] and tab.count(css(".note")) == 2
}

test "there's no notice on a first visit, or when no sheep has lost anything" {
  tab = open_tab("/sheep/clingwool")
  expect loss_notice(tab) == []
  tab.click("Count")
  expect loss_notice(tab) == []
  for text in [first_release, `{"studies":{}}`, `{"studies":{"goat":7,"stray-07":7}}`] {
    tab.store(:local, "sheep", text)
    tab.reload()
    expect loss_notice(tab) == []
  }
}

// A lost study leaves no number behind, so the fresh one comes to the same revisions.
test "no offer outlasts a study that's lost, even if the fresh one comes to be just like it" {
  set_time_limit(2m)
  tab = open_tab("/sheep/butterfoot")
  for target in [square("d5"), "Count", "Remove note 1"] { tab.click(target) }
  for part in ["Diagonally", "Uphill"] { fit(tab, "heading", part) }
  expect offers_put_back(tab) and tab.is_enabled(undo_theory)
  tab.store(:local, "sheep", `{"studies":{"butterfoot":7}}`)
  expect loss_notice(tab) == [paladin_is_lost.replace("Paladin", "Butterfoot")]

  other = open_tab("/sheep/butterfoot")
  for label in ["Count", "Remove note 1"] { other.click(label) }
  for part in ["Any way", "Uphill"] { fit(other, "heading", part) }
  expect not offers_put_back(tab)
  expect tab.is_disabled(undo_theory)

  for label in [put_back, undo_theory] { other.click(label) }
  expect other.texts(css(".note .count")) == ["4"]
  expect theory(other) == "It sets off in any direction and goes one square."
}
