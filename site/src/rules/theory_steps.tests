import ./parts { Heading }
import ./slots { Slot }

fn heading(it: Heading) -> Change {
  :fit(Slot { is_second_way: false, place: :heading, part: :heading(it) })
}

type Press = change(Change) | set_off(Heading) | undo

test "of two tabs, each takes back just its own changes since the other's last" (
  presses: List<(Bool, Press)>,
) {
  var study = Study()
  var tabs = [TheorySteps(study), TheorySteps(study)]

  // The theories that each tab can go back to.
  var earlier = [List<Rule>(), List<Rule>()]
  for (is_first, press) in presses {
    (actor, other) = if is_first { (0, 1) } else { (1, 0) }
    before = copy study.theory
    change: Change? = match press {
      :change(it) => it
      :set_off(it) => heading(it)
      :undo => none
    }

    if change is some(it) {
      tabs[actor].change(edit study, it)
      expect study.theory == slots.changed(before, it)
      if study.theory != before { earlier[actor].push(before) }
    } else {
      tabs[actor].undo(edit study)
      expect study.theory == (earlier[actor].pop() else before)
    }

    if study.theory != before { earlier[other].clear() }
    for at, steps in tabs { expect steps.can_undo(study) == not earlier[at].is_empty() }
  }
}

test "thousands of changes can all be taken back" {
  var study = Study()
  var steps = TheorySteps(study)
  for at in 1..=3000 { steps.change(edit study, heading(Heading.all[at % 4])) }
  for at in reverse 0..3000 {
    steps.undo(edit study)
    expect study.theory.first.heading == Heading.all[at % 4]
  }

  expect not steps.can_undo(study)
}
