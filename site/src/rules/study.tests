import ./helpers { plain }

test "a rejected theory stops fitting the notebook, even when its counts are right" {
  truth = plain(:diagonal, :one)
  var study = Study()
  study.note_down(Pasture.empty())
  expect study.notes[0].fits(study.theory, study.notes[0].reading(truth))

  for _ in 0..2 { expect study.submit(truth) != :accepted }
  expect study.notes.size == 1 and study.notes[0].disputed.size == 1
  told = study.notes[0].reading(truth)
  expect not study.notes[0].fits(study.theory, told)
  expect study.notes[0].fits(truth, told)
}

test "an accepted theory can't be changed" {
  var study = Study()
  expect study.submit(plain(:straight, :one)) == :accepted
  study.set_theory(plain(:uphill, :hop))
  expect study.is_solved and study.theory == plain(:straight, :one)
}

type Press = count(Fence) | remove(Fence) | put_back | test_theory

// Where a pasture has its one fence. The sheep's own square gives the bare one.
type Fence = Int where 22 <= it <= 25

fn fenced(square: Fence) -> Pasture {
  var pasture = Pasture.empty()
  pasture.put(square, :fence)
  pasture
}

test "of two tabs, each can put back just its own removal, until the notebook changes" (
  presses: List<(Bool, Press)>,
) {
  var study = Study(), was_rejected = false
  var removals: List<Removal?> = [none, none]

  // The tab that has the offer, and the notebook that it would get back.
  var offer: (Int, List<Note>)? = none
  for (is_first, press) in presses {
    actor = if is_first { 0 } else { 1 }
    before = copy study.notes
    match press {
      :count(square) => study.note_down(fenced(square))
      :remove(square) => {
        if study.remove_note(fenced(square)) is some(it) { removals[actor] = it }
        var left = copy before
        if before.find_where(note => note.pasture == fenced(square)) is some(at) {
          _ = left.remove(at)
        }

        expect study.notes == left
      }
      :put_back => {
        if removals[actor] is some(it) { study.put_back(it) }
        expect study.notes == match offer {
          some((tab, notes)) if tab == actor => notes
          else => before
        }
      }
      :test_theory => was_rejected = study.submit(plain(:diagonal, :one)) != :accepted
    }

    if study.notes != before {
      offer = if press is :remove(_) { (actor, before) } else { none }
    }

    for tab, removal in removals {
      expect (removal is some(it) and it.applies_to(study)) == (offer.map(it => it.0) == tab)
    }

    expect study.is_unaided() == not was_rejected
  }
}
