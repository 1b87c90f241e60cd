import ./helpers { plain }

test "a rejected theory stops fitting the notebook, even when its counts are right" {
  truth = plain(:diagonal, :one)
  var study = Study()
  study.note_down(Pasture.empty())
  expect study.notes[0].fits(study.theory, study.notes[0].answer(truth))

  for _ in 0..2 { expect study.submit(truth) != :accepted }
  expect study.notes.size == 1 and study.notes[0].disputed.size == 1
  told = study.notes[0].answer(truth)
  expect not study.notes[0].fits(study.theory, told)
  expect study.notes[0].fits(truth, told)
}

test "an accepted theory can't be changed" {
  var study = Study()
  expect study.submit(plain(:straight, :one)) == :accepted
  study.set_theory(plain(:uphill, :hop))
  expect study.is_solved and study.theory == plain(:straight, :one)
}
