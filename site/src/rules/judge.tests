import random
import ./helpers { either, plain }
import ./parts { Leg }
import ./moves

fn dispute_of(theory: Rule, truth: Rule) -> Dispute {
  :rejected(dispute) = judge(theory, truth) else panic("the theory was accepted")
  dispute
}

test "the same moves in other words are accepted" {
  king = plain(:any_way, :one)
  expect judge(either(plain(:diagonal, :one), plain(:straight, :one)), king) == :accepted
  expect judge(plain(:any_way, :one, jump: :anything), king) == :accepted

  // A sheep that may stop anywhere may already stop where it's blocked.
  rook = plain(:straight, :roam)
  expect judge(either(plain(:straight, :slide), rook), rook) == :accepted

  // One that jumps fences on its way can already land just past one.
  hurdler = plain(:straight, :roam, jump: :fences)
  expect judge(either(plain(:straight, :vault, jump: :fences), hurdler), hurdler) == :accepted
}

test "equal counts don't save a theory that has the wrong squares" {
  (theory, truth) = (plain(:straight, :one), plain(:diagonal, :one))
  dispute = dispute_of(theory, truth)
  expect dispute.pasture == Pasture.empty()
  expect moves.count(theory, dispute.pasture) == moves.count(truth, dispute.pasture)
}

test "a difference that takes some arranging is found, with no more pieces than it needs" {
  dispute = dispute_of(plain(:straight, :hop), plain(:straight, :hop, jump: :fences))
  expect dispute.pasture.clutter() == 2
  expect dispute.pasture.sheep == board.center
}

test "a rule is accepted as a theory of itself" (rule: Rule) {
  expect judge(rule, rule) == :accepted
}

test "a plain walk bears out the verdict on a near miss" (truth: Rule, leg: Leg, seed: u32) {
  var theory = truth
  if edit theory.first.bend is some(bend) { bend.leg = leg } else { theory.first.leg = leg }

  var rng = random.new(seed)
  match judge(theory, truth) {
    :rejected(it) => expect helpers.walk(theory, it.pasture).has(it.square)
      != helpers.walk(truth, it.pasture).has(it.square)
    :accepted => for _ in 0..50 {
      pasture = helpers.random_pasture(edit rng)
      expect helpers.walk(theory, pasture) == helpers.walk(truth, pasture)
    }
  }
}
