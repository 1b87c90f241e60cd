import ./helpers { either, plain, turning }
import ./parts { Leg }

test "a rule reads as sentences" {
  expect describe(plain(:diagonal, :roam), :meadow)
    == "It sets off diagonally and goes any distance."

  brave = turning(:straight, Leg { gait: :two, jump: :fences }, :corner, Leg { gait: :slide })
  expect describe(either(plain(:uphill, :one), brave), :moor)
    == "It sets off uphill and goes one square. "
      + "Or it sets off straight and goes two squares, jumping fences on the way. "
      + "Then it turns 90° either way and slides until it's blocked, jumping nothing on the way."
}

// A player trusts these to agree: the label that they choose, its explanation, and the rule's
// words.
test "each part is labeled, explained and told as what it is" {
  gists: List<(Part, Str, Str, Str)> = [
    (:heading(:straight), "Straight", "left or right", "straight"),
    (:heading(:diagonal), "Diagonally", "four diagonals", "diagonally"),
    (:heading(:any_way), "Any way", "eight directions", "any direction"),
    (:heading(:uphill), "Uphill", "the top", "uphill"),
    (:gait(:one), "One square", "next square", "one square"),
    (:gait(:two), "Two squares", "second square", "two squares"),
    (:gait(:roam), "Any distance", "any grass", "any distance"),
    (:gait(:slide), "Until blocked", "farthest grass", "until it's blocked"),
    (:gait(:hop), "Over a companion", "a companion", "a companion"),
    (:gait(:vault), "Over a fence", "a fence", "a fence"),
    (:jump(:nothing), "Nothing", "refuses fences and companions", "jumping nothing"),
    (:jump(:fences), "Fences", "companions block it", "jumping fences"),
    (:jump(:anything), "Anything", "clears both", "jumping anything"),
    (:turn(:veer), "45° either way", "veer", "45° either way"),
    (:turn(:corner), "90° either way", "left or right", "90° either way"),
    (:turn(:right), "90° right", "its own right", "90° right"),
  ]

  for (part, name, explained, told) in gists {
    expect label(part) == name and meaning(part).contains(explained) and phrase(part).contains(told)
  }
}
