import ./helpers { either, plain, turning }
import ./parts { Leg }

test "a rule reads as sentences" {
  expect describe(plain(:diagonal, :roam), :meadow)
    == "It sets off diagonally and goes any distance."

  brave = turning(:straight, Leg { gait: :two, jump: :fences }, :corner, Leg { gait: :slide })
  expect describe(either(plain(:uphill, :one), brave), :moor)
    == "It sets off uphill and goes one square. "
      + "Or it sets off straight and goes two squares, jumping fences on the way. "
      + "Then it turns 90° either way and slides until it's blocked, jumping nothing on the way."
}
