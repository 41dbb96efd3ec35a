import ../integers { Integers }
import ../polynomial { Polynomial }
import ./helpers { modulo, over_integers, over_rationals }
import ./logarithms { FourLogarithms }
import ./quadratic { Quadratic }

test "terms are written from the highest power down" {
  expect "{over_integers([5, -1, 0, 3])}" == "3x^3 - x + 5"
  expect "{over_integers([-1, 0, -1])}" == "-x^2 - 1"
  expect "{over_integers([])} {over_integers([1])} {over_integers([0, 1])}" == "0 1 x"
  expect "{modulo(7, [-1, 1])}" == "x + 6"
}

test "a coefficient that could be misread is put in parentheses" {
  expect "{over_rationals([(-1, 3), (-1, 2), (3, 1)])}" == "3x^2 - (1/2)x - 1/3"

  ring = Quadratic { base: Integers {}, d: 2 }
  expect "{Polynomial.new(ring, [ring.surd(-1, 3), ring.surd(2, 1)])}" == "(2 + 1√d)x + (-1 + 3√d)"
}

test "a coefficient that only prints as 1 is kept" {
  field = FourLogarithms {}
  expect "{Polynomial.new(field, [1, 1])}" == "1x + 1"
  expect "{Polynomial.new(field, [2, 0, 1])}" == "1x^2 + 0x + 2"
  expect "{Polynomial.new(field, [1, 0])}" == "0x + 1"
  expect "{over_integers([-1, 1, -1])}" == "-x^2 + x - 1"
}
