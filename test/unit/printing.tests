import ../../integers { Integers }
import ../../modular { NotPrime }
import ../../polynomial { DivisionByZero, NotInvertible, Polynomial }
import ../../rings { Ring }
import ../../roots { ReversedRange, WidthNotPositive, ZeroPolynomial }
import ../rings/logarithms { FourLogarithms }
import ../rings/quadratic { Quadratic }
import ../support/helpers { Small, Smalls, modulo, over_integers, over_rationals }

test "terms are written from the highest power down" {
  expect "{over_integers([5, -1, 0, 3])}" == "3x^3 - x + 5"
  expect "{over_integers([-1, 0, -1])}" == "-x^2 - 1"
  expect "{over_integers([])} {over_integers([1])} {over_integers([0, 1])}" == "0 1 x"
  expect "{modulo(7, [-1, 1])}" == "x + 6"
}

test "a coefficient that could be misread is put in parentheses" {
  expect "{over_rationals([(-1, 3), (-1, 2), (3, 1)])}" == "3x^2 - (1/2)x - 1/3"

  ring = Quadratic { base: Integers {}, d: 2 }
  expect "{Polynomial.new(ring, [ring.surd(-1, 3), ring.surd(2, 1)])}" == "(2 + 1√d)x + (-1 + 3√d)"
}

test "a coefficient that only prints as 1 is kept" {
  field = FourLogarithms {}
  expect "{Polynomial.new(field, [1, 1])}" == "1x + 1"
  expect "{Polynomial.new(field, [2, 0, 1])}" == "1x^2 + 0x + 2"
  expect "{Polynomial.new(field, [1, 0])}" == "0x + 1"
  expect "{over_integers([-1, 1, -1])}" == "-x^2 + x - 1"
}

test "the zero polynomial prints as 0, however the ring's zero prints" {
  expect "{Polynomial.zero(FourLogarithms {})}" == "0"
}

test "each refusal prints its reason" {
  expect "{DivisionByZero {}}" == "can't divide by the zero polynomial"
  expect "{NotInvertible {}}" == "the leading coefficient has no inverse"
  expect "{ZeroPolynomial {}}" == "every number is a root of the zero polynomial"
  expect "{ReversedRange {}}" == "the range's lower end is above its upper end"
  expect "{WidthNotPositive {}}" == "an interval can only be narrowed to a width above zero"
  expect "{NotPrime { modulus: 9 }}" == "9 isn't prime"
}

// The integers under other names: n is kept and printed as n + offset.
data Renamed { offset: Small }

Renamed is Ring {
  Element = Int

  fn zero(self) -> Int { @offset }
  fn one(self) -> Int { @offset + 1 }
  fn add(self, a: Int, b: Int) -> Int { a + b - @offset }
  fn neg(self, a: Int) -> Int { 2 * @offset - a }
  fn mul(self, a: Int, b: Int) -> Int { (a - @offset) * (b - @offset) + @offset }
}

// Reads a polynomial as a person would, for whom x means one times x, and -x minus one times x.
fn read_back(ring: Renamed, text: Str) -> Polynomial<Renamed>? {
  var sum = Polynomial.zero(ring)
  for term in text.replace(" + ", " ").replace(" - ", " -").words() {
    (written, variable) = term.cut('x')
    coefficient = match written {
      "" => ring.one()
      "-" => ring.neg(ring.one())
      else => try written.to_int()
    }

    power = match variable {
      none => 0
      some("") => 1
      some(exponent) => try exponent.trim_prefix("^").to_int()
    }

    sum = sum.add(Polynomial.new(ring, List.filled(power, ring.zero()) + [coefficient]))
  }

  sum
}

test "what's printed reads back as the same polynomial, whatever the elements print as" (
  coefficients: Smalls,
) {
  ring = Renamed { offset: each(-4..=4) }
  p = Polynomial.new(ring, coefficients)
  if not p.is_zero() { expect read_back(ring, "{p}") == p }
}
