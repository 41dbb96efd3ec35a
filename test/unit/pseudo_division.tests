import ../../polynomial { DivisionByZero, Polynomial, PseudoDivision }
import ../../rings { CommutativeRing }
import ../support/helpers { SmallModulus, Smalls, modulo, over_integers, whole }

// This is the example in Knuth's The Art of Computer Programming, section 4.6.1.
test "a pseudo-division from a textbook" {
  dividend = over_integers([-5, 2, 8, -3, -3, 0, 1, 0, 1])
  division = dividend.pseudo_div_rem(over_integers([21, -9, -4, 0, 5, 0, 3]))
  expect division.multiplier == whole(27)
  expect division.quotient == over_integers([-6, 0, 9])
  expect division.remainder == over_integers([-9, 0, 3, 0, -15])
}

test "pseudo-division doesn't scale a dividend of lower degree" {
  division = over_integers([7]).pseudo_div_rem(over_integers([1, 0, 0, 5]))
  expect division.multiplier == whole(1) and division.quotient.is_zero()
  expect division.remainder == over_integers([7])
}

test "pseudo-division's multiplier can be zero modulo 4" {
  expect modulo(4, [1, 0, 1]).pseudo_div_rem(modulo(4, [1, 2])).multiplier == 0
}

fn expect_pseudo_division<R: CommutativeRing>(dividend: Polynomial<R>, divisor: Polynomial<R>) {
  if divisor.is_zero() {
    expect dividend.pseudo_div_rem(divisor) fails DivisionByZero {}
    return
  }

  PseudoDivision { multiplier, quotient, remainder } = dividend.pseudo_div_rem(divisor)
  expect quotient.mul(divisor).add(remainder) == dividend.scale(multiplier)
  expect remainder.coefficients.size < divisor.coefficients.size

  exponent = max(dividend.coefficients.size - divisor.coefficients.size + 1, 0)
  expect multiplier == Polynomial.new(divisor.ring, [divisor.leading()]).pow(exponent).leading()
}

test "pseudo-division gives back the scaled dividend over the integers" (a: List<Int>, b: Smalls) {
  expect_pseudo_division(over_integers(a), over_integers(b))
  expect_pseudo_division(over_integers(b), over_integers(a))
}

test "pseudo-division gives back the scaled dividend modulo any number" (
  m: SmallModulus,
  a: Smalls,
  b: Smalls,
) {
  expect_pseudo_division(modulo(m, a), modulo(m, b))
}
