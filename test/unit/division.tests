import ../../polynomial { Division, DivisionByZero, NotInvertible, Polynomial }
import ../../rings { RingWithInverses }
import ../rings/matrices { Matrices, Matrix, matrix, over_matrices }
import ../support/helpers { Fractions, SmallModulus, Smalls, modulo, over_integers, over_rationals }

test "a division that was worked by hand" {
  Division { quotient, remainder } = over_integers([-4, 0, -2, 1]).div_rem(over_integers([-3, 1]))
  expect quotient == over_integers([3, 1, 1]) and remainder == over_integers([5])
}

test "a dividend of lower degree is its own remainder" {
  division = over_integers([7, 2]).div_rem(over_integers([1, 0, 0, -1]))
  expect division.quotient.is_zero() and division.remainder == over_integers([7, 2])
}

test "a divisor is refused if it's zero or its leading coefficient has no inverse" {
  p = over_integers([2, 4, 2])
  expect p.div_rem(over_integers([])) fails DivisionByZero {}
  expect p.div_rem(over_integers([2, 2])) fails NotInvertible {}
  expect modulo(6, [1, 1]).div_rem(modulo(6, [1, 3])) fails NotInvertible {}
  expect modulo(6, [1, 1]).div_rem(modulo(6, [1, 5])).quotient == modulo(6, [5])
}

test "monic divides by the leading coefficient" {
  expect modulo(7, [1, 2, 3]).monic() == modulo(7, [5, 3, 1])
  expect modulo(7, []).monic().is_zero()
  expect over_integers([2, 2]).monic() fails NotInvertible {}
}

test "monic multiplies on the left, which matters if the ring doesn't commute" {
  (lead, one) = (matrix(1, 1, 0, 1), Matrices {}.one())
  expect over_matrices([matrix(0, 0, 1, 0), lead]).monic()
    == over_matrices([matrix(-1, 0, 1, 0), one])
}

test "the leading coefficient times the monic form is the polynomial" (coefficients: List<Matrix>) {
  p = over_matrices(coefficients)
  if p.is_zero() { return }
  if p.ring.inverse(p.leading()) is none {
    expect p.monic() fails NotInvertible {}
  } else {
    expect p.monic().leading() == p.ring.one() and p.monic().scale(p.leading()) == p
  }
}

fn expect_division<R: RingWithInverses>(dividend: Polynomial<R>, divisor: Polynomial<R>) {
  if divisor.is_zero() {
    expect dividend.div_rem(divisor) fails DivisionByZero {}
  } else if divisor.ring.inverse(divisor.leading()) is none {
    expect dividend.div_rem(divisor) fails NotInvertible {}
  } else {
    Division { quotient, remainder } = dividend.div_rem(divisor)
    expect quotient.mul(divisor).add(remainder) == dividend
    expect remainder.coefficients.size < divisor.coefficients.size
    expect dividend.mul(divisor).add(remainder).div_rem(divisor)
      == Division { quotient: dividend, remainder }
  }
}

test "division gives back the dividend over the integers" (a: List<Int>, b: Smalls) {
  expect_division(over_integers(a), over_integers(b + [each(-1, 0, 1)]))
}

test "division gives back the dividend modulo any number" (m: SmallModulus, a: Smalls, b: Smalls) {
  expect_division(modulo(m, a), modulo(m, b))
}

test "division gives back the dividend over matrices" (a: List<Matrix>, b: List<Matrix>) {
  expect_division(over_matrices(a), over_matrices(b))
}

test "division gives back the dividend over the rationals" (a: Fractions, b: Fractions) {
  expect_division(over_rationals(a), over_rationals(b))
}
