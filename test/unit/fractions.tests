// The rationals give their denominators, and the awkward field doesn't, so it goes the plain way.
import sim
import tasks
import ../../polynomial { Polynomial }
import ../../rationals { Rational, Rationals }
import ../../rings { Ring }
import ../rings/awkward { awkward }
import ../support/helpers { Fractions, Small, SmallModulus, as_rationals, over_rationals }

test "a power in whole numbers is the plain one" (coefficients: Fractions) {
  (p, exponent) = (over_rationals(coefficients), each(0, 1, 2, 7))
  expect awkward(p.pow(exponent)) == awkward(p).pow(exponent)
}

test "a composition in whole numbers is the plain one" (outer: Fractions, inner: Fractions) {
  (p, q) = (over_rationals(outer), over_rationals(inner))
  expect awkward(p.compose(q)) == awkward(p).compose(awkward(q))
}

// Returns a polynomial of this degree, in which the terms come round again and again.
fn repeating(
  terms: [(Small, SmallModulus)],
  degree: Size,
  lead: Rational,
) -> Polynomial<Rationals> {
  numbers = as_rationals(terms) + [Rational(0)]
  Polynomial.new(Rationals {}, List.filled_by(degree, k => numbers[k % numbers.size]) + [lead])
}

test "each kind of division in whole numbers is the plain one, for a long or a short quotient" (
  dividend: Fractions,
  divisor: Fractions,
) {
  (high, low) = each((31, 15), (45, 16), (42, 25), (56, 40), (70, 30))
  a = repeating(dividend, high, Rational(5))
  b = repeating(divisor, low, each(Rational(1), Rational(-6), Rational(7, 10)))

  (found, plain) = (a.div_rem(b), awkward(a).div_rem(awkward(b)))
  expect awkward(found.quotient) == plain.quotient and awkward(found.remainder) == plain.remainder

  (pseudo, plain_pseudo) = (a.pseudo_div_rem(b), awkward(a).pseudo_div_rem(awkward(b)))
  expect pseudo.multiplier == plain_pseudo.multiplier.value
  expect awkward(pseudo.quotient) == plain_pseudo.quotient
  expect awkward(pseudo.remainder) == plain_pseudo.remainder
}

// The rationals, with fraction_denominator but not fraction_inverse.
data OnlyDenominators {}

OnlyDenominators is Ring {
  Element = Rational

  fn zero(self) -> Rational { Rational(0) }
  fn one(self) -> Rational { Rational(1) }
  fn add(self, a: Rational, b: Rational) -> Rational { a.add(b) }
  fn neg(self, a: Rational) -> Rational { a.neg() }
  fn mul(self, a: Rational, b: Rational) -> Rational { a.mul(b) }
  fn fraction_denominator(self, a: Rational) -> Rational? { Rationals {}.fraction_denominator(a) }
}

test "a ring that gives denominators without inverses panics once it has a fraction to clear" {
  sim.allow_panics(1)
  ring = OnlyDenominators {}
  expect Polynomial.from_ints(ring, [1, 2]).pow(2) == Polynomial.from_ints(ring, [1, 4, 4])
  expect tasks.isolated(() => Polynomial.new(ring, [Rational(1, 2), Rational(1)]).pow(2)) fails
}
