import sim
import tasks
import ../../integers { Integers, primitive_part }
import ../../modular { PrimeField }
import ../../polynomial { Polynomial }
import ../../rationals { Rational, Rationals }
import ../../rings { CommutativeRing, IntegralDomain, Ring, RingWithInverses }
import ../rings/quadratic { Quadratic, Surd }
import ../rings/small_integers { SmallIntegers }
import ../support/helpers {
  Fractions, Positive, Small, Smalls, over_integers, over_rationals, whole, with_ints,
}

type Surds = List<(Small, Small)> where it.size <= 4

// The ordinary remainder algorithm, for coefficients in a field.
fn euclid<R: RingWithInverses>(first: Polynomial<R>, second: Polynomial<R>) -> Polynomial<R> {
  var a = first, b = second
  while not b.is_zero() { (a, b) = (b, a.div_rem(b).remainder.monic()) }
  a.monic()
}

fn as_fractions(p: Polynomial<Integers>) -> Polynomial<Rationals> {
  Polynomial.new(Rationals {}, p.coefficients.map(c => Rational.from_integer(c)))
}

test "a common factor is found, whichever polynomial comes first" {
  (a, b) = (over_integers([-1, 0, 1]), over_integers([1, 3, 3, 1]))
  expect as_fractions(a.gcd(b)).monic() == as_fractions(over_integers([1, 1]))
  expect b.gcd(a) == a.gcd(b)
}

test "a gcd with zero is the other polynomial, and one that's a nonzero constant is one" {
  (zero, one, p) = (over_integers([]), over_integers([1]), over_integers([2, 4]))
  expect zero.gcd(zero) == zero and zero.gcd(p) == p and p.gcd(zero) == p and p.gcd(p) == p
  expect p.gcd(over_integers([6])) == one and zero.gcd(over_integers([6])) == one
  expect p.gcd(over_integers([3, 0, 5])) == one
}

test "primitive_part removes a gcd's constant factor" {
  common = over_integers([-3, 0, 2])
  (a, b) = (over_integers([5, 7, -6]).mul(common), over_integers([4, 0, 10]).mul(common))
  expect a.gcd(b) != common and primitive_part(a.gcd(b)) == common
  expect primitive_part(over_integers([6, 0, -4])) == common
  expect primitive_part(over_integers([])).is_zero()
}

// Random polynomials seldom share a factor, so these tests give them one. Putting a power of x for
// x makes the degrees fall by more than one at each step, which is the algorithm's harder case.
test "a gcd over the integers agrees with Euclid's over fractions" (
  a: Smalls,
  b: Smalls,
  common: Smalls,
) {
  spread = over_integers([0, 1]).pow(each(1, 2, 3))
  factor = each(over_integers([1]), over_integers(common))
  p = over_integers(a).compose(spread).mul(factor)
  q = over_integers(b).compose(spread).mul(factor)
  expect as_fractions(p.gcd(q)).monic() == euclid(as_fractions(p), as_fractions(q))
}

test "a gcd with large coefficients agrees with Euclid's" (
  a: [Int; 5],
  b: [Int; 4],
  common: [Int; 3],
) {
  (p, q) =
    (over_integers(a).mul(over_integers(common)), over_integers(b).mul(over_integers(common)))
  expect as_fractions(p.gcd(q)).monic() == euclid(as_fractions(p), as_fractions(q))
}

fn expect_euclid<R: IntegralDomain + RingWithInverses>(
  a: Polynomial<R>,
  b: Polynomial<R>,
  common: Polynomial<R>,
) {
  (p, q) = (a.mul(common), b.mul(common))
  expect p.gcd(q).monic() == euclid(p, q)
}

test "a gcd over the rationals agrees with Euclid's" (
  a: Fractions,
  b: Fractions,
  common: Fractions,
) {
  expect_euclid(over_rationals(a), over_rationals(b), over_rationals(common))
}

test "a gcd over a prime field agrees with Euclid's" (a: List<Int>, b: List<Int>, common: Smalls) {
  field = PrimeField.new(each(2, 3, 101, (1 << 61) - 1))
  expect_euclid(Polynomial.new(field, a), Polynomial.new(field, b), Polynomial.new(field, common))
}

// A constant factor that got into the sequence would be raised to a higher power at each step, and
// make every step slower. It would then show in the answer.
fn expect_no_trace_of_constants<R: IntegralDomain>(
  a: Polynomial<R>,
  b: Polynomial<R>,
  constants: (R.Element, R.Element),
) {
  (a_scaled, b_scaled) = (a.scale(constants.0), b.scale(constants.1))
  (plain, found) = (a.gcd(b), a_scaled.gcd(b_scaled))

  // If one of the two is itself the gcd, it comes back as it was given.
  expect found
    == if plain.degree() == 0 {
      plain
    } else if plain.degree() == b.degree() {
      b_scaled
    } else if plain.degree() == a.degree() {
      a_scaled
    } else {
      plain
    }
}

test "whole constant factors leave no trace in a gcd" (
  a: Smalls,
  b: Smalls,
  common: Smalls,
  constants: (Positive, Positive),
) {
  expect_no_trace_of_constants(
    over_integers(a).mul(over_integers(common)),
    over_integers(b).mul(over_integers(common)),
    (whole(constants.0), whole(constants.1)),
  )
}

test "constant factors that are fractions leave no trace in a gcd" (
  a: Fractions,
  b: Fractions,
  common: Fractions,
  parts: [Positive; 4],
) {
  expect_no_trace_of_constants(
    over_rationals(a).mul(over_rationals(common)),
    over_rationals(b).mul(over_rationals(common)),
    (Rational(parts[0], parts[1]), Rational(parts[2], parts[3])),
  )
}

test "any factor will do for a content, and anything else panics" {
  sim.allow_panics(1)
  ring = SmallIntegers { guess: each(-7..=7) }
  (a, b) = (Polynomial.new(ring, [-6, 0, 6]), Polynomial.new(ring, [6, 12, 6]))
  if ring.guess != 0 and 6 % ring.guess == 0 {
    found = a.gcd(b)
    expect found.coefficients == [found.leading(), found.leading()]
  } else {
    expect tasks.isolated(() => a.gcd(b)) fails
  }
}

fn over_surds(coefficients: Surds) -> Polynomial<Quadratic<Integers>> {
  ring = Quadratic { base: Integers {}, d: -5 }
  Polynomial.new(ring, coefficients.map(((a, b)) => ring.surd(a, b)))
}

fn as_surd_fractions(p: Polynomial<Quadratic<Integers>>) -> Polynomial<Quadratic<Rationals>> {
  Polynomial.new(Quadratic { base: Rationals {}, d: p.ring.d }, p.coefficients.map(c => {
    Surd<Rationals> { a: Rational.from_integer(c.a), b: Rational.from_integer(c.b) }
  }))
}

// Numbers of the form a + b√-5 don't factor uniquely, and have no gcd of their own.
test "a gcd over a domain without unique factors agrees with Euclid's" (
  a: Surds,
  b: Surds,
  common: Surds,
) {
  (p, q) = (over_surds(a).mul(over_surds(common)), over_surds(b).mul(over_surds(common)))
  expect as_surd_fractions(p.gcd(q)).monic() == euclid(as_surd_fractions(p), as_surd_fractions(q))
}

// The package's own polynomials in y over the rationals, as coefficients.
data PolynomialsInY {}

PolynomialsInY is Ring, CommutativeRing, IntegralDomain {
  Element = Polynomial<Rationals>

  fn zero(self) -> Polynomial<Rationals> { with_ints([]) }
  fn one(self) -> Polynomial<Rationals> { with_ints([1]) }

  fn add(self, a: Polynomial<Rationals>, b: Polynomial<Rationals>) -> Polynomial<Rationals> {
    a.add(b)
  }

  fn neg(self, a: Polynomial<Rationals>) -> Polynomial<Rationals> { a.neg() }

  fn mul(self, a: Polynomial<Rationals>, b: Polynomial<Rationals>) -> Polynomial<Rationals> {
    a.mul(b)
  }

  fn exact_quotient(
    self,
    a: Polynomial<Rationals>,
    b: Polynomial<Rationals>,
  ) -> Polynomial<Rationals>? {
    division = a.div_rem(b) catch _ { panic("nothing is divided by zero") }
    division.quotient
  }
}

test "with polynomials in y as coefficients, x^2 - y^2 and (x + y)^2 share x + y" {
  (ring, y) = (PolynomialsInY {}, with_ints([0, 1]))
  a = Polynomial.new(ring, [y.pow(2).neg(), ring.zero(), ring.one()])
  b = Polynomial.new(ring, [y.pow(2), y.add(y), ring.one()])
  found = a.gcd(b)
  expect found.degree() == 1 and found.coefficient(0) == y.mul(found.leading())
}
