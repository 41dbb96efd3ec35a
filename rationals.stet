// Exact fractions of any size, as coefficients.

pub module

part proofs/rationals

import big { Integer, Nat }
import ./integers { Integers }
import ./laws { Extension }
import ./proofs/factors { are_coprime, big_finds_factors }
import ./rings { CommutativeRing, IntegralDomain, OrderedField, Ring, RingWithInverses }

// A fraction in its lowest terms, with a positive denominator, so `==` compares values.
pub type Rational { pub readonly numerator: Integer, pub readonly denominator: Integer }
  where denominator.sign() > 0
  // This and the claims below depend on two functions that the big package only tests.
  claim if big_finds_factors() { are_coprime(@numerator.value(), @denominator.value()) }

Rational is Equal

pub Rational is Shown {
  fn text(self) -> Text {
    if @is_whole() { "{@numerator}" } else { "{@numerator}/{@denominator}" }
  }
}

// The number is top / bottom, which needn't be in their lowest terms.
pub spec fn Rational.is_fraction(self, top: Int, bottom: Int) -> Bool {
  bottom != 0 and @top() * bottom == top * @bottom()
}

pub spec fn Rational.top(self) -> Int { @numerator.value() }

pub spec fn Rational.bottom(self) -> Int {
  claim result > 0

  @denominator.value()
}

// Returns numerator / denominator. For a denominator that might be zero, use from_integers.
pub fn Rational.new(numerator: Int, denominator: Int = 1) -> Rational {
  require denominator != 0

  claim if big_finds_factors() { result.is_fraction(numerator, denominator) }

  lowest_terms(Integer.from_int(numerator), Integer.from_int(denominator))
}

// Returns numerator / denominator, or none if the denominator is zero.
pub fn Rational.from_integers(numerator: Integer, denominator: Integer) -> Rational? {
  claim (result is none) == (denominator.value() == 0)
  claim if big_finds_factors() and result is some(found) {
    found.is_fraction(numerator.value(), denominator.value())
  }

  if denominator.is_zero() { none } else { lowest_terms(numerator, denominator) }
}

pub fn Rational.from_integer(take n: Integer) -> Rational {
  claim result.top() == n.value() and result.bottom() == 1

  Rational { numerator: n, denominator: Integer.from_int(1) }
}

// Returns a float's exact value, or none for an infinity or NaN. Note that 0.1 isn't quite 1/10.
pub fn Rational.from_float(x: F64) -> Rational? {
  if not x.is_finite() { return none }

  // Doubling a float never rounds, and one that isn't whole is too small to overflow.
  var scaled = x, doublings = 0
  while scaled != scaled.floor() {
    scaled *= 2.0
    doublings += 1
  }

  Rational.from_integers(try Integer.from_float(scaled), Integer.from_int(1).shl(doublings))
}

// Returns the nearest F64, or none if that would be infinite.
pub fn Rational.to_float(self) -> F64? { @numerator.divide_to_float(@denominator) }

// Returns -1, 0 or 1, as this number is less than, equal to or greater than other.
pub fn Rational.compare(self, other: Rational) -> Int {
  claim result == (@top() * other.bottom() - other.top() * @bottom()).sign()

  @numerator.mul(other.denominator).compare(other.numerator.mul(@denominator))
}

pub fn Rational.neg(self) -> Rational {
  claim result.top() == -@top() and result.bottom() == @bottom()

  Rational { numerator: @numerator.neg(), denominator: @denominator }
}

pub fn Rational.add(self, other: Rational) -> Rational {
  claim if big_finds_factors() {
    result.is_fraction(
      @top() * other.bottom() + other.top() * @bottom(),
      @bottom() * other.bottom(),
    )
  }

  if @is_whole() and other.is_whole() {
    return Rational.from_integer(@numerator.add(other.numerator))
  }

  // All that can cancel from the sum is a factor that the two denominators share.
  below = cancelled(@denominator, other.denominator)
  sum = cancelled(@numerator.mul(below.second).add(other.numerator.mul(below.first)), below.common)
  proof if big_finds_factors() { a_sum_is_in_its_lowest_terms(self, other, below, sum) }
  Rational { numerator: sum.first, denominator: below.first.mul(below.second).mul(sum.second) }
}

pub fn Rational.sub(self, other: Rational) -> Rational {
  claim if big_finds_factors() {
    result.is_fraction(
      @top() * other.bottom() - other.top() * @bottom(),
      @bottom() * other.bottom(),
    )
  }

  @add(other.neg())
}

pub fn Rational.mul(self, other: Rational) -> Rational {
  claim if big_finds_factors() {
    result.is_fraction(@top() * other.top(), @bottom() * other.bottom())
  }

  if @is_whole() and other.is_whole() {
    return Rational.from_integer(@numerator.mul(other.numerator))
  }

  // Each numerator can only cancel against the other's denominator.
  (ours, theirs) =
    (cancelled(@numerator, other.denominator), cancelled(other.numerator, @denominator))
  proof if big_finds_factors() { a_product_is_in_its_lowest_terms(self, other, ours, theirs) }
  Rational { numerator: ours.first.mul(theirs.first), denominator: ours.second.mul(theirs.second) }
}

// Returns the quotient, or none if divisor is zero.
pub fn Rational.div(self, divisor: Rational) -> Rational? {
  claim (result is none) == (divisor.top() == 0)
  claim if big_finds_factors() and result is some(found) {
    found.is_fraction(@top() * divisor.bottom(), @bottom() * divisor.top())
  }

  if divisor.numerator.is_zero() { return none }
  @mul(Rational {
    numerator: if divisor.numerator.negative {
      divisor.denominator.neg()
    } else {
      divisor.denominator
    },
    denominator: divisor.numerator.abs(),
  })
}

fn Rational.is_whole(self) -> Bool { @denominator.to_int() == 1 }

fn lowest_terms(numerator: Integer, denominator: Integer) -> Rational {
  claim if big_finds_factors() and denominator.value() != 0 {
    result.is_fraction(numerator.value(), denominator.value())
  }

  parts = cancelled(numerator, denominator.abs())
  proof factors.signs_dont_affect_factors(parts.first.value(), parts.second.value())
  Rational {
    numerator: if denominator.negative { parts.first.neg() } else { parts.first },
    denominator: parts.second,
  }
}

// Two numbers' greatest common factor, and what's left of each without it.
data Cancelled { common: Integer, first: Integer, second: Integer }

// second is positive. This takes one pass if either number is short, but if both are long it costs
// many multiplications. So the arithmetic cancels before it multiplies, while one may be short.
fn cancelled(first: Integer, second: Integer) -> Cancelled {
  claim if big_finds_factors() and second.value() > 0 {
    result.is_of(first.value(), second.value())
  }

  common = common_factor(first.magnitude, second.magnitude)
  proof factors.cancelling_the_greatest_factor(
    common.value(),
    first.magnitude.value(),
    second.magnitude.value(),
  )
  Cancelled {
    first: Integer.from_sign_and_magnitude(first.negative, without_factor(first.magnitude, common)),
    second: without_factor(second.magnitude, common).to_integer(),
    common: common.to_integer(),
  }
}

// Halving an interval makes denominators that are long powers of two. Euclid's algorithm is slow on
// those, and has nothing left to do once the twos are taken out.
fn common_factor(a: Nat, b: Nat) -> Nat {
  claim if big_finds_factors() and (a.value() > 0 or b.value() > 0) {
    factors.is_greatest_factor(result.value(), a.value(), b.value())
  }

  proof factors.the_factor_of_one(a.value(), b.value())
  if a.to_u64() == 1 or b.to_u64() == 1 { return Nat.from_u64(1) }

  a_twos = a.trailing_zeros() else return b
  b_twos = b.trailing_zeros() else return a
  proof if big_finds_factors() {
    factors.taking_out_the_twos(a.value(), a_twos, b.value(), b_twos)
  }

  a.shr(a_twos).gcd(b.shr(b_twos)).shl(min(a_twos, b_twos))
}

fn without_factor(n: Nat, factor: Nat) -> Nat {
  if factor.to_u64() == 1 { return n }
  (n.div_rem(factor) else panic("a denominator is never zero, so nor is its factor")).quotient
}

pub data Rationals {}

pub Rationals is Ring, CommutativeRing, RingWithInverses, IntegralDomain, OrderedField {
  Element = Rational

  fn zero(self) -> Rational { Rational.from_integer(Integer.from_int(0)) }
  fn one(self) -> Rational { Rational.from_integer(Integer.from_int(1)) }
  fn add(self, a: Rational, b: Rational) -> Rational { a.add(b) }
  fn neg(self, a: Rational) -> Rational { a.neg() }
  fn mul(self, a: Rational, b: Rational) -> Rational { a.mul(b) }
  fn inverse(self, a: Rational) -> Rational? { @one().div(a) }
  fn exact_quotient(self, a: Rational, b: Rational) -> Rational? { a.div(b) }
  fn is_negative(self, a: Rational) -> Bool { a.numerator.negative }
  fn fraction_inverse(self, a: Rational) -> Rational? { @inverse(a) }

  fn fraction_denominator(self, a: Rational) -> Rational? {
    if a.is_whole() { none } else { Rational.from_integer(a.denominator) }
  }

  // This is the numerators' greatest common factor, over the denominators' least common multiple.
  fn content(self, coefficients: [Rational]) -> Rational {
    var top = Nat.zero(), bottom = Nat.from_u64(1)
    for c in coefficients {
      denominator = c.denominator.magnitude
      top = common_factor(top, c.numerator.magnitude)
      bottom = bottom.mul(without_factor(denominator, common_factor(bottom, denominator)))
    }

    lowest_terms(top.to_integer(), bottom.to_integer())
  }
}
