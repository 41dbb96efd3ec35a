// Exact fractions of any size, as coefficients.

pub module

import big { Integer, Nat }
import ./rings { CommutativeRing, IntegralDomain, OrderedField, Ring, RingWithInverses }

// A fraction in its lowest terms, with a positive denominator, so `==` compares values.
pub type Rational { pub readonly numerator: Integer, pub readonly denominator: Integer }
  where denominator.sign() > 0

Rational is Equal

pub Rational is Shown {
  fn text(self) -> Text {
    if @is_whole() { "{@numerator}" } else { "{@numerator}/{@denominator}" }
  }
}

// Returns numerator / denominator. For a denominator that might be zero, use from_integers.
pub fn Rational.new(numerator: Int, denominator: Int = 1) -> Rational {
  require denominator != 0

  lowest_terms(Integer.from_int(numerator), Integer.from_int(denominator))
}

// Returns numerator / denominator, or none if the denominator is zero.
pub fn Rational.from_integers(numerator: Integer, denominator: Integer) -> Rational? {
  if denominator.is_zero() { none } else { lowest_terms(numerator, denominator) }
}

pub fn Rational.from_integer(take n: Integer) -> Rational {
  Rational { numerator: n, denominator: Integer.from_int(1) }
}

// Returns a float's exact value, or none for an infinity or NaN. Note that 0.1 isn't quite 1/10.
pub fn Rational.from_float(x: F64) -> Rational? {
  if not x.is_finite() { return none }

  // Doubling a float never rounds, and one that isn't whole is too small to overflow.
  var scaled = x, doublings = 0
  while scaled != scaled.floor() {
    scaled *= 2.0
    doublings += 1
  }

  Rational.from_integers(try Integer.from_float(scaled), Integer.from_int(1).shl(doublings))
}

// Returns the nearest F64, or none if that would be infinite.
pub fn Rational.to_float(self) -> F64? { @numerator.divide_to_float(@denominator) }

// Returns -1, 0 or 1, as this number is less than, equal to or greater than other.
pub fn Rational.compare(self, other: Rational) -> Int {
  @numerator.mul(other.denominator).compare(other.numerator.mul(@denominator))
}

pub fn Rational.neg(self) -> Rational {
  Rational { numerator: @numerator.neg(), denominator: @denominator }
}

pub fn Rational.add(self, other: Rational) -> Rational {
  if @is_whole() and other.is_whole() {
    return Rational.from_integer(@numerator.add(other.numerator))
  }

  numerator = @numerator.mul(other.denominator).add(other.numerator.mul(@denominator))
  lowest_terms(numerator, @denominator.mul(other.denominator))
}

pub fn Rational.sub(self, other: Rational) -> Rational { @add(other.neg()) }

pub fn Rational.mul(self, other: Rational) -> Rational {
  if @is_whole() and other.is_whole() {
    return Rational.from_integer(@numerator.mul(other.numerator))
  }

  lowest_terms(@numerator.mul(other.numerator), @denominator.mul(other.denominator))
}

// Returns the quotient, or none if divisor is zero.
pub fn Rational.div(self, divisor: Rational) -> Rational? {
  Rational.from_integers(@numerator.mul(divisor.denominator), @denominator.mul(divisor.numerator))
}

fn Rational.is_whole(self) -> Bool { @denominator.to_int() == 1 }

fn lowest_terms(numerator: Integer, denominator: Integer) -> Rational {
  common = common_factor(numerator.magnitude, denominator.magnitude)
  is_negative = numerator.negative != denominator.negative
  Rational {
    numerator: Integer.from_sign_and_magnitude(
      is_negative,
      without_factor(numerator.magnitude, common),
    ),
    denominator: without_factor(denominator.magnitude, common).to_integer(),
  }
}

// Halving an interval makes denominators that are long powers of two. Euclid's algorithm is slow on
// those, and has nothing left to do once the twos are taken out.
fn common_factor(a: Nat, b: Nat) -> Nat {
  a_twos = a.trailing_zeros() else return b
  b_twos = b.trailing_zeros() else return a
  a.shr(a_twos).gcd(b.shr(b_twos)).shl(min(a_twos, b_twos))
}

fn without_factor(n: Nat, factor: Nat) -> Nat {
  (n.div_rem(factor) else panic("a denominator is never zero, so nor is its factor")).quotient
}

pub data Rationals {}

pub Rationals is Ring, CommutativeRing, RingWithInverses, IntegralDomain, OrderedField {
  Element = Rational

  fn zero(self) -> Rational { Rational.from_integer(Integer.from_int(0)) }
  fn one(self) -> Rational { Rational.from_integer(Integer.from_int(1)) }
  fn add(self, a: Rational, b: Rational) -> Rational { a.add(b) }
  fn neg(self, a: Rational) -> Rational { a.neg() }
  fn mul(self, a: Rational, b: Rational) -> Rational { a.mul(b) }
  fn inverse(self, a: Rational) -> Rational? { @one().div(a) }
  fn exact_quotient(self, a: Rational, b: Rational) -> Rational? { a.div(b) }
  fn is_negative(self, a: Rational) -> Bool { a.numerator.negative }
  fn denominator(self, a: Rational) -> Rational { Rational.from_integer(a.denominator) }
}
