// The whole numbers, of any size, as coefficients.

pub module

part proofs/integers

import big { Integer, Nat }
import ./exact_division { without_content }
import ./laws
import ./polynomial { Polynomial }
import ./rings { CommutativeRing, IntegralDomain, Ring, RingWithInverses }

pub data Integers {}

pub Integers is Ring, CommutativeRing {
  Element = Integer

  fn zero(self) -> Integer { Integer.from_int(0) }
  fn one(self) -> Integer { Integer.from_int(1) }
  fn add(self, a: Integer, b: Integer) -> Integer { a.add(b) }
  fn neg(self, a: Integer) -> Integer { a.neg() }
  fn sub(self, a: Integer, b: Integer) -> Integer { a.sub(b) }
  fn mul(self, a: Integer, b: Integer) -> Integer { a.mul(b) }
}

pub Integers is RingWithInverses {
  fn inverse(self, a: Integer) -> Integer? {
    if a.magnitude.to_u64() == 1 { a } else { none }
  }
}

pub Integers is IntegralDomain {
  fn exact_quotient(self, a: Integer, b: Integer) -> Integer? {
    division = try a.div_rem_truncated(b)
    if division.remainder.is_zero() { division.quotient } else { none }
  }

  fn content(self, coefficients: [Integer]) -> Integer {
    var common = Nat.zero()
    for c in coefficients { common = common.gcd(c.magnitude) }
    common.to_integer()
  }
}

// Divides out the coefficients' common factor, and makes the leading one positive. This gives the
// smallest form of a gcd, which divides both polynomials without needing fractions.
pub fn primitive_part(p: Polynomial<Integers>) -> Polynomial<Integers> {
  smallest = without_content(p)
  if smallest.leading().negative { smallest.neg() } else { smallest }
}
