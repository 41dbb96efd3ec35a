// The rationals again, as a field that takes every liberty that the traits allow: a number has
// several forms, and a content is negative.
import ../../polynomial { Polynomial }
import ../../rationals { Rational, Rationals }
import ../../rings { CommutativeRing, IntegralDomain, OrderedField, Ring, RingWithInverses }

// This stands for value + extra. The arithmetic only reads value, so it needs reduced elements.
pub data Split { value: Rational, extra: Int = 0 }

// Fields with different labels are different fields.
pub data Awkward { label: Int = 0 }

pub Awkward is Ring, CommutativeRing, RingWithInverses, IntegralDomain, OrderedField {
  Element = Split

  fn zero(self) -> Split { Split { value: Rational(0) } }
  fn one(self) -> Split { Split { value: Rational(1) } }
  fn add(self, a: Split, b: Split) -> Split { Split { value: a.value.add(b.value) } }
  fn neg(self, a: Split) -> Split { Split { value: a.value.neg() } }
  fn mul(self, a: Split, b: Split) -> Split { Split { value: a.value.mul(b.value) } }
  fn reduce(self, a: Split) -> Split { Split { value: a.value.add(Rational(a.extra)) } }
  fn inverse(self, a: Split) -> Split? { @exact_quotient(@one(), a) }

  fn exact_quotient(self, a: Split, b: Split) -> Split? {
    Split { value: try a.value.div(b.value) }
  }

  fn is_negative(self, a: Split) -> Bool { a.value.numerator.negative }

  fn content(self, coefficients: [Split]) -> Split {
    Split { value: Rationals {}.content(coefficients.map(c => c.value)).neg() }
  }
}

pub fn unreduced(number: Rational) -> Split { Split { value: number.sub(Rational(7)), extra: 7 } }

pub fn awkward(p: Polynomial<Rationals>) -> Polynomial<Awkward> {
  Polynomial.new(Awkward {}, p.coefficients.map(c => unreduced(c)))
}
