// What the package needs to know about your coefficients.
//
// A ring is a value whose methods do the arithmetic, so it can hold what's only known at run time,
// such as a modulus. All arithmetic has to be exact: it may never round or overflow. The compiler
// doesn't check that your ring obeys the laws that are given here.

pub module

// Addition is associative and commutative. Multiplication is associative and distributes over
// addition, but needn't commute. Two reduced elements are the same exactly when they're `==`, and
// so are two rings.
pub trait Ring: Owned + Copy + Equal {
  type Element: Owned + Copy + Equal

  zero(self) -> Self.Element uses nothing
  one(self) -> Self.Element uses nothing
  add(self, a: Self.Element, b: Self.Element) -> Self.Element uses nothing
  neg(self, a: Self.Element) -> Self.Element uses nothing
  mul(self, a: Self.Element, b: Self.Element) -> Self.Element uses nothing

  // Replace this only to make it faster.
  sub(self, a: Self.Element, b: Self.Element) -> Self.Element uses nothing { @add(a, @neg(b)) }

  // Replace this if several values stand for one element, as 9 and 2 do modulo 7, to return the one
  // that you prefer. What a caller passes in goes through here first, so the other members are only
  // given such values, and have to return them too.
  reduce(self, a: Self.Element) -> Self.Element uses nothing { a }

  // Replace these two only if your ring commutes and its elements are fractions, to make powers,
  // compositions and division faster. The first returns a nonzero number that makes a whole when
  // it multiplies it, or none if a is whole already. The second returns any nonzero a's inverse.
  fraction_denominator(self, a: Self.Element) -> Self.Element? uses nothing { none }
  fraction_inverse(self, a: Self.Element) -> Self.Element? uses nothing { none }
}

// A ring that can tell which of its elements have inverses. Division needs this.
pub trait RingWithInverses: Ring {
  // Returns the element that gives one when it's multiplied by a, on either side, if there is one.
  inverse(self, a: Self.Element) -> Self.Element? uses nothing
}

// A ring in which a * b is always b * a. Pseudo-division needs this.
pub trait CommutativeRing: Ring {}

// A commutative ring in which one isn't zero, and no two nonzero elements multiply to zero. Every
// field is one. Greatest common divisors need this.
pub trait IntegralDomain: CommutativeRing {
  // Returns the element that gives a when it's multiplied by b, if there is one. b is never zero.
  // If there isn't, return none or any value, so a division that drops its remainder will do.
  exact_quotient(self, a: Self.Element, b: Self.Element) -> Self.Element? uses nothing

  // Replace this only to make gcds and isolation faster, which matters if elements can grow long.
  // It's given a nonzero polynomial's coefficients. It returns any nonzero element that divides
  // them all and leaves them cheaper to work with, as dividing 4/3 and 2/5 by 2/15 leaves 10 and 3.
  content(self, coefficients: [Self.Element]) -> Self.Element uses nothing { @one() }
}

// A field of real numbers, such as the rationals, in which every element but zero has an inverse.
// Root isolation needs this. It may never finish in a field that has infinitely large elements.
pub trait OrderedField: IntegralDomain + RingWithInverses {
  is_negative(self, a: Self.Element) -> Bool uses nothing
}

// Returns -1, 0 or 1.
pub fn OrderedField.sign(self, a: Self.Element) -> Int {
  if a == @zero() { 0 } else if @is_negative(a) { -1 } else { 1 }
}

// Returns the sum of n ones, or its negative if n is below 0.
pub fn Ring.from_int(self, n: Int) -> Self.Element {
  var total = @zero(), place = if n < 0 { @neg(@one()) } else { @one() }, rest = n
  while rest != 0 {
    decreases max(rest, -rest)

    if rest % 2 != 0 { total = @add(total, place) }
    rest /= 2
    if rest != 0 { place = @add(place, place) }
  }

  total
}
