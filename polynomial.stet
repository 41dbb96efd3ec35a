// Polynomials in one variable, over any ring that you supply.
//
// Coefficients are always listed from the constant term up, so [5, 0, 3] is 3x^2 + 5. A polynomial
// remembers its ring, and it's a mistake, which panics, to combine two whose rings differ.

pub module

part operations/division, operations/pseudo_division, operations/fractions, operations/printing
part proofs/polynomial/definitions, proofs/polynomial/constructors, proofs/polynomial/arithmetic
part proofs/polynomial/powers, proofs/polynomial/evaluation, proofs/polynomial/composition
part proofs/polynomial/derivatives, proofs/polynomial/division, proofs/polynomial/pseudo_division
part proofs/polynomial/fractions, proofs/polynomial/gcd

import ./exact_division { without_content }
import ./laws { Extension }
import ./rings { CommutativeRing, IntegralDomain, OrderedField, Ring, RingWithInverses }
import ./subresultants { Subresultants }
import ./textbook { at, constant, divides, embedded, is_polynomial, plus, scaled, times }

pub type Polynomial<R: Ring> { pub readonly ring: R, pub readonly coefficients: List<R.Element> }
  // The top coefficient is never zero, so a polynomial has just one form, and `==` compares values.
  claim @coefficients.size == 0 or @coefficients[@coefficients.size - 1] != @ring.zero()

Polynomial is Equal

// Each of these has a theorem that it gives a well-formed polynomial, with reduced coefficients,
// and a new one needs one too. As a claim on the type, that would have to be proved again for each
// importer's ring, which can fail and stop their release.
claim never uses trimmed except [
  Polynomial.new,
  Polynomial.from_ints,
  Polynomial.one,
  Polynomial.add,
  Polynomial.sub,
  Polynomial.neg,
  Polynomial.scale,
  Polynomial.mul,
  Polynomial.compose,
  Polynomial.derivative,
  Polynomial.div_rem,
  Polynomial.pseudo_div_rem,
]

// Returns the polynomial with these coefficients, from the constant term up.
pub fn Polynomial.new(ring: R, coefficients: [R.Element]) -> Polynomial<R> {
  claim identical(result.ring, ring) and result.coefficients.size <= coefficients.size
  claim every k, c in coefficients { term(ring, result.coefficients, k) == ring.reduce(c) }

  trimmed(ring, coefficients.map(c => ring.reduce(c)))
}

// The same, where each n stands for the sum of n of the ring's ones.
pub fn Polynomial.from_ints(ring: R, coefficients: [Int]) -> Polynomial<R> {
  trimmed(ring, coefficients.map(n => ring.from_int(n)))
}

pub fn Polynomial.zero(ring: R) -> Polynomial<R> { Polynomial { ring, coefficients: [] } }

pub fn Polynomial.one(ring: R) -> Polynomial<R> { trimmed(ring, [ring.one()]) }

// Any operation can leave zeros at the top, even a product, since 2 * 3 is 0 modulo 6.
fn trimmed<R: Ring>(ring: R, take coefficients: List<R.Element>) -> Polynomial<R> {
  claim identical(result.ring, ring) and result.coefficients.size <= coefficients.size
  claim every k, c in coefficients { term(ring, result.coefficients, k) == c }

  zero = ring.zero()
  var size = coefficients.size
  while size > 0 and coefficients[size - 1] == zero { size -= 1 }
  var kept = coefficients
  kept.truncate(size)
  Polynomial { ring, coefficients: kept }
}

pub fn Polynomial.is_zero(self) -> Bool { @coefficients.is_empty() }

// Returns the highest power that has a nonzero coefficient, or none for the zero polynomial.
pub fn Polynomial.degree(self) -> Size? {
  if @is_zero() { none } else { @coefficients.size - 1 }
}

// Returns the coefficient of x^power, which is zero above the degree.
pub fn Polynomial.coefficient(self, power: Size) -> R.Element {
  claim result == term(@ring, @coefficients, power)

  if power < @coefficients.size { @coefficients[power] } else { @ring.zero() }
}

// Returns the coefficient of the highest power, which is zero only for the zero polynomial.
pub fn Polynomial.leading(self) -> R.Element {
  if @is_zero() { @ring.zero() } else { @coefficients[@coefficients.size - 1] }
}

internal fn term_count<R: Ring>(p: Polynomial<R>) -> Int {
  zero = p.ring.zero()
  p.coefficients.count(c => c != zero)
}

pub fn Polynomial.add(self, other: Polynomial<R>) -> Polynomial<R> {
  require @ring == other.ring

  spec terms = max(@coefficients.size, other.coefficients.size)

  claim identical(result.ring, @ring) and result.coefficients.size <= terms
  claim every k in 0..terms {
    term(@ring, result.coefficients, k)
      == @ring.add(term(@ring, @coefficients, k), term(@ring, other.coefficients, k))
  }

  size = max(@coefficients.size, other.coefficients.size)
  trimmed(@ring, List.filled_by(size, k => @ring.add(@coefficient(k), other.coefficient(k))))
}

pub fn Polynomial.sub(self, other: Polynomial<R>) -> Polynomial<R> {
  require @ring == other.ring

  spec terms = max(@coefficients.size, other.coefficients.size)

  claim identical(result.ring, @ring) and result.coefficients.size <= terms
  claim every k in 0..terms {
    term(@ring, result.coefficients, k)
      == @ring.sub(term(@ring, @coefficients, k), term(@ring, other.coefficients, k))
  }

  size = max(@coefficients.size, other.coefficients.size)
  trimmed(@ring, List.filled_by(size, k => @ring.sub(@coefficient(k), other.coefficient(k))))
}

pub fn Polynomial.neg(self) -> Polynomial<R> {
  claim identical(result.ring, @ring) and result.coefficients.size <= @coefficients.size
  claim every k, c in @coefficients { term(@ring, result.coefficients, k) == @ring.neg(c) }

  trimmed(@ring, @coefficients.map(c => @ring.neg(c)))
}

// Multiplies each coefficient by factor, which goes on the left.
pub fn Polynomial.scale(self, factor: R.Element) -> Polynomial<R> {
  claim identical(result.ring, @ring) and result.coefficients.size <= @coefficients.size
  claim every k, c in @coefficients {
    term(@ring, result.coefficients, k) == @ring.mul(@ring.reduce(factor), c)
  }

  reduced = @ring.reduce(factor)
  trimmed(@ring, @coefficients.map(c => @ring.mul(reduced, c)))
}

// Returns this polynomial times other, in that order.
pub fn Polynomial.mul(self, other: Polynomial<R>) -> Polynomial<R> {
  require @ring == other.ring

  spec terms = @coefficients.size + other.coefficients.size

  claim identical(result.ring, @ring) and result.coefficients.size <= terms
  claim every k in 0..terms {
    term(@ring, result.coefficients, k)
      == column_sum(@ring, @coefficients, other.coefficients, k, 0)
  }

  if @is_zero() or other.is_zero() { return Polynomial.zero(@ring) }
  size = @coefficients.size + other.coefficients.size - 1
  trimmed(@ring, List.filled_by(size, k => column(@ring, @coefficients, other.coefficients, k, 0)))
}

// Returns the sum of a[i] * b[power - i] over each i from first up, for which both exist. If first
// is 0, that's the coefficient of x^power in the product of a and b.
fn column<R: Ring>(ring: R, a: [R.Element], b: [R.Element], power: Size, first: Size) -> R.Element {
  claim result == column_sum(ring, a, b, power, first)

  var sum = ring.zero()
  for i in reverse max(first, power + 1 - b.size)..min(a.size, power + 1) {
    invariant sum == column_sum(ring, a, b, power, i)

    sum = ring.add(sum, ring.mul(a[i], b[power - i]))
  }

  sum
}

// Anything to the power 0 is one, even the zero polynomial.
pub fn Polynomial.pow(self, exponent: Size) -> Polynomial<R> {
  if @pow_should_clear(exponent) { return @pow_in_whole_numbers(exponent) }
  @plain_pow(exponent)
}

// This is repeated squaring.
fn Polynomial.plain_pow(self, exponent: Size) -> Polynomial<R> {
  var product = Polynomial.one(@ring), square = self, rest = exponent
  while rest > 0 {
    if rest % 2 == 1 { product = product.mul(square) }
    rest /= 2
    if rest > 0 { square = square.mul(square) }
  }

  product
}

// Returns the sum of each coefficient times its power of x, in that order.
pub fn Polynomial.evaluate(self, x: R.Element) -> R.Element {
  claim result == horner(@ring, @coefficients, @ring.reduce(x), 0)

  point = @ring.reduce(x)
  var value = @ring.zero()
  for k, c in reverse @coefficients {
    invariant value == horner(@ring, @coefficients, point, k)

    value = @ring.add(@ring.mul(value, point), c)
  }

  value
}

// Puts inner in place of the variable, so p.compose(q) is p(q(x)).
pub fn Polynomial.compose(self, inner: Polynomial<R>) -> Polynomial<R> {
  require @ring == inner.ring

  if @compose_should_clear(inner) { return @compose_in_whole_numbers(inner) }
  @plain_compose(inner)
}

// This is Horner's rule.
fn Polynomial.plain_compose(self, inner: Polynomial<R>) -> Polynomial<R> {
  require @ring == inner.ring

  var value = Polynomial.zero(@ring)
  for c in reverse @coefficients { value = value.mul(inner).add(trimmed(@ring, [c])) }
  value
}

// Returns the formal derivative, in which each c x^n becomes n c x^(n - 1).
pub fn Polynomial.derivative(self) -> Polynomial<R> {
  var slopes = List<R.Element>(), power = @ring.zero()
  for k in 1..@coefficients.size {
    power = @ring.add(power, @ring.one())
    slopes.push(@ring.mul(power, @coefficients[k]))
  }

  trimmed(@ring, slopes)
}

// Returns a greatest common divisor, by the subresultant algorithm. It's a nonzero constant times
// the one that Euclid's algorithm finds over fractions, and that constant may be large. Over a
// field, monic() removes it. The result is one if the two have no common factor but constants, and
// is zero only if they both are.
pub fn Polynomial.gcd<R: IntegralDomain>(self, other: Polynomial<R>) -> Polynomial<R> {
  require @ring == other.ring

  (a, b) = (without_content(self), without_content(other))
  var sequence = if a.coefficients.size >= b.coefficients.size {
    Subresultants.new(a, b)
  } else {
    Subresultants.new(b, a)
  }

  while not sequence.current.is_zero() { _ = sequence.advance() }
  last = sequence.previous
  if last.degree() == 0 { return Polynomial.one(@ring) }

  // If one of the two is itself the gcd, it comes back as it was given.
  if last == b { other } else if last == a { self } else { last }
}
