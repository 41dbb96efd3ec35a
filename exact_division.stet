// Divides a constant factor, such as its content, out of a polynomial over an integral domain.
//
// A ring's exact_quotient only has to be right when a division comes out even. So this is the one
// module that asks it about a division that may not, and it checks that answer.

part proofs/exact_division

import ./laws { Extension, is_nonzero }
import ./polynomial { Polynomial }
import ./rings { IntegralDomain }
import ./textbook { at, divides, is_polynomial, scaled }

// Returns the multiple of p that the ring finds cheapest to work with.
pub fn without_content<R: IntegralDomain>(p: Polynomial<R>) -> Polynomial<R> {
  if p.is_zero() { return p }
  without_factor(p, nonzero_content(p))
}

// Returns the content that the ring gives, or one for the zero polynomial.
pub fn nonzero_content<R: IntegralDomain>(p: Polynomial<R>) -> R.Element {
  if p.is_zero() { return p.ring.one() }
  content = p.ring.reduce(p.ring.content(p.coefficients))
  if content == p.ring.zero() { panic("a nonzero polynomial's content isn't zero") }
  content
}

// factor has to divide each coefficient.
pub fn without_factor<R: IntegralDomain>(p: Polynomial<R>, factor: R.Element) -> Polynomial<R> {
  claim result.coefficients.size <= p.coefficients.size

  // In a field, one inverse is much cheaper than a division for each coefficient.
  if inverse_of(p.ring, factor) is some(inverse) { return p.scale(inverse) }
  Polynomial.new(p.ring, p.coefficients.map(c => quotient(p.ring, c, factor)))
}

// Returns the inverse of a nonzero element, or none if it has none. In that case, dividing one by
// it doesn't come out even, and the ring may answer anything. So the answer is only a guess, until
// multiplying has confirmed it.
pub fn inverse_of<R: IntegralDomain>(ring: R, a: R.Element) -> R.Element? {
  if a == ring.one() { return a }
  guess = ring.reduce(try ring.exact_quotient(ring.one(), a))

  // Dividing back first keeps a wild guess from overflowing a product of small numbers.
  if guess == ring.zero() or ring.exact_quotient(ring.one(), guess) != a { return none }
  if ring.mul(a, guess) == ring.one() { guess } else { none }
}

// Returns a divided by b, which has to come out even. If it doesn't, this panics if the ring says
// so, and otherwise returns whatever the ring does.
pub fn quotient<R: IntegralDomain>(ring: R, a: R.Element, b: R.Element) -> R.Element {
  ring.exact_quotient(a, b)
    else panic("the ring isn't an integral domain with exact division, or its content is wrong")
}
