// The subresultant remainder sequence of two polynomials, which is due to Collins and Brown.
//
// Each member is a constant times the matching remainder in Euclid's algorithm. Pseudo-remainders
// alone would double in length at each step, but they're known to have a large constant factor, and
// dividing that out leaves coefficients that grow only linearly. Knuth gives the method as
// Algorithm 4.6.1 C, where lead and scale are called g and h.

part proofs/subresultants

import ../laws { Extension, is_nonzero }
import ../polynomial { Polynomial }
import ../rings { IntegralDomain }
import ../textbook { at, divides, embedded, plus, scaled, times }

// The latest two members of the sequence, which has ended when current is zero.
pub type Subresultants<R: IntegralDomain> {
  pub readonly previous: Polynomial<R>,
  pub readonly current: Polynomial<R>,
  lead: R.Element,
  scale: R.Element,
}

pub fn Subresultants.new(
  take first: Polynomial<R>,
  take second: Polynomial<R>,
) -> Subresultants<R> {
  require first.coefficients.size >= second.coefficients.size

  one = first.ring.one()
  Subresultants { previous: first, current: second, lead: one, scale: one }
}

// A step's new member is numerator / denominator times the ordinary remainder of the two before it.
pub data Step<R: IntegralDomain> { numerator: R.Element, denominator: R.Element }

pub fn Subresultants.advance(edit self) -> Step<R> {
  require not @current.is_zero()

  ring = @current.ring
  gap = @previous.coefficients.size - @current.coefficients.size
  division = @previous.pseudo_div_rem(@current) catch _ { panic("current isn't zero") }
  known_factor = ring.mul(@lead, power(ring, @scale, gap))
  next = without_factor(division.remainder, known_factor)

  @lead = @current.leading()
  if gap > 0 {
    @scale = quotient(ring, power(ring, @lead, gap), power(ring, @scale, gap - 1))
  }

  @previous = replace(edit @current, next)
  Step { numerator: division.multiplier, denominator: known_factor }
}

// Returns the multiple of p that the ring finds cheapest to work with. A sequence should start from
// these, since its last members hold a high power of any constant factor in its first two. And the
// subresultants of whole numbers are whole, so after this no fraction has to be reduced.
pub fn without_content<R: IntegralDomain>(p: Polynomial<R>) -> Polynomial<R> {
  if p.is_zero() { return p }
  content = p.ring.reduce(p.ring.content(p.coefficients))
  if content == p.ring.zero() { panic("a nonzero polynomial's content isn't zero") }
  without_factor(p, content)
}

fn without_factor<R: IntegralDomain>(p: Polynomial<R>, factor: R.Element) -> Polynomial<R> {
  // In a field, one inverse is much cheaper than a division for each coefficient.
  if p.ring.exact_quotient(p.ring.one(), factor) is some(inverse) { return p.scale(inverse) }
  Polynomial.new(p.ring, p.coefficients.map(c => quotient(p.ring, c, factor)))
}

// A content divides each coefficient, and the subresultant theorem makes the other divisions exact.
fn quotient<R: IntegralDomain>(ring: R, a: R.Element, b: R.Element) -> R.Element {
  ring.exact_quotient(a, b)
    else panic("the ring isn't an integral domain with exact division, or its content is wrong")
}

fn power<R: IntegralDomain>(ring: R, base: R.Element, exponent: Size) -> R.Element {
  claim result == polynomial.raised(ring, base, exponent)

  var product = ring.one()
  for done in 0..exponent {
    invariant product == polynomial.raised(ring, base, done)

    product = ring.mul(product, base)
  }

  product
}
