// The subresultant remainder sequence of two polynomials, which is due to Collins and Brown.
//
// Each member is a constant times the matching remainder in Euclid's algorithm. Pseudo-remainders
// alone would double in length at each step, but they're known to have a large constant factor, and
// dividing that out leaves coefficients that grow only linearly. Knuth gives the method as
// Algorithm 4.6.1 C, where lead and scale are called g and h.
//
// That factor is a power as high as the gap between the degrees, which is wide for polynomials of
// very few terms. So for those, a step takes the ordinary remainder if the ring allows it, and the
// sequence starts afresh from there.

part proofs/subresultants/steps, proofs/subresultants/pseudo_remainders

import ./exact_division { inverse_of, nonzero_content, quotient, without_factor }
import ./laws { Extension, are_elements, is_element, is_nonzero }
import ./polynomial { Polynomial, term_count }
import ./rings { IntegralDomain, OrderedField }
import ./textbook {
  at, constant, divides, embedded, is_polynomial, plus, scaled, shifted, times, trim,
}

// The latest two members of the sequence, which has ended when current is zero.
pub type Subresultants<R: IntegralDomain> {
  pub readonly previous: Polynomial<R>,
  pub readonly current: Polynomial<R>,
  lead: R.Element,
  scale: R.Element,
}

// Take the content out of both polynomials first, since the last members hold a high power of any
// constant factor in the first two. And the subresultants of whole numbers are whole, so after that
// no fraction has to be reduced.
pub fn Subresultants.new(
  take first: Polynomial<R>,
  take second: Polynomial<R>,
) -> Subresultants<R> {
  require first.coefficients.size >= second.coefficients.size

  one = first.ring.one()
  Subresultants { previous: first, current: second, lead: one, scale: one }
}

// A step's new member is numerator / denominator times the ordinary remainder of the two before it.
pub data Step<R: IntegralDomain> { numerator: R.Element, denominator: R.Element }

// Moves on to the next member. That takes a subresultant step, unless there's a shortcut.
pub fn Subresultants.advance(edit self) -> Step<R> {
  require not @current.is_zero()

  claim @current.coefficients.size < old @current.coefficients.size

  if @current.degree() == 0 { return @last_step() }
  if @inverse_for_few_terms() is some(inverse) { return @ordinary_step(inverse) }
  @subresultant_step()
}

// Takes the pseudo-remainder, and divides out the factor that the subresultant theorem says it has.
fn Subresultants.subresultant_step(edit self) -> Step<R> {
  ring = @current.ring
  gap = @previous.coefficients.size - @current.coefficients.size
  (multiplier, remainder) = pseudo_remainder(@previous, @current)
  known_factor = ring.mul(@lead, power(ring, @scale, gap))
  next = without_factor(remainder, known_factor)

  @lead = @current.leading()
  if gap > 0 {
    @scale = quotient(ring, power(ring, @lead, gap), power(ring, @scale, gap - 1))
  }

  @previous = replace(edit @current, next)
  Step { numerator: multiplier, denominator: known_factor }
}

// current is a constant, which leaves no remainder, so there's no need to work out its powers.
fn Subresultants.last_step(edit self) -> Step<R> {
  ring = @current.ring
  @previous = replace(edit @current, Polynomial.zero(ring))
  Step { numerator: @previous.leading(), denominator: ring.one() }
}

// Takes the ordinary remainder, without its content, and starts the sequence afresh from there.
// inverse is that of current's leading coefficient.
fn Subresultants.ordinary_step(edit self, inverse: R.Element) -> Step<R> {
  (multiplier, remainder) = pseudo_remainder(@previous, @current.scale(inverse))
  content = nonzero_content(remainder)
  self = Subresultants.new(@current, without_factor(remainder, content))
  Step { numerator: multiplier, denominator: content }
}

// Returns the inverse of current's leading coefficient, if the next step should be an ordinary one.
// Dividing by two terms leaves no more terms than the dividend has, so few fractions are reduced.
fn Subresultants.inverse_for_few_terms(self) -> R.Element? {
  (ring, lead) = (@current.ring, @current.leading())
  if @previous.coefficients.size - @current.coefficients.size <= 1 { return none }
  if term_count(@previous) > 3 or term_count(@current) > 2 { return none }

  // The powers of these don't grow.
  if lead == ring.one() or lead == ring.neg(ring.one()) { return none }
  inverse_of(ring, lead)
}

// Returns the multiplier and the remainder that pseudo_div_rem would. It keeps no quotient, whose
// length in bits grows with the square of the gap between the degrees.
fn pseudo_remainder<R: IntegralDomain>(
  dividend: Polynomial<R>,
  divisor: Polynomial<R>,
) -> (R.Element, Polynomial<R>) {
  require 1 < divisor.coefficients.size <= dividend.coefficients.size

  claim result.1.coefficients.size < divisor.coefficients.size

  ring = dividend.ring
  steps = dividend.coefficients.size - divisor.coefficients.size + 1
  var multiplier = ring.one(), remainder = copy dividend.coefficients[steps..]
  for power in reverse 0..steps {
    next = ring.mul(multiplier, dividend.coefficients[power])
    remainder = cancel_top_term(ring, remainder, next, divisor.coefficients)
    multiplier = ring.mul(multiplier, divisor.leading())
  }

  (multiplier, Polynomial.new(ring, remainder))
}

// Takes x * remainder + next, times the divisor's leading coefficient, and cancels its top term
// with a multiple of the divisor.
fn cancel_top_term<R: IntegralDomain>(
  ring: R,
  remainder: [R.Element],
  next: R.Element,
  divisor: [R.Element],
) -> List<R.Element> {
  require remainder.size > 0, divisor.size == remainder.size + 1

  (lead, top) = (divisor[remainder.size], remainder[remainder.size - 1])
  List.filled_by(remainder.size, k => {
    kept = if k == 0 { ring.mul(lead, next) } else { ring.mul(lead, remainder[k - 1]) }
    ring.sub(kept, ring.mul(top, divisor[k]))
  })
}

fn power<R: IntegralDomain>(ring: R, base: R.Element, exponent: Size) -> R.Element {
  claim result == polynomial.raised(ring, base, exponent)

  var product = ring.one()
  for done in 0..exponent {
    invariant product == polynomial.raised(ring, base, done)

    product = ring.mul(product, base)
  }

  product
}
