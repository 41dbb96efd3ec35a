// Each step of the subresultant sequence is a step of Euclid's algorithm, up to nonzero constants.
// That's for a ring whose exact_quotient returns none if there's a remainder, so that an uneven
// division would panic. It doesn't show that the divisions come out even. A ring that drops
// remainders relies on that, and it's only tested.

part of subresultants

// A proof can't make a call that edits, so it calls this instead of advance.
pub fn Subresultants.advanced(self) -> (Subresultants<R>, Step<R>) {
  var next = self
  step = next.advance()
  (next, step)
}

pub spec fn Subresultants.is_sound(self, ring: R) -> Bool {
  laws.is_domain(ring)
    and laws.has_true_quotients(ring)
    and @previous.ring == ring
    and @current.ring == ring
    and @previous.is_well_formed()
    and @current.is_well_formed()
    and @previous.coefficients.size >= @current.coefficients.size
    and is_nonzero(ring, @lead)
    and is_nonzero(ring, @scale)
}

proof fn powers_are_nonzero<R: IntegralDomain>(ring: R, base: R.Element, exponent: Int) {
  require laws.is_domain(ring), is_nonzero(ring, base)
  decreases max(exponent, 0)
  claim is_nonzero(ring, polynomial.raised(ring, base, exponent))

  if exponent > 0 { powers_are_nonzero(ring, base, exponent - 1) }
}

// What the next step takes away, as a multiple of current.
spec fn Subresultants.next_quotient(self) -> [R.Element] {
  if @current.degree() == 0 { return @previous.coefficients }
  steps = @previous.coefficients.size - @current.coefficients.size + 1
  if @inverse_for_few_terms() is some(inverse) {
    return scaled(@current.ring, inverse, quotient_after(@previous, @current.scale(inverse), steps))
  }

  quotient_after(@previous, @current, steps)
}

// numerator * previous is a multiple of current, plus denominator * the new member.
pub proof fn advance_takes_a_remainder<R: IntegralDomain>(ring: R, sequence: Subresultants<R>) {
  spec (a, b, q) = (sequence.previous, sequence.current, sequence.next_quotient())

  require sequence.is_sound(ring), not b.is_zero()

  claim if sequence.advanced() returns (next, step) {
    next.is_sound(ring)
      and next.previous == b
      and is_nonzero(ring, step.numerator)
      and is_nonzero(ring, step.denominator)
  }

  claim if sequence.advanced() returns (next, step) {
    is_polynomial(ring, q)
      and scaled(ring, step.numerator, a.coefficients) == plus(
        ring,
        times(ring, q, b.coefficients),
        scaled(ring, step.denominator, next.current.coefficients),
      )
  }

  if b.degree() == 0 {
    textbook.term_by_term(ring, b.coefficients, constant(ring, b.leading()))
    textbook.times_commutes(ring, a.coefficients, b.coefficients)
    textbook.constant_times(ring, b.leading(), a.coefficients)
  } else if sequence.advanced() returns (_, step) {
    if sequence.inverse_for_few_terms() is some(inverse) {
      monic = b.scale(inverse)
      polynomial.scale_is_right(b, inverse)
      prove at(ring, monic.coefficients, b.coefficients.size - 1) == ring.one()
      pseudo_remainder_is_right(a, monic)
      exact_division.without_factor_divides(pseudo_remainder(a, monic).1, step.denominator)

      // The inverse moves from the divisor to the quotient.
      of_monic = quotient_after(a, monic, a.coefficients.size - b.coefficients.size + 1)
      textbook.times_commutes(ring, of_monic, monic.coefficients)
      textbook.scaled_times(ring, inverse, b.coefficients, of_monic)
      textbook.times_commutes(ring, b.coefficients, of_monic)
      textbook.scaled_times(ring, inverse, of_monic, b.coefficients)
    } else {
      gap = a.coefficients.size - b.coefficients.size
      powers_are_nonzero(ring, b.leading(), gap)
      powers_are_nonzero(ring, sequence.scale, gap - 1)
      powers_are_nonzero(ring, sequence.scale, gap)
      pseudo_remainder_is_right(a, b)
      exact_division.without_factor_divides(pseudo_remainder(a, b).1, step.denominator)
    }
  }
}

// d divides both members, in the larger field.
pub spec fn Subresultants.has_divisor<R: IntegralDomain, K: Extension<R>>(
  self,
  field: K,
  ring: R,
  d: [K.Element],
) -> Bool {
  divides(field, d, embedded(field, ring, @previous.coefficients))
    and divides(field, d, embedded(field, ring, @current.coefficients))
}

proof fn advance_in_a_field<R: IntegralDomain, K: Extension<R>>(
  field: K,
  ring: R,
  sequence: Subresultants<R>,
) {
  spec (a, b) = (sequence.previous, sequence.current)

  require laws.extends(field, ring), sequence.is_sound(ring), not b.is_zero()

  claim if sequence.advanced() returns (next, step) {
    scaled(field, field.embed(step.numerator), a.over(field)) == plus(
      field,
      times(field, embedded(field, ring, sequence.next_quotient()), b.over(field)),
      scaled(field, field.embed(step.denominator), next.current.over(field)),
    )
  }

  advance_takes_a_remainder(ring, sequence)
  if sequence.advanced() returns (next, step) {
    (q, r) = (sequence.next_quotient(), next.current.coefficients)
    textbook.embedded_multiple(field, ring, step.numerator, a.coefficients)
    textbook.embedded_multiple(field, ring, step.denominator, r)
    textbook.embedded_product(field, ring, q, b.coefficients)
    textbook.embedded_sum(
      field,
      ring,
      times(ring, q, b.coefficients),
      scaled(ring, step.denominator, r),
    )
  }
}

pub proof fn advance_keeps_the_divisors<R: IntegralDomain, K: Extension<R>>(
  field: K,
  ring: R,
  sequence: Subresultants<R>,
  d: [K.Element],
) {
  spec (a, b) = (sequence.previous, sequence.current)

  require laws.extends(field, ring), sequence.is_sound(ring), not b.is_zero()
  require textbook.is_polynomial(field, d)

  claim if sequence.advanced() returns (next, _) {
    next.has_divisor(field, ring, d) == sequence.has_divisor(field, ring, d)
  }

  advance_takes_a_remainder(ring, sequence)
  advance_in_a_field(field, ring, sequence)
  if sequence.advanced() returns (next, step) {
    (q, r) = (embedded(field, ring, sequence.next_quotient()), next.current.over(field))
    denominator = field.embed(step.denominator)
    textbook.constants_dont_affect_divisors(field, d, field.embed(step.numerator), a.over(field))
    textbook.constants_dont_affect_divisors(field, d, denominator, r)
    textbook.divides_a_remainder(field, d, q, b.over(field), scaled(field, denominator, r))
  }
}

// Where a member is zero, the signs on each side of it differ only by the step's constants. That's
// so once any common factor d has been divided out.
pub proof fn advance_at_a_root<R: IntegralDomain, K: Extension<R> + OrderedField>(
  field: K,
  ring: R,
  sequence: Subresultants<R>,
  d: [K.Element],
  x: K.Element,
) {
  spec (a, b) = (sequence.previous.over(field), sequence.current.over(field))

  require laws.extends(field, ring), laws.is_ordered_field(field), is_element(field, x)
  require sequence.is_sound(ring), not sequence.current.is_zero()
  require textbook.is_factor(field, d, a), textbook.is_factor(field, d, b)
  require textbook.sign_without(field, b, d, x) == 0

  claim if sequence.advanced() returns (next, step) {
    field.sign(field.embed(step.numerator)) * textbook.sign_without(field, a, d, x)
      == field.sign(field.embed(step.denominator))
        * textbook.sign_without(field, next.current.over(field), d, x)
  }

  advance_takes_a_remainder(ring, sequence)
  advance_in_a_field(field, ring, sequence)
  advance_keeps_the_divisors(field, ring, sequence, d)
  if sequence.advanced() returns (next, step) {
    (q, r) = (embedded(field, ring, sequence.next_quotient()), next.current.over(field))
    denominator = field.embed(step.denominator)
    textbook.a_multiple_without_a_factor(field, field.embed(step.numerator), a, d, x)
    textbook.a_multiple_without_a_factor(field, denominator, r, d, x)
    textbook.a_remainder_without_a_factor(field, q, b, scaled(field, denominator, r), d, x)
  }
}
