// What's proved for every ring that obeys the laws in laws.stet.

part of polynomial

// Quotient times divisor plus remainder gives back the dividend.
pub proof fn division_gives_back_the_dividend<R: RingWithInverses>(
  dividend: Polynomial<R>,
  divisor: Polynomial<R>,
) {
  spec ring = dividend.ring
  spec (a, b) = (dividend.coefficients, divisor.coefficients)

  require dividend.is_well_formed(), divisor.is_well_formed(), divisor.ring == ring
  require laws.has_true_inverses(ring)

  claim if dividend.div_rem(divisor) returns division {
    is_division(ring, a, b, division.quotient, division.remainder)
  }

  claim if dividend.div_rem(divisor) returns division
      and division.quotient.mul(divisor) returns product
      and product.add(division.remainder) returns total {
    total == dividend
  }

  if dividend.div_rem(divisor) returns division
      and ring.inverse(divisor.leading()) is some(inverse) {
    if dividend.is_long_division(divisor)
        and (dividend.has_fractions() or divisor.has_fractions() or is_fraction(ring, inverse)) {
      div_rem_in_whole_numbers_is_right(dividend, divisor, inverse)
    } else {
      quotient = long_quotient(ring, a, b, inverse)
      long_quotient_cancels(ring, a, b, inverse, quotient, 0)
      left_over_completes(dividend, divisor, quotient, division.remainder, division.quotient)
    }

    prove is_division(ring, a, b, division.quotient, division.remainder)
    mul_is_right(division.quotient, divisor)
    if division.quotient.mul(divisor) returns product { add_is_right(product, division.remainder) }
  }
}

// The same holds of pseudo-division, for the dividend times the multiplier.
pub proof fn pseudo_division_gives_back_the_scaled_dividend<R: CommutativeRing>(
  dividend: Polynomial<R>,
  divisor: Polynomial<R>,
) {
  spec ring = dividend.ring
  spec (a, b) = (dividend.coefficients, divisor.coefficients)

  require dividend.is_well_formed(), divisor.is_well_formed(), divisor.ring == ring
  require laws.commutes(ring)

  claim if dividend.pseudo_div_rem(divisor) returns division {
    laws.is_element(ring, division.multiplier)
      and is_division(
        ring,
        scaled(ring, division.multiplier, a),
        b,
        division.quotient,
        division.remainder,
      )
  }

  claim if dividend.pseudo_div_rem(divisor) returns division
      and division.quotient.mul(divisor) returns product
      and product.add(division.remainder) returns total {
    total == dividend.scale(division.multiplier)
  }

  if dividend.pseudo_div_rem(divisor) returns division {
    steps = max(a.size - b.size + 1, 0)
    multiple = dividend.scale(division.multiplier)
    raised_is_element(ring, divisor.leading(), steps)
    scale_is_right(dividend, division.multiplier)
    if dividend.is_long_division(divisor)
        and (dividend.has_fractions() or divisor.has_fractions()) {
      laws.use_a_fraction_inverse(ring, at(ring, b, b.size - 1))
      inverse = inverse_of_a_fraction(ring, divisor.leading())
      div_rem_in_whole_numbers_is_right(multiple, divisor, inverse)
    } else {
      powers = powers_of(ring, divisor.leading(), steps)
      numerators = quotient_numerators(ring, a, b, powers)
      quotient = scaled_quotient(ring, numerators, powers)
      pseudo_quotient_cancels(ring, a, b, powers, numerators, quotient, multiple.coefficients, 0)
      left_over_completes(multiple, divisor, quotient, division.remainder, division.quotient)
    }

    prove is_division(ring, multiple.coefficients, b, division.quotient, division.remainder)
    mul_is_right(division.quotient, divisor)
    if division.quotient.mul(divisor) returns product { add_is_right(product, division.remainder) }
  }
}

// The inverse goes on the left of each coefficient, and makes the leading one one.
pub proof fn monic_is_right<R: RingWithInverses>(p: Polynomial<R>) {
  spec ring = p.ring

  require p.is_well_formed(), laws.has_true_inverses(ring)

  claim if p.monic() returns found { found.ring == ring and found.is_well_formed() }
  claim if p.monic() returns found and not p.is_zero() {
    ring.inverse(p.leading()) is some(inverse)
      and found.coefficients == scaled(ring, inverse, p.coefficients)
      and found.leading() == ring.one()
  }

  if p.monic() returns found and not p.is_zero() and ring.inverse(p.leading()) is some(inverse) {
    lead = at(ring, p.coefficients, p.coefficients.size - 1)
    prove at(ring, found.coefficients, p.coefficients.size - 1) == ring.one()
    prove ring.mul(lead, ring.one()) != ring.zero()
  }
}

// A polynomial's value is the sum of each coefficient times its power of x.
pub proof fn evaluation_adds_up_the_terms<R: Ring>(p: Polynomial<R>, x: R.Element) {
  spec point = p.ring.reduce(x)

  require p.is_well_formed()

  claim p.evaluate(x) == sum_of_terms(p.ring, p.coefficients, point, 0)

  horner_adds_the_terms(p.ring, p.coefficients, point, 0)
}
