// pseudo_div_rem is right, in any commutative ring that obeys the laws.

part of polynomial

// Quotient times divisor plus remainder gives back the dividend times the multiplier.
pub proof fn pseudo_division_gives_back_the_scaled_dividend<R: CommutativeRing>(
  dividend: Polynomial<R>,
  divisor: Polynomial<R>,
) {
  spec ring = dividend.ring
  spec (a, b) = (dividend.coefficients, divisor.coefficients)

  require dividend.is_well_formed(), divisor.is_well_formed(), divisor.ring == ring
  require laws.commutes(ring)

  claim if dividend.pseudo_div_rem(divisor) returns division {
    laws.is_element(ring, division.multiplier)
      and is_division(
        ring,
        scaled(ring, division.multiplier, a),
        b,
        division.quotient,
        division.remainder,
      )
  }

  claim if dividend.pseudo_div_rem(divisor) returns division
      and division.quotient.mul(divisor) returns product
      and product.add(division.remainder) returns total {
    total == dividend.scale(division.multiplier)
  }

  if dividend.pseudo_div_rem(divisor) returns division {
    steps = max(a.size - b.size + 1, 0)
    multiple = dividend.scale(division.multiplier)
    raised_is_element(ring, divisor.leading(), steps)
    scale_is_right(dividend, division.multiplier)
    if dividend.pseudo_div_rem_should_clear(divisor) {
      laws.use_a_fraction_inverse(ring, at(ring, b, b.size - 1))
      inverse = inverse_of_a_fraction(ring, divisor.leading())
      div_rem_in_whole_numbers_is_right(multiple, divisor, inverse)
    } else {
      powers = powers_of(ring, divisor.leading(), steps)
      numerators = quotient_numerators(ring, a, b, powers)
      quotient = scaled_quotient(ring, numerators, powers)
      pseudo_quotient_cancels(ring, a, b, powers, numerators, quotient, multiple.coefficients, 0)
      left_over_completes(multiple, divisor, quotient, division.remainder, division.quotient)
    }

    prove is_division(ring, multiple.coefficients, b, division.quotient, division.remainder)
    mul_is_right(division.quotient, divisor)
    if division.quotient.mul(divisor) returns product { add_is_right(product, division.remainder) }
  }
}

proof fn weighted_ignores_lower<R: Ring>(
  ring: R,
  a: [R.Element],
  other: [R.Element],
  b: [R.Element],
  power: Int,
  first: Int,
) {
  require a.size == other.size, first >= 0, every i in first..a.size { identical(a[i], other[i]) }
  decreases max(a.size - first, 0)
  claim identical(
    weighted_sum(ring, a, b, power, first),
    weighted_sum(ring, other, b, power, first),
  )

  if first < a.size and 0 <= power - first < b.size {
    weighted_ignores_lower(ring, a, other, b, power, first + 1)
  }
}

// A weighted sum of the numerators, once it's scaled, is a plain column of the quotient.
proof fn weighted_is_column<R: Ring>(
  ring: R,
  numerators: [R.Element],
  quotient: [R.Element],
  b: [R.Element],
  power: Int,
  first: Int,
) {
  spec lead = term(ring, b, b.size - 1)
  spec sum = weighted_sum(ring, numerators, b, power, first)

  require laws.is_ring(ring), laws.commutes(ring), laws.are_elements(ring, b)
  require b.size > 0, first >= 0, power - first < b.size, quotient.size == numerators.size
  require every i in first..numerators.size { laws.is_element(ring, numerators[i]) }
  require every i, c in quotient { c == ring.mul(numerators[i], raised(ring, lead, i)) }
  decreases max(numerators.size - first, 0)

  claim laws.is_element(ring, sum)
  claim ring.mul(sum, raised(ring, lead, first)) == column_sum(ring, quotient, b, power, first)

  scale = raised(ring, lead, first)
  raised_is_element(ring, lead, first)
  if first < numerators.size and first <= power {
    weighted_is_column(ring, numerators, quotient, b, power, first + 1)
    above = weighted_sum(ring, numerators, b, power, first + 1)
    laws.use_laws(ring, above, lead, scale)
    laws.swap_last_factors(ring, numerators[first], b[power - first], scale)
    laws.use_laws(ring, ring.mul(above, lead), ring.mul(numerators[first], b[power - first]), scale)
  }
}

proof fn pseudo_quotient_cancels<R: Ring>(
  ring: R,
  a: [R.Element],
  b: [R.Element],
  powers: [R.Element],
  numerators: [R.Element],
  quotient: [R.Element],
  scaled: [R.Element],
  first: Int,
) {
  spec lead = term(ring, b, b.size - 1)
  spec steps = numerators.size

  require laws.is_ring(ring),
    laws.commutes(ring),
    laws.are_elements(ring, a),
    laws.are_elements(ring, b)
  require b.size > 0,
    first >= 0,
    steps == max(a.size - b.size + 1, 0),
    quotient.size == steps,
    powers.size == steps + 1
  require every k, power in powers { power == raised(ring, lead, k) }
  require every i in 0..steps {
    numerators[i] == numerator_term(ring, a, b, powers, numerators, i)
  }

  require every i, c in quotient { c == ring.mul(numerators[i], raised(ring, lead, i)) }
  require every k, c in a {
    term(ring, scaled, k) == ring.mul(raised(ring, lead, steps), c)
  }

  decreases max(steps - first, 0)

  claim every i in first..steps {
    laws.is_element(ring, numerators[i]) and laws.is_element(ring, quotient[i])
  }

  claim every i in first..steps { cancels(ring, scaled, b, quotient, i) }

  if first < steps {
    pseudo_quotient_cancels(ring, a, b, powers, numerators, quotient, scaled, first + 1)
    power = first + b.size - 1
    weighted_is_column(ring, numerators, quotient, b, power, first + 1)
    supplied = weighted_sum(ring, numerators, b, power, first + 1)
    (early, scale, late) = (
      raised(ring, lead, steps - 1 - first),
      raised(ring, lead, first),
      raised(ring, lead, first + 1),
    )
    raised_is_element(ring, lead, steps - 1 - first)
    wanted = ring.mul(early, a[power])
    laws.use_laws(ring, numerators[first], scale, lead)
    laws.use_laws(ring, supplied, numerators[first], late)
    laws.adding_undoes_subtracting(ring, wanted, supplied)

    // The column is the dividend's coefficient times two powers, which make up the multiplier.
    prove column_sum(ring, quotient, b, power, 0) == ring.mul(wanted, late)
    laws.swap_last_factors(ring, early, a[power], late)
    exponents_add(ring, lead, steps - 1 - first, first + 1)
  }
}
