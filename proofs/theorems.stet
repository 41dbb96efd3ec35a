// What's proved for every ring that obeys the laws in laws.stet.

part of polynomial

// Quotient times divisor plus remainder gives back the dividend.
pub proof fn division_gives_back_the_dividend<R: RingWithInverses>(
  dividend: Polynomial<R>,
  divisor: Polynomial<R>,
) {
  spec ring = dividend.ring

  require laws.is_ring(ring), laws.has_true_inverses(ring), divisor.ring == ring
  require laws.are_elements(ring, dividend.coefficients),
    laws.are_elements(ring, divisor.coefficients)

  claim if dividend.div_rem(divisor) returns division
      and division.quotient.mul(divisor) returns product
      and product.add(division.remainder) returns total {
    total == dividend
  }

  if dividend.div_rem(divisor) returns division
      and division.quotient.mul(divisor) returns product
      and product.add(division.remainder) returns total
      and ring.inverse(divisor.leading()) is some(inverse) {
    quotient = long_quotient(ring, dividend.coefficients, divisor.coefficients, inverse)
    long_quotient_cancels(ring, dividend.coefficients, divisor.coefficients, inverse, quotient, 0)
    left_over_completes(
      dividend, divisor, quotient, division.remainder, division.quotient, product, total,
    )
  }
}

// The same holds of pseudo-division, for the dividend times the multiplier.
pub proof fn pseudo_division_gives_back_the_scaled_dividend<R: CommutativeRing>(
  dividend: Polynomial<R>,
  divisor: Polynomial<R>,
) {
  spec ring = dividend.ring
  spec (a, b) = (dividend.coefficients, divisor.coefficients)

  require laws.is_ring(ring), laws.commutes(ring), divisor.ring == ring
  require laws.are_elements(ring, a), laws.are_elements(ring, b)

  claim if dividend.pseudo_div_rem(divisor) returns division
      and division.quotient.mul(divisor) returns product
      and product.add(division.remainder) returns total {
    total == dividend.scale(division.multiplier)
  }

  if dividend.pseudo_div_rem(divisor) returns division
      and division.quotient.mul(divisor) returns product
      and product.add(division.remainder) returns total {
    steps = max(a.size - b.size + 1, 0)
    powers = powers_of(ring, divisor.leading(), steps)
    numerators = quotient_numerators(ring, a, b, powers)
    quotient = scaled_quotient(ring, numerators, powers)
    scaled = dividend.scale(division.multiplier)
    raised_is_element(ring, divisor.leading(), steps)
    prove every k, c in scaled.coefficients { laws.is_element(ring, c) } by {
      laws.results_are_elements(ring, division.multiplier, a[k])
    }

    pseudo_quotient_cancels(ring, a, b, powers, numerators, quotient, scaled.coefficients, 0)
    left_over_completes(
      scaled, divisor, quotient, division.remainder, division.quotient, product, total,
    )
  }
}

// A polynomial's value is the sum of each coefficient times its power of x.
pub proof fn evaluation_adds_up_the_terms<R: Ring>(p: Polynomial<R>, x: R.Element) {
  spec point = p.ring.reduce(x)

  require laws.is_ring(p.ring), laws.are_elements(p.ring, p.coefficients)

  claim p.evaluate(x) == sum_of_terms(p.ring, p.coefficients, point, 0)

  horner_adds_the_terms(p.ring, p.coefficients, point, 0)
  laws.use_laws(p.ring, horner(p.ring, p.coefficients, point, 0), point, point)
}
