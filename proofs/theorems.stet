// What's proved for every ring that obeys the laws in laws.stet.

part of polynomial

// Quotient times divisor plus remainder gives back the dividend.
pub proof fn division_gives_back_the_dividend<R: RingWithInverses>(
  dividend: Polynomial<R>,
  divisor: Polynomial<R>,
) {
  spec ring = dividend.ring

  require laws.is_ring(ring), laws.has_true_inverses(ring), divisor.ring == ring
  require laws.are_elements(ring, dividend.coefficients),
    laws.are_elements(ring, divisor.coefficients)

  claim if dividend.div_rem(divisor) returns division
      and division.quotient.mul(divisor) returns product
      and product.add(division.remainder) returns total {
    total == dividend
  }

  if dividend.div_rem(divisor) returns division
      and division.quotient.mul(divisor) returns product
      and product.add(division.remainder) returns total
      and ring.inverse(divisor.leading()) is some(inverse) {
    quotient = long_quotient(ring, dividend.coefficients, divisor.coefficients, inverse)
    long_quotient_cancels(ring, dividend.coefficients, divisor.coefficients, inverse, quotient, 0)
    left_over_completes(
      dividend, divisor, quotient, division.remainder, division.quotient, product, total,
    )
  }
}
