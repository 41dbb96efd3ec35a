// Lemmas about powers and evaluation.

part of polynomial

proof fn raised_is_element<R: Ring>(ring: R, base: R.Element, exponent: Int) {
  require laws.is_ring(ring), laws.is_element(ring, base)
  decreases max(exponent, 0)
  claim laws.is_element(ring, raised(ring, base, exponent))

  if exponent > 0 { raised_is_element(ring, base, exponent - 1) }
}

proof fn exponents_add<R: Ring>(ring: R, base: R.Element, m: Int, n: Int) {
  require laws.is_ring(ring), laws.is_element(ring, base), m >= 0, n >= 0
  decreases n
  claim ring.mul(raised(ring, base, m), raised(ring, base, n)) == raised(ring, base, m + n)

  raised_is_element(ring, base, m)
  laws.use_laws(ring, raised(ring, base, m), raised(ring, base, n - 1), base)
  if n > 0 { exponents_add(ring, base, m, n - 1) }
}

proof fn horner_adds_the_terms<R: Ring>(
  ring: R,
  coefficients: [R.Element],
  x: R.Element,
  first: Int,
) {
  spec value = horner(ring, coefficients, x, first)

  require laws.is_ring(ring),
    laws.are_elements(ring, coefficients),
    laws.is_element(ring, x),
    first >= 0
  decreases max(coefficients.size - first, 0)

  claim laws.is_element(ring, value)
  claim ring.mul(value, raised(ring, x, first)) == sum_of_terms(ring, coefficients, x, first)

  scale = raised(ring, x, first)
  raised_is_element(ring, x, first)
  if first < coefficients.size {
    horner_adds_the_terms(ring, coefficients, x, first + 1)
    above = horner(ring, coefficients, x, first + 1)
    exponents_add(ring, x, 1, first)
    laws.use_laws(ring, above, x, scale)
    laws.use_laws(ring, ring.mul(above, x), coefficients[first], scale)
  }
}
