// A polynomial's value is the textbook's, in any ring that obeys the laws.

part of polynomial

pub proof fn evaluate_is_right<R: Ring>(p: Polynomial<R>, x: R.Element) {
  require p.is_well_formed()
  claim p.evaluate(x) == textbook.value(p.ring, p.coefficients, p.ring.reduce(x))

  horner_is_the_value(p.ring, p.coefficients, p.coefficients, p.ring.reduce(x), 0)
}

// A polynomial's value is the sum of each coefficient times its power of x.
pub proof fn evaluation_adds_up_the_terms<R: Ring>(p: Polynomial<R>, x: R.Element) {
  spec point = p.ring.reduce(x)

  require p.is_well_formed()

  claim p.evaluate(x) == sum_of_terms(p.ring, p.coefficients, point, 0)

  horner_adds_the_terms(p.ring, p.coefficients, point, 0)
}

// The sign that the code finds at a point is the one that the polynomial has there in the reals.
pub proof fn sign_is_right<F: OrderedField, K: Extension<F> + OrderedField>(
  reals: K,
  p: Polynomial<F>,
  x: F.Element,
) {
  require textbook.are_reals_for(reals, p.ring), p.is_well_formed(), laws.is_element(p.ring, x)
  claim p.ring.sign(p.evaluate(x)) == textbook.sign_at(reals, p.over(reals), reals.embed(x))

  evaluate_is_right(p, x)
  textbook.embedded_value(reals, p.ring, p.coefficients, x)
}

proof fn horner_is_the_value<R: Ring>(
  ring: R,
  a: [R.Element],
  higher: [R.Element],
  x: R.Element,
  first: Int,
) {
  require 0 <= first <= a.size, higher == a[first..]
  decreases higher.size
  claim horner(ring, a, x, first) == textbook.value(ring, higher, x)

  if higher.size > 0 {
    horner_is_the_value(ring, a, textbook.rest(ring, higher), x, first + 1)
  }
}

proof fn horner_adds_the_terms<R: Ring>(
  ring: R,
  coefficients: [R.Element],
  x: R.Element,
  first: Int,
) {
  spec value = horner(ring, coefficients, x, first)

  require laws.is_ring(ring),
    laws.are_elements(ring, coefficients),
    laws.is_element(ring, x),
    first >= 0
  decreases max(coefficients.size - first, 0)

  claim laws.is_element(ring, value)
  claim ring.mul(value, raised(ring, x, first)) == sum_of_terms(ring, coefficients, x, first)

  scale = raised(ring, x, first)
  raised_is_element(ring, x, first)
  if first < coefficients.size {
    horner_adds_the_terms(ring, coefficients, x, first + 1)
    above = horner(ring, coefficients, x, first + 1)
    exponents_add(ring, x, 1, first)
    laws.use_laws(ring, above, x, scale)
    laws.use_laws(ring, ring.mul(above, x), coefficients[first], scale)
  }
}
