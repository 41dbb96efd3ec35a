// Compositions are the textbook's, in any ring that obeys the laws.

part of polynomial

// A composition is the sum of each coefficient times its power of inner, in that order.
pub proof fn compose_is_right<R: Ring>(p: Polynomial<R>, inner: Polynomial<R>) {
  require p.is_well_formed(), inner.is_well_formed(), p.ring == inner.ring

  claim if p.compose(inner) returns found {
    found.is_exactly(p.ring, textbook.composed(p.ring, p.coefficients, inner.coefficients, 0))
  }

  compose_in_whole_numbers_is_right(p, inner)
  plain_compose_is_right(p, inner)
}

proof fn plain_compose_is_right<R: Ring>(p: Polynomial<R>, inner: Polynomial<R>) {
  require p.is_well_formed(), inner.is_well_formed(), p.ring == inner.ring

  claim if p.plain_compose(inner) returns found {
    found.is_exactly(p.ring, textbook.composed(p.ring, p.coefficients, inner.coefficients, 0))
  }

  if p.plain_compose(inner) returns found {
    composing_passes(p, inner, p.coefficients.size)
    textbook.times_one(p.ring, found.coefficients)
  }
}

// The value so far only lacks the power of inner that the remaining passes multiply it by.
proof fn composing_passes<R: Ring>(p: Polynomial<R>, inner: Polynomial<R>, n: Int) {
  spec value = Polynomial.plain_compose<R>.given(p, inner).after(n).value
  spec (ring, b, first) = (p.ring, inner.coefficients, p.coefficients.size - n)

  require p.is_well_formed(), inner.is_well_formed(), p.ring == inner.ring
  require 0 <= n <= p.coefficients.size, Polynomial.plain_compose<R>.given(p, inner).reaches(n)
  decreases n

  claim value.ring == ring and value.is_well_formed()
  claim times(ring, value.coefficients, textbook.power(ring, b, first))
    == textbook.composed(ring, p.coefficients, b, first)

  zero_and_one_are_right(ring)
  if n > 0 {
    composing_passes(p, inner, n - 1)
    before = Polynomial.plain_compose<R>.given(p, inner).after(n - 1).value
    c = at(ring, p.coefficients, first)
    (product, lowest) = (before.mul(inner), trimmed(ring, [c]))
    prove value == product.add(lowest)
    mul_is_right(before, inner)
    has_these_terms(lowest, [c])
    unfold constant(ring, c)
    add_is_right(product, lowest)

    lacking = textbook.power(ring, b, first)
    textbook.sum_times(ring, product.coefficients, lowest.coefficients, lacking)
    textbook.constant_times(ring, c, lacking)
    textbook.times_associates(ring, before.coefficients, b, lacking)
    textbook.first_powers(ring, b)
    textbook.powers_multiply(ring, b, 1, first)
  }
}
