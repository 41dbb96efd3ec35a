// Working in whole numbers gives the textbook's answers, whatever a ring gives for denominators.

part of polynomial

spec fn Denominator.is_true(self, ring: R) -> Bool {
  laws.commutes(ring)
    and laws.is_element(ring, @value)
    and laws.is_element(ring, @inverse)
    and ring.mul(@inverse, @value) == ring.one()
}

proof fn the_denominator_is_true<R: Ring>(p: Polynomial<R>) {
  require p.is_well_formed()
  claim if p.denominator() returns below { below.is_true(p.ring) }
}

proof fn a_new_constant<R: Ring>(ring: R, c: R.Element) {
  require laws.is_ring(ring), laws.is_element(ring, c)
  claim if Polynomial.new(ring, [c]) returns p { p.is_exactly(ring, constant(ring, c)) }
}

proof fn pow_in_whole_numbers_is_right<R: Ring>(p: Polynomial<R>, exponent: Size) {
  spec (ring, a) = (p.ring, p.coefficients)

  require p.is_well_formed()

  claim if p.pow_in_whole_numbers(exponent) returns found {
    found.is_exactly(ring, textbook.power(ring, a, exponent))
  }

  if p.pow_in_whole_numbers(exponent) returns _ {
    below = p.denominator()
    the_denominator_is_true(p)
    (unit, whole) = (Polynomial.new(ring, [below.inverse]), p.scale(below.value))
    scale_is_right(p, below.value)
    plain_pow_is_right(unit, exponent)
    plain_pow_is_right(whole, exponent)
    mul_is_right(unit.plain_pow(exponent), whole.plain_pow(exponent))
    textbook.constant_times(ring, below.inverse, whole.coefficients)
    textbook.scaling_twice(ring, below.inverse, below.value, a)
    textbook.power_of_a_product(ring, unit.coefficients, whole.coefficients, exponent)
  }
}

proof fn compose_in_whole_numbers_is_right<R: Ring>(p: Polynomial<R>, inner: Polynomial<R>) {
  spec (ring, size) = (p.ring, p.coefficients.size)
  spec wanted = textbook.composed(ring, p.coefficients, inner.coefficients, 0)

  require p.is_well_formed(), inner.is_well_formed(), ring == inner.ring

  claim if p.compose_in_whole_numbers(inner) returns found { found.is_exactly(ring, wanted) }

  if p.compose_in_whole_numbers(inner) returns _ {
    value = Polynomial.compose_in_whole_numbers<R>.given(p, inner).after(size).value
    factor = Polynomial.compose_in_whole_numbers<R>.given(p, inner).after(size).weight
    weighted_passes(p, inner, size)
    textbook.times_one(ring, value.coefficients)
    laws.use_a_fraction_inverse(ring, factor)
    inverse = inverse_of_a_fraction(ring, factor)
    scale_is_right(value, inverse)
    textbook.scaling_twice(ring, inverse, factor, wanted)
  }
}

// This is composing_passes again, with a factor on one side.
proof fn weighted_passes<R: Ring>(p: Polynomial<R>, inner: Polynomial<R>, n: Int) {
  spec value = Polynomial.compose_in_whole_numbers<R>.given(p, inner).after(n).value
  spec factor = Polynomial.compose_in_whole_numbers<R>.given(p, inner).after(n).weight
  spec (ring, b, first) = (p.ring, inner.coefficients, p.coefficients.size - n)
  spec wanted = textbook.composed(ring, p.coefficients, b, first)

  require p.is_well_formed(), inner.is_well_formed(), ring == inner.ring
  require 0 <= n <= p.coefficients.size,
    Polynomial.compose_in_whole_numbers<R>.given(p, inner).reaches(n)
  decreases n

  claim value.ring == ring and value.is_well_formed() and laws.is_element(ring, factor)
  claim is_polynomial(ring, wanted)
  claim times(ring, value.coefficients, textbook.power(ring, b, first))
    == scaled(ring, factor, wanted)

  zero_and_one_are_right(ring)
  the_denominator_is_true(p)
  the_denominator_is_true(inner)
  if n > 0 {
    weighted_passes(p, inner, n - 1)
    before = Polynomial.compose_in_whole_numbers<R>.given(p, inner).after(n - 1).value
    old_factor = Polynomial.compose_in_whole_numbers<R>.given(p, inner).after(n - 1).weight
    (c, more) = (at(ring, p.coefficients, first), inner.denominator().value)
    scale_is_right(inner, more)
    (product, lowest) = (before.mul(inner.scale(more)), Polynomial.new(ring, [ring.mul(factor, c)]))
    prove factor == ring.mul(more, old_factor) and value == product.add(lowest)
    mul_is_right(before, inner.scale(more))
    a_new_constant(ring, ring.mul(factor, c))
    add_is_right(product, lowest)
    higher = textbook.composed(ring, p.coefficients, b, first + 1)
    a_weighted_step(ring, before.coefficients, b, higher, old_factor, more, c, first)
  }
}

proof fn a_weighted_step<R: Ring>(
  ring: R,
  value: [R.Element],
  b: [R.Element],
  higher: [R.Element],
  factor: R.Element,
  more: R.Element,
  c: R.Element,
  first: Int,
) {
  spec (both, lacking) = (ring.mul(more, factor), textbook.power(ring, b, first))
  spec (product, lowest) =
    (times(ring, value, scaled(ring, more, b)), constant(ring, ring.mul(both, c)))

  require laws.commutes(ring), is_polynomial(ring, value), is_polynomial(ring, b)
  require is_polynomial(ring, higher), first >= 0
  require laws.is_element(ring, factor), laws.is_element(ring, more), laws.is_element(ring, c)
  require times(ring, value, textbook.power(ring, b, first + 1)) == scaled(ring, factor, higher)

  claim times(ring, plus(ring, product, lowest), lacking)
    == scaled(ring, both, plus(ring, higher, scaled(ring, c, lacking)))

  textbook.times_commutes(ring, value, scaled(ring, more, b))
  textbook.scaled_times(ring, more, b, value)
  textbook.times_commutes(ring, b, value)
  textbook.scaled_times(ring, more, times(ring, value, b), lacking)
  textbook.times_associates(ring, value, b, lacking)
  textbook.first_powers(ring, b)
  textbook.powers_multiply(ring, b, 1, first)
  textbook.scaling_twice(ring, more, factor, higher)

  textbook.sum_times(ring, product, lowest, lacking)
  textbook.constant_times(ring, ring.mul(both, c), lacking)
  textbook.scaling_twice(ring, both, c, lacking)
  textbook.scaling_a_sum(ring, both, higher, scaled(ring, c, lacking))
}

// The record is true of this divisor, and of this quotient's terms from first up.
spec fn QuotientTimesDivisor.is_of(
  self,
  ring: R,
  q: [R.Element],
  first: Int,
  b: [R.Element],
) -> Bool {
  laws.is_ring(ring)
    and @quotient_denominator.is_true(ring)
    and laws.is_element(ring, @divisor_unit)
    and b.size > 1
    and @divisor.size == b.size
    and 0 <= first <= q.size
    and @quotient.size == min(b.size - 1, q.size - first)
    and (every k, c in @divisor {
      laws.is_element(ring, c) and ring.mul(@divisor_unit, c) == b[k]
    })
    and every j, c in @quotient {
      laws.is_element(ring, q[first + j])
        and c == ring.mul(@quotient_denominator.value, q[first + j])
    }
}

proof fn a_new_product_is_true<R: Ring>(divisor: Polynomial<R>, q: [R.Element]) {
  spec (ring, b) = (divisor.ring, divisor.coefficients)

  require divisor.is_well_formed(), b.size > 1

  claim if QuotientTimesDivisor.new(divisor) returns product { product.is_of(ring, q, q.size, b) }

  the_denominator_is_true(divisor)
  if QuotientTimesDivisor.new(divisor) returns product {
    below = divisor.denominator()
    prove every k, c in product.divisor {
      laws.is_element(ring, c) and ring.mul(below.inverse, c) == b[k]
    } by {
      laws.use_laws(ring, below.inverse, below.value, at(ring, b, k))
    }
  }
}

proof fn a_whole_column_is_right<R: Ring>(
  ring: R,
  product: QuotientTimesDivisor<R>,
  q: [R.Element],
  first: Int,
  b: [R.Element],
  power: Int,
  j: Int,
) {
  spec below = product.quotient_denominator
  spec unit = ring.mul(below.inverse, product.divisor_unit)
  spec sum = column_sum(ring, product.quotient, product.divisor, power, j)

  require product.is_of(ring, q, first, b), 0 <= power < b.size - 1, j >= 0
  decreases max(b.size - j, 0)

  claim laws.is_element(ring, sum)
  claim ring.mul(unit, sum) == column_sum(ring, q, b, first + power, first + j)

  if j < product.quotient.size and j <= power {
    a_whole_column_is_right(ring, product, q, first, b, power, j + 1)
    (left, right) = (product.quotient[j], product.divisor[power - j])
    higher = column_sum(ring, product.quotient, product.divisor, power, j + 1)
    laws.use_laws(ring, below.inverse, below.value, q[first + j])
    laws.swap_middle_factors(ring, below.inverse, product.divisor_unit, left, right)
    laws.use_laws(ring, unit, higher, ring.mul(left, right))
  }
}

// A proof can't make a call that edits, so it calls this instead of extend_quotient.
fn QuotientTimesDivisor.with_quotient_extended(
  self,
  ring: R,
  next: R.Element,
) -> QuotientTimesDivisor<R> {
  var product = self
  product.extend_quotient(ring, next)
  product
}

proof fn extending_keeps_it_true<R: Ring>(
  ring: R,
  product: QuotientTimesDivisor<R>,
  q: [R.Element],
  i: Int,
  b: [R.Element],
) {
  require 0 <= i < q.size, product.is_of(ring, q, i + 1, b), laws.is_element(ring, q[i])
  claim if product.with_quotient_extended(ring, q[i]) returns next { next.is_of(ring, q, i, b) }
}

// Each pass finds the term that long division would.
proof fn whole_division_passes<R: Ring>(
  dividend: Polynomial<R>,
  divisor: Polynomial<R>,
  inverse: R.Element,
  n: Int,
) {
  spec (ring, a, b) = (dividend.ring, dividend.coefficients, divisor.coefficients)
  spec size = max(a.size - b.size + 1, 0)
  spec q =
    Polynomial.div_rem_in_whole_numbers<R>.given(dividend, divisor, inverse).after(n).quotient
  spec product =
    Polynomial.div_rem_in_whole_numbers<R>.given(dividend, divisor, inverse).after(n).product

  require dividend.is_well_formed(), divisor.is_well_formed(), divisor.ring == ring, b.size > 1
  require laws.is_element(ring, inverse), 0 <= n <= size
  require Polynomial.div_rem_in_whole_numbers<R>.given(dividend, divisor, inverse).reaches(n)
  decreases n

  claim q.size == size and product.is_of(ring, q, size - n, b)
  claim every j in size - n..size { q[j] == quotient_term(ring, a, b, inverse, q, j) }

  if n == 0 {
    a_new_product_is_true(divisor, q)
  } else {
    whole_division_passes(dividend, divisor, inverse, n - 1)
    old_q =
      Polynomial.div_rem_in_whole_numbers<R>.given(dividend, divisor, inverse).after(n - 1).quotient
    before =
      Polynomial.div_rem_in_whole_numbers<R>.given(dividend, divisor, inverse).after(n - 1).product
    (i, degree) = (size - n, b.size - 1)
    a_whole_column_is_right(ring, before, old_q, i + 1, b, degree - 1, 0)
    prove q[i] == quotient_term(ring, a, b, inverse, old_q, i) and laws.is_element(ring, q[i])
    prove every j in i..size {
      quotient_term(ring, a, b, inverse, q, j) == quotient_term(ring, a, b, inverse, old_q, j)
    } by {
      column_ignores_lower(ring, old_q, q, b, j + degree, j + 1)
    }

    extending_keeps_it_true(ring, before, q, i, b)
  }
}

proof fn div_rem_in_whole_numbers_is_right<R: Ring>(
  dividend: Polynomial<R>,
  divisor: Polynomial<R>,
  inverse: R.Element,
) {
  spec (ring, a, b) = (dividend.ring, dividend.coefficients, divisor.coefficients)
  spec size = max(a.size - b.size + 1, 0)

  require dividend.is_well_formed(), divisor.is_well_formed(), divisor.ring == ring, b.size > 1
  require laws.is_element(ring, inverse), ring.mul(inverse, divisor.leading()) == ring.one()

  claim if dividend.div_rem_in_whole_numbers(divisor, inverse) returns division {
    is_division(ring, a, b, division.quotient, division.remainder)
  }

  if dividend.div_rem_in_whole_numbers(divisor, inverse) returns division {
    q = Polynomial.div_rem_in_whole_numbers<R>.given(dividend, divisor, inverse)
      .after(size).quotient
    product =
      Polynomial.div_rem_in_whole_numbers<R>.given(dividend, divisor, inverse).after(size).product
    whole_division_passes(dividend, divisor, inverse, size)
    unfold is_polynomial(ring, a)
    unfold is_polynomial(ring, b)
    long_quotient_cancels(ring, a, b, inverse, q, 0)
    prove every k in 0..b.size - 1 {
      term(ring, division.remainder.coefficients, k)
        == ring.sub(term(ring, a, k), column_sum(ring, q, b, k, 0))
    } by {
      a_whole_column_is_right(ring, product, q, 0, b, k, 0)
      prove laws.is_element(ring, at(ring, a, k))
    }

    left_over_completes(dividend, divisor, q, division.remainder, division.quotient)
  }
}
