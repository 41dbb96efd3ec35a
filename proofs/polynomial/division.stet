// div_rem and monic are right, in any ring that obeys the laws.

part of polynomial

// Quotient times divisor plus remainder gives back the dividend.
pub proof fn division_gives_back_the_dividend<R: RingWithInverses>(
  dividend: Polynomial<R>,
  divisor: Polynomial<R>,
) {
  spec ring = dividend.ring
  spec (a, b) = (dividend.coefficients, divisor.coefficients)

  require dividend.is_well_formed(), divisor.is_well_formed(), divisor.ring == ring
  require laws.has_true_inverses(ring)

  claim if dividend.div_rem(divisor) returns division {
    is_division(ring, a, b, division.quotient, division.remainder)
  }

  claim if dividend.div_rem(divisor) returns division
      and division.quotient.mul(divisor) returns product
      and product.add(division.remainder) returns total {
    total == dividend
  }

  if dividend.div_rem(divisor) returns division
      and ring.inverse(divisor.leading()) is some(inverse) {
    if dividend.div_rem_should_clear(divisor, inverse) {
      div_rem_in_whole_numbers_is_right(dividend, divisor, inverse)
    } else {
      quotient = long_quotient(ring, a, b, inverse)
      long_quotient_cancels(ring, a, b, inverse, quotient, 0)
      left_over_completes(dividend, divisor, quotient, division.remainder, division.quotient)
    }

    prove is_division(ring, a, b, division.quotient, division.remainder)
    mul_is_right(division.quotient, divisor)
    if division.quotient.mul(divisor) returns product { add_is_right(product, division.remainder) }
  }
}

// The inverse goes on the left of each coefficient, and makes the leading one one.
pub proof fn monic_is_right<R: RingWithInverses>(p: Polynomial<R>) {
  spec ring = p.ring

  require p.is_well_formed(), laws.has_true_inverses(ring)

  claim if p.monic() returns found { found.ring == ring and found.is_well_formed() }
  claim if p.monic() returns found and not p.is_zero() {
    ring.inverse(p.leading()) is some(inverse)
      and found.coefficients == scaled(ring, inverse, p.coefficients)
      and found.leading() == ring.one()
  }

  if p.monic() returns found and not p.is_zero() and ring.inverse(p.leading()) is some(inverse) {
    lead = at(ring, p.coefficients, p.coefficients.size - 1)
    prove at(ring, found.coefficients, p.coefficients.size - 1) == ring.one()
    prove ring.mul(lead, ring.one()) != ring.zero()
  }
}

proof fn column_ignores_lower<R: Ring>(
  ring: R,
  a: [R.Element],
  other: [R.Element],
  b: [R.Element],
  power: Int,
  first: Int,
) {
  require a.size == other.size, first >= 0, every i in first..a.size { identical(a[i], other[i]) }
  decreases max(a.size - first, 0)
  claim identical(column_sum(ring, a, b, power, first), column_sum(ring, other, b, power, first))

  i = max(first, power + 1 - b.size)
  if i < a.size and i <= power { column_ignores_lower(ring, a, other, b, power, i + 1) }
}

proof fn column_is_element<R: Ring>(
  ring: R,
  a: [R.Element],
  b: [R.Element],
  power: Int,
  first: Int,
) {
  require laws.is_ring(ring), first >= 0, laws.are_elements(ring, b)
  require every i in first..a.size { laws.is_element(ring, a[i]) }
  decreases max(a.size - first, 0)
  claim laws.is_element(ring, column_sum(ring, a, b, power, first))

  i = max(first, power + 1 - b.size)
  if i < a.size and i <= power { column_is_element(ring, a, b, power, i + 1) }
}

proof fn column_ignores_trimming<R: Ring>(
  ring: R,
  a: [R.Element],
  short: [R.Element],
  b: [R.Element],
  power: Int,
  first: Int,
) {
  require laws.is_ring(ring), first >= 0, laws.are_elements(ring, b), short.size <= a.size
  require every i, c in a { term(ring, short, i) == c }
  decreases max(a.size - first, 0)
  claim column_sum(ring, short, b, power, first) == column_sum(ring, a, b, power, first)

  i = max(first, power + 1 - b.size)
  if i < a.size and i <= power { column_ignores_trimming(ring, a, short, b, power, i + 1) }
}

// Says that a quotient times the divisor has the dividend's coefficient of x^(i + its degree).
spec fn cancels<R: Ring>(
  ring: R,
  dividend: [R.Element],
  divisor: [R.Element],
  quotient: [R.Element],
  i: Int,
) -> Bool {
  power = i + divisor.size - 1
  column_sum(ring, quotient, divisor, power, 0) == term(ring, dividend, power)
}

proof fn long_quotient_cancels<R: Ring>(
  ring: R,
  dividend: [R.Element],
  divisor: [R.Element],
  inverse: R.Element,
  quotient: [R.Element],
  first: Int,
) {
  require laws.is_ring(ring), laws.are_elements(ring, dividend), laws.are_elements(ring, divisor)
  require divisor.size > 0,
    laws.is_element(ring, inverse),
    ring.mul(inverse, divisor[divisor.size - 1]) == ring.one()
  require first >= 0,
    every i in 0..quotient.size {
      quotient[i] == quotient_term(ring, dividend, divisor, inverse, quotient, i)
    }

  decreases max(quotient.size - first, 0)
  claim every i in first..quotient.size { laws.is_element(ring, quotient[i]) }
  claim every i in first..quotient.size { cancels(ring, dividend, divisor, quotient, i) }

  if first < quotient.size {
    long_quotient_cancels(ring, dividend, divisor, inverse, quotient, first + 1)
    power = first + divisor.size - 1
    wanted = term(ring, dividend, power)
    supplied = column_sum(ring, quotient, divisor, power, first + 1)
    missing = ring.sub(wanted, supplied)
    column_is_element(ring, quotient, divisor, power, first + 1)
    laws.use_laws(ring, missing, inverse, divisor[divisor.size - 1])
    laws.adding_undoes_subtracting(ring, wanted, supplied)
  }
}

// Each kind of division ends the same way, once it has a quotient that cancels the top.
proof fn left_over_completes<R: Ring>(
  dividend: Polynomial<R>,
  divisor: Polynomial<R>,
  quotient: [R.Element],
  remainder: Polynomial<R>,
  short: Polynomial<R>,
) {
  spec ring = dividend.ring
  spec (a, b) = (dividend.coefficients, divisor.coefficients)

  require dividend.is_well_formed(), divisor.is_well_formed(), divisor.ring == ring, b.size > 0
  require laws.are_elements(ring, quotient), a.size < quotient.size + b.size
  require every i in 0..quotient.size { cancels(ring, a, b, quotient, i) }
  require short.ring == ring, short.coefficients.size <= quotient.size
  require every k, c in quotient { term(ring, short.coefficients, k) == c }
  require remainder.ring == ring, remainder.coefficients.size < b.size
  require every k in 0..b.size - 1 {
    term(ring, remainder.coefficients, k)
      == ring.sub(term(ring, a, k), column_sum(ring, quotient, b, k, 0))
  }

  claim is_division(ring, a, b, short, remainder)

  has_these_terms(short, quotient)
  prove every k, c in remainder.coefficients { laws.is_element(ring, c) } by {
    column_is_element(ring, quotient, b, k, 0)
  }

  unfold is_polynomial(ring, remainder.coefficients)
  total = plus(ring, times(ring, short.coefficients, b), remainder.coefficients)
  prove every k in 0..quotient.size + b.size { at(ring, total, k) == at(ring, a, k) } by {
    sum = column_sum(ring, quotient, b, k, 0)
    column_ignores_trimming(ring, quotient, short.coefficients, b, k, 0)
    column_is_a_term(ring, short.coefficients, short.coefficients, b, k, 0)
    laws.adding_undoes_subtracting(ring, at(ring, a, k), sum)

    // The remainder makes up the difference below the divisor's degree, and above there's none.
    prove if k >= b.size - 1 { cancels(ring, a, b, quotient, k - b.size + 1) }
  }

  textbook.term_by_term(ring, total, a)
}
