// Polynomials form a ring, which commutes if their coefficients do.

part of textbook

internal proof fn about_times<R: Ring>(ring: R, a: [R.Element], b: [R.Element]) {
  require is_polynomial(ring, a), is_polynomial(ring, b)
  decreases a.size

  about times(ring, a, b)
  claim is_polynomial(ring, times(ring, a, b))
  claim times(ring, a, b).size <= max(a.size + b.size - 1, 0)
  claim if a.size == 0 or b.size == 0 { times(ring, a, b).size == 0 }

  if a.size > 0 { about_times(ring, rest(ring, a), b) }
}

// This is the definition, which also holds if a is zero.
internal proof fn expand_times<R: Ring>(ring: R, a: [R.Element], b: [R.Element]) {
  require is_polynomial(ring, a), is_polynomial(ring, b)
  claim times(ring, a, b)
    == plus(ring, scaled(ring, at(ring, a, 0), b), shifted(ring, times(ring, rest(ring, a), b)))
}

internal proof fn constant_times<R: Ring>(ring: R, c: R.Element, b: [R.Element]) {
  require is_element(ring, c), is_polynomial(ring, b)
  claim times(ring, constant(ring, c), b) == scaled(ring, c, b)
}

internal proof fn shifted_times<R: Ring>(ring: R, a: [R.Element], b: [R.Element]) {
  require is_polynomial(ring, a), is_polynomial(ring, b)
  claim times(ring, shifted(ring, a), b) == shifted(ring, times(ring, a, b))
}

internal proof fn scaled_times<R: Ring>(ring: R, c: R.Element, a: [R.Element], b: [R.Element]) {
  require is_element(ring, c), is_polynomial(ring, a), is_polynomial(ring, b)
  decreases a.size
  claim times(ring, scaled(ring, c, a), b) == scaled(ring, c, times(ring, a, b))

  if a.size > 0 {
    higher = times(ring, rest(ring, a), b)
    scaled_times(ring, c, rest(ring, a), b)
    term_by_term(ring, rest(ring, scaled(ring, c, a)), scaled(ring, c, rest(ring, a)))
    scaling_a_sum(ring, c, scaled(ring, at(ring, a, 0), b), shifted(ring, higher))
    scaling_twice(ring, c, at(ring, a, 0), b)
    shifting_a_multiple(ring, c, higher)
  }
}

internal proof fn sum_times<R: Ring>(ring: R, a: [R.Element], b: [R.Element], c: [R.Element]) {
  require is_polynomial(ring, a), is_polynomial(ring, b), is_polynomial(ring, c)
  decreases a.size
  claim times(ring, plus(ring, a, b), c) == plus(ring, times(ring, a, c), times(ring, b, c))

  if a.size > 0 {
    (of_a, of_b) = (times(ring, rest(ring, a), c), times(ring, rest(ring, b), c))
    sum_times(ring, rest(ring, a), rest(ring, b), c)
    term_by_term(ring, rest(ring, plus(ring, a, b)), plus(ring, rest(ring, a), rest(ring, b)))
    scaling_by_a_sum(ring, at(ring, a, 0), at(ring, b, 0), c)
    shifting_a_sum(ring, of_a, of_b)
    swap_middle_summands(
      ring,
      scaled(ring, at(ring, a, 0), c),
      scaled(ring, at(ring, b, 0), c),
      shifted(ring, of_a),
      shifted(ring, of_b),
    )
  }
}

internal proof fn times_associates<R: Ring>(
  ring: R,
  a: [R.Element],
  b: [R.Element],
  c: [R.Element],
) {
  require is_polynomial(ring, a), is_polynomial(ring, b), is_polynomial(ring, c)
  decreases a.size
  claim times(ring, times(ring, a, b), c) == times(ring, a, times(ring, b, c))

  if a.size > 0 {
    higher = times(ring, rest(ring, a), b)
    times_associates(ring, rest(ring, a), b, c)
    sum_times(ring, scaled(ring, at(ring, a, 0), b), shifted(ring, higher), c)
    scaled_times(ring, at(ring, a, 0), b, c)
    shifted_times(ring, higher, c)
  }
}

internal proof fn times_one<R: Ring>(ring: R, a: [R.Element]) {
  spec one = constant(ring, ring.one())

  require is_polynomial(ring, a)
  decreases a.size

  claim times(ring, a, one) == a and times(ring, one, a) == a

  if a.size > 0 {
    times_one(ring, rest(ring, a))
    split_off_the_constant(ring, a)
  }
}

internal proof fn times_commutes<R: Ring>(ring: R, a: [R.Element], b: [R.Element]) {
  require laws.commutes(ring), is_polynomial(ring, a), is_polynomial(ring, b)
  decreases a.size + b.size
  claim times(ring, a, b) == times(ring, b, a)

  if a.size > 0 and b.size > 0 {
    // With a = a0 + x ra and b = b0 + x rb, both products are a0 b0 + x (a0 rb + b0 ra + x ra rb).
    (a0, b0, ra, rb) = (at(ring, a, 0), at(ring, b, 0), rest(ring, a), rest(ring, b))
    (ab, ba, top) = (times(ring, a, b), times(ring, b, a), times(ring, ra, rb))
    times_commutes(ring, ra, b)
    times_commutes(ring, a, rb)
    times_commutes(ring, ra, rb)
    expand_times(ring, a, b)
    expand_times(ring, b, a)
    expand_times(ring, b, ra)
    expand_times(ring, a, rb)
    laws.swap_last_factors(ring, a0, a0, b0)
    prove every k in 0..max(ab.size, ba.size) { at(ring, ab, k) == at(ring, ba, k) } by {
      (from_b, from_a) = (ring.mul(a0, at(ring, b, k)), ring.mul(b0, at(ring, a, k)))
      use_laws(ring, from_b, from_a, at(ring, top, k - 2))
      use_laws(ring, from_a, from_b, at(ring, top, k - 2))
    }

    term_by_term(ring, ab, ba)
  }
}

internal proof fn about_a_power<R: Ring>(ring: R, a: [R.Element], exponent: Int) {
  require is_polynomial(ring, a)
  decreases max(exponent, 0)

  about power(ring, a, exponent)
  claim is_polynomial(ring, power(ring, a, exponent))

  if exponent > 0 { about_a_power(ring, a, exponent - 1) }
}

internal proof fn powers_multiply<R: Ring>(ring: R, a: [R.Element], m: Int, n: Int) {
  require is_polynomial(ring, a), m >= 0, n >= 0
  decreases n
  claim times(ring, power(ring, a, m), power(ring, a, n)) == power(ring, a, m + n)

  if n == 0 {
    times_one(ring, power(ring, a, m))
  } else {
    powers_multiply(ring, a, m, n - 1)
    times_associates(ring, power(ring, a, m), power(ring, a, n - 1), a)
  }
}

internal proof fn first_powers<R: Ring>(ring: R, a: [R.Element]) {
  require is_polynomial(ring, a)
  claim power(ring, a, 0) == constant(ring, ring.one()) and power(ring, a, 1) == a
}

internal proof fn power_of_a_product<R: Ring>(ring: R, a: [R.Element], b: [R.Element], n: Int) {
  require laws.commutes(ring), is_polynomial(ring, a), is_polynomial(ring, b), n >= 0
  decreases n
  claim power(ring, times(ring, a, b), n) == times(ring, power(ring, a, n), power(ring, b, n))

  if n > 0 {
    (of_a, of_b) = (power(ring, a, n - 1), power(ring, b, n - 1))
    power_of_a_product(ring, a, b, n - 1)
    times_associates(ring, of_a, of_b, times(ring, a, b))
    times_associates(ring, of_b, a, b)
    times_commutes(ring, of_b, a)
    times_associates(ring, a, of_b, b)
    times_associates(ring, of_a, a, times(ring, of_b, b))
  }
}
