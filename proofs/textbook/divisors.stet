// Divisibility over a field, and what Euclid's algorithm finds.

part of textbook

internal proof fn adding_undoes_minus<R: Ring>(ring: R, a: [R.Element], b: [R.Element]) {
  require is_polynomial(ring, a), is_polynomial(ring, b)
  claim plus(ring, minus(ring, a, b), b) == a and minus(ring, plus(ring, a, b), b) == a

  scaling_by_a_sum(ring, ring.neg(ring.one()), ring.one(), b)
  plus_associates(ring, a, negated(ring, b), b)
  plus_associates(ring, a, b, negated(ring, b))
}

internal proof fn difference_times<R: Ring>(
  ring: R,
  a: [R.Element],
  b: [R.Element],
  c: [R.Element],
) {
  require is_polynomial(ring, a), is_polynomial(ring, b), is_polynomial(ring, c)
  claim times(ring, minus(ring, a, b), c) == minus(ring, times(ring, a, c), times(ring, b, c))

  sum_times(ring, a, negated(ring, b), c)
  scaled_times(ring, ring.neg(ring.one()), b, c)
}

internal proof fn degrees_add<R: Ring>(ring: R, a: [R.Element], b: [R.Element]) {
  require is_domain(ring), is_polynomial(ring, a), is_polynomial(ring, b), a.size > 0, b.size > 0
  decreases a.size
  claim times(ring, a, b).size == a.size + b.size - 1

  expand_times(ring, a, b)
  if a.size > 1 { degrees_add(ring, rest(ring, a), b) }
}

internal proof fn cancel_a_factor<R: Ring>(
  ring: R,
  a: [R.Element],
  b: [R.Element],
  d: [R.Element],
) {
  require is_domain(ring), is_polynomial(ring, a), is_polynomial(ring, b), is_polynomial(ring, d)
  require d.size > 0, times(ring, a, d) == times(ring, b, d)
  claim a == b

  difference_times(ring, a, b, d)
  adding_undoes_minus(ring, [], times(ring, b, d))
  if minus(ring, a, b).size > 0 { degrees_add(ring, minus(ring, a, b), d) }
  adding_undoes_minus(ring, a, b)
}

internal proof fn about_a_quotient<F: RingWithInverses>(field: F, a: [F.Element], b: [F.Element]) {
  require is_field(field), is_polynomial(field, a), is_polynomial(field, b)
  decreases a.size

  about quotient(field, a, b)
  claim is_polynomial(field, quotient(field, a, b))
  claim if b.size > 0 { remainder(field, a, b).size < b.size }

  unfold quotient(field, a, b)
  if a.size > 0 and b.size > 0 {
    about_a_quotient(field, rest(field, a), b)
    higher = shifted(field, quotient(field, rest(field, a), b))
    left = minus(field, a, times(field, higher, b))
    (top, lead) = (at(field, left, b.size - 1), at(field, b, b.size - 1))
    lowest = field.mul(top, laws.reciprocal(field, lead))
    shifted_times(field, quotient(field, rest(field, a), b), b)
    sum_times(field, higher, constant(field, lowest), b)
    constant_times(field, lowest, b)
    minus_one = field.neg(field.one())
    scaling_a_sum(field, minus_one, times(field, higher, b), scaled(field, lowest, b))
    plus_associates(
      field,
      a,
      negated(field, times(field, higher, b)),
      negated(field, scaled(field, lowest, b)),
    )

    // What's left has no term above b's degree, and the lowest term of the quotient cancels that.
    found = remainder(field, a, b)
    prove found == minus(field, left, scaled(field, lowest, b))
    use_laws(field, top, laws.reciprocal(field, lead), lead)
    laws.negatives_in_products(field, field.one(), top)
    prove at(field, found, b.size - 1) == field.zero()
    prove if found.size > b.size {
      at(field, left, found.size - 1)
        == at(field, remainder(field, rest(field, a), b), found.size - 2)
    }
  }
}

internal proof fn divides_its_multiple<F: RingWithInverses>(
  field: F,
  q: [F.Element],
  d: [F.Element],
) {
  spec a = times(field, q, d)

  require is_field(field), is_polynomial(field, q), is_polynomial(field, d)

  claim divides(field, d, a)

  error = minus(field, q, quotient(field, a, d))
  difference_times(field, q, quotient(field, a, d), d)
  if error.size > 0 and d.size > 0 { degrees_add(field, error, d) }
  adding_undoes_minus(field, q, quotient(field, a, d))
}

internal proof fn divides_itself_and_zero<F: RingWithInverses>(field: F, d: [F.Element]) {
  require is_field(field), is_polynomial(field, d)
  claim divides(field, d, d) and divides(field, d, [])

  divides_its_multiple(field, constant(field, field.one()), d)
}

internal proof fn divides_a_product<F: RingWithInverses>(
  field: F,
  d: [F.Element],
  q: [F.Element],
  a: [F.Element],
) {
  require is_field(field), is_polynomial(field, d), is_polynomial(field, q), is_polynomial(field, a)
  claim if divides(field, d, a) { divides(field, d, times(field, q, a)) }

  times_associates(field, q, quotient(field, a, d), d)
  divides_its_multiple(field, times(field, q, quotient(field, a, d)), d)
}

internal proof fn constants_dont_affect_divisors<F: RingWithInverses>(
  field: F,
  d: [F.Element],
  c: F.Element,
  a: [F.Element],
) {
  require is_field(field), is_polynomial(field, d), is_nonzero(field, c), is_polynomial(field, a)
  claim divides(field, d, scaled(field, c, a)) == divides(field, d, a)

  undo = laws.reciprocal(field, c)
  divides_a_product(field, d, constant(field, c), a)
  scaling_twice(field, undo, c, a)
  constant_times(field, undo, scaled(field, c, a))
  divides_a_product(field, d, constant(field, undo), scaled(field, c, a))
}

// This is why each step of Euclid's algorithm keeps the common divisors.
internal proof fn divides_a_remainder<F: RingWithInverses>(
  field: F,
  d: [F.Element],
  q: [F.Element],
  b: [F.Element],
  r: [F.Element],
) {
  spec a = plus(field, times(field, q, b), r)

  require is_field(field), is_polynomial(field, d)
  require is_polynomial(field, q), is_polynomial(field, b), is_polynomial(field, r)

  claim if divides(field, d, b) { divides(field, d, a) == divides(field, d, r) }

  divides_a_product(field, d, q, b)
  (in_a, in_qb, in_r) =
    (quotient(field, a, d), quotient(field, times(field, q, b), d), quotient(field, r, d))
  sum_times(field, in_qb, in_r, d)
  divides_its_multiple(field, plus(field, in_qb, in_r), d)
  difference_times(field, in_a, in_qb, d)
  adding_undoes_minus(field, r, times(field, q, b))
  divides_its_multiple(field, minus(field, in_a, in_qb), d)
}

internal proof fn euclid_has_the_common_divisors<F: RingWithInverses>(
  field: F,
  d: [F.Element],
  a: [F.Element],
  b: [F.Element],
) {
  require is_field(field), is_polynomial(field, d), is_polynomial(field, a), is_polynomial(field, b)
  decreases b.size
  claim divides(field, d, euclid(field, a, b)) == (divides(field, d, a) and divides(field, d, b))

  if b.size > 0 {
    euclid_has_the_common_divisors(field, d, b, remainder(field, a, b))
    adding_undoes_minus(field, a, times(field, quotient(field, a, b), b))
    divides_a_remainder(field, d, quotient(field, a, b), b, remainder(field, a, b))
  }
}

internal proof fn mutual_divisors_are_multiples<F: RingWithInverses>(
  field: F,
  a: [F.Element],
  b: [F.Element],
) {
  require is_field(field), is_polynomial(field, a), is_polynomial(field, b)
  require divides(field, a, b), divides(field, b, a)
  claim is_multiple(field, a, b)

  if a.size > 0 {
    ratio = quotient(field, a, b)
    degrees_add(field, ratio, b)
    degrees_add(field, quotient(field, b, a), a)
    term_by_term(field, ratio, constant(field, at(field, ratio, 0)))
    constant_times(field, at(field, ratio, 0), b)
  }
}

internal proof fn no_remainder_from_a_divisor<F: RingWithInverses>(
  field: F,
  q: [F.Element],
  c: F.Element,
  d: [F.Element],
  r: [F.Element],
) {
  spec divisor = scaled(field, c, d)

  require is_field(field),
    is_polynomial(field, q),
    is_nonzero(field, c),
    is_polynomial(field, d),
    is_polynomial(field, r)
  require r.size < divisor.size, divides(field, d, plus(field, times(field, q, divisor), r))

  claim r.size == 0

  divides_itself_and_zero(field, d)
  constants_dont_affect_divisors(field, d, c, d)
  divides_a_remainder(field, d, q, divisor, r)
  if quotient(field, r, d).size > 0 { degrees_add(field, quotient(field, r, d), d) }
}
