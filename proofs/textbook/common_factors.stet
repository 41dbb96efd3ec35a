// The signs that are left once a common factor has been divided out of some polynomials.

part of textbook

// The sign of a / d at x.
internal spec fn sign_without<F: OrderedField>(
  field: F,
  a: [F.Element],
  d: [F.Element],
  x: F.Element,
) -> Int {
  opaque

  claim -1 <= result <= 1

  sign_at(field, quotient(field, a, d), x)
}

internal inline spec fn is_factor<F: OrderedField>(
  field: F,
  d: [F.Element],
  a: [F.Element],
) -> Bool {
  is_polynomial(field, a) and is_polynomial(field, d) and d.size > 0 and divides(field, d, a)
}

internal proof fn a_product_without_its_factor<F: OrderedField>(
  field: F,
  q: [F.Element],
  d: [F.Element],
  x: F.Element,
) {
  spec a = times(field, q, d)

  require is_ordered_field(field), is_polynomial(field, q), is_polynomial(field, d), d.size > 0

  claim is_factor(field, d, a) and sign_without(field, a, d, x) == sign_at(field, q, x)

  divides_its_multiple(field, q, d)
  cancel_a_factor(field, quotient(field, a, d), q, d)
}

internal proof fn one_is_a_factor<F: OrderedField>(field: F, a: [F.Element], x: F.Element) {
  spec one = constant(field, field.one())

  require is_ordered_field(field), is_polynomial(field, a)

  claim is_factor(field, one, a) and sign_without(field, a, one, x) == sign_at(field, a, x)

  times_one(field, a)
  a_product_without_its_factor(field, a, one, x)
}

internal proof fn a_multiple_without_a_factor<F: OrderedField>(
  field: F,
  c: F.Element,
  a: [F.Element],
  d: [F.Element],
  x: F.Element,
) {
  spec multiple = scaled(field, c, a)

  require is_ordered_field(field),
    is_factor(field, d, a),
    is_element(field, c),
    is_element(field, x)

  claim is_factor(field, d, multiple)
  claim sign_without(field, multiple, d, x) == field.sign(c) * sign_without(field, a, d, x)

  q = quotient(field, a, d)
  scaled_times(field, c, q, d)
  a_product_without_its_factor(field, q, d, x)
  a_product_without_its_factor(field, scaled(field, c, q), d, x)
  value_of_a_multiple(field, c, q, x)
}

// Where b / d is zero, adding a multiple of b changes nothing.
internal proof fn a_remainder_without_a_factor<F: OrderedField>(
  field: F,
  q: [F.Element],
  b: [F.Element],
  r: [F.Element],
  d: [F.Element],
  x: F.Element,
) {
  require is_ordered_field(field), is_polynomial(field, q), is_element(field, x)
  require is_factor(field, d, b), is_factor(field, d, r), sign_without(field, b, d, x) == 0

  claim sign_without(field, plus(field, times(field, q, b), r), d, x)
    == sign_without(field, r, d, x)

  (of_b, of_r) = (quotient(field, b, d), quotient(field, r, d))
  a_product_without_its_factor(field, of_b, d, x)
  a_product_without_its_factor(field, of_r, d, x)
  times_associates(field, q, of_b, d)
  sum_times(field, times(field, q, of_b), of_r, d)
  a_product_without_its_factor(field, plus(field, times(field, q, of_b), of_r), d, x)
  value_of_a_product(field, q, of_b, x)
  value_of_a_sum(field, times(field, q, of_b), of_r, x)
}

// If p is simple times d, then at a root of simple, p' / d has the sign of simple's slope.
internal proof fn a_slope_without_a_factor<F: OrderedField>(
  field: F,
  simple: [F.Element],
  d: [F.Element],
  x: F.Element,
) {
  spec p = times(field, simple, d)
  spec slope = derivative(field, p)

  require is_ordered_field(field), is_polynomial(field, simple), is_factor(field, d, slope)
  require p.size > 0, is_element(field, x), is_root(field, simple, x)

  claim sign_without(field, slope, d, x) == sign_at(field, derivative(field, simple), x)

  value_of_a_product(field, simple, d, x)
  (parts, line) = (root_parts(field, p, x), linear(field, x))
  (other, of_slope) = (deflated(field, simple, x), quotient(field, slope, d))
  a_product_without_its_factor(field, of_slope, d, x)
  a_root_gives_a_factor(field, simple, x)

  // Without one line, p is other times d.
  swap_last_polynomials(field, other, line, d)

  // It's also what root_parts leaves of it, times the repeats.
  swap_last_polynomials(field, parts.of_p, line, parts.repeats)
  cancel_a_factor(field, times(field, other, d), times(field, parts.of_p, parts.repeats), line)

  // Multiplying both by p' / d lets the repeats cancel.
  swap_last_polynomials(field, other, d, of_slope)
  times_associates(field, other, of_slope, d)
  swap_last_polynomials(field, parts.of_p, parts.repeats, of_slope)
  cancel_the_repeats(
    field,
    times(field, parts.of_p, of_slope),
    other,
    parts.of_slope,
    parts.repeats,
  )
  value_of_a_product(field, parts.of_p, of_slope, x)
  value_of_a_product(field, other, parts.of_slope, x)
}

proof fn swap_last_polynomials<R: Ring>(ring: R, a: [R.Element], b: [R.Element], c: [R.Element]) {
  require is_domain(ring), is_polynomial(ring, a), is_polynomial(ring, b), is_polynomial(ring, c)
  claim times(ring, times(ring, a, b), c) == times(ring, times(ring, a, c), b)

  times_associates(ring, a, b, c)
  times_commutes(ring, b, c)
  times_associates(ring, a, c, b)
}
