// How a root's multiplicity behaves in products, derivatives and gcds.

part of textbook

internal proof fn about_a_multiplicity<F: RingWithInverses>(
  field: F,
  p: [F.Element],
  x: F.Element,
) {
  require is_field(field), is_polynomial(field, p), p.size > 0, is_element(field, x)

  about multiplicity(field, p, x)
  claim (multiplicity(field, p, x) > 0) == is_root(field, p, x)

  if is_root(field, p, x) { a_root_gives_a_factor(field, p, x) }
}

proof fn a_line_adds_one<F: RingWithInverses>(field: F, a: [F.Element], x: F.Element) {
  spec (line, product) = (linear(field, x), times(field, a, linear(field, x)))

  require is_field(field), is_polynomial(field, a), a.size > 0, is_element(field, x)

  claim multiplicity(field, product, x) == multiplicity(field, a, x) + 1

  value_with_a_line(field, a, x, x)
  a_root_gives_a_factor(field, product, x)
  cancel_a_factor(field, a, deflated(field, product, x), line)
}

internal proof fn multiplicities_add<F: RingWithInverses>(
  field: F,
  a: [F.Element],
  b: [F.Element],
  x: F.Element,
) {
  require is_field(field), is_polynomial(field, a), is_polynomial(field, b), is_element(field, x)
  require a.size > 0, b.size > 0
  decreases a.size + b.size

  claim multiplicity(field, times(field, a, b), x)
    == multiplicity(field, a, x) + multiplicity(field, b, x)

  line = linear(field, x)
  if is_root(field, a, x) or is_root(field, b, x) {
    (other, rooted) = if is_root(field, b, x) { (a, b) } else { (b, a) }
    lower = deflated(field, rooted, x)
    times_commutes(field, a, b)
    a_root_gives_a_factor(field, rooted, x)
    multiplicities_add(field, other, lower, x)
    times_associates(field, other, lower, line)
    a_line_adds_one(field, lower, x)

    degrees_add(field, other, lower)

    // The product gains the same line.
    a_line_adds_one(field, times(field, other, lower), x)
  } else {
    value_of_a_product(field, a, b, x)
  }
}

internal proof fn constants_dont_affect_multiplicity<F: RingWithInverses>(
  field: F,
  c: F.Element,
  a: [F.Element],
  x: F.Element,
) {
  require is_field(field), is_nonzero(field, c), is_polynomial(field, a), a.size > 0
  require is_element(field, x)

  claim multiplicity(field, scaled(field, c, a), x) == multiplicity(field, a, x)

  // A multiple is a product with a constant, which has no root.
  constant_times(field, c, a)
  multiplicities_add(field, constant(field, c), a, x)
}

internal proof fn a_derivative_has_the_root_once_less<F: OrderedField>(
  field: F,
  p: [F.Element],
  x: F.Element,
) {
  spec slope = derivative(field, p)

  require is_ordered_field(field), is_polynomial(field, p), p.size > 0
  require is_element(field, x), is_root(field, p, x)

  claim slope.size > 0 and multiplicity(field, slope, x) == multiplicity(field, p, x) - 1

  (parts, line) = (root_parts(field, p, x), linear(field, x))
  degrees_add(field, parts.of_slope, parts.repeats)
  a_line_adds_one(field, parts.of_p, x)
  multiplicities_add(field, times(field, parts.of_p, line), parts.repeats, x)
  multiplicities_add(field, parts.of_slope, parts.repeats, x)
}

// So does the gcd of a polynomial and its derivative.
internal proof fn the_gcd_has_the_root_once_less<F: OrderedField>(
  field: F,
  p: [F.Element],
  g: [F.Element],
  x: F.Element,
) {
  require is_ordered_field(field), is_polynomial(field, p), p.size > 0
  require is_gcd(field, g, p, derivative(field, p)), is_element(field, x), is_root(field, p, x)

  claim multiplicity(field, g, x) == multiplicity(field, p, x) - 1

  simple = quotient(field, p, g)
  prove scaled(field, field.one(), g) == g
  dividing_by_the_gcd_removes_repeats(field, p, simple, field.one(), g, x)
  a_derivative_has_the_root_once_less(field, simple, x)
  multiplicities_add(field, simple, g, x)
}
