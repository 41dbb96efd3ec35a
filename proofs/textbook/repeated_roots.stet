// Dividing a polynomial by its gcd with its derivative leaves each root just once.

part of textbook

internal spec fn is_gcd<F: RingWithInverses>(
  field: F,
  g: [F.Element],
  a: [F.Element],
  b: [F.Element],
) -> Bool {
  is_field(field)
    and is_polynomial(field, g)
    and is_polynomial(field, a)
    and is_polynomial(field, b)
    and divides(field, g, a)
    and divides(field, g, b)
    and divides(field, euclid(field, a, b), g)
}

// x is a root of simple just if it's one of p, and then it isn't a repeated one.
internal spec fn has_root_once<F: OrderedField>(
  field: F,
  simple: [F.Element],
  p: [F.Element],
  x: F.Element,
) -> Bool {
  is_root(field, simple, x) == is_root(field, p, x)
    and not (is_root(field, simple, x) and is_root(field, derivative(field, simple), x))
}

// If p has the root m times, repeats is (x - root)^(m - 1). What's left of p besides that has the
// root once, and what's left of its derivative doesn't have it.
spec data RootParts<F: OrderedField> {
  repeats: List<F.Element>,
  of_p: List<F.Element>,
  of_slope: List<F.Element>,
}

spec fn root_parts<F: OrderedField>(field: F, p: [F.Element], root: F.Element) -> RootParts<F> {
  opaque

  require is_ordered_field(field), is_polynomial(field, p), p.size > 0
  require is_element(field, root), is_root(field, p, root)
  decreases p.size

  claim is_polynomial(field, result.repeats) and result.repeats.size > 0
  claim is_polynomial(field, result.of_p) and is_polynomial(field, result.of_slope)
  claim p == times(field, times(field, result.of_p, linear(field, root)), result.repeats)
  claim derivative(field, p) == times(field, result.of_slope, result.repeats)
  claim sign_at(field, result.of_p, root) != 0
  claim sign_at(field, result.of_slope, root) == sign_at(field, result.of_p, root)

  (line, lower) = (linear(field, root), deflated(field, p, root))
  a_root_gives_a_factor(field, p, root)
  if not is_root(field, lower, root) {
    times_one(field, p)
    times_one(field, derivative(field, p))
    return RootParts {
      repeats: constant(field, field.one()),
      of_p: lower,
      of_slope: derivative(field, p),
    }
  }

  parts = root_parts(field, lower, root)
  repeats = times(field, parts.repeats, line)
  derivative_with_a_line(field, lower, root)
  degrees_add(field, parts.repeats, line)
  times_associates(field, times(field, parts.of_p, line), parts.repeats, line)
  times_associates(field, parts.of_slope, parts.repeats, line)
  times_associates(field, parts.of_p, line, parts.repeats)
  times_commutes(field, line, parts.repeats)
  sum_times(field, parts.of_slope, parts.of_p, repeats)
  value_of_a_sum(field, parts.of_slope, parts.of_p, root)
  RootParts { repeats, of_p: parts.of_p, of_slope: plus(field, parts.of_slope, parts.of_p) }
}

internal proof fn dividing_by_the_gcd_removes_repeats<F: OrderedField>(
  field: F,
  p: [F.Element],
  simple: [F.Element],
  factor: F.Element,
  g: [F.Element],
  x: F.Element,
) {
  require is_ordered_field(field), is_polynomial(field, p), p.size > 0
  require is_gcd(field, g, p, derivative(field, p)), is_nonzero(field, factor)
  require is_polynomial(field, simple), p == times(field, simple, scaled(field, factor, g))
  require is_element(field, x)

  claim has_root_once(field, simple, p, x)

  value_of_a_product(field, simple, scaled(field, factor, g), x)
  if is_root(field, p, x) {
    // The repeats divide the gcd, and what's left of that doesn't have the root.
    (parts, line, slope) = (root_parts(field, p, x), linear(field, x), derivative(field, p))
    divides_its_multiple(field, times(field, parts.of_p, line), parts.repeats)
    divides_its_multiple(field, parts.of_slope, parts.repeats)
    ordinary = euclid(field, p, slope)
    euclid_has_the_common_divisors(field, parts.repeats, p, slope)
    divides_a_product(field, parts.repeats, quotient(field, g, ordinary), ordinary)
    of_g = quotient(field, g, parts.repeats)
    cancel_the_repeats(field, parts.of_slope, quotient(field, slope, g), of_g, parts.repeats)
    value_of_a_product(field, quotient(field, slope, g), of_g, x)
    other = scaled(field, factor, of_g)
    value_of_a_multiple(field, factor, of_g, x)
    prove not is_root(field, other, x)

    // So the one copy that's left in p is simple's.
    scaled_times(field, factor, of_g, parts.repeats)
    cancel_the_repeats(field, times(field, parts.of_p, line), simple, other, parts.repeats)
    value_with_a_line(field, parts.of_p, x, x)
    value_of_a_product(field, simple, other, x)
    a_root_gives_a_factor(field, simple, x)
    times_commutes(field, simple, other)
    cancel_the_repeats(field, parts.of_p, other, deflated(field, simple, x), line)
    value_of_a_product(field, other, deflated(field, simple, x), x)
  }
}

proof fn cancel_the_repeats<R: Ring>(
  ring: R,
  a: [R.Element],
  b: [R.Element],
  c: [R.Element],
  d: [R.Element],
) {
  require is_domain(ring), is_polynomial(ring, a), is_polynomial(ring, b), is_polynomial(ring, c)
  require is_polynomial(ring, d), d.size > 0, times(ring, a, d) == times(ring, b, times(ring, c, d))
  claim a == times(ring, b, c)

  times_associates(ring, b, c, d)
  cancel_a_factor(ring, a, times(ring, b, c), d)
}

internal proof fn constants_dont_affect_roots<F: OrderedField>(
  field: F,
  c: F.Element,
  a: [F.Element],
  x: F.Element,
) {
  spec multiple = scaled(field, c, a)
  spec (left, right) = (derivative(field, multiple), scaled(field, c, derivative(field, a)))

  require is_ordered_field(field),
    is_nonzero(field, c),
    is_polynomial(field, a),
    is_element(field, x)

  claim is_root(field, multiple, x) == is_root(field, a, x)
  claim is_root(field, left, x) == is_root(field, derivative(field, a), x)

  prove every k in 0..max(left.size, right.size) { at(field, left, k) == at(field, right, k) } by {
    use_laws(field, copies(field, field.one(), k + 1), c, at(field, a, k + 1))
    use_laws(field, c, copies(field, field.one(), k + 1), at(field, a, k + 1))
  }

  term_by_term(field, left, right)
  value_of_a_multiple(field, c, derivative(field, a), x)
}
