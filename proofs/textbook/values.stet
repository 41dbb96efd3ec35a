// The values of sums and products, and the factor that a root gives.

part of textbook

internal proof fn about_a_value<R: Ring>(ring: R, a: [R.Element], x: R.Element) {
  require is_polynomial(ring, a), is_element(ring, x)
  decreases a.size

  about value(ring, a, x)
  claim is_element(ring, value(ring, a, x))
  claim if a.size <= 1 { value(ring, a, x) == at(ring, a, 0) }

  if a.size > 0 { about_a_value(ring, rest(ring, a), x) }
}

// This is the definition, which also holds if a is zero.
internal proof fn expand_value<R: Ring>(ring: R, a: [R.Element], x: R.Element) {
  require is_polynomial(ring, a), is_element(ring, x)
  claim value(ring, a, x) == ring.add(ring.mul(value(ring, rest(ring, a), x), x), at(ring, a, 0))
}

internal proof fn value_of_a_sum<R: Ring>(ring: R, a: [R.Element], b: [R.Element], x: R.Element) {
  require is_polynomial(ring, a), is_polynomial(ring, b), is_element(ring, x)
  decreases a.size
  claim value(ring, plus(ring, a, b), x) == ring.add(value(ring, a, x), value(ring, b, x))

  if a.size > 0 {
    (of_a, of_b) = (value(ring, rest(ring, a), x), value(ring, rest(ring, b), x))
    value_of_a_sum(ring, rest(ring, a), rest(ring, b), x)
    term_by_term(ring, rest(ring, plus(ring, a, b)), plus(ring, rest(ring, a), rest(ring, b)))
    expand_value(ring, plus(ring, a, b), x)
    use_laws(ring, of_a, of_b, x)
    laws.swap_middle_terms(
      ring,
      ring.mul(of_a, x),
      ring.mul(of_b, x),
      at(ring, a, 0),
      at(ring, b, 0),
    )
  }
}

internal proof fn value_of_a_multiple<R: Ring>(
  ring: R,
  c: R.Element,
  a: [R.Element],
  x: R.Element,
) {
  require is_element(ring, c), is_polynomial(ring, a), is_element(ring, x)
  decreases a.size
  claim value(ring, scaled(ring, c, a), x) == ring.mul(c, value(ring, a, x))

  if a.size > 0 {
    higher = value(ring, rest(ring, a), x)
    value_of_a_multiple(ring, c, rest(ring, a), x)
    term_by_term(ring, rest(ring, scaled(ring, c, a)), scaled(ring, c, rest(ring, a)))
    use_laws(ring, c, higher, x)
    use_laws(ring, c, ring.mul(higher, x), at(ring, a, 0))
  }
}

internal proof fn value_of_a_product<R: Ring>(
  ring: R,
  a: [R.Element],
  b: [R.Element],
  x: R.Element,
) {
  require is_domain(ring), is_polynomial(ring, a), is_polynomial(ring, b), is_element(ring, x)
  decreases a.size
  claim value(ring, times(ring, a, b), x) == ring.mul(value(ring, a, x), value(ring, b, x))

  if a.size > 0 {
    (higher, of_rest) = (times(ring, rest(ring, a), b), value(ring, rest(ring, a), x))
    value_of_a_product(ring, rest(ring, a), b, x)
    expand_times(ring, a, b)
    expand_value(ring, a, x)
    expand_value(ring, shifted(ring, higher), x)
    term_by_term(ring, rest(ring, shifted(ring, higher)), higher)
    value_of_a_sum(ring, scaled(ring, at(ring, a, 0), b), shifted(ring, higher), x)
    value_of_a_multiple(ring, at(ring, a, 0), b, x)
    laws.swap_last_factors(ring, of_rest, value(ring, b, x), x)
    use_laws(ring, ring.mul(of_rest, x), at(ring, a, 0), value(ring, b, x))
  }
}

internal proof fn about_a_line<R: Ring>(ring: R, root: R.Element) {
  spec line = linear(ring, root)

  require is_domain(ring), is_element(ring, root)

  about linear(ring, root)
  claim is_polynomial(ring, line) and line.size == 2
  claim at(ring, line, 0) == ring.neg(root) and at(ring, line, 1) == ring.one()
}

internal proof fn value_with_a_line<R: Ring>(
  ring: R,
  a: [R.Element],
  root: R.Element,
  x: R.Element,
) {
  spec line = linear(ring, root)

  require is_domain(ring), is_polynomial(ring, a), is_element(ring, root), is_element(ring, x)

  claim value(ring, times(ring, a, line), x) == ring.mul(value(ring, a, x), ring.sub(x, root))

  value_of_a_product(ring, a, line, x)
}

// This is the product rule, for a factor x - root.
internal proof fn derivative_with_a_line<R: Ring>(ring: R, a: [R.Element], root: R.Element) {
  spec (line, slopes) = (linear(ring, root), derivative(ring, a))
  spec left = derivative(ring, times(ring, a, line))
  spec right = plus(ring, times(ring, slopes, line), a)

  require is_domain(ring), is_polynomial(ring, a), is_element(ring, root)

  claim left == right

  times_a_line(ring, a, root)
  times_a_line(ring, slopes, root)
  prove every k in 0..max(left.size, right.size) { at(ring, left, k) == at(ring, right, k) } by {
    (count, next) = (copies(ring, ring.one(), k), copies(ring, ring.one(), k + 1))
    (low, high) = (at(ring, a, k), at(ring, a, k + 1))
    use_laws(ring, next, ring.mul(ring.neg(root), high), low)
    use_laws(ring, next, ring.neg(root), high)
    use_laws(ring, ring.neg(root), next, high)
    use_laws(ring, count, ring.one(), low)
    use_laws(ring, ring.mul(ring.neg(root), ring.mul(next, high)), ring.mul(count, low), low)
  }

  term_by_term(ring, left, right)
}

proof fn times_a_line<R: Ring>(ring: R, a: [R.Element], root: R.Element) {
  spec line = linear(ring, root)

  require is_domain(ring), is_polynomial(ring, a), is_element(ring, root)

  claim times(ring, a, line) == plus(ring, scaled(ring, ring.neg(root), a), shifted(ring, a))

  times_commutes(ring, a, line)
  expand_times(ring, line, a)
}

// a divided by x - root.
internal inline spec fn deflated<F: RingWithInverses>(
  field: F,
  a: [F.Element],
  root: F.Element,
) -> [F.Element] {
  quotient(field, a, linear(field, root))
}

internal proof fn a_root_gives_a_factor<F: RingWithInverses>(
  field: F,
  a: [F.Element],
  root: F.Element,
) {
  spec (line, other) = (linear(field, root), deflated(field, a, root))

  require is_field(field), is_polynomial(field, a), is_element(field, root)
  require value(field, a, root) == field.zero()

  claim a == times(field, other, line) and other.size == max(a.size - 1, 0)
  claim value(field, derivative(field, a), root) == value(field, other, root)

  left = remainder(field, a, line)
  adding_undoes_minus(field, a, times(field, other, line))
  value_of_a_sum(field, left, times(field, other, line), root)
  value_with_a_line(field, other, root, root)
  if other.size > 0 { degrees_add(field, other, line) }
  derivative_with_a_line(field, other, root)
  value_of_a_sum(field, times(field, derivative(field, other), line), other, root)
  value_with_a_line(field, derivative(field, other), root, root)
}
