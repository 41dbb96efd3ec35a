// Sturm's count, when the chain's second member isn't the derivative, gives that member's sign at a
// root of the first.

part of textbook

// From low to high, p has just this root. It isn't repeated, and p's signs at the ends are
// opposite.
internal spec fn has_one_simple_root<F: OrderedField>(
  field: F,
  p: [F.Element],
  low: F.Element,
  root: F.Element,
  high: F.Element,
) -> Bool {
  is_element(field, low)
    and is_element(field, high)
    and is_below(field, low, root)
    and is_below(field, root, high)
    and is_element(field, root)
    and is_root(field, p, root)
    and not is_root(field, derivative(field, p), root)
    and sign_at(field, p, high) != 0
    and sign_at(field, p, low) == -sign_at(field, p, high)
    and every x: F.Element {
      if is_from_to(field, low, x, high) and is_root(field, p, x) { x == root }
    }
}

internal inline spec fn is_from_to<F: OrderedField>(
  field: F,
  a: F.Element,
  x: F.Element,
  b: F.Element,
) -> Bool {
  is_element(field, x) and is_at_most(field, a, x) and is_at_most(field, x, b)
}

internal proof fn a_gcd_has_the_common_roots<F: OrderedField>(
  field: F,
  g: [F.Element],
  a: [F.Element],
  b: [F.Element],
  x: F.Element,
) {
  require is_gcd(field, g, a, b), is_element(field, x)
  claim is_root(field, g, x) == (is_root(field, a, x) and is_root(field, b, x))

  value_of_a_product(field, quotient(field, a, g), g, x)
  value_of_a_product(field, quotient(field, b, g), g, x)
  if is_root(field, a, x) and is_root(field, b, x) {
    (line, ordinary) = (linear(field, x), euclid(field, a, b))
    a_root_gives_a_factor(field, a, x)
    a_root_gives_a_factor(field, b, x)
    euclid_has_the_common_divisors(field, line, a, b)
    value_with_a_line(field, quotient(field, ordinary, line), x, x)
    value_of_a_product(field, quotient(field, g, ordinary), ordinary, x)
  }
}

// A divisor of p changes sign across the interval just if it has the root.
internal proof fn a_divisor_crosses_at_its_root<F: OrderedField>(
  field: F,
  p: [F.Element],
  d: [F.Element],
  low: F.Element,
  root: F.Element,
  high: F.Element,
) {
  require is_real_closed(field), is_polynomial(field, p), is_polynomial(field, d)
  require divides(field, d, p), has_one_simple_root(field, p, low, root, high)

  claim (sign_at(field, d, low) != sign_at(field, d, high)) == is_root(field, d, root)

  // Only one of the two factors has the root, so the other keeps its sign.
  other = quotient(field, p, d)
  a_derivative_has_the_root_once_less(field, p, root)
  multiplicities_add(field, other, d, root)
  steady = if is_root(field, d, root) { other } else { d }
  prove not is_root(field, steady, root)
  prove every x: F.Element {
    if is_between(field, low, x, high) { not is_root(field, steady, x) }
  } by {
    value_of_a_product(field, other, d, x)
    prove is_from_to(field, low, x, high)
  }

  signs_agree_without_a_root(field, steady, low, high)
  value_of_a_product(field, other, d, low)
  value_of_a_product(field, other, d, high)
}

// From a to b the signs are a Sturm chain's, and the second has this sign wherever the first is 0.
internal spec fn has_second_sign<F: OrderedField>(
  field: F,
  chain: [List<F.Element>],
  sign: Int,
  a: F.Element,
  b: F.Element,
) -> Bool {
  (sign == 1 or sign == -1) and every x: F.Element {
    if is_from_to(field, a, x, b) { has_second_sign_at(signs_at(field, chain, x), sign) }
  }
}

internal spec fn has_second_sign_at(signs: [Int], sign: Int) -> Bool {
  opaque

  are_sturm_signs(signs) and (signs[0] != 0 or signs[1] == sign)
}

// The count, less one where the first member's sign is the opposite of this one. That makes up for
// the change that comes or goes at a root of the first member.
internal inline spec fn level_at<F: OrderedField>(
  field: F,
  chain: [List<F.Element>],
  sign: Int,
  x: F.Element,
) -> Int {
  changes_at(field, chain, x)
    - if chain.size > 0 and sign_at(field, chain[0], x) == -sign { 1 } else { 0 }
}

proof fn level_near<F: OrderedField>(
  field: F,
  chain: [List<F.Element>],
  sign: Int,
  end: F.Element,
  near: F.Element,
) {
  require is_chain(field, chain), is_element(field, end), is_element(field, near)
  require sign == 1 or sign == -1, has_second_sign_at(signs_at(field, chain, end), sign)
  require every member in chain {
    not is_root(field, member, near) and has_no_root_between(field, member, end, near)
  }

  claim level_at(field, chain, sign, near) == level_at(field, chain, sign, end)

  (signs, filled) = (signs_at(field, chain, end), signs_at(field, chain, near))
  prove every i in 0..chain.size { signs[i] == 0 or signs[i] == filled[i] } by {
    signs_agree_without_a_root(field, chain[i], end, near)
  }

  // A zero has a sign after it, so the last sign isn't one.
  prove signs[chain.size - 1] != 0
  filling_in_zeros(signs, filled, chain.size)
}

proof fn level_across_one_piece<F: OrderedField>(
  field: F,
  chain: [List<F.Element>],
  sign: Int,
  a: F.Element,
  b: F.Element,
) {
  require is_chain(field, chain), is_element(field, a), is_element(field, b), is_below(field, a, b)
  require has_second_sign(field, chain, sign, a, b)
  require every x: F.Element {
    if is_between(field, a, x, b) { not signs_at(field, chain, x).has(0) }
  }

  claim level_at(field, chain, sign, a) == level_at(field, chain, sign, b)

  two = field.add(field.one(), field.one())
  middle = field.mul(field.add(a, b), laws.reciprocal(field, two))
  use_laws(field, field.add(a, b), laws.reciprocal(field, two), two)
  laws.half_the_sum_is_between(field, a, middle, b)
  prove every i in 0..chain.size {
    every x: F.Element {
      if is_between(field, a, x, b) { not is_root(field, chain[i], x) }
    }
  }

  level_near(field, chain, sign, a, middle)
  level_near(field, chain, sign, b, middle)
}

// This splits the span just as split_at_each_root does.
proof fn level_across_each_root<F: OrderedField>(
  field: F,
  chain: [List<F.Element>],
  sign: Int,
  cuts: [F.Element],
  a: F.Element,
  b: F.Element,
) {
  require is_chain(field, chain), is_element(field, a), is_element(field, b), is_below(field, a, b)
  require has_second_sign(field, chain, sign, a, b)
  require is_polynomial(field, cuts), cuts.size > 0, has_every_root(field, cuts, chain, a, b)
  decreases cuts.size

  claim level_at(field, chain, sign, a) == level_at(field, chain, sign, b)

  prove every cut: F.Element {
    if is_between(field, a, cut, b) and is_root(field, cuts, cut) {
      level_at(field, chain, sign, a) == level_at(field, chain, sign, b)
    }
  } by {
    fewer = deflated(field, cuts, cut)
    a_root_gives_a_factor(field, cuts, cut)
    prove every x: F.Element {
      if is_element(field, x) and x != cut and is_root(field, cuts, x) { is_root(field, fewer, x) }
    } by {
      value_with_a_line(field, fewer, cut, x)
      unfold compare(field, x, cut)
    }

    prove is_below(field, a, cut) and is_below(field, cut, b)
    level_across_each_root(field, chain, sign, fewer, a, cut)
    level_across_each_root(field, chain, sign, fewer, cut, b)
  }

  if has_no_root_between(field, cuts, a, b) { level_across_one_piece(field, chain, sign, a, b) }
}

internal proof fn the_level_is_constant<F: OrderedField>(
  field: F,
  chain: [List<F.Element>],
  sign: Int,
  a: F.Element,
  b: F.Element,
) {
  require is_chain(field, chain), is_element(field, a), is_element(field, b), is_below(field, a, b)
  require has_second_sign(field, chain, sign, a, b)

  claim level_at(field, chain, sign, a) == level_at(field, chain, sign, b)

  cuts = product_of(field, chain, chain.size)
  the_product_has_every_root(field, chain, chain.size, a)
  prove every x: F.Element {
    if is_element(field, x) and signs_at(field, chain, x).has(0) { is_root(field, cuts, x) }
  } by {
    the_product_has_every_root(field, chain, chain.size, x)
  }

  level_across_each_root(field, chain, sign, cuts, a, b)
}
