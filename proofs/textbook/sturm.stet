// Sturm's theorem, in a field that's real closed.

part of textbook

internal spec fn signs_at<F: OrderedField>(
  field: F,
  chain: [List<F.Element>],
  x: F.Element,
) -> [Int] {
  opaque

  claim result.size == chain.size
    and every i, sign in result { sign == sign_at(field, chain[i], x) }

  chain.map(member => sign_at(field, member, x))
}

internal inline spec fn changes_at<F: OrderedField>(
  field: F,
  chain: [List<F.Element>],
  x: F.Element,
) -> Int {
  changes(signs_at(field, chain, x), chain.size)
}

// Where the first member is zero, the second has the sign of its slope.
internal spec fn is_sturm_at<F: OrderedField>(
  field: F,
  chain: [List<F.Element>],
  x: F.Element,
) -> Bool {
  are_sturm_signs(signs_at(field, chain, x))
    and if is_root(field, chain[0], x) {
      sign_at(field, chain[1], x) == sign_at(field, derivative(field, chain[0]), x)
    }
}

// The members are nonzero polynomials over a field that's real closed.
internal inline spec fn is_chain<F: OrderedField>(field: F, chain: [List<F.Element>]) -> Bool {
  is_real_closed(field)
    and chain.size > 0
    and every member in chain { is_polynomial(field, member) and member.size > 0 }
}

internal spec fn is_sturm_chain<F: OrderedField>(field: F, chain: [List<F.Element>]) -> Bool {
  opaque

  is_chain(field, chain) and every x: F.Element {
    if is_element(field, x) { is_sturm_at(field, chain, x) }
  }
}

internal proof fn about_the_reals<F: OrderedField>(field: F) {
  require is_real_closed(field)

  about is_real_closed(field)
  claim is_ordered_field(field)
}

internal proof fn about_a_chain<F: OrderedField>(field: F, chain: [List<F.Element>]) {
  require is_sturm_chain(field, chain)

  about is_sturm_chain(field, chain)
  claim is_chain(field, chain)
}

proof fn use_the_chain<F: OrderedField>(field: F, chain: [List<F.Element>], x: F.Element) {
  require is_sturm_chain(field, chain), is_element(field, x)
  claim is_sturm_at(field, chain, x)
}

spec fn has_no_root_between<F: OrderedField>(
  field: F,
  p: [F.Element],
  a: F.Element,
  b: F.Element,
) -> Bool {
  every x: F.Element {
    if is_between(field, a, x, b) { not is_root(field, p, x) }
  }
}

proof fn signs_agree_without_a_root<F: OrderedField>(
  field: F,
  p: [F.Element],
  a: F.Element,
  b: F.Element,
) {
  require is_real_closed(field), is_polynomial(field, p), is_element(field, a), is_element(field, b)
  require has_no_root_between(field, p, a, b)
  claim sign_at(field, p, a) * sign_at(field, p, b) >= 0

  unfold is_real_closed(field)
}

// Up to the next root on either side, a polynomial has the sign of its tangent at a simple root.
proof fn sign_beside_a_root<F: OrderedField>(
  field: F,
  p: [F.Element],
  root: F.Element,
  x: F.Element,
) {
  spec slope = sign_at(field, derivative(field, p), root)

  require is_real_closed(field),
    is_polynomial(field, p),
    is_element(field, root),
    is_element(field, x)
  require is_root(field, p, root), slope != 0, has_no_root_between(field, p, root, x)

  claim is_root(field, p, x) or sign_at(field, p, x) == compare(field, x, root) * slope

  other = deflated(field, p, root)
  a_root_gives_a_factor(field, p, root)
  prove every y: F.Element {
    if is_between(field, root, y, x) { not is_root(field, other, y) }
  } by {
    value_with_a_line(field, other, root, y)
  }

  signs_agree_without_a_root(field, other, root, x)
  value_with_a_line(field, other, root, x)
}

// The count only changes on the way to a point if that's a root, which is approached from below.
proof fn changes_near<F: OrderedField>(
  field: F,
  chain: [List<F.Element>],
  end: F.Element,
  near: F.Element,
) {
  require is_sturm_chain(field, chain), is_element(field, end), is_element(field, near)
  require every member in chain {
    not is_root(field, member, near) and has_no_root_between(field, member, end, near)
  }

  claim changes_at(field, chain, near)
    == changes_at(field, chain, end)
      + if is_root(field, chain[0], end) and is_below(field, near, end) { 1 } else { 0 }

  (signs, filled) = (signs_at(field, chain, end), signs_at(field, chain, near))
  use_the_chain(field, chain, end)
  prove every i in 0..chain.size { signs[i] == 0 or signs[i] == filled[i] } by {
    signs_agree_without_a_root(field, chain[i], end, near)
  }

  // A zero has a sign after it, so the last sign isn't one.
  prove signs[chain.size - 1] != 0
  filling_in_zeros(signs, filled, chain.size)
  if signs[0] == 0 {
    prove signs[1] != 0
    sign_beside_a_root(field, chain[0], end, near)
  }
}

// x is above a, and at most b.
internal inline spec fn is_in_span<F: OrderedField>(
  field: F,
  a: F.Element,
  x: F.Element,
  b: F.Element,
) -> Bool {
  is_element(field, x) and is_below(field, a, x) and is_at_most(field, x, b)
}

// From a up to b the count never rises. It falls if b is a root, and only falls if there's a root.
internal spec fn counts_roots<F: OrderedField>(
  field: F,
  chain: [List<F.Element>],
  a: F.Element,
  b: F.Element,
) -> Bool {
  fall = changes_at(field, chain, a) - changes_at(field, chain, b)
  chain.size > 0
    and fall >= (if is_root(field, chain[0], b) { 1 } else { 0 })
    and (fall == 0
      or any x: F.Element { is_in_span(field, a, x, b) and is_root(field, chain[0], x) })
}

// Between a and b, cuts has every root that any member has.
spec fn has_every_root<F: OrderedField>(
  field: F,
  cuts: [F.Element],
  chain: [List<F.Element>],
  a: F.Element,
  b: F.Element,
) -> Bool {
  every x: F.Element {
    if is_between(field, a, x, b) and signs_at(field, chain, x).has(0) { is_root(field, cuts, x) }
  }
}

// Splits the span at one root of cuts after another, until no member has a root inside a piece.
proof fn split_at_each_root<F: OrderedField>(
  field: F,
  chain: [List<F.Element>],
  cuts: [F.Element],
  a: F.Element,
  b: F.Element,
) {
  require is_sturm_chain(field, chain),
    is_element(field, a),
    is_element(field, b),
    is_below(field, a, b)
  require is_polynomial(field, cuts), cuts.size > 0, has_every_root(field, cuts, chain, a, b)
  decreases cuts.size

  claim counts_roots(field, chain, a, b)

  prove every cut: F.Element {
    if is_between(field, a, cut, b) and is_root(field, cuts, cut) {
      counts_roots(field, chain, a, b)
    }
  } by {
    fewer = deflated(field, cuts, cut)
    a_root_gives_a_factor(field, cuts, cut)
    prove every x: F.Element {
      if is_element(field, x) and x != cut and is_root(field, cuts, x) { is_root(field, fewer, x) }
    } by {
      value_with_a_line(field, fewer, cut, x)
      unfold compare(field, x, cut)
    }

    split_at_each_root(field, chain, fewer, a, cut)
    split_at_each_root(field, chain, fewer, cut, b)
  }

  if has_no_root_between(field, cuts, a, b) { count_one_piece(field, chain, a, b) }
}

proof fn count_one_piece<F: OrderedField>(
  field: F,
  chain: [List<F.Element>],
  a: F.Element,
  b: F.Element,
) {
  require is_sturm_chain(field, chain),
    is_element(field, a),
    is_element(field, b),
    is_below(field, a, b)
  require every x: F.Element {
    if is_between(field, a, x, b) { not signs_at(field, chain, x).has(0) }
  }

  claim counts_roots(field, chain, a, b)

  two = field.add(field.one(), field.one())
  middle = field.mul(field.add(a, b), laws.reciprocal(field, two))
  use_laws(field, field.add(a, b), laws.reciprocal(field, two), two)
  laws.half_the_sum_is_between(field, a, middle, b)
  prove every i in 0..chain.size {
    every x: F.Element {
      if is_between(field, a, x, b) { not is_root(field, chain[i], x) }
    }
  }

  changes_near(field, chain, a, middle)
  changes_near(field, chain, b, middle)
}

spec fn product_of<F: OrderedField>(field: F, chain: [List<F.Element>], n: Int) -> [F.Element] {
  if not 0 < n <= chain.size { return constant(field, field.one()) }
  times(field, product_of(field, chain, n - 1), chain[n - 1])
}

proof fn the_product_has_every_root<F: OrderedField>(
  field: F,
  chain: [List<F.Element>],
  n: Int,
  x: F.Element,
) {
  spec product = product_of(field, chain, n)

  require is_chain(field, chain), 0 <= n <= chain.size, is_element(field, x)
  decreases n

  claim is_polynomial(field, product) and product.size > 0
  claim every i in 0..n {
    if is_root(field, chain[i], x) { is_root(field, product, x) }
  }

  if n > 0 {
    the_product_has_every_root(field, chain, n - 1, x)
    degrees_add(field, product_of(field, chain, n - 1), chain[n - 1])
    value_of_a_product(field, product_of(field, chain, n - 1), chain[n - 1], x)
  }
}

internal proof fn sturms_theorem<F: OrderedField>(
  field: F,
  chain: [List<F.Element>],
  a: F.Element,
  b: F.Element,
) {
  require is_sturm_chain(field, chain),
    is_element(field, a),
    is_element(field, b),
    is_below(field, a, b)
  claim counts_roots(field, chain, a, b)

  cuts = product_of(field, chain, chain.size)
  the_product_has_every_root(field, chain, chain.size, a)
  prove every x: F.Element {
    if is_element(field, x) and signs_at(field, chain, x).has(0) { is_root(field, cuts, x) }
  } by {
    the_product_has_every_root(field, chain, chain.size, x)
  }

  split_at_each_root(field, chain, cuts, a, b)
}
