// The coefficients of sums and multiples, and the laws that follow from them term by term.

part of textbook

internal proof fn about_a_polynomial<R: Ring>(ring: R, a: [R.Element]) {
  require is_polynomial(ring, a)

  about is_polynomial(ring, a)
  claim is_ring(ring) and is_polynomial(ring, [])
  claim if a.size > 0 { at(ring, a, a.size - 1) != ring.zero() }
}

internal proof fn about_a_listed_term<R: Ring>(ring: R, a: [R.Element], k: Int) {
  about at(ring, a, k)
  claim if 0 <= k < a.size { at(ring, a, k) == a[k] }
}

internal proof fn about_a_coefficient<R: Ring>(ring: R, a: [R.Element], k: Int) {
  require is_polynomial(ring, a)

  about is_polynomial(ring, a), at(ring, a, k)
  claim is_element(ring, at(ring, a, k))
  claim if not 0 <= k < a.size { at(ring, a, k) == ring.zero() }
}

internal proof fn trimming_makes_a_polynomial<R: Ring>(ring: R, a: [R.Element]) {
  require is_ring(ring), are_elements(ring, a)
  decreases a.size
  claim is_polynomial(ring, trim(ring, a)) and trim(ring, a).size <= a.size

  if a.size > 0 { trimming_makes_a_polynomial(ring, a[..a.size - 1]) }
}

internal proof fn trimming_keeps_terms<R: Ring>(ring: R, a: [R.Element], k: Int) {
  decreases a.size
  claim at(ring, trim(ring, a), k) == if 0 <= k < a.size { a[k] } else { ring.zero() }

  if a.size > 0 { trimming_keeps_terms(ring, a[..a.size - 1], k) }
}

internal proof fn about_a_constant<R: Ring>(ring: R, c: R.Element) {
  require is_ring(ring), is_element(ring, c)

  about constant(ring, c)
  claim is_polynomial(ring, constant(ring, c)) and constant(ring, c).size <= 1
}

internal proof fn constant_term<R: Ring>(ring: R, c: R.Element, k: Int) {
  about at(ring, constant(ring, c), k)
  claim at(ring, constant(ring, c), k) == if k == 0 { c } else { ring.zero() }
}

internal proof fn about_plus<R: Ring>(ring: R, a: [R.Element], b: [R.Element]) {
  require is_polynomial(ring, a), is_polynomial(ring, b)

  about plus(ring, a, b)
  claim is_polynomial(ring, plus(ring, a, b)) and plus(ring, a, b).size <= max(a.size, b.size)

  sums = range_list(0, max(a.size, b.size)).map(k => ring.add(at(ring, a, k), at(ring, b, k)))
  trimming_makes_a_polynomial(ring, sums)
}

internal proof fn plus_term<R: Ring>(ring: R, a: [R.Element], b: [R.Element], k: Int) {
  require is_polynomial(ring, a), is_polynomial(ring, b)

  about at(ring, plus(ring, a, b), k)
  claim at(ring, plus(ring, a, b), k) == ring.add(at(ring, a, k), at(ring, b, k))

  sums = range_list(0, max(a.size, b.size)).map(j => ring.add(at(ring, a, j), at(ring, b, j)))
  trimming_keeps_terms(ring, sums, k)
}

internal proof fn about_scaled<R: Ring>(ring: R, factor: R.Element, a: [R.Element]) {
  require is_polynomial(ring, a), is_element(ring, factor)

  about scaled(ring, factor, a)
  claim is_polynomial(ring, scaled(ring, factor, a)) and scaled(ring, factor, a).size <= a.size

  trimming_makes_a_polynomial(ring, a.map(c => ring.mul(factor, c)))
}

internal proof fn scaled_term<R: Ring>(ring: R, factor: R.Element, a: [R.Element], k: Int) {
  require is_polynomial(ring, a), is_element(ring, factor)

  about at(ring, scaled(ring, factor, a), k)
  claim at(ring, scaled(ring, factor, a), k) == ring.mul(factor, at(ring, a, k))

  trimming_keeps_terms(ring, a.map(c => ring.mul(factor, c)), k)
}

internal proof fn about_shifted<R: Ring>(ring: R, a: [R.Element]) {
  require is_polynomial(ring, a)

  about shifted(ring, a)
  claim is_polynomial(ring, shifted(ring, a)) and shifted(ring, a).size <= a.size + 1
}

internal proof fn shifted_term<R: Ring>(ring: R, a: [R.Element], k: Int) {
  about at(ring, shifted(ring, a), k)
  claim at(ring, shifted(ring, a), k) == at(ring, a, k - 1)
}

internal proof fn about_the_rest<R: Ring>(ring: R, a: [R.Element]) {
  require is_polynomial(ring, a)

  about rest(ring, a)
  claim is_polynomial(ring, rest(ring, a)) and rest(ring, a).size == max(a.size - 1, 0)
}

internal proof fn rest_term<R: Ring>(ring: R, a: [R.Element], k: Int) {
  about at(ring, rest(ring, a), k)
  claim at(ring, rest(ring, a), k) == if k < 0 { ring.zero() } else { at(ring, a, k + 1) }
}

// Polynomials with the same coefficients are the same list.
internal proof fn term_by_term<R: Ring>(ring: R, a: [R.Element], b: [R.Element]) {
  require is_polynomial(ring, a), is_polynomial(ring, b)
  require every k in 0..max(a.size, b.size) { at(ring, a, k) == at(ring, b, k) }
  claim a == b
}

internal proof fn plus_laws<R: Ring>(ring: R, a: [R.Element], b: [R.Element]) {
  require is_polynomial(ring, a), is_polynomial(ring, b)

  about plus(ring, a, b)
  claim plus(ring, a, b) == plus(ring, b, a)
  claim if b.size == 0 { plus(ring, a, b) == a }
}

internal proof fn scaling_by_zero_or_one<R: Ring>(ring: R, factor: R.Element, a: [R.Element]) {
  require is_polynomial(ring, a), is_element(ring, factor)

  about scaled(ring, factor, a)
  claim if factor == ring.zero() { scaled(ring, factor, a).size == 0 }
  claim if factor == ring.one() { scaled(ring, factor, a) == a }
}

internal proof fn plus_associates<R: Ring>(
  ring: R,
  a: [R.Element],
  b: [R.Element],
  c: [R.Element],
) {
  spec (left, right) = (plus(ring, plus(ring, a, b), c), plus(ring, a, plus(ring, b, c)))

  require is_polynomial(ring, a), is_polynomial(ring, b), is_polynomial(ring, c)

  claim left == right

  prove every k in 0..max(left.size, right.size) { at(ring, left, k) == at(ring, right, k) } by {
    use_laws(ring, at(ring, a, k), at(ring, b, k), at(ring, c, k))
  }

  term_by_term(ring, left, right)
}

internal proof fn swap_middle_summands<R: Ring>(
  ring: R,
  a: [R.Element],
  b: [R.Element],
  c: [R.Element],
  d: [R.Element],
) {
  require is_polynomial(ring, a), is_polynomial(ring, b)
  require is_polynomial(ring, c), is_polynomial(ring, d)
  claim plus(ring, plus(ring, a, b), plus(ring, c, d))
    == plus(ring, plus(ring, a, c), plus(ring, b, d))

  plus_associates(ring, a, b, plus(ring, c, d))
  plus_associates(ring, b, c, d)
  plus_associates(ring, c, b, d)
  plus_associates(ring, a, c, plus(ring, b, d))
}

internal proof fn scaling_a_sum<R: Ring>(
  ring: R,
  factor: R.Element,
  a: [R.Element],
  b: [R.Element],
) {
  spec left = scaled(ring, factor, plus(ring, a, b))
  spec right = plus(ring, scaled(ring, factor, a), scaled(ring, factor, b))

  require is_element(ring, factor), is_polynomial(ring, a), is_polynomial(ring, b)

  claim left == right

  prove every k in 0..max(left.size, right.size) { at(ring, left, k) == at(ring, right, k) } by {
    use_laws(ring, factor, at(ring, a, k), at(ring, b, k))
  }

  term_by_term(ring, left, right)
}

internal proof fn scaling_by_a_sum<R: Ring>(ring: R, c: R.Element, d: R.Element, a: [R.Element]) {
  spec left = scaled(ring, ring.add(c, d), a)
  spec right = plus(ring, scaled(ring, c, a), scaled(ring, d, a))

  require is_element(ring, c), is_element(ring, d), is_polynomial(ring, a)

  claim left == right

  prove every k in 0..max(left.size, right.size) { at(ring, left, k) == at(ring, right, k) } by {
    use_laws(ring, c, d, at(ring, a, k))
  }
}

internal proof fn scaling_twice<R: Ring>(ring: R, c: R.Element, d: R.Element, a: [R.Element]) {
  spec (left, right) = (scaled(ring, c, scaled(ring, d, a)), scaled(ring, ring.mul(c, d), a))

  require is_element(ring, c), is_element(ring, d), is_polynomial(ring, a)

  claim left == right

  prove every k in 0..max(left.size, right.size) { at(ring, left, k) == at(ring, right, k) } by {
    use_laws(ring, c, d, at(ring, a, k))
  }
}

internal proof fn shifting_a_sum<R: Ring>(ring: R, a: [R.Element], b: [R.Element]) {
  spec left = shifted(ring, plus(ring, a, b))
  spec right = plus(ring, shifted(ring, a), shifted(ring, b))

  require is_polynomial(ring, a), is_polynomial(ring, b)

  claim left == right

  term_by_term(ring, left, right)
}

internal proof fn shifting_a_multiple<R: Ring>(ring: R, factor: R.Element, a: [R.Element]) {
  spec left = shifted(ring, scaled(ring, factor, a))
  spec right = scaled(ring, factor, shifted(ring, a))

  require is_element(ring, factor), is_polynomial(ring, a)

  claim left == right

  term_by_term(ring, left, right)
}

internal proof fn shifting_zero<R: Ring>(ring: R, a: [R.Element]) {
  require is_polynomial(ring, a)

  about shifted(ring, a)
  claim if a.size == 0 { shifted(ring, a).size == 0 }
}

internal proof fn split_off_the_constant<R: Ring>(ring: R, a: [R.Element]) {
  spec parts = plus(ring, constant(ring, at(ring, a, 0)), shifted(ring, rest(ring, a)))

  require is_polynomial(ring, a)

  claim a == parts

  term_by_term(ring, a, parts)
}
