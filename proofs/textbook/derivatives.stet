// Whole numbers in a ring, and the derivatives that they're needed for.

part of textbook

internal proof fn about_copies<R: Ring>(ring: R, a: R.Element, count: Int) {
  require is_ring(ring), is_element(ring, a)
  decreases max(count, 0)

  about copies(ring, a, count)
  claim is_element(ring, copies(ring, a, count))

  if count > 0 { about_copies(ring, a, count - 1) }
}

internal proof fn copies_add_up<R: Ring>(ring: R, a: R.Element, m: Int, n: Int) {
  require is_ring(ring), is_element(ring, a), m >= 0, n >= 0
  decreases n
  claim ring.add(copies(ring, a, m), copies(ring, a, n)) == copies(ring, a, m + n)

  if n > 0 {
    copies_add_up(ring, a, m, n - 1)
    use_laws(ring, copies(ring, a, m), copies(ring, a, n - 1), a)
  }
}

proof fn derivative_slopes<R: Ring>(ring: R, a: [R.Element], k: Int) {
  spec slopes = derivative(ring, a)

  require is_polynomial(ring, a)

  claim is_polynomial(ring, slopes) and slopes.size <= max(a.size - 1, 0)
  claim at(ring, slopes, k) == ring.mul(copies(ring, ring.one(), k + 1), at(ring, a, k + 1))

  terms = range_list(1, a.size).map(n => ring.mul(copies(ring, ring.one(), n), a[n]))
  trimming_makes_a_polynomial(ring, terms)
  trimming_keeps_terms(ring, terms, k)
}

internal proof fn about_a_derivative<R: Ring>(ring: R, a: [R.Element]) {
  require is_polynomial(ring, a)

  about derivative(ring, a)
  claim is_polynomial(ring, derivative(ring, a)) and derivative(ring, a).size <= max(a.size - 1, 0)

  derivative_slopes(ring, a, 0)
}

internal proof fn derivative_term<R: Ring>(ring: R, a: [R.Element], k: Int) {
  require is_polynomial(ring, a)

  about at(ring, derivative(ring, a), k)
  claim at(ring, derivative(ring, a), k)
    == ring.mul(copies(ring, ring.one(), k + 1), at(ring, a, k + 1))

  derivative_slopes(ring, a, k)
}
