// pseudo_remainder finds what's left of a multiple of the dividend, for a quotient that only these
// proofs work out.

part of subresultants

// The remainder after n of pseudo_remainder's passes.
spec fn remainder_after<R: IntegralDomain>(
  a: Polynomial<R>,
  b: Polynomial<R>,
  n: Int,
) -> [R.Element] {
  opaque

  decreases max(n, 0)

  (ring, degree) = (a.ring, b.coefficients.size - 1)
  lowest = a.coefficients.size - degree - n
  if n <= 0 {
    return range_list(0, degree).map(k => at(ring, a.coefficients, lowest + k))
  }

  before = remainder_after(a, b, n - 1)
  next = ring.mul(polynomial.raised(ring, b.leading(), n - 1), at(ring, a.coefficients, lowest))
  range_list(0, degree).map(k => canceled_term(ring, before, next, b.coefficients, k))
}

// The quotient that goes with it.
spec fn quotient_after<R: IntegralDomain>(
  a: Polynomial<R>,
  b: Polynomial<R>,
  n: Int,
) -> [R.Element] {
  opaque

  decreases max(n, 0)

  if n <= 0 { return [] }
  top = at(a.ring, remainder_after(a, b, n - 1), b.coefficients.size - 2)
  extended(a.ring, quotient_after(a, b, n - 1), b.leading(), top)
}

// lead * x * q + top.
inline spec fn extended<R: IntegralDomain>(
  ring: R,
  q: [R.Element],
  lead: R.Element,
  top: R.Element,
) -> [R.Element] {
  plus(ring, scaled(ring, lead, shifted(ring, q)), constant(ring, top))
}

// multiplier * a is q * b + r. Only r may have zeros at its top.
spec fn is_left_over<R: IntegralDomain>(
  ring: R,
  multiplier: R.Element,
  a: [R.Element],
  b: [R.Element],
  q: [R.Element],
  r: [R.Element],
) -> Bool {
  is_nonzero(ring, multiplier)
    and is_polynomial(ring, a)
    and is_polynomial(ring, q)
    and are_elements(ring, r)
    and r.size == b.size - 1
    and scaled(ring, multiplier, a) == plus(ring, times(ring, q, b), trim(ring, r))
}

proof fn pseudo_remainder_is_right<R: IntegralDomain>(a: Polynomial<R>, b: Polynomial<R>) {
  spec ring = a.ring
  spec steps = a.coefficients.size - b.coefficients.size + 1
  spec q = quotient_after(a, b, steps)

  require laws.is_domain(ring), a.is_well_formed(), b.is_well_formed(), b.ring == ring
  require 1 < b.coefficients.size <= a.coefficients.size

  claim if pseudo_remainder(a, b) returns (multiplier, remainder) {
    is_nonzero(ring, multiplier)
      and remainder.ring == ring
      and remainder.is_well_formed()
      and is_polynomial(ring, q)
      and scaled(ring, multiplier, a.coefficients)
        == plus(ring, times(ring, q, b.coefficients), remainder.coefficients)
  }

  if pseudo_remainder(a, b) returns (_, remainder) {
    dividing_passes(a, b, steps)
    last = pseudo_remainder<R>.given(a, b).after(steps).remainder
    polynomial.new_polynomials_are_well_formed(ring, last)
    prove last.map(c => ring.reduce(c)) == last
    prove remainder.coefficients == trim(ring, last)
  }
}

// Each pass has divided one more of the dividend's top coefficients.
proof fn dividing_passes<R: IntegralDomain>(a: Polynomial<R>, b: Polynomial<R>, n: Int) {
  spec ring = a.ring
  spec steps = a.coefficients.size - b.coefficients.size + 1
  spec multiplier = pseudo_remainder<R>.given(a, b).after(n).multiplier
  spec remainder = pseudo_remainder<R>.given(a, b).after(n).remainder

  require laws.is_domain(ring), a.is_well_formed(), b.is_well_formed(), b.ring == ring
  require 1 < b.coefficients.size <= a.coefficients.size
  require 0 <= n <= steps, pseudo_remainder<R>.given(a, b).reaches(n)
  decreases n

  claim multiplier == polynomial.raised(ring, b.leading(), n)
    and remainder == remainder_after(a, b, n)
  claim is_left_over(
    ring,
    multiplier,
    a.coefficients[steps - n..],
    b.coefficients,
    quotient_after(a, b, n),
    remainder,
  )

  done = a.coefficients[steps - n..]
  unfold is_polynomial(ring, a.coefficients)
  prove is_polynomial(ring, done)
  if n > 0 {
    dividing_passes(a, b, n - 1)
    prove textbook.rest(ring, done) == a.coefficients[steps - (n - 1)..]
    canceling_the_top_term(
      ring,
      pseudo_remainder<R>.given(a, b).after(n - 1).multiplier,
      done,
      b.coefficients,
      quotient_after(a, b, n - 1),
      pseudo_remainder<R>.given(a, b).after(n - 1).remainder,
      remainder,
    )
  }
}

// The coefficient of x^k in what cancel_top_term returns.
spec fn canceled_term<R: IntegralDomain>(
  ring: R,
  r: [R.Element],
  next: R.Element,
  b: [R.Element],
  k: Int,
) -> R.Element {
  (lead, top) = (at(ring, b, r.size), at(ring, r, r.size - 1))
  ring.sub(
    ring.mul(lead, if k == 0 { next } else { at(ring, r, k - 1) }),
    ring.mul(top, at(ring, b, k)),
  )
}

proof fn canceling_the_top_term<R: IntegralDomain>(
  ring: R,
  multiplier: R.Element,
  a: [R.Element],
  b: [R.Element],
  q: [R.Element],
  r: [R.Element],
  new_r: [R.Element],
) {
  spec (lead, top) = (at(ring, b, r.size), at(ring, r, r.size - 1))
  spec next = ring.mul(multiplier, at(ring, a, 0))
  spec new_q = extended(ring, q, lead, top)

  require laws.is_domain(ring), is_polynomial(ring, a), is_polynomial(ring, b), b.size > 1
  require is_left_over(ring, multiplier, textbook.rest(ring, a), b, q, r)
  require new_r.size == r.size, every k, c in new_r { c == canceled_term(ring, r, next, b, k) }

  claim is_left_over(ring, ring.mul(multiplier, lead), a, b, new_q, new_r)

  textbook.trimming_makes_a_polynomial(ring, r)
  textbook.trimming_makes_a_polynomial(ring, new_r)
  textbook.sum_times(ring, scaled(ring, lead, shifted(ring, q)), constant(ring, top), b)
  textbook.scaled_times(ring, lead, shifted(ring, q), b)
  textbook.shifted_times(ring, q, b)
  textbook.constant_times(ring, top, b)
  left = scaled(ring, ring.mul(multiplier, lead), a)
  right = plus(ring, times(ring, new_q, b), trim(ring, new_r))
  prove every k in 0..max(left.size, right.size) { at(ring, left, k) == at(ring, right, k) } by {
    textbook.trimming_keeps_terms(ring, r, k - 1)
    textbook.trimming_keeps_terms(ring, new_r, k)
    (used, unused) = (
      at(ring, times(ring, q, b), k - 1),
      if k == 0 { next } else { at(ring, trim(ring, r), k - 1) },
    )
    prove at(ring, scaled(ring, multiplier, textbook.rest(ring, a)), k - 1)
      == ring.add(used, at(ring, trim(ring, r), k - 1))
    prove ring.mul(multiplier, at(ring, a, k)) == ring.add(used, unused)
    taken = ring.mul(top, at(ring, b, k))
    prove at(ring, trim(ring, new_r), k) == ring.sub(ring.mul(lead, unused), taken)
    prove at(ring, times(ring, new_q, b), k) == ring.add(ring.mul(lead, used), taken)
    laws.use_laws(ring, lead, multiplier, at(ring, a, k))
    laws.use_laws(ring, lead, used, unused)
    laws.adding_undoes_subtracting(ring, ring.mul(lead, unused), taken)
    laws.use_laws(ring, ring.mul(lead, used), taken, ring.sub(ring.mul(lead, unused), taken))
  }

  textbook.term_by_term(ring, left, right)
}
