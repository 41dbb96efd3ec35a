// What's proved of greatest common divisors. In each theorem, field is any field that contains the
// ring, such as its fractions.

part of polynomial

// The gcd is a nonzero constant times the one that the ordinary remainder algorithm finds.
pub proof fn gcd_agrees_with_euclid<R: IntegralDomain, K: Extension<R>>(
  field: K,
  a: Polynomial<R>,
  b: Polynomial<R>,
) {
  spec ring = a.ring
  spec ordinary = textbook.euclid(field, a.over(field), b.over(field))

  require laws.is_domain(ring), laws.has_true_quotients(ring), laws.extends(field, ring)
  require a.is_well_formed(), b.is_well_formed(), b.ring == ring

  claim if a.gcd(b) returns found { textbook.is_multiple(field, found.over(field), ordinary) }

  gcd_is_well_formed(a, b)
  gcd_has_just_the_common_divisors(field, a, b, ordinary)
  if a.gcd(b) returns found {
    textbook.divides_itself_and_zero(field, ordinary)
    textbook.euclid_has_the_common_divisors(field, found.over(field), a.over(field), b.over(field))
    textbook.mutual_divisors_are_multiples(field, found.over(field), ordinary)
  }
}

// The gcd divides both polynomials, and any d that divides both divides the gcd.
pub proof fn gcd_has_just_the_common_divisors<R: IntegralDomain, K: Extension<R>>(
  field: K,
  a: Polynomial<R>,
  b: Polynomial<R>,
  d: [K.Element],
) {
  spec ring = a.ring

  require laws.is_domain(ring), laws.has_true_quotients(ring), laws.extends(field, ring)
  require a.is_well_formed(), b.is_well_formed(), b.ring == ring, is_polynomial(field, d)

  claim if a.gcd(b) returns found {
    divides_both(field, found.over(field), a, b)
      and divides(field, d, found.over(field)) == divides_both(field, d, a, b)
  }

  gcd_is_well_formed(a, b)
  if a.gcd(b) returns found {
    divisors_of_the_answer(field, a, b, found, d)
    divisors_of_the_answer(field, a, b, found, found.over(field))
    textbook.divides_itself_and_zero(field, found.over(field))
  }
}

// A gcd that's a nonzero constant is one.
pub proof fn gcd_is_well_formed<R: IntegralDomain>(a: Polynomial<R>, b: Polynomial<R>) {
  spec ring = a.ring

  require laws.is_domain(ring), laws.has_true_quotients(ring)
  require a.is_well_formed(), b.is_well_formed(), b.ring == ring

  claim if a.gcd(b) returns found {
    found.ring == ring
      and found.is_well_formed()
      and (found.degree() != 0 or found.leading() == ring.one())
  }

  zero_and_one_are_right(ring)
  exact_division.clearing_divides(a)
  exact_division.clearing_divides(b)
  if a.gcd(b) returns _ { sound_passes(a, b, Polynomial.gcd<R>.given(a, b).passes()) }
}

proof fn sound_passes<R: IntegralDomain>(a: Polynomial<R>, b: Polynomial<R>, n: Int) {
  spec ring = a.ring

  require laws.is_domain(ring), laws.has_true_quotients(ring)
  require a.is_well_formed(), b.is_well_formed(), b.ring == ring
  require n >= 0, Polynomial.gcd<R>.given(a, b).reaches(n)
  decreases n

  claim Polynomial.gcd<R>.given(a, b).after(n).sequence.is_sound(ring)

  if n > 0 {
    sound_passes(a, b, n - 1)
    before = Polynomial.gcd<R>.given(a, b).after(n - 1).sequence
    subresultants.advance_takes_a_remainder(ring, before)
  } else {
    exact_division.clearing_divides(a)
    exact_division.clearing_divides(b)
  }
}

proof fn divisors_of_the_answer<R: IntegralDomain, K: Extension<R>>(
  field: K,
  a: Polynomial<R>,
  b: Polynomial<R>,
  found: Polynomial<R>,
  d: [K.Element],
) {
  spec ring = a.ring

  require laws.is_domain(ring), laws.has_true_quotients(ring), laws.extends(field, ring)
  require a.is_well_formed(), b.is_well_formed(), b.ring == ring, is_polynomial(field, d)
  require a.gcd(b) returns _, found == a.gcd(b)

  claim divides(field, d, found.over(field)) == divides_both(field, d, a, b)

  passes = Polynomial.gcd<R>.given(a, b).passes()
  gcd_is_well_formed(a, b)
  sound_passes(a, b, passes)
  remainder_passes(field, a, b, d, passes)
  textbook.divides_itself_and_zero(field, d)
  last = Polynomial.gcd<R>.given(a, b).after(passes).sequence.previous

  // The sequence ends on zero, which everything divides.
  prove divides(field, d, last.over(field)) == divides_both(field, d, a, b)
  if last.degree() == 0 {
    zero_and_one_are_right(ring)
    c = at(field, last.over(field), 0)

    // The last member is a constant, which the answer replaces with one.
    prove laws.is_nonzero(field, c) and found.coefficients == constant(ring, ring.one())
    textbook.term_by_term(field, last.over(field), scaled(field, c, found.over(field)))
    textbook.constants_dont_affect_divisors(field, d, c, found.over(field))
  } else {
    exact_division.clearing_keeps_the_divisors(field, a, d)
    exact_division.clearing_keeps_the_divisors(field, b, d)
  }
}

proof fn remainder_passes<R: IntegralDomain, K: Extension<R>>(
  field: K,
  a: Polynomial<R>,
  b: Polynomial<R>,
  d: [K.Element],
  n: Int,
) {
  spec ring = a.ring
  spec sequence = Polynomial.gcd<R>.given(a, b).after(n).sequence

  require laws.is_domain(ring), laws.has_true_quotients(ring), laws.extends(field, ring)
  require a.is_well_formed(), b.is_well_formed(), b.ring == ring, is_polynomial(field, d)
  require n >= 0, Polynomial.gcd<R>.given(a, b).reaches(n)
  decreases n

  claim sequence.has_divisor(field, ring, d) == divides_both(field, d, a, b)

  if n > 0 {
    remainder_passes(field, a, b, d, n - 1)
    before = Polynomial.gcd<R>.given(a, b).after(n - 1).sequence
    sound_passes(a, b, n - 1)
    subresultants.advance_keeps_the_divisors(field, ring, before, d)
  } else {
    exact_division.clearing_keeps_the_divisors(field, a, d)
    exact_division.clearing_keeps_the_divisors(field, b, d)
  }
}
