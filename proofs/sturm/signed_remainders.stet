// signed_remainders ends on a gcd, and has a Sturm chain's signs wherever that isn't zero. That
// stays true if a common factor is divided out of each member.

part of sturm

spec fn are_members<F: OrderedField>(field: F, members: [Polynomial<F>]) -> Bool {
  members.size > 0 and every member in members {
    member.ring == field and member.is_well_formed() and not member.is_zero()
  }
}

spec fn in_the_reals<F: OrderedField, K: Extension<F>>(
  reals: K,
  members: [Polynomial<F>],
) -> [List<K.Element>] {
  opaque

  claim result.size == members.size
    and every i, member in result { member == members[i].over(reals) }

  members.map(member => member.over(reals))
}

inline spec fn with_sign<F: OrderedField>(sign: Int, p: Polynomial<F>) -> [F.Element] {
  if sign > 0 { p.coefficients } else { textbook.negated(p.ring, p.coefficients) }
}

proof fn negating_a_member<F: OrderedField, K: Extension<F> + OrderedField>(
  reals: K,
  p: Polynomial<F>,
  x: K.Element,
) {
  spec (field, minus_one) = (p.ring, reals.neg(reals.one()))
  spec negative = textbook.embedded(reals, field, textbook.negated(field, p.coefficients))

  require are_reals_for(reals, field), p.is_well_formed(), is_element(reals, x)

  claim negative == scaled(reals, minus_one, p.over(reals))
  claim sign_at(reals, negative, x) == -sign_at(reals, p.over(reals), x)

  laws.image_of_a_negative(reals, field, field.one())
  textbook.embedded_multiple(reals, field, field.neg(field.one()), p.coefficients)
  textbook.value_of_a_multiple(reals, minus_one, p.over(reals), x)
}

// These can be the first two members of a chain.
inline spec fn can_start<F: OrderedField>(p: Polynomial<F>, q: Polynomial<F>) -> Bool {
  p.is_well_formed()
    and not p.is_zero()
    and q.ring == p.ring
    and q.is_well_formed()
    and q.coefficients.size <= p.coefficients.size
}

proof fn member_passes<F: OrderedField>(p: Polynomial<F>, q: Polynomial<F>, n: Int) {
  spec members = signed_remainders<F>.given(p, q).after(n).members
  spec sequence = signed_remainders<F>.given(p, q).after(n).sequence
  spec previous_sign = signed_remainders<F>.given(p, q).after(n).previous_sign
  spec sign = signed_remainders<F>.given(p, q).after(n).sign

  require laws.is_ordered_field(p.ring), can_start(p, q)
  require n >= 0, signed_remainders<F>.given(p, q).reaches(n)
  decreases n

  claim sequence.is_sound(p.ring)
    and (sign == 1 or sign == -1)
    and (previous_sign == 1 or previous_sign == -1)
  claim members.size == n + 1 and are_members(p.ring, members) and members[0] == p
  claim members[n].coefficients == with_sign(previous_sign, sequence.previous)
  claim if n == 0 { sequence.current == q } else { members[1] == q }

  if n > 0 {
    member_passes(p, q, n - 1)
    before = signed_remainders<F>.given(p, q).after(n - 1).sequence
    subresultants.advance_takes_a_remainder(p.ring, before)
    prove before.advanced() returns _
    polynomial.neg_is_right(before.current)
    prove textbook.at(p.ring, members[n].coefficients, before.current.coefficients.size - 1)
      != p.ring.zero()
  }
}

proof fn divisor_passes<F: OrderedField, K: Extension<F> + OrderedField>(
  reals: K,
  p: Polynomial<F>,
  q: Polynomial<F>,
  d: [K.Element],
  n: Int,
) {
  spec sequence = signed_remainders<F>.given(p, q).after(n).sequence

  require are_reals_for(reals, p.ring), can_start(p, q), textbook.is_polynomial(reals, d)
  require n >= 0, signed_remainders<F>.given(p, q).reaches(n)
  decreases n

  claim sequence.has_divisor(reals, p.ring, d)
    == (divides(reals, d, p.over(reals)) and divides(reals, d, q.over(reals)))

  if n > 0 {
    member_passes(p, q, n - 1)
    divisor_passes(reals, p, q, d, n - 1)
    before = signed_remainders<F>.given(p, q).after(n - 1).sequence
    subresultants.advance_keeps_the_divisors(reals, p.ring, before, d)
  }
}

proof fn the_last_member_is_a_gcd<F: OrderedField, K: Extension<F> + OrderedField>(
  reals: K,
  p: Polynomial<F>,
  q: Polynomial<F>,
) {
  spec (a, b) = (p.over(reals), q.over(reals))

  require are_reals_for(reals, p.ring), can_start(p, q)

  claim if signed_remainders(p, q) returns members {
    are_members(p.ring, members)
      and members[0] == p
      and (if q.is_zero() { members.size == 1 } else { members.size > 1 and members[1] == q })
      and textbook.is_gcd(reals, members[members.size - 1].over(reals), a, b)
  }

  if signed_remainders(p, q) returns members {
    n = signed_remainders<F>.given(p, q).passes()
    member_passes(p, q, n)
    unsigned = signed_remainders<F>.given(p, q).after(n).sequence.previous
    (last, ordinary) = (members[n].over(reals), textbook.euclid(reals, a, b))
    negating_a_member(reals, unsigned, reals.zero())
    divisor_passes(reals, p, q, last, n)
    divisor_passes(reals, p, q, ordinary, n)
    textbook.constants_dont_affect_divisors(
      reals,
      last,
      reals.neg(reals.one()),
      unsigned.over(reals),
    )
    textbook.constants_dont_affect_divisors(
      reals,
      ordinary,
      reals.neg(reals.one()),
      unsigned.over(reals),
    )
    textbook.divides_itself_and_zero(reals, last)
    textbook.divides_itself_and_zero(reals, ordinary)
    textbook.euclid_has_the_common_divisors(reals, ordinary, a, b)
  }
}

// The members' signs at x, once d has been divided out of each.
spec fn signs_without<F: OrderedField, K: Extension<F> + OrderedField>(
  reals: K,
  members: [Polynomial<F>],
  d: [K.Element],
  x: K.Element,
) -> [Int] {
  opaque

  claim result.size == members.size
    and every i, sign in result { sign == sign_without(reals, members[i].over(reals), d, x) }

  members.map(member => sign_without(reals, member.over(reals), d, x))
}

// p and q can start a chain, and d is a factor of both.
inline spec fn share_a_factor<F: OrderedField, K: Extension<F> + OrderedField>(
  reals: K,
  p: Polynomial<F>,
  q: Polynomial<F>,
  d: [K.Element],
) -> Bool {
  are_reals_for(reals, p.ring)
    and can_start(p, q)
    and is_factor(reals, d, p.over(reals))
    and is_factor(reals, d, q.over(reals))
}

proof fn about_the_latest_member<F: OrderedField, K: Extension<F> + OrderedField>(
  reals: K,
  p: Polynomial<F>,
  q: Polynomial<F>,
  d: [K.Element],
  x: K.Element,
  n: Int,
) {
  spec members = signed_remainders<F>.given(p, q).after(n).members
  spec unsigned = signed_remainders<F>.given(p, q).after(n).sequence.previous
  spec sign = signed_remainders<F>.given(p, q).after(n).previous_sign

  require share_a_factor(reals, p, q, d), is_element(reals, x)
  require n >= 0, signed_remainders<F>.given(p, q).reaches(n)

  claim members.size == n + 1 and divides(reals, d, members[n].over(reals))
  claim signs_without(reals, members, d, x)[n]
    == sign * sign_without(reals, unsigned.over(reals), d, x)

  member_passes(p, q, n)
  divisor_passes(reals, p, q, d, n)
  negating_a_member(reals, unsigned, x)
  textbook.a_multiple_without_a_factor(reals, reals.neg(reals.one()), unsigned.over(reals), d, x)
}

proof fn factor_passes<F: OrderedField, K: Extension<F> + OrderedField>(
  reals: K,
  p: Polynomial<F>,
  q: Polynomial<F>,
  d: [K.Element],
  n: Int,
) {
  spec members = signed_remainders<F>.given(p, q).after(n).members

  require share_a_factor(reals, p, q, d), n >= 0, signed_remainders<F>.given(p, q).reaches(n)
  decreases n

  claim members.size == n + 1 and every member in members { divides(reals, d, member.over(reals)) }

  about_the_latest_member(reals, p, q, d, reals.zero(), n)
  if n > 0 { factor_passes(reals, p, q, d, n - 1) }
}

proof fn the_signs_in_one_pass<F: OrderedField, K: Extension<F> + OrderedField>(
  reals: K,
  p: Polynomial<F>,
  q: Polynomial<F>,
  d: [K.Element],
  x: K.Element,
  n: Int,
) {
  spec before = signed_remainders<F>.given(p, q).after(n - 1).sequence
  spec added = signed_remainders<F>.given(p, q).after(n - 1).sign
    * sign_without(reals, before.current.over(reals), d, x)
  spec current = signed_remainders<F>.given(p, q).after(n).sequence.current
  spec next =
    signed_remainders<F>.given(p, q).after(n).sign * sign_without(reals, current.over(reals), d, x)
  spec earlier = signs_without(reals, signed_remainders<F>.given(p, q).after(n - 1).members, d, x)
  spec signs = signs_without(reals, signed_remainders<F>.given(p, q).after(n).members, d, x)

  require share_a_factor(reals, p, q, d), is_element(reals, x)
  require n > 0, signed_remainders<F>.given(p, q).reaches(n)

  claim earlier.size == n and signs.size == n + 1 and every i in 0..n { signs[i] == earlier[i] }
  claim signs[n] == added
  claim if signs[n] == 0 { next == -earlier[n - 1] }

  member_passes(p, q, n - 1)
  about_the_latest_member(reals, p, q, d, x, n - 1)
  about_the_latest_member(reals, p, q, d, x, n)
  prove before.advanced() returns _
  subresultants.advance_takes_a_remainder(p.ring, before)
  prove signs[n] == added
  if signs[n] == 0 and before.advanced() returns (after, step) {
    divisor_passes(reals, p, q, d, n - 1)
    subresultants.advance_at_a_root(reals, p.ring, before, d, x)
    previous_sign = signed_remainders<F>.given(p, q).after(n - 1).previous_sign
    (top, bottom) = (p.ring.sign(step.numerator), p.ring.sign(step.denominator))
    at_previous = sign_without(reals, before.previous.over(reals), d, x)
    at_next = sign_without(reals, after.current.over(reals), d, x)
    prove top * at_previous == bottom * at_next
    prove signed_remainders<F>.given(p, q).after(n).sign == -previous_sign * (top * bottom)
    signs_cancel(previous_sign, top, bottom, at_previous, at_next)
  }
}

// The signs at x of the members so far, and of the one that comes next, are a Sturm chain's.
proof fn sign_passes<F: OrderedField, K: Extension<F> + OrderedField>(
  reals: K,
  p: Polynomial<F>,
  q: Polynomial<F>,
  d: [K.Element],
  x: K.Element,
  n: Int,
) {
  spec signs = signs_without(reals, signed_remainders<F>.given(p, q).after(n).members, d, x)
  spec current = signed_remainders<F>.given(p, q).after(n).sequence.current
  spec next =
    signed_remainders<F>.given(p, q).after(n).sign * sign_without(reals, current.over(reals), d, x)

  require share_a_factor(reals, p, q, d), is_element(reals, x)
  require sign_without(reals, p.over(reals), d, x) != 0
    or sign_without(reals, q.over(reals), d, x) != 0
  require n >= 0, signed_remainders<F>.given(p, q).reaches(n)
  decreases n

  claim signs.size == n + 1 and (signs[n] != 0 or next != 0)
  claim if n > 0 and signs[n] == 0 { next == -signs[n - 1] }
  claim every i in 1..n {
    if signs[i] == 0 { signs[i - 1] != 0 and signs[i + 1] == -signs[i - 1] }
  }

  if n > 0 {
    sign_passes(reals, p, q, d, x, n - 1)
    the_signs_in_one_pass(reals, p, q, d, x, n)
  }
}

proof fn signs_cancel(sign: Int, top: Int, bottom: Int, before: Int, after: Int) {
  require bottom == 1 or bottom == -1, top == 1 or top == -1, top * before == bottom * after
  claim (-sign * (top * bottom)) * after == -(sign * before)
}

proof fn the_signs_without_a_factor<F: OrderedField, K: Extension<F> + OrderedField>(
  reals: K,
  p: Polynomial<F>,
  q: Polynomial<F>,
  d: [K.Element],
  x: K.Element,
) {
  require share_a_factor(reals, p, q, d), is_element(reals, x)
  require sign_without(reals, p.over(reals), d, x) != 0
    or sign_without(reals, q.over(reals), d, x) != 0

  claim if signed_remainders(p, q) returns members {
    textbook.are_sturm_signs(signs_without(reals, members, d, x))
  }

  if signed_remainders(p, q) returns _ {
    n = signed_remainders<F>.given(p, q).passes()
    member_passes(p, q, n)
    sign_passes(reals, p, q, d, x, n)

    // What would come next is zero, so the last sign isn't.
    zero = signed_remainders<F>.given(p, q).after(n).sequence.current.over(reals)
    prove zero == textbook.times(reals, zero, d)
    textbook.a_product_without_its_factor(reals, zero, d, x)
    prove sign_without(reals, zero, d, x) == 0
  }
}

proof fn the_signs_are_a_sturm_chains<F: OrderedField, K: Extension<F> + OrderedField>(
  reals: K,
  p: Polynomial<F>,
  q: Polynomial<F>,
  x: K.Element,
) {
  require are_reals_for(reals, p.ring), can_start(p, q), is_element(reals, x)
  require not (is_root(reals, p.over(reals), x) and is_root(reals, q.over(reals), x))

  claim if signed_remainders(p, q) returns members {
    textbook.are_sturm_signs(textbook.signs_at(reals, in_the_reals(reals, members), x))
  }

  if signed_remainders(p, q) returns members {
    (one, chain) = (textbook.constant(reals, reals.one()), in_the_reals(reals, members))
    member_passes(p, q, signed_remainders<F>.given(p, q).passes())
    textbook.one_is_a_factor(reals, p.over(reals), x)
    textbook.one_is_a_factor(reals, q.over(reals), x)
    the_signs_without_a_factor(reals, p, q, one, x)
    prove every i in 0..members.size {
      signs_without(reals, members, one, x)[i] == textbook.signs_at(reals, chain, x)[i]
    } by {
      textbook.one_is_a_factor(reals, members[i].over(reals), x)
    }
  }
}

proof fn the_slope_gives_a_gcd<F: OrderedField, K: Extension<F> + OrderedField>(
  reals: K,
  p: Polynomial<F>,
) {
  spec (a, slope) = (p.over(reals), derivative(reals, p.over(reals)))

  require are_reals_for(reals, p.ring), p.is_well_formed(), not p.is_zero()

  claim if chain_with_slope(p) returns members {
    are_members(p.ring, members)
      and members[0] == p
      and textbook.is_gcd(reals, members[members.size - 1].over(reals), a, slope)
  }

  if chain_with_slope(p) returns _ {
    polynomial.derivative_is_right(p)
    textbook.embedded_derivative(reals, p.ring, p.coefficients)
    the_last_member_is_a_gcd(reals, p, p.derivative())
  }
}

proof fn simple_roots_give_a_sturm_chain<F: OrderedField, K: Extension<F> + OrderedField>(
  reals: K,
  p: Polynomial<F>,
) {
  require are_reals_for(reals, p.ring), p.is_well_formed(), not p.is_zero()
  require every x: K.Element {
    if is_element(reals, x) {
      textbook.has_root_once(reals, p.over(reals), p.over(reals), x)
    }
  }

  claim if chain_with_slope(p) returns members {
    are_members(p.ring, members)
      and members[0] == p
      and textbook.is_sturm_chain(reals, in_the_reals(reals, members))
  }

  if chain_with_slope(p) returns members {
    (slope, chain) = (p.derivative(), in_the_reals(reals, members))
    polynomial.derivative_is_right(p)
    the_last_member_is_a_gcd(reals, p, slope)
    textbook.embedded_derivative(reals, p.ring, p.coefficients)
    prove every x: K.Element {
      if is_element(reals, x) { textbook.is_sturm_at(reals, chain, x) }
    } by {
      the_signs_are_a_sturm_chains(reals, p, slope, x)
    }
  }
}
