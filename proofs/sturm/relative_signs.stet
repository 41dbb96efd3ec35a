// relative_sign finds a polynomial's true sign at a root of another.

part of sturm

// The members start with p and end on a divisor of it. At x, that's zero just if p and q both are,
// and otherwise the signs are a Sturm chain's, with q's coming second if p's is zero.
spec fn is_chain_with<F: OrderedField, K: Extension<F> + OrderedField>(
  reals: K,
  members: [Polynomial<F>],
  p: Polynomial<F>,
  q: Polynomial<F>,
  x: K.Element,
) -> Bool {
  if not are_members(p.ring, members) { return false }
  (last, signs) = (
    members[members.size - 1].over(reals),
    textbook.signs_at(reals, in_the_reals(reals, members), x),
  )
  members[0] == p
    and divides(reals, last, p.over(reals))
    and is_root(reals, last, x)
      == (is_root(reals, p.over(reals), x) and is_root(reals, q.over(reals), x))
    and (is_root(reals, last, x)
      or textbook.has_second_sign_at(signs, sign_at(reals, q.over(reals), x)))
}

proof fn the_chain_with_a_shorter_polynomial<F: OrderedField, K: Extension<F> + OrderedField>(
  reals: K,
  p: Polynomial<F>,
  q: Polynomial<F>,
  x: K.Element,
) {
  require are_reals_for(reals, p.ring), can_start(p, q), is_element(reals, x)

  claim if signed_remainders(p, q) returns members { is_chain_with(reals, members, p, q, x) }

  if signed_remainders(p, q) returns members {
    last = members[members.size - 1].over(reals)
    the_last_member_is_a_gcd(reals, p, q)
    textbook.a_gcd_has_the_common_roots(reals, last, p.over(reals), q.over(reals), x)
    if not is_root(reals, last, x) { the_signs_are_a_sturm_chains(reals, p, q, x) }
  }
}

proof fn the_chain_with_a_longer_polynomial<F: OrderedField, K: Extension<F> + OrderedField>(
  reals: K,
  p: Polynomial<F>,
  q: Polynomial<F>,
  x: K.Element,
) {
  require are_reals_for(reals, p.ring), can_start(q, p), not p.is_zero(), is_element(reals, x)
  require q.coefficients.size > p.coefficients.size

  claim if chain_with(p, q) returns members { is_chain_with(reals, members, p, q, x) }

  if chain_with(p, q) returns members {
    negative = q.neg()
    polynomial.neg_is_right(q)
    negating_a_member(reals, q, x)
    all = signed_remainders(negative, p)
    the_last_member_is_a_gcd(reals, negative, p)
    prove members == all[1..]
    last = all[all.size - 1].over(reals)
    textbook.a_gcd_has_the_common_roots(reals, last, negative.over(reals), p.over(reals), x)
    prove are_members(p.ring, members) and members[members.size - 1] == all[all.size - 1]
    if not is_root(reals, last, x) {
      the_signs_are_a_sturm_chains(reals, negative, p, x)
      dropping_the_first_member(reals, all, members, x)
    }
  }
}

proof fn dropping_the_first_member<F: OrderedField, K: Extension<F> + OrderedField>(
  reals: K,
  all: [Polynomial<F>],
  members: [Polynomial<F>],
  x: K.Element,
) {
  spec all_signs = textbook.signs_at(reals, in_the_reals(reals, all), x)
  spec signs = textbook.signs_at(reals, in_the_reals(reals, members), x)

  require all.size > 1, members == all[1..], textbook.are_sturm_signs(all_signs)

  claim textbook.has_second_sign_at(signs, -sign_at(reals, all[0].over(reals), x))
}

proof fn chain_with_is_right<F: OrderedField, K: Extension<F> + OrderedField>(
  reals: K,
  p: Polynomial<F>,
  q: Polynomial<F>,
  members: [Polynomial<F>],
  x: K.Element,
) {
  require are_reals_for(reals, p.ring), p.is_well_formed(), not p.is_zero()
  require q.ring == p.ring, q.is_well_formed(), is_element(reals, x)
  require chain_with(p, q) returns _, members == chain_with(p, q)

  claim is_chain_with(reals, members, p, q, x)

  if q.coefficients.size <= p.coefficients.size {
    the_chain_with_a_shorter_polynomial(reals, p, q, x)
  } else {
    the_chain_with_a_longer_polynomial(reals, p, q, x)
  }
}

// Where q doesn't have the root, the count falls or rises by one.
proof fn the_count_gives_the_sign<F: OrderedField, K: Extension<F> + OrderedField>(
  reals: K,
  p: Polynomial<F>,
  q: Polynomial<F>,
  members: [Polynomial<F>],
  low: K.Element,
  root: K.Element,
  high: K.Element,
) {
  spec (chain, sign) = (in_the_reals(reals, members), sign_at(reals, q.over(reals), root))

  require are_reals_for(reals, p.ring), p.is_well_formed(), not p.is_zero()
  require q.ring == p.ring,
    q.is_well_formed(),
    chain_with(p, q) returns _,
    members == chain_with(p, q)
  require textbook.has_one_simple_root(reals, p.over(reals), low, root, high), sign != 0

  claim textbook.changes_at(reals, chain, low) - textbook.changes_at(reals, chain, high)
    == if sign_at(reals, p.over(reals), high) == sign { 1 } else { -1 }

  chain_with_is_right(reals, p, q, members, root)
  prove textbook.is_chain(reals, chain) and chain[0] == p.over(reals)
  prove every x: K.Element {
    if textbook.is_from_to(reals, low, x, high) {
      textbook.has_second_sign_at(textbook.signs_at(reals, chain, x), sign)
    }
  } by {
    chain_with_is_right(reals, p, q, members, x)
  }

  textbook.the_level_is_constant(reals, chain, sign, low, high)
}

// Taking out the content turns q's sign everywhere if it turns its leading coefficient's.
proof fn clearing_keeps_or_turns_signs<F: OrderedField, K: Extension<F> + OrderedField>(
  reals: K,
  q: Polynomial<F>,
  x: K.Element,
) {
  spec (field, sign) = (q.ring, sign_at(reals, q.over(reals), x))

  require are_reals_for(reals, field), q.is_well_formed(), is_element(reals, x)

  claim if without_content(q) returns cleared {
    sign_at(reals, cleared.over(reals), x)
      == if field.sign(cleared.leading()) == field.sign(q.leading()) { sign } else { -sign }
  }

  exact_division.clearing_scales(reals, q)
  exact_division.clearing_divides(q)
  if without_content(q) returns cleared and not q.is_zero() {
    (factor, top) = (exact_division.clearing_factor(reals, q), q.coefficients.size - 1)
    textbook.value_of_a_multiple(reals, factor, q.over(reals), x)
    prove textbook.at(field, q.coefficients, top) == q.leading()
    prove textbook.at(field, cleared.coefficients, top) == cleared.leading()
    prove textbook.at(reals, cleared.over(reals), top)
      == reals.mul(factor, textbook.at(reals, q.over(reals), top))
    prove field.sign(cleared.leading()) == reals.sign(factor) * field.sign(q.leading())
    prove field.sign(q.leading()) != 0
  }
}

pub proof fn the_relative_sign_is_right<F: OrderedField, K: Extension<F> + OrderedField>(
  reals: K,
  p: Polynomial<F>,
  q: Polynomial<F>,
  low: F.Element,
  root: K.Element,
  high: F.Element,
) {
  spec (field, sign) = (p.ring, sign_at(reals, q.over(reals), root))
  spec (a, b) = (reals.embed(low), reals.embed(high))

  require are_reals_for(reals, field), p.is_well_formed(), q.ring == field, q.is_well_formed()
  require is_element(field, low), is_element(field, high)
  require textbook.has_one_simple_root(reals, p.over(reals), a, root, b)

  claim if relative_sign(p, q, low, high) returns found {
    found == if sign_at(reals, p.over(reals), b) > 0 { sign } else { -sign }
  }

  if relative_sign(p, q, low, high) returns _ {
    cleared = without_content(q)
    members = chain_with(p, cleared)
    exact_division.clearing_divides(q)
    clearing_keeps_or_turns_signs(reals, q, root)
    chain_with_is_right(reals, p, cleared, members, root)
    common = members[members.size - 1]
    polynomial.sign_is_right(reals, common, low)
    polynomial.sign_is_right(reals, common, high)
    textbook.a_divisor_crosses_at_its_root(reals, p.over(reals), common.over(reals), a, root, b)
    if sign != 0 {
      the_count_gives_the_sign(reals, p, cleared, members, a, root, b)
      changes_along_is_right(reals, field, members, low)
      changes_along_is_right(reals, field, members, high)
    }
  }
}
