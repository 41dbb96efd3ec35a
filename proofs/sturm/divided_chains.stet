// Dividing each member of a chain by the last one leaves a Sturm chain.

part of sturm

// Each of divided, times d, is the matching member.
spec fn are_divided<F: OrderedField, K: Extension<F> + OrderedField>(
  reals: K,
  divided: [Polynomial<F>],
  members: [Polynomial<F>],
  d: [K.Element],
) -> Bool {
  divided.size == members.size and every i in 0..members.size {
    members[i].over(reals) == textbook.times(reals, divided[i].over(reals), d)
  }
}

proof fn the_last_member_divides_each<F: OrderedField, K: Extension<F> + OrderedField>(
  reals: K,
  p: Polynomial<F>,
  members: [Polynomial<F>],
  last: Polynomial<F>,
) {
  spec g = last.over(reals)

  require are_reals_for(reals, p.ring), p.is_well_formed(), not p.is_zero()
  require chain_with_slope(p) returns _, members == chain_with_slope(p)
  require members.size > 0, last == members[members.size - 1]

  claim if each_without_repeats(members, last) returns divided {
    are_members(p.ring, divided)
      and are_divided(reals, divided, members, scaled(reals, monic_factor(reals, last), g))
  }

  the_slope_gives_a_gcd(reals, p)
  polynomial.derivative_is_right(p)
  textbook.embedded_derivative(reals, p.ring, p.coefficients)
  factor_passes(reals, p, p.derivative(), g, signed_remainders<F>.given(p, p.derivative()).passes())
  if each_without_repeats(members, last) returns divided {
    d = scaled(reals, monic_factor(reals, last), g)
    prove every i in 0..members.size {
      divided[i].ring == p.ring
        and divided[i].is_well_formed()
        and not divided[i].is_zero()
        and members[i].over(reals) == textbook.times(reals, divided[i].over(reals), d)
    } by {
      prove without_repeats(members[i], last) returns _
        and divided[i] == without_repeats(members[i], last)
      without_repeats_is_exact(reals, members[i], last)
    }
  }
}

proof fn divided_members_have_sturm_signs<F: OrderedField, K: Extension<F> + OrderedField>(
  reals: K,
  p: Polynomial<F>,
  divided: [Polynomial<F>],
  d: [K.Element],
  x: K.Element,
) {
  spec chain = in_the_reals(reals, divided)

  require are_reals_for(reals, p.ring), p.is_well_formed(), not p.is_zero(), is_element(reals, x)
  require textbook.is_polynomial(reals, d), are_members(p.ring, divided)
  require chain_with_slope(p) returns _, are_divided(reals, divided, chain_with_slope(p), d)
  require textbook.has_root_once(reals, divided[0].over(reals), p.over(reals), x)

  claim textbook.is_sturm_at(reals, chain, x)

  (members, slope) = (chain_with_slope(p), p.derivative())
  polynomial.derivative_is_right(p)
  textbook.embedded_derivative(reals, p.ring, p.coefficients)
  the_last_member_is_a_gcd(reals, p, slope)
  prove p.over(reals) == textbook.times(reals, divided[0].over(reals), d) and d.size > 0
  second = if slope.is_zero() { slope } else { divided[1] }
  prove slope.over(reals) == textbook.times(reals, second.over(reals), d)
  textbook.a_product_without_its_factor(reals, divided[0].over(reals), d, x)
  textbook.a_product_without_its_factor(reals, second.over(reals), d, x)
  if is_root(reals, divided[0].over(reals), x) {
    textbook.a_slope_without_a_factor(reals, divided[0].over(reals), d, x)
  }

  the_signs_without_a_factor(reals, p, slope, d, x)
  prove every i in 0..members.size {
    signs_without(reals, members, d, x)[i] == textbook.signs_at(reals, chain, x)[i]
  } by {
    textbook.a_product_without_its_factor(reals, divided[i].over(reals), d, x)
  }
}

proof fn a_divided_chain_is_right<F: OrderedField, K: Extension<F> + OrderedField>(
  reals: K,
  p: Polynomial<F>,
  members: [Polynomial<F>],
  chain: SturmChain<F>,
) {
  spec (cleared, last) = (without_content(p), chain.repeats)

  require are_reals_for(reals, p.ring), p.is_well_formed(), not p.is_zero()
  require without_content(p) returns _, chain_with_slope(cleared) returns _
  require members == chain_with_slope(cleared), members.size > 0
  require last == members[members.size - 1]
  require each_without_repeats(members, last) returns _
  require chain.members == each_without_repeats(members, last)
  require has_each_root_once_less(reals, last, p)

  claim chain.is_for(reals, p)

  exact_division.clearing_scales(reals, p)
  the_slope_gives_a_gcd(reals, cleared)
  the_last_member_divides_each(reals, cleared, members, last)
  (simple, undo, g) = (chain.members[0].over(reals), monic_factor(reals, last), last.over(reals))
  prove cleared.over(reals) == textbook.times(reals, simple, scaled(reals, undo, g))
  prove every x: K.Element {
    if is_element(reals, x) {
      textbook.has_root_once(reals, simple, p.over(reals), x)
        and textbook.is_sturm_at(reals, chain.over(reals), x)
    }
  } by {
    textbook.dividing_by_the_gcd_removes_repeats(reals, cleared.over(reals), simple, undo, g, x)
    clearing_keeps_roots(reals, p, x)
    divided_members_have_sturm_signs(reals, cleared, chain.members, scaled(reals, undo, g), x)
  }
}
