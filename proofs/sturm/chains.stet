// A SturmChain has just the roots of the polynomial that it was made for, and counts as it should.

part of sturm

pub spec fn SturmChain.over<F: OrderedField, K: Extension<F>>(self, reals: K) -> [List<K.Element>] {
  in_the_reals(reals, @members)
}

pub spec fn SturmChain.is_for<F: OrderedField, K: Extension<F> + OrderedField>(
  self,
  reals: K,
  p: Polynomial<F>,
) -> Bool {
  opaque

  are_reals_for(reals, p.ring)
    and are_members(p.ring, @members)
    and textbook.is_sturm_chain(reals, @over(reals))
    and has_each_root_once(reals, @members[0], p)
    and has_each_root_once_less(reals, @repeats, p)
}

pub spec fn has_each_root_once_less<F: OrderedField, K: Extension<F> + OrderedField>(
  reals: K,
  repeats: Polynomial<F>,
  p: Polynomial<F>,
) -> Bool {
  opaque

  repeats.ring == p.ring
    and repeats.is_well_formed()
    and not repeats.is_zero()
    and every x: K.Element {
      if is_element(reals, x) and is_root(reals, p.over(reals), x) {
        textbook.multiplicity(reals, repeats.over(reals), x)
          == textbook.multiplicity(reals, p.over(reals), x) - 1
      }
    }
}

spec fn has_each_root_once<F: OrderedField, K: Extension<F> + OrderedField>(
  reals: K,
  simple: Polynomial<F>,
  p: Polynomial<F>,
) -> Bool {
  every x: K.Element {
    if is_element(reals, x) {
      textbook.has_root_once(reals, simple.over(reals), p.over(reals), x)
    }
  }
}

proof fn clearing_keeps_roots<F: OrderedField, K: Extension<F> + OrderedField>(
  reals: K,
  p: Polynomial<F>,
  x: K.Element,
) {
  spec (a, cleared) = (p.over(reals), without_content(p).over(reals))

  require are_reals_for(reals, p.ring), p.is_well_formed(), not p.is_zero(), is_element(reals, x)
  require without_content(p) returns _

  claim is_root(reals, cleared, x) == is_root(reals, a, x)
  claim is_root(reals, derivative(reals, cleared), x) == is_root(reals, derivative(reals, a), x)

  exact_division.clearing_scales(reals, p)
  factor = exact_division.clearing_factor(reals, p)
  textbook.constants_dont_affect_roots(reals, factor, a, x)
}

// What monic multiplies by.
inline spec fn monic_factor<F: OrderedField, K: Extension<F>>(
  reals: K,
  p: Polynomial<F>,
) -> K.Element {
  reals.embed(laws.reciprocal(p.ring, p.leading()))
}

// The gcd divides p, so the division that takes it out leaves no remainder.
proof fn without_repeats_is_exact<F: OrderedField, K: Extension<F> + OrderedField>(
  reals: K,
  p: Polynomial<F>,
  repeated: Polynomial<F>,
) {
  spec (field, g) = (p.ring, repeated.over(reals))

  require are_reals_for(reals, field), p.is_well_formed(), not p.is_zero()
  require repeated.ring == field, repeated.is_well_formed(), not repeated.is_zero()
  require divides(reals, g, p.over(reals))

  claim if without_repeats(p, repeated) returns quotient {
    quotient.ring == field
      and quotient.is_well_formed()
      and not quotient.is_zero()
      and p.over(reals) == textbook.times(
        reals,
        quotient.over(reals),
        scaled(reals, monic_factor(reals, repeated), g),
      )
  }

  polynomial.monic_is_right(repeated)
  if repeated.monic() returns divisor
      and p.div_rem(divisor) returns division
      and field.inverse(repeated.leading()) is some(inverse) {
    (q, r) = (division.quotient.over(reals), division.remainder.over(reals))
    polynomial.division_gives_back_the_dividend(p, divisor)
    textbook.embedded_multiple(reals, field, inverse, repeated.coefficients)
    textbook.embedded_product(reals, field, division.quotient.coefficients, divisor.coefficients)
    product = textbook.times(field, division.quotient.coefficients, divisor.coefficients)
    textbook.embedded_sum(reals, field, product, division.remainder.coefficients)
    textbook.no_remainder_from_a_divisor(reals, q, reals.embed(inverse), g, r)
  }
}

proof fn the_quotient_has_each_root_once<F: OrderedField, K: Extension<F> + OrderedField>(
  reals: K,
  p: Polynomial<F>,
  repeated: Polynomial<F>,
) {
  spec (field, cleared, g) = (p.ring, without_content(p).over(reals), repeated.over(reals))

  require are_reals_for(reals, field), p.is_well_formed(), not p.is_zero()
  require repeated.ring == field, repeated.is_well_formed(), not repeated.is_zero()
  require without_content(p) returns _
  require textbook.is_gcd(reals, g, cleared, derivative(reals, cleared))

  claim if without_repeats(p, repeated) returns simple {
    simple.ring == field
      and simple.is_well_formed()
      and not simple.is_zero()
      and has_each_root_once(reals, simple, p)
  }

  if without_repeats(p, repeated) returns simple {
    exact_division.clearing_scales(reals, p)
    (factor, undo) = (exact_division.clearing_factor(reals, p), monic_factor(reals, repeated))
    q = simple.over(reals)
    textbook.constants_dont_affect_divisors(reals, g, factor, p.over(reals))
    without_repeats_is_exact(reals, p, repeated)
    textbook.scaled_times(reals, factor, q, scaled(reals, undo, g))
    prove every x: K.Element {
      if is_element(reals, x) { textbook.has_root_once(reals, q, p.over(reals), x) }
    } by {
      textbook.dividing_by_the_gcd_removes_repeats(
        reals,
        cleared,
        scaled(reals, factor, q),
        undo,
        g,
        x,
      )
      textbook.constants_dont_affect_roots(reals, factor, q, x)
      clearing_keeps_roots(reals, p, x)
    }
  }
}

proof fn the_gcd_has_each_root_once_less<F: OrderedField, K: Extension<F> + OrderedField>(
  reals: K,
  p: Polynomial<F>,
  repeated: Polynomial<F>,
) {
  spec cleared = without_content(p).over(reals)

  require are_reals_for(reals, p.ring), p.is_well_formed(), not p.is_zero()
  require repeated.ring == p.ring, repeated.is_well_formed(), not repeated.is_zero()
  require without_content(p) returns _
  require textbook.is_gcd(reals, repeated.over(reals), cleared, derivative(reals, cleared))

  claim has_each_root_once_less(reals, repeated, p)

  exact_division.clearing_scales(reals, p)
  prove every x: K.Element {
    if is_element(reals, x) and is_root(reals, p.over(reals), x) {
      textbook.multiplicity(reals, repeated.over(reals), x)
        == textbook.multiplicity(reals, p.over(reals), x) - 1
    }
  } by {
    clearing_keeps_roots(reals, p, x)
    textbook.the_gcd_has_the_root_once_less(reals, cleared, repeated.over(reals), x)
    textbook.constants_dont_affect_multiplicity(
      reals,
      exact_division.clearing_factor(reals, p),
      p.over(reals),
      x,
    )
  }
}

proof fn a_constant_gcd_means_no_repeats<F: OrderedField, K: Extension<F> + OrderedField>(
  reals: K,
  p: Polynomial<F>,
  g: [K.Element],
) {
  spec cleared = without_content(p).over(reals)

  require are_reals_for(reals, p.ring), p.is_well_formed(), not p.is_zero()
  require without_content(p) returns _
  require g.size == 1, textbook.is_gcd(reals, g, cleared, derivative(reals, cleared))

  claim has_each_root_once(reals, p, p)

  undo = laws.reciprocal(reals, textbook.at(reals, g, 0))
  textbook.term_by_term(reals, scaled(reals, undo, g), textbook.constant(reals, reals.one()))
  textbook.times_one(reals, cleared)
  prove every x: K.Element {
    if is_element(reals, x) {
      textbook.has_root_once(reals, p.over(reals), p.over(reals), x)
    }
  } by {
    textbook.dividing_by_the_gcd_removes_repeats(reals, cleared, cleared, undo, g, x)
    clearing_keeps_roots(reals, p, x)
  }
}

proof fn the_chain_of_a_simple_polynomial<F: OrderedField, K: Extension<F> + OrderedField>(
  reals: K,
  simple: Polynomial<F>,
  p: Polynomial<F>,
  chain: SturmChain<F>,
) {
  spec cleared = without_content(simple)

  require are_reals_for(reals, p.ring),
    simple.ring == p.ring,
    simple.is_well_formed(),
    not simple.is_zero()
  require has_each_root_once(reals, simple, p), without_content(simple) returns _
  require chain_with_slope(cleared) returns _, chain.members == chain_with_slope(cleared)
  require has_each_root_once_less(reals, chain.repeats, p)

  claim chain.is_for(reals, p)

  exact_division.clearing_scales(reals, simple)
  prove every x: K.Element {
    if is_element(reals, x) {
      textbook.has_root_once(reals, cleared.over(reals), p.over(reals), x)
        and textbook.has_root_once(reals, cleared.over(reals), cleared.over(reals), x)
    }
  } by {
    clearing_keeps_roots(reals, simple, x)
  }

  simple_roots_give_a_sturm_chain(reals, cleared)
}

pub proof fn a_new_chain_is_right<F: OrderedField, K: Extension<F> + OrderedField>(
  reals: K,
  p: Polynomial<F>,
) {
  require are_reals_for(reals, p.ring), p.is_well_formed(), not p.is_zero()
  claim if SturmChain.new(p) returns chain { chain.is_for(reals, p) }

  if SturmChain.new(p) returns chain {
    the_slope_gives_a_gcd(reals, without_content(p))
    members = chain_with_slope(without_content(p))
    repeated = members[members.size - 1]
    the_gcd_has_each_root_once_less(reals, p, repeated)
    if repeated.degree() == 0 {
      a_constant_gcd_means_no_repeats(reals, p, repeated.over(reals))
      the_chain_of_a_simple_polynomial(reals, p, p, chain)
    } else if term_count(without_repeats(p, repeated)) > term_count(p) {
      a_divided_chain_is_right(reals, p, members, chain)
    } else {
      the_quotient_has_each_root_once(reals, p, repeated)

      // The chain is then built again, for the quotient.
      the_chain_of_a_simple_polynomial(reals, without_repeats(p, repeated), p, chain)
    }
  }
}

// What a caller needs to know of a chain.
pub proof fn open_the_chain<F: OrderedField, K: Extension<F> + OrderedField>(
  reals: K,
  p: Polynomial<F>,
  chain: SturmChain<F>,
  x: K.Element,
) {
  spec simple = chain.square_free()

  require chain.is_for(reals, p)

  claim are_reals_for(reals, p.ring)
    and simple.ring == p.ring
    and simple.is_well_formed()
    and not simple.is_zero()
  claim has_each_root_once_less(reals, chain.repeats, p)
  claim textbook.is_sturm_chain(reals, chain.over(reals))
    and chain.over(reals)[0] == simple.over(reals)
  claim if is_element(reals, x) {
    textbook.has_root_once(reals, simple.over(reals), p.over(reals), x)
  }
}

pub proof fn sign_changes_is_right<F: OrderedField, K: Extension<F> + OrderedField>(
  reals: K,
  p: Polynomial<F>,
  chain: SturmChain<F>,
  x: F.Element,
) {
  require chain.is_for(reals, p), is_element(p.ring, x)

  claim if chain.sign_changes(x) returns count {
    count == textbook.changes_at(reals, chain.over(reals), reals.embed(x))
  }

  if chain.sign_changes(x) returns _ { changes_along_is_right(reals, p.ring, chain.members, x) }
}

proof fn changes_along_is_right<F: OrderedField, K: Extension<F> + OrderedField>(
  reals: K,
  field: F,
  members: [Polynomial<F>],
  x: F.Element,
) {
  require are_reals_for(reals, field), are_members(field, members), is_element(field, x)

  claim if changes_along(members, x) returns count {
    count == textbook.changes_at(reals, in_the_reals(reals, members), reals.embed(x))
  }

  if changes_along(members, x) returns _ { counting_passes(reals, field, members, x, members.size) }
}

proof fn counting_passes<F: OrderedField, K: Extension<F> + OrderedField>(
  reals: K,
  field: F,
  members: [Polynomial<F>],
  x: F.Element,
  n: Int,
) {
  spec signs = textbook.signs_at(reals, in_the_reals(reals, members), reals.embed(x))

  require are_reals_for(reals, field), are_members(field, members), is_element(field, x)
  require 0 <= n <= members.size, changes_along<F>.given(members, x).reaches(n)
  decreases n

  claim changes_along<F>.given(members, x).after(n).changes == textbook.changes(signs, n)
  claim changes_along<F>.given(members, x).after(n).last_sign == textbook.last_sign(signs, n)

  if n > 0 {
    counting_passes(reals, field, members, x, n - 1)
    polynomial.sign_is_right(reals, members[n - 1], x)
  }
}
