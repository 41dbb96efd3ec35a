// Where Descartes' rule applies, it finds just the roots that the search would. In each theorem,
// reals stands for the real numbers, so it covers roots that aren't in the field.

part of roots

// The rule applies to lowered, which has the same roots as p, and as often, apart from zero.
spec fn is_lowered<F: OrderedField, K: Extension<F> + OrderedField>(
  reals: K,
  lowered: Polynomial<F>,
  p: Polynomial<F>,
  turn: Int,
) -> Bool {
  are_reals_for(reals, p.ring)
    and p.is_well_formed()
    and not p.is_zero()
    and lowered.ring == p.ring
    and lowered.is_well_formed()
    and not lowered.is_zero()
    and textbook.turns_at(reals, lowered.over(reals), turn)
    and every x: K.Element {
      if laws.is_nonzero(reals, x) {
        textbook.multiplicity(reals, lowered.over(reals), x)
          == textbook.multiplicity(reals, p.over(reals), x)
      }
    }
}

proof fn lowering_keeps_other_roots<F: OrderedField, K: Extension<F> + OrderedField>(
  reals: K,
  p: Polynomial<F>,
  lowest: Size,
  x: K.Element,
) {
  spec field = p.ring

  require are_reals_for(reals, field), p.is_well_formed(), lowest < p.coefficients.size
  require p.coefficients[lowest] != field.zero()
  require every k in 0..lowest { p.coefficients[k] == field.zero() }

  claim if Polynomial.new(field, p.coefficients[lowest..]) returns moved
      and without_content(moved) returns lowered {
    lowered.ring == field
      and lowered.is_well_formed()
      and textbook.at(field, lowered.coefficients, 0) != field.zero()
      and if laws.is_nonzero(reals, x) {
        textbook.multiplicity(reals, lowered.over(reals), x)
          == textbook.multiplicity(reals, p.over(reals), x)
      }
  }

  if Polynomial.new(field, p.coefficients[lowest..]) returns moved
      and without_content(moved) returns _ {
    polynomial.new_polynomials_are_well_formed(field, p.coefficients[lowest..])
    prove every k in 0..p.coefficients.size {
      textbook.at(field, p.coefficients, k) == textbook.at(field, moved.coefficients, k - lowest)
    }

    prove textbook.at(field, moved.coefficients, 0) == textbook.at(field, p.coefficients, lowest)
    prove moved.coefficients.size == p.coefficients.size - lowest
    exact_division.clearing_divides(moved)
    exact_division.clearing_scales(reals, moved)
    if laws.is_nonzero(reals, x) {
      factor = exact_division.clearing_factor(reals, moved)
      textbook.a_power_of_x_only_affects_zero(reals, p.over(reals), moved.over(reals), lowest, x)
      textbook.constants_dont_affect_multiplicity(reals, factor, moved.over(reals), x)
    }
  }
}

proof fn the_signs_are_read_rightly<F: OrderedField, K: Extension<F> + OrderedField>(
  reals: K,
  p: Polynomial<F>,
) {
  spec (field, first) = (p.ring, p.ring.sign(p.coefficient(0)))

  require are_reals_for(reals, field), p.is_well_formed()
  require textbook.at(field, p.coefficients, 0) != field.zero(), changes_sign_at_most_once(p)

  claim textbook.turns_at(reals, p.over(reals), first_with_sign(p, -first))
}

// A positive root is a simple root of both polynomials, and lowered changes sign just there.
proof fn about_a_positive_root<F: OrderedField, K: Extension<F> + OrderedField>(
  reals: K,
  lowered: Polynomial<F>,
  p: Polynomial<F>,
  turn: Int,
  root: K.Element,
  x: K.Element,
) {
  spec (simple, side) = (lowered.over(reals), laws.compare(reals, x, root))
  spec first = p.ring.sign(lowered.coefficient(0))

  require is_lowered(reals, lowered, p, turn), is_element(reals, x), reals.sign(x) >= 0
  require is_element(reals, root), reals.sign(root) == 1, is_root(reals, simple, root)

  claim not is_root(reals, textbook.derivative(reals, simple), root)
  claim textbook.multiplicity(reals, p.over(reals), root) == 1
  claim first != 0 and textbook.sign_at(reals, simple, x) == if first == 1 { -side } else { side }

  the_roots_are_the_same(reals, lowered, p, turn, root)
  textbook.descartes_rule(reals, simple, turn, root, x)
  textbook.a_derivative_has_the_root_once_less(reals, simple, root)
}

proof fn the_roots_are_the_same<F: OrderedField, K: Extension<F> + OrderedField>(
  reals: K,
  lowered: Polynomial<F>,
  p: Polynomial<F>,
  turn: Int,
  x: K.Element,
) {
  spec (simple, first) = (lowered.over(reals), p.ring.sign(lowered.coefficient(0)))

  require is_lowered(reals, lowered, p, turn), is_element(reals, x)

  claim first != 0 and reals.sign(textbook.at(reals, simple, 0)) == first
  claim is_root(reals, simple, x) == (x != reals.zero() and is_root(reals, p.over(reals), x))
}

proof fn a_positive_root_gives_a_true_record<F: OrderedField, K: Extension<F> + OrderedField>(
  reals: K,
  lowered: Polynomial<F>,
  p: Polynomial<F>,
  turn: Int,
  root: K.Element,
  bound: F.Element,
  interval: Root<F>,
) {
  spec (field, simple) = (p.ring, lowered.over(reals))

  require is_lowered(reals, lowered, p, turn), is_element(field, bound)
  require textbook.is_in_span(reals, reals.zero(), root, reals.embed(bound))
  require is_root(reals, simple, root), Polynomial.one(field) returns _
  require interval
    == rough_root(Frozen.of(lowered), Frozen.of(Polynomial.one(field)), field.zero(), bound)

  claim interval.closes_in_on(reals, p, root)

  prove reals.sign(root) == 1 and is_below(reals, reals.zero(), reals.embed(bound))
  polynomial.zero_and_one_are_right(field)
  polynomial.sign_is_right(reals, lowered, bound)
  about_a_positive_root(reals, lowered, p, turn, root, reals.embed(bound))
  prove textbook.at(field, interval.repeats.coefficients, 0) == field.one()
  prove has_root_once_less(reals, interval.repeats, p, root)
  prove every x: K.Element {
    if is_element(reals, x) {
      is_root(reals, simple, x) == (x != reals.zero() and is_root(reals, p.over(reals), x))
    }
  } by {
    the_roots_are_the_same(reals, lowered, p, turn, x)
  }

  prove every x: K.Element {
    if interval.sign_at_high != 0 and is_element(reals, x) and is_at_most(reals, reals.zero(), x) {
      side = laws.compare(reals, x, root)
      textbook.sign_at(reals, simple, x) == if interval.sign_at_high == 1 { side } else { -side }
    }
  } by {
    about_a_positive_root(reals, lowered, p, turn, root, x)
  }
}

proof fn the_root_above_zero_is_right<F: OrderedField, K: Extension<F> + OrderedField>(
  reals: K,
  lowered: Polynomial<F>,
  p: Polynomial<F>,
  turn: Int,
  range: Range<F>,
  x: K.Element,
) {
  spec (field, simple) = (p.ring, lowered.over(reals))
  spec is_wanted = range.holds(reals, x) and is_root(reals, p.over(reals), x)

  require is_lowered(reals, lowered, p, turn), range.is_reduced(field)
  require range.has_only_positive_roots(reals, p), root_above_zero(lowered, range) returns _

  claim if root_above_zero(lowered, range) is some(kept) {
    kept.is_within(field, range)
      and (any root: K.Element { kept.isolates(reals, p, root) })
      and (kept.holds(reals, x) or not is_wanted)
  } else {
    not is_wanted
  }

  (bound, first) = (root_bound(lowered, range), field.sign(lowered.coefficient(0)))
  far = reals.embed(bound)
  roots_are_inside_the_bound(reals, lowered, range, x)
  doubling_passes(lowered, range, root_bound<F>.given(lowered, range).passes())
  polynomial.sign_is_right(reals, lowered, bound)
  the_roots_are_the_same(reals, lowered, p, turn, if is_wanted { x } else { far })
  if field.sign(lowered.evaluate(bound)) == first {
    if is_wanted { about_a_positive_root(reals, lowered, p, turn, x, far) }
  } else {
    whole = rough_root(Frozen.of(lowered), Frozen.of(Polynomial.one(field)), field.zero(), bound)
    prove whole.within(range) returns _ and whole.within(range) == root_above_zero(lowered, range)
    textbook.a_root_comes_before_another_sign(reals, simple, far)
    prove every root: K.Element {
      if textbook.is_in_span(reals, reals.zero(), root, far) and is_root(reals, simple, root) {
        if whole.within(range) is some(kept) {
          kept.is_within(field, range)
            and kept.isolates(reals, p, root)
            and (kept.holds(reals, x) or not is_wanted)
        } else {
          not is_wanted
        }
      }
    } by {
      a_positive_root_gives_a_true_record(reals, lowered, p, turn, root, bound, whole)
      within_is_right(reals, p, whole, root, range)
      if is_wanted { about_a_positive_root(reals, lowered, p, turn, root, x) }

      // A root at the low end would be in the range, and so would be this one.
      if whole.within(range) is some(kept)
          and is_root(reals, p.over(reals), reals.embed(kept.low)) {
        prove range.holds(reals, reals.embed(kept.low))
        the_roots_are_the_same(reals, lowered, p, turn, reals.embed(kept.low))
        about_a_positive_root(reals, lowered, p, turn, root, reals.embed(kept.low))
      }
    }
  }
}

spec fn Range.has_only_positive_roots<F: OrderedField, K: Extension<F> + OrderedField>(
  self,
  reals: K,
  p: Polynomial<F>,
) -> Bool {
  every x: K.Element {
    if @holds(reals, x) and is_root(reals, p.over(reals), x) { reals.sign(x) == 1 }
  }
}

proof fn the_rule_is_only_used_where_it_applies<F: OrderedField, K: Extension<F> + OrderedField>(
  reals: K,
  p: Polynomial<F>,
  range: Range<F>,
  lowered: Polynomial<F>,
) {
  spec field = p.ring

  require are_reals_for(reals, field), p.is_well_formed(), range.is_reduced(field)
  require for_descartes_rule(p, range) returns _, for_descartes_rule(p, range) == lowered

  claim is_lowered(reals, lowered, p, first_with_sign(lowered, -field.sign(lowered.coefficient(0))))
  claim range.has_only_positive_roots(reals, p)

  zero = field.zero()
  if range.low.number() is some(low) and p.coefficients.find_where(c => c != zero) is some(lowest) {
    lowering_keeps_other_roots(reals, p, lowest, reals.zero())
    the_signs_are_read_rightly(reals, lowered)
    prove every x: K.Element {
      if laws.is_nonzero(reals, x) {
        textbook.multiplicity(reals, lowered.over(reals), x)
          == textbook.multiplicity(reals, p.over(reals), x)
      }
    } by {
      lowering_keeps_other_roots(reals, p, lowest, x)
    }

    a_number_in_the_range(reals, field, range, zero)
    textbook.expand_value(reals, p.over(reals), reals.zero())
    prove not (range.holds(reals, reals.zero()) and is_root(reals, p.over(reals), reals.zero()))
    prove is_at_most(reals, reals.zero(), reals.embed(low))
    prove every x: K.Element {
      if range.holds(reals, x) { is_at_most(reals, reals.zero(), x) and reals.sign(x) >= 0 }
    }
  }
}

proof fn the_roots_in_a_range_are_right<F: OrderedField, K: Extension<F> + OrderedField>(
  reals: K,
  p: Polynomial<F>,
  range: Range<F>,
) {
  spec field = p.ring

  require are_reals_for(reals, field), p.is_well_formed(), not p.is_zero(), range.is_reduced(field)

  claim if roots_in(p, range) returns intervals { are_the_roots_in(reals, p, range, intervals) }

  if roots_in(p, range) returns intervals {
    if for_descartes_rule(p, range) is some(lowered) {
      turn = first_with_sign(lowered, -field.sign(lowered.coefficient(0)))
      the_rule_is_only_used_where_it_applies(reals, p, range, lowered)
      the_root_above_zero_is_right(reals, lowered, p, turn, range, reals.zero())
      prove every x: K.Element {
        if range.holds(reals, x) and is_root(reals, p.over(reals), x) {
          intervals.size == 1 and intervals[0].holds(reals, x)
        }
      } by {
        the_root_above_zero_is_right(reals, lowered, p, turn, range, x)
      }
    } else {
      the_search_is_right(reals, p, range)
    }
  }
}
