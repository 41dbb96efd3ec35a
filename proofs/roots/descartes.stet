// Where Descartes' rule applies, it finds just the roots that the search would. In each theorem,
// reals stands for the real numbers, so it covers roots that aren't in the field.

part of roots

// The rule applies to crossing, which has the same roots as p, and as often, apart from zero.
spec fn is_crossing_for<F: OrderedField, K: Extension<F> + OrderedField>(
  reals: K,
  crossing: Polynomial<F>,
  p: Polynomial<F>,
  turn: Int,
) -> Bool {
  are_reals_for(reals, p.ring)
    and p.is_well_formed()
    and not p.is_zero()
    and crossing.ring == p.ring
    and crossing.is_well_formed()
    and not crossing.is_zero()
    and textbook.turns_at(reals, crossing.over(reals), turn)
    and every x: K.Element {
      if laws.is_nonzero(reals, x) {
        textbook.multiplicity(reals, crossing.over(reals), x)
          == textbook.multiplicity(reals, p.over(reals), x)
      }
    }
}

proof fn dividing_by_x_moves_the_terms<F: OrderedField>(p: Polynomial<F>) {
  spec (field, size) = (p.ring, p.coefficients.size)

  require p.is_well_formed(), not p.is_zero()

  claim if without_root_at_zero(p) returns divided {
    divided.ring == field
      and divided.is_well_formed()
      and divided.coefficients.size == size - lowest_power(p)
      and textbook.at(field, divided.coefficients, 0) != field.zero()
      and every k in 0..size {
        textbook.at(field, p.coefficients, k)
          == textbook.at(field, divided.coefficients, k - lowest_power(p))
      }
  }

  if without_root_at_zero(p) returns divided {
    lowest = lowest_power(p)
    prove every k in 0..size {
      textbook.at(field, p.coefficients, k) == textbook.at(field, divided.coefficients, k - lowest)
    }
  }
}

proof fn the_crossing_has_the_other_roots<F: OrderedField, K: Extension<F> + OrderedField>(
  reals: K,
  p: Polynomial<F>,
  x: K.Element,
) {
  spec field = p.ring

  require are_reals_for(reals, field), p.is_well_formed(), not p.is_zero()

  claim if without_root_at_zero(p) returns divided and without_content(divided) returns crossing {
    crossing.ring == field
      and crossing.is_well_formed()
      and not crossing.is_zero()
      and if laws.is_nonzero(reals, x) {
        textbook.multiplicity(reals, crossing.over(reals), x)
          == textbook.multiplicity(reals, p.over(reals), x)
      }
  }

  if without_root_at_zero(p) returns divided and without_content(divided) returns _ {
    dividing_by_x_moves_the_terms(p)
    exact_division.clearing_scales(reals, divided)
    if laws.is_nonzero(reals, x) {
      (factor, lowest) = (exact_division.clearing_factor(reals, divided), lowest_power(p))
      textbook.a_power_of_x_only_affects_zero(reals, p.over(reals), divided.over(reals), lowest, x)
      textbook.constants_dont_affect_multiplicity(reals, factor, divided.over(reals), x)
    }
  }
}

// Where the signs turn, once the root at zero is divided out.
spec fn turn_of<F: OrderedField>(p: Polynomial<F>) -> Int {
  first_with_sign(p, -p.ring.sign(p.coefficient(lowest_power(p)))) - lowest_power(p)
}

proof fn the_signs_are_read_rightly<F: OrderedField, K: Extension<F> + OrderedField>(
  reals: K,
  p: Polynomial<F>,
) {
  spec field = p.ring

  require are_reals_for(reals, field), p.is_well_formed(), not p.is_zero()
  require changes_sign_at_most_once(p)

  claim if without_root_at_zero(p) returns divided and without_content(divided) returns crossing {
    textbook.turns_at(reals, crossing.over(reals), turn_of(p))
  }

  if without_root_at_zero(p) returns divided and without_content(divided) returns _ {
    (lowest, turn) = (lowest_power(p), turn_of(p))
    first = field.sign(p.coefficient(lowest))
    dividing_by_x_moves_the_terms(p)
    prove every k in 0..divided.coefficients.size {
      field.sign(textbook.at(field, divided.coefficients, k))
        != if k < turn { -first } else { first }
    }

    exact_division.clearing_scales(reals, divided)
    factor = exact_division.clearing_factor(reals, divided)
    textbook.constants_dont_move_the_turn(reals, factor, divided.over(reals), turn)
  }
}

// A positive root is a simple root of both polynomials, and crossing changes sign just there.
proof fn about_a_positive_root<F: OrderedField, K: Extension<F> + OrderedField>(
  reals: K,
  crossing: Polynomial<F>,
  p: Polynomial<F>,
  turn: Int,
  root: K.Element,
  x: K.Element,
) {
  spec (simple, side) = (crossing.over(reals), laws.compare(reals, x, root))
  spec first = p.ring.sign(crossing.coefficient(0))

  require is_crossing_for(reals, crossing, p, turn), is_element(reals, x), reals.sign(x) >= 0
  require is_element(reals, root), reals.sign(root) == 1, is_root(reals, simple, root)

  claim not is_root(reals, textbook.derivative(reals, simple), root)
  claim textbook.multiplicity(reals, p.over(reals), root) == 1
  claim first != 0 and textbook.sign_at(reals, simple, x) == if first == 1 { -side } else { side }

  the_roots_are_the_same(reals, crossing, p, turn, root)
  textbook.descartes_rule(reals, simple, turn, root, x)
  textbook.a_derivative_has_the_root_once_less(reals, simple, root)
}

proof fn the_roots_are_the_same<F: OrderedField, K: Extension<F> + OrderedField>(
  reals: K,
  crossing: Polynomial<F>,
  p: Polynomial<F>,
  turn: Int,
  x: K.Element,
) {
  spec (simple, first) = (crossing.over(reals), p.ring.sign(crossing.coefficient(0)))

  require is_crossing_for(reals, crossing, p, turn), is_element(reals, x)

  claim first != 0 and reals.sign(textbook.at(reals, simple, 0)) == first
  claim is_root(reals, simple, x) == (x != reals.zero() and is_root(reals, p.over(reals), x))
}

proof fn a_positive_root_gives_a_true_record<F: OrderedField, K: Extension<F> + OrderedField>(
  reals: K,
  crossing: Polynomial<F>,
  p: Polynomial<F>,
  turn: Int,
  root: K.Element,
  bound: F.Element,
  interval: Root<F>,
) {
  spec (field, simple) = (p.ring, crossing.over(reals))

  require is_crossing_for(reals, crossing, p, turn), is_element(field, bound)
  require textbook.is_in_span(reals, reals.zero(), root, reals.embed(bound))
  require is_root(reals, simple, root), Polynomial.one(field) returns _
  require interval
    == rough_root(Frozen.of(crossing), Frozen.of(Polynomial.one(field)), field.zero(), bound)

  claim interval.closes_in_on(reals, p, root)

  prove reals.sign(root) == 1 and is_below(reals, reals.zero(), reals.embed(bound))
  polynomial.zero_and_one_are_right(field)
  polynomial.sign_is_right(reals, crossing, bound)
  about_a_positive_root(reals, crossing, p, turn, root, reals.embed(bound))
  prove textbook.at(field, interval.repeats.coefficients, 0) == field.one()
  prove has_root_once_less(reals, interval.repeats, p, root)
  prove every x: K.Element {
    if is_element(reals, x) {
      is_root(reals, simple, x) == (x != reals.zero() and is_root(reals, p.over(reals), x))
    }
  } by {
    the_roots_are_the_same(reals, crossing, p, turn, x)
  }

  prove every x: K.Element {
    if interval.sign_at_high != 0 and is_element(reals, x) and is_at_most(reals, reals.zero(), x) {
      side = laws.compare(reals, x, root)
      textbook.sign_at(reals, simple, x) == if interval.sign_at_high == 1 { side } else { -side }
    }
  } by {
    about_a_positive_root(reals, crossing, p, turn, root, x)
  }
}

proof fn the_rule_finds_the_root<F: OrderedField, K: Extension<F> + OrderedField>(
  reals: K,
  crossing: Polynomial<F>,
  p: Polynomial<F>,
  turn: Int,
  range: Range<F>,
  x: K.Element,
) {
  spec (field, simple) = (p.ring, crossing.over(reals))
  spec is_wanted = range.holds(reals, x) and is_root(reals, p.over(reals), x)

  require is_crossing_for(reals, crossing, p, turn), range.is_reduced(field)
  require crossing == without_content(without_root_at_zero(p))
  require range.has_only_positive_roots(reals, p), root_by_descartes_rule(p, range) returns _

  claim if root_by_descartes_rule(p, range) is some(kept) {
    kept.is_within(field, range)
      and (any root: K.Element { kept.isolates(reals, p, root) })
      and (kept.holds(reals, x) or not is_wanted)
  } else {
    not is_wanted
  }

  (bound, first) = (root_bound(crossing, range), field.sign(crossing.coefficient(0)))
  far = reals.embed(bound)
  roots_are_inside_the_bound(reals, crossing, range, x)
  doubling_passes(crossing, range, root_bound<F>.given(crossing, range).passes())
  polynomial.sign_is_right(reals, crossing, bound)
  the_roots_are_the_same(reals, crossing, p, turn, if is_wanted { x } else { far })
  if field.sign(crossing.evaluate(bound)) == first {
    if is_wanted { about_a_positive_root(reals, crossing, p, turn, x, far) }
  } else {
    whole = rough_root(Frozen.of(crossing), Frozen.of(Polynomial.one(field)), field.zero(), bound)
    prove whole.within(range) returns _ and whole.within(range) == root_by_descartes_rule(p, range)
    textbook.a_root_comes_before_another_sign(reals, simple, far)
    prove every root: K.Element {
      if textbook.is_in_span(reals, reals.zero(), root, far) and is_root(reals, simple, root) {
        if whole.within(range) is some(kept) {
          kept.is_within(field, range)
            and kept.isolates(reals, p, root)
            and (kept.holds(reals, x) or not is_wanted)
        } else {
          not is_wanted
        }
      }
    } by {
      a_positive_root_gives_a_true_record(reals, crossing, p, turn, root, bound, whole)
      within_is_right(reals, p, whole, root, range)
      if is_wanted { about_a_positive_root(reals, crossing, p, turn, root, x) }

      // A root at the low end would be in the range, and so would be this one.
      if whole.within(range) is some(kept)
          and is_root(reals, p.over(reals), reals.embed(kept.low)) {
        prove range.holds(reals, reals.embed(kept.low))
        the_roots_are_the_same(reals, crossing, p, turn, reals.embed(kept.low))
        about_a_positive_root(reals, crossing, p, turn, root, reals.embed(kept.low))
      }
    }
  }
}

spec fn Range.has_only_positive_roots<F: OrderedField, K: Extension<F> + OrderedField>(
  self,
  reals: K,
  p: Polynomial<F>,
) -> Bool {
  every x: K.Element {
    if @holds(reals, x) and is_root(reals, p.over(reals), x) { reals.sign(x) == 1 }
  }
}

proof fn the_rule_is_true_where_it_applies<F: OrderedField, K: Extension<F> + OrderedField>(
  reals: K,
  p: Polynomial<F>,
  range: Range<F>,
  crossing: Polynomial<F>,
) {
  spec field = p.ring

  require are_reals_for(reals, field), p.is_well_formed(), not p.is_zero(), range.is_reduced(field)
  require descartes_rule_applies(p, range)
  require without_content(without_root_at_zero(p)) returns _
  require crossing == without_content(without_root_at_zero(p))

  claim is_crossing_for(reals, crossing, p, turn_of(p))
  claim range.has_only_positive_roots(reals, p)

  zero = field.zero()
  if range.low.number() is some(low) {
    the_crossing_has_the_other_roots(reals, p, reals.zero())
    the_signs_are_read_rightly(reals, p)
    prove every x: K.Element {
      if laws.is_nonzero(reals, x) {
        textbook.multiplicity(reals, crossing.over(reals), x)
          == textbook.multiplicity(reals, p.over(reals), x)
      }
    } by {
      the_crossing_has_the_other_roots(reals, p, x)
    }

    a_number_in_the_range(reals, field, range, zero)
    textbook.expand_value(reals, p.over(reals), reals.zero())
    prove not (range.holds(reals, reals.zero()) and is_root(reals, p.over(reals), reals.zero()))
    prove is_at_most(reals, reals.zero(), reals.embed(low))
    prove every x: K.Element {
      if range.holds(reals, x) { is_at_most(reals, reals.zero(), x) and reals.sign(x) >= 0 }
    }
  }
}

proof fn the_roots_in_a_range_are_right<F: OrderedField, K: Extension<F> + OrderedField>(
  reals: K,
  p: Polynomial<F>,
  range: Range<F>,
) {
  spec field = p.ring

  require are_reals_for(reals, field), p.is_well_formed(), not p.is_zero(), range.is_reduced(field)

  claim if roots_in(p, range) returns intervals { are_the_roots_in(reals, p, range, intervals) }

  if roots_in(p, range) returns intervals {
    if descartes_rule_applies(p, range) and descartes_rule_pays(p) {
      (crossing, turn) = (without_content(without_root_at_zero(p)), turn_of(p))
      the_rule_is_true_where_it_applies(reals, p, range, crossing)
      the_rule_finds_the_root(reals, crossing, p, turn, range, reals.zero())
      prove every x: K.Element {
        if range.holds(reals, x) and is_root(reals, p.over(reals), x) {
          intervals.size == 1 and intervals[0].holds(reals, x)
        }
      } by {
        the_rule_finds_the_root(reals, crossing, p, turn, range, x)
      }
    } else {
      the_search_is_right(reals, p, range)
    }
  }
}
