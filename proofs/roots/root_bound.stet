// No root in the range is as far from zero as root_bound says.

part of roots

proof fn the_excess_is_right<F: OrderedField, K: Extension<F> + OrderedField>(
  reals: K,
  p: Polynomial<F>,
) {
  spec (field, size) = (p.ring, p.coefficients.size)

  require are_reals_for(reals, field), p.is_well_formed(), not p.is_zero()

  claim if leading_excess(p) returns excess {
    excess.ring == field
      and excess.is_well_formed()
      and textbook.is_excess(reals, excess.over(reals), p.over(reals))
  }

  if leading_excess(p) returns excess {
    prove every k in 0..size {
      magnitude = laws.magnitude(field, textbook.at(field, p.coefficients, k))
      polynomial.term(field, excess.coefficients, k)
        == if k == size - 1 { magnitude } else { field.neg(magnitude) }
    }

    prove excess.coefficients.size == size
    prove every k, c in excess.coefficients { is_element(field, c) }

    prove every k in 0..size {
      magnitude = laws.magnitude(reals, textbook.at(reals, p.over(reals), k))
      textbook.at(reals, excess.over(reals), k)
        == if k == size - 1 { magnitude } else { reals.neg(magnitude) }
    } by {
      c = textbook.at(field, p.coefficients, k)
      laws.image_of_a_negative(reals, field, c)
      laws.image_of_a_negative(reals, field, field.neg(c))
    }
  }
}

proof fn doubling_passes<F: OrderedField>(p: Polynomial<F>, range: Range<F>, n: Int) {
  spec bound = root_bound<F>.given(p, range).after(n).bound

  require laws.is_ordered_field(p.ring), n >= 0, root_bound<F>.given(p, range).reaches(n)
  decreases n

  claim is_element(p.ring, bound) and p.ring.sign(bound) == 1

  if n > 0 { doubling_passes(p, range, n - 1) }
}

proof fn roots_are_inside_the_bound<F: OrderedField, K: Extension<F> + OrderedField>(
  reals: K,
  p: Polynomial<F>,
  range: Range<F>,
  x: K.Element,
) {
  spec field = p.ring

  require are_reals_for(reals, field), p.is_well_formed(), not p.is_zero(), range.is_reduced(field)

  claim if root_bound(p, range) returns bound {
    is_element(field, bound) and is_below(field, field.neg(bound), bound)
  }

  claim if root_bound(p, range) returns bound
      and range.holds(reals, x)
      and is_root(reals, p.over(reals), x) {
    is_below(reals, reals.embed(field.neg(bound)), x) and is_below(reals, x, reals.embed(bound))
  }

  if root_bound(p, range) returns bound {
    (excess, far) = (leading_excess(p), reals.embed(bound))
    doubling_passes(p, range, root_bound<F>.given(p, range).passes())
    prove is_below(field, field.neg(bound), field.zero()) and is_below(field, field.zero(), bound)
    the_excess_is_right(reals, p)
    polynomial.sign_is_right(reals, excess, bound)
    laws.image_of_a_negative(reals, field, bound)
    if range.is_nearer_than(field, bound) {
      a_number_outside_the_range(reals, field, range, bound, x)
      a_number_outside_the_range(reals, field, range, field.neg(bound), x)
    } else if is_element(reals, x) {
      laws.magnitude_bounds(reals, x)
      laws.negating_reverses_order(reals, far, laws.magnitude(reals, x))
      if is_at_most(reals, far, laws.magnitude(reals, x)) {
        textbook.the_excess_is_a_floor(reals, excess.over(reals), p.over(reals), far, x)
      }
    }
  }
}
