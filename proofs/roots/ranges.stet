// A range gives every root that's in it, and no other. In each theorem, reals stands for the real
// numbers, so it covers roots that aren't in the field.

part of roots

// The real number x is in the range from low to high.
pub spec fn is_in_range<F: OrderedField, K: Extension<F> + OrderedField>(
  reals: K,
  field: F,
  low: End<F>,
  high: End<F>,
  x: K.Element,
) -> Bool {
  is_element(reals, x)
    and match low {
      :included(at) => is_at_most(reals, reals.embed(field.reduce(at)), x)
      :excluded(at) => is_below(reals, reals.embed(field.reduce(at)), x)
      :absent => true
    }
    and match high {
      :included(at) => is_at_most(reals, x, reals.embed(field.reduce(at)))
      :excluded(at) => is_below(reals, x, reals.embed(field.reduce(at)))
      :absent => true
    }
}

// The intervals are in order and don't touch, each isolates a root and lies wholly within the
// range, and each root in the range is in one.
pub proof fn a_range_gives_just_its_roots<F: OrderedField, K: Extension<F> + OrderedField>(
  reals: K,
  p: Polynomial<F>,
  low: End<F>,
  high: End<F>,
) {
  spec field = p.ring

  require are_reals_for(reals, field), p.is_well_formed()

  claim if isolate_roots_in(p, low, high) returns intervals { are_apart(field, intervals) }

  claim if isolate_roots_in(p, low, high) returns intervals {
    every interval in intervals {
      any root: K.Element { interval.isolates(reals, p, root) }
    }
  }

  claim if isolate_roots_in(p, low, high) returns intervals {
    every interval in intervals {
      every x: K.Element {
        if interval.holds(reals, x) { is_in_range(reals, field, low, high, x) }
      }
    }
  }

  claim if isolate_roots_in(p, low, high) returns intervals {
    every x: K.Element {
      if is_in_range(reals, field, low, high, x) and is_root(reals, p.over(reals), x) {
        any interval in intervals { interval.holds(reals, x) }
      }
    }
  }

  if isolate_roots_in(p, low, high) returns _ {
    range = Range { low: low.reduced(field), high: high.reduced(field) }
    prove range.is_reduced(field)
    the_roots_in_a_range_are_right(reals, p, range)
    prove every x: K.Element {
      range.holds(reals, x) == is_in_range(reals, field, low, high, x)
    }
  }
}

// An interval that holds one of the range's ends is just that point.
pub proof fn a_root_at_an_end_is_a_point<F: OrderedField, K: Extension<F> + OrderedField>(
  reals: K,
  p: Polynomial<F>,
  low: End<F>,
  high: End<F>,
  number: F.Element,
) {
  spec (field, at) = (p.ring, p.ring.reduce(number))

  require are_reals_for(reals, field), p.is_well_formed()
  require low.number() == number or high.number() == number
  require is_root(reals, p.over(reals), reals.embed(at))

  claim if isolate_roots_in(p, low, high) returns intervals {
    every interval in intervals {
      if interval.holds(reals, reals.embed(at)) { interval.low == at and interval.high == at }
    }
  }

  if isolate_roots_in(p, low, high) returns intervals {
    range = Range { low: low.reduced(field), high: high.reduced(field) }
    the_roots_in_a_range_are_right(reals, p, range)
    polynomial.sign_is_right(reals, p, at)
    prove every interval in intervals {
      every root: K.Element {
        if interval.isolates(reals, p, root) and interval.holds(reals, reals.embed(at)) {
          interval.low == at and interval.high == at
        }
      }
    } by {
      an_interval_holds_one_root(reals, p, interval, root, root)
      prove interval.is_within(field, range)

      // An end of the range can only be an end of the interval, where no root is unless it's a
      // point.
      prove interval.low == at or interval.high == at
    }
  }
}

// If a range is cut in two, and just one side gets the cut, then just one side finds each root.
pub proof fn a_cut_neither_loses_nor_repeats_a_root<F: OrderedField, K: Extension<F> + OrderedField>(
  reals: K,
  p: Polynomial<F>,
  low: End<F>,
  below_cut: End<F>,
  above_cut: End<F>,
  high: End<F>,
  x: K.Element,
) {
  spec field = p.ring

  require are_reals_for(reals, field), p.is_well_formed()
  require below_cut.number() == above_cut.number()
  require (below_cut is :included(_) and above_cut is :excluded(_))
    or (below_cut is :excluded(_) and above_cut is :included(_))
  require is_in_range(reals, field, low, high, x), is_root(reals, p.over(reals), x)

  claim if isolate_roots_in(p, low, below_cut) returns lower
      and isolate_roots_in(p, above_cut, high) returns upper {
    (any interval in lower { interval.holds(reals, x) })
      != (any interval in upper { interval.holds(reals, x) })
  }

  a_range_gives_just_its_roots(reals, p, low, below_cut)
  a_range_gives_just_its_roots(reals, p, above_cut, high)
  prove is_in_range(reals, field, low, below_cut, x)
    != is_in_range(reals, field, above_cut, high, x)
}

spec fn Range.is_reduced(self, field: F) -> Bool {
  (if @low.number() is some(low) { is_element(field, low) })
    and if @high.number() is some(high) { is_element(field, high) }
}

// The same as is_in_range, for ends that are already reduced.
spec fn Range.holds<F: OrderedField, K: Extension<F> + OrderedField>(
  self,
  reals: K,
  x: K.Element,
) -> Bool {
  is_element(reals, x)
    and match @low {
      :included(at) => is_at_most(reals, reals.embed(at), x)
      :excluded(at) => is_below(reals, reals.embed(at), x)
      :absent => true
    }
    and match @high {
      :included(at) => is_at_most(reals, x, reals.embed(at))
      :excluded(at) => is_below(reals, x, reals.embed(at))
      :absent => true
    }
}

// The interval starts no lower than the range does, and ends no higher.
spec fn Root.is_within(self, field: F, range: Range<F>) -> Bool {
  starts_inside = match range.low {
    :included(at) => is_at_most(field, at, @low)
    :excluded(at) => is_below(field, at, @low)
    :absent => true
  }

  starts_inside and match range.high {
    :included(at) => is_at_most(field, @high, at)
    :excluded(at) => is_below(field, @high, at)
    :absent => true
  }
}

proof fn a_number_in_the_range<F: OrderedField, K: Extension<F> + OrderedField>(
  reals: K,
  field: F,
  range: Range<F>,
  number: F.Element,
) {
  require are_reals_for(reals, field), range.is_reduced(field), is_element(field, number)
  claim range.has(field, number) == range.holds(reals, reals.embed(number))

  if range.low.number() is some(low) { order_is_right(field, number, low) }

  // The other end goes the same way.
  if range.high.number() is some(high) { order_is_right(field, number, high) }
}

proof fn a_number_outside_the_range<F: OrderedField, K: Extension<F> + OrderedField>(
  reals: K,
  field: F,
  range: Range<F>,
  number: F.Element,
  x: K.Element,
) {
  require are_reals_for(reals, field), range.is_reduced(field), is_element(field, number)

  claim if range.holds(reals, x) and range.starts_after(field, number) {
    is_below(reals, reals.embed(number), x)
  }

  claim if range.holds(reals, x) and range.ends_before(field, number) {
    is_below(reals, x, reals.embed(number))
  }

  if range.low.number() is some(low) { order_is_right(field, number, low) }

  // The other end goes the same way.
  if range.high.number() is some(high) {
    order_is_right(field, number, high)
    textbook.order_of_images(reals, field, number, high)
  }
}

proof fn within_is_right<F: OrderedField, K: Extension<F> + OrderedField>(
  reals: K,
  p: Polynomial<F>,
  interval: Root<F>,
  root: K.Element,
  range: Range<F>,
) {
  spec field = p.ring

  require interval.closes_in_on(reals, p, root), range.is_reduced(field)

  claim if interval.within(range) returns found {
    if found is some(kept) {
      kept.closes_in_on(reals, p, root)
        and kept.is_inside(field, interval)
        and kept.is_within(field, range)
    } else {
      not range.holds(reals, root)
    }
  }

  about_closing_in(reals, p, interval, root)
  if interval.within(range) returns found {
    if range.low.number() is some(low) { compare_to_is_right(reals, p, interval, root, low) }
    if range.high.number() is some(high) { compare_to_is_right(reals, p, interval, root, high) }
    if range.low.number() is some(low) and root == reals.embed(low) {
      prove found == interval.point_within(range, low)
      a_point_is_right(reals, p, interval, range, low)
    } else if found is not none
        and range.high.number() is some(high)
        and root == reals.embed(high) {
      prove found == interval.point_within(range, high)
      a_point_is_right(reals, p, interval, range, high)
    } else if found is some(kept) {
      passes = Root.within<F>.given(interval, range).passes()
      fitting_passes(reals, p, interval, root, range, passes)
      prove kept == Root.within<F>.given(interval, range).after(passes).root
      prove range.has(field, kept.low) and range.has(field, kept.high)
      about_closing_in(reals, p, kept, root)
      a_number_in_the_range(reals, field, range, kept.low)
      a_number_in_the_range(reals, field, range, kept.high)
    } else if range.high.number() is some(high) and root == reals.embed(high) {
      a_point_is_right(reals, p, interval, range, high)
    }
  }
}

proof fn a_point_is_right<F: OrderedField, K: Extension<F> + OrderedField>(
  reals: K,
  p: Polynomial<F>,
  interval: Root<F>,
  range: Range<F>,
  number: F.Element,
) {
  spec (field, root) = (p.ring, reals.embed(number))

  require interval.closes_in_on(reals, p, root), range.is_reduced(field), is_element(field, number)

  claim if interval.point_within(range, number) is some(kept) {
    kept.closes_in_on(reals, p, root)
      and kept.is_inside(field, interval)
      and kept.is_within(field, range)
  } else {
    not range.holds(reals, root)
  }

  a_number_in_the_range(reals, field, range, number)
}

proof fn fitting_passes<F: OrderedField, K: Extension<F> + OrderedField>(
  reals: K,
  p: Polynomial<F>,
  interval: Root<F>,
  root: K.Element,
  range: Range<F>,
  n: Int,
) {
  spec close = Root.within<F>.given(interval, range).after(n).root

  require interval.closes_in_on(reals, p, root),
    n >= 0,
    Root.within<F>.given(interval, range).reaches(n)
  decreases n

  claim close.closes_in_on(reals, p, root) and close.is_inside(p.ring, interval)

  if n > 0 {
    fitting_passes(reals, p, interval, root, range, n - 1)
    before = Root.within<F>.given(interval, range).after(n - 1).root
    halving_keeps_the_root(reals, p, before, root)
  }
}
