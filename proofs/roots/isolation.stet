// Isolation finds every real root, each in an interval of its own. In each theorem, reals stands
// for the real numbers, so it covers roots that aren't in the field.

part of roots

// The intervals are in order and don't touch, each isolates a root, and each root is in one. What
// it means to isolate a root is spelled out by an_interval_holds_one_root.
pub proof fn isolation_finds_each_root_once<F: OrderedField, K: Extension<F> + OrderedField>(
  reals: K,
  p: Polynomial<F>,
) {
  require are_reals_for(reals, p.ring), p.is_well_formed()

  claim if isolate_roots(p) returns intervals { are_apart(p.ring, intervals) }

  claim if isolate_roots(p) returns intervals {
    every interval in intervals {
      any root: K.Element { interval.isolates(reals, p, root) }
    }
  }

  claim if isolate_roots(p) returns intervals {
    every x: K.Element {
      if is_element(reals, x) and is_root(reals, p.over(reals), x) {
        any interval in intervals { interval.holds(reals, x) }
      }
    }
  }

  if isolate_roots(p) returns _ {
    the_search_is_right(reals, p, Range<F> { low: :absent, high: :absent })
  }
}

inline spec fn are_the_roots_in<F: OrderedField, K: Extension<F> + OrderedField>(
  reals: K,
  p: Polynomial<F>,
  range: Range<F>,
  intervals: [Root<F>],
) -> Bool {
  are_apart(p.ring, intervals)
    and (every interval in intervals { interval.is_within(p.ring, range) })
    and (every interval in intervals {
      any root: K.Element { interval.isolates(reals, p, root) }
    })
    and every x: K.Element {
      if range.holds(reals, x) and is_root(reals, p.over(reals), x) {
        any interval in intervals { interval.holds(reals, x) }
      }
    }
}

proof fn the_search_is_right<F: OrderedField, K: Extension<F> + OrderedField>(
  reals: K,
  p: Polynomial<F>,
  range: Range<F>,
) {
  require are_reals_for(reals, p.ring),
    p.is_well_formed(),
    not p.is_zero(),
    range.is_reduced(p.ring)

  claim if search(p, range) returns intervals { are_the_roots_in(reals, p, range, intervals) }

  if search(p, range) returns intervals {
    chain = SturmChain.new(p)
    sturm.a_new_chain_is_right(reals, p)
    bound = root_bound(chain.square_free(), range)
    searching_passes(reals, p, range, chain, bound, search<F>.given(p, range).loop(1).passes())
    the_bound_covers_every_root(reals, p, range, chain, bound)
    unfold are_found_up_to(reals, p, range, intervals, bound)
  }
}

// Each interval has its ends in order, and is wholly below all those after it.
pub spec fn are_apart<F: OrderedField>(field: F, intervals: [Root<F>]) -> Bool {
  every j, later in intervals {
    is_element(field, later.low)
      and is_element(field, later.high)
      and is_at_most(field, later.low, later.high)
      and every i in 0..j { is_below(field, intervals[i].high, later.low) }
  }
}

// The search works upward, and has finished with every number of the range up to reached.
spec fn are_found_up_to<F: OrderedField, K: Extension<F> + OrderedField>(
  reals: K,
  p: Polynomial<F>,
  range: Range<F>,
  intervals: [Root<F>],
  reached: F.Element,
) -> Bool {
  opaque

  are_apart(p.ring, intervals)
    and (every interval in intervals {
      is_at_most(p.ring, interval.high, reached) and interval.is_within(p.ring, range)
    })
    and (every interval in intervals {
      any root: K.Element { interval.isolates(reals, p, root) }
    })
    and every x: K.Element {
      if range.holds(reals, x)
          and is_root(reals, p.over(reals), x)
          and is_at_most(reals, x, reals.embed(reached)) {
        any interval in intervals { interval.holds(reals, x) }
      }
    }
}

// The ends are in order, and have the chain's true counts.
spec fn Span.is_true<F: OrderedField, K: Extension<F> + OrderedField>(
  self,
  reals: K,
  field: F,
  chain: SturmChain<F>,
) -> Bool {
  is_element(field, @low.at)
    and is_element(field, @high.at)
    and is_below(field, @low.at, @high.at)
    and @low.sign_changes == textbook.changes_at(reals, chain.over(reals), reals.embed(@low.at))
    and @high.sign_changes == textbook.changes_at(reals, chain.over(reals), reals.embed(@high.at))
}

inline spec fn Span.holds<F: OrderedField, K: Extension<F> + OrderedField>(
  self,
  reals: K,
  x: K.Element,
) -> Bool {
  textbook.is_in_span(reals, reals.embed(@low.at), x, reals.embed(@high.at))
}

// The spans meet end to end, from bound downward, and this is where the first n of them stop.
inline spec fn lowest_end<F: OrderedField>(
  pending: [Span<F>],
  n: Int,
  bound: F.Element,
) -> F.Element {
  if 0 < n <= pending.size { pending[n - 1].low.at } else { bound }
}

spec fn are_end_to_end<F: OrderedField, K: Extension<F> + OrderedField>(
  reals: K,
  field: F,
  chain: SturmChain<F>,
  pending: [Span<F>],
  bound: F.Element,
) -> Bool {
  every i, span in pending {
    span.is_true(reals, field, chain) and span.high.at == lowest_end(pending, i, bound)
  }
}

proof fn the_bound_covers_every_root<F: OrderedField, K: Extension<F> + OrderedField>(
  reals: K,
  p: Polynomial<F>,
  range: Range<F>,
  chain: SturmChain<F>,
  bound: F.Element,
) {
  spec field = p.ring

  require chain.is_for(reals, p), p.is_well_formed(), range.is_reduced(field)
  require root_bound(chain.square_free(), range) returns _,
    bound == root_bound(chain.square_free(), range)

  claim is_element(field, bound) and is_below(field, field.neg(bound), bound)
  claim every x: K.Element {
    if range.holds(reals, x) and is_root(reals, p.over(reals), x) {
      is_below(reals, reals.embed(field.neg(bound)), x) and is_below(reals, x, reals.embed(bound))
    }
  } by {
    roots_are_inside_the_bound(reals, chain.square_free(), range, x)
  }

  sturm.open_the_chain(reals, p, chain, reals.zero())
  roots_are_inside_the_bound(reals, chain.square_free(), range, reals.zero())
}

proof fn skipping_a_span<F: OrderedField, K: Extension<F> + OrderedField>(
  reals: K,
  p: Polynomial<F>,
  range: Range<F>,
  intervals: [Root<F>],
  span: Span<F>,
) {
  spec field = p.ring

  require are_reals_for(reals, field), p.is_well_formed()
  require is_element(field, span.low.at),
    is_element(field, span.high.at),
    is_below(field, span.low.at, span.high.at)
  require are_found_up_to(reals, p, range, intervals, span.low.at)
  require every x: K.Element {
    not (span.holds(reals, x) and range.holds(reals, x) and is_root(reals, p.over(reals), x))
  }

  claim are_found_up_to(reals, p, range, intervals, span.high.at)
}

proof fn skipping_an_empty_span<F: OrderedField, K: Extension<F> + OrderedField>(
  reals: K,
  p: Polynomial<F>,
  range: Range<F>,
  chain: SturmChain<F>,
  intervals: [Root<F>],
  span: Span<F>,
) {
  require chain.is_for(reals, p), p.is_well_formed(), span.is_true(reals, p.ring, chain)
  require span.low.sign_changes <= span.high.sign_changes,
    are_found_up_to(reals, p, range, intervals, span.low.at)

  claim are_found_up_to(reals, p, range, intervals, span.high.at)

  prove every x: K.Element {
    not (span.holds(reals, x) and is_root(reals, p.over(reals), x))
  } by {
    sturm.open_the_chain(reals, p, chain, x)
    textbook.roots_are_counted(
      reals,
      chain.over(reals),
      reals.embed(span.low.at),
      x,
      x,
      reals.embed(span.high.at),
    )
  }
}

spec fn Span.has_just<F: OrderedField, K: Extension<F> + OrderedField>(
  self,
  reals: K,
  p: Polynomial<F>,
  root: K.Element,
) -> Bool {
  every x: K.Element {
    if @holds(reals, x) and is_root(reals, p.over(reals), x) { x == root }
  }
}

inline spec fn Root.is_in<F: OrderedField>(self, field: F, span: Span<F>) -> Bool {
  is_at_most(field, span.low.at, @low) and is_at_most(field, @high, span.high.at)
}

// A root's record starts out true.
proof fn one_fall_gives_a_true_record<F: OrderedField, K: Extension<F> + OrderedField>(
  reals: K,
  p: Polynomial<F>,
  chain: SturmChain<F>,
  span: Span<F>,
  interval: Root<F>,
) {
  spec (field, simple) = (p.ring, chain.square_free())

  require chain.is_for(reals, p), p.is_well_formed(), span.is_true(reals, field, chain)
  require span.low.sign_changes - span.high.sign_changes == 1
  require interval
    == rough_root(Frozen.of(simple), Frozen.of(chain.repeats), span.low.at, span.high.at)

  claim interval.is_in(field, span)
  claim any root: K.Element {
    span.holds(reals, root)
      and span.has_just(reals, p, root)
      and interval.closes_in_on(reals, p, root)
  }

  (low, high) = (reals.embed(span.low.at), reals.embed(span.high.at))
  sturm.open_the_chain(reals, p, chain, low)
  polynomial.sign_is_right(reals, simple, span.high.at)
  prove every x: K.Element {
    if is_element(reals, x) {
      is_root(reals, simple.over(reals), x) == is_root(reals, p.over(reals), x)
    }
  }

  textbook.sturms_theorem(reals, chain.over(reals), low, high)
  prove every root: K.Element {
    if span.holds(reals, root) and is_root(reals, simple.over(reals), root) {
      span.has_just(reals, p, root) and interval.closes_in_on(reals, p, root)
    }
  } by {
    textbook.the_only_root_is_a_crossing(reals, chain.over(reals), low, root, high)
    sturm.open_the_chain(reals, p, chain, root)
    prove has_root_once_less(reals, chain.repeats, p, root)

    unfold interval.closes_in_on(reals, p, root)
  }
}

proof fn adding_an_interval<F: OrderedField, K: Extension<F> + OrderedField>(
  reals: K,
  p: Polynomial<F>,
  range: Range<F>,
  intervals: [Root<F>],
  span: Span<F>,
  interval: Root<F>,
  root: K.Element,
) {
  spec (field, longer) = (p.ring, intervals + [interval])

  require interval.closes_in_on(reals, p, root), span.has_just(reals, p, root)
  require is_element(field, span.low.at),
    is_element(field, span.high.at),
    interval.is_in(field, span)
  require are_found_up_to(reals, p, range, intervals, span.low.at)
  require intervals.size == 0 or intervals[intervals.size - 1].high != interval.low
  require span.holds(reals, root), range.is_reduced(field), interval.is_within(field, range)

  claim are_found_up_to(reals, p, range, longer, span.high.at)

  unfold are_found_up_to(reals, p, range, intervals, span.low.at)
  prove every earlier in intervals { is_below(field, earlier.high, interval.low) } by {
    prove is_at_most(field, earlier.high, intervals[intervals.size - 1].high)
  }

  // A root at the low end would be in this span, or in an earlier interval.
  a_number_in_the_range(reals, field, range, interval.low)
  prove interval.isolates(reals, p, root)
}

// This is the inner loop, which moves an interval away from the one before it.
proof fn separating_passes<F: OrderedField, K: Extension<F> + OrderedField>(
  reals: K,
  p: Polynomial<F>,
  range: Range<F>,
  root: K.Element,
  pass: Int,
  n: Int,
) {
  spec start = search<F>.given(p, range).after(pass, 0).root
  spec interval = search<F>.given(p, range).after(pass, n).root

  require n >= 0, search<F>.given(p, range).reaches(pass, n), start.closes_in_on(reals, p, root)
  decreases n

  claim interval.closes_in_on(reals, p, root) and interval.is_inside(p.ring, start)

  if n > 0 {
    separating_passes(reals, p, range, root, pass, n - 1)
    before = search<F>.given(p, range).after(pass, n - 1).root
    halving_keeps_the_root(reals, p, before, root)
    prove before.halved() returns _
  }
}

// This is a pass whose span has one root, which is added if it's in the range.
proof fn a_pass_with_one_root<F: OrderedField, K: Extension<F> + OrderedField>(
  reals: K,
  p: Polynomial<F>,
  range: Range<F>,
  chain: SturmChain<F>,
  span: Span<F>,
  pass: Int,
) {
  spec field = p.ring
  spec earlier = search<F>.given(p, range).after(pass).roots
  spec intervals = search<F>.given(p, range).after(pass + 1).roots
  spec stack = search<F>.given(p, range).after(pass).pending

  require p.is_well_formed(), not p.is_zero(), range.is_reduced(field)
  require pass >= 0, search<F>.given(p, range).reaches(pass + 1)
  require chain == SturmChain.new(p), chain.is_for(reals, p)
  require stack.size > 0, span == stack[stack.size - 1], span.is_true(reals, field, chain)
  require not range.starts_after(field, span.high.at), not range.ends_before(field, span.low.at)
  require span.low.sign_changes - span.high.sign_changes == 1
  require are_found_up_to(reals, p, range, earlier, span.low.at)

  claim are_found_up_to(reals, p, range, intervals, span.high.at)
  claim search<F>.given(p, range).after(pass + 1).pending == stack[..stack.size - 1]

  sturm.open_the_chain(reals, p, chain, reals.zero())
  first =
    rough_root(Frozen.of(chain.square_free()), Frozen.of(chain.repeats), span.low.at, span.high.at)
  one_fall_gives_a_true_record(reals, p, chain, span, first)
  prove first.within(range) returns _
  prove every root: K.Element {
    if span.holds(reals, root)
        and span.has_just(reals, p, root)
        and first.closes_in_on(reals, p, root) {
      are_found_up_to(reals, p, range, intervals, span.high.at)
    }
  } by {
    within_is_right(reals, p, first, root, range)
    if first.within(range) is some(kept) {
      added = intervals[earlier.size]
      prove intervals == earlier + [added]
      if earlier.size > 0 {
        separating_passes(reals, p, range, root, pass, search<F>.given(p, range).passes(pass))
      }

      prove added.closes_in_on(reals, p, root) and added.is_inside(field, kept)
      prove added.is_within(field, range)
      adding_an_interval(reals, p, range, earlier, span, added, root)
    } else {
      prove intervals == earlier
      skipping_a_span(reals, p, range, earlier, span)
    }
  }
}

proof fn searching_passes<F: OrderedField, K: Extension<F> + OrderedField>(
  reals: K,
  p: Polynomial<F>,
  range: Range<F>,
  chain: SturmChain<F>,
  bound: F.Element,
  n: Int,
) {
  spec field = p.ring
  spec intervals = search<F>.given(p, range).after(n).roots
  spec pending = search<F>.given(p, range).after(n).pending

  require p.is_well_formed(), not p.is_zero(), n >= 0, search<F>.given(p, range).reaches(n)
  require range.is_reduced(field),
    chain == SturmChain.new(p),
    chain.is_for(reals, p),
    bound == root_bound(chain.square_free(), range)
  decreases n

  claim are_end_to_end(reals, field, chain, pending, bound)
  claim are_found_up_to(reals, p, range, intervals, lowest_end(pending, pending.size, bound))

  sturm.open_the_chain(reals, p, chain, reals.zero())
  if n == 0 {
    the_bound_covers_every_root(reals, p, range, chain, bound)
    sturm.sign_changes_is_right(reals, p, chain, field.neg(bound))
    sturm.sign_changes_is_right(reals, p, chain, bound)
  } else {
    searching_passes(reals, p, range, chain, bound, n - 1)
    earlier = search<F>.given(p, range).after(n - 1).roots
    stack = search<F>.given(p, range).after(n - 1).pending
    span = stack[stack.size - 1]
    count = span.low.sign_changes - span.high.sign_changes
    prove span.is_true(reals, field, chain)
    if range.starts_after(field, span.high.at) or range.ends_before(field, span.low.at) {
      prove every x: K.Element { not (span.holds(reals, x) and range.holds(reals, x)) } by {
        a_number_outside_the_range(reals, field, range, span.low.at, x)
        a_number_outside_the_range(reals, field, range, span.high.at, x)
      }

      skipping_a_span(reals, p, range, earlier, span)
    } else if count == 1 {
      a_pass_with_one_root(reals, p, range, chain, span, n - 1)
    } else if count > 1 {
      the_midpoint_is_between(field, span.low.at, span.high.at)
      sturm.sign_changes_is_right(reals, p, chain, midpoint(field, span.low.at, span.high.at))
    } else {
      skipping_an_empty_span(reals, p, range, chain, earlier, span)
    }
  }
}
