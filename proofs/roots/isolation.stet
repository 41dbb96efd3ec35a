// Isolation finds every real root, each in an interval of its own. In each theorem, reals stands
// for the real numbers, so it covers roots that aren't in the field.

part of roots

// The intervals are in order and don't touch, each isolates a root, and each root is in one. What
// it means to isolate a root is spelled out by an_interval_holds_one_root.
pub proof fn isolation_finds_each_root_once<F: OrderedField, K: Extension<F> + OrderedField>(
  reals: K,
  p: Polynomial<F>,
) {
  require are_reals_for(reals, p.ring), p.is_well_formed()

  claim if isolate_roots(p) returns intervals { are_apart(p.ring, intervals) }

  claim if isolate_roots(p) returns intervals {
    every interval in intervals {
      any root: K.Element { interval.isolates(reals, p, root) }
    }
  }

  claim if isolate_roots(p) returns intervals {
    every x: K.Element {
      if is_element(reals, x) and is_root(reals, p.over(reals), x) {
        any interval in intervals { interval.holds(reals, x) }
      }
    }
  }

  if isolate_roots(p) returns _ {
    the_search_is_right(reals, p, Range<F> { low: :absent, high: :absent })
  }
}

inline spec fn are_the_roots_in<F: OrderedField, K: Extension<F> + OrderedField>(
  reals: K,
  p: Polynomial<F>,
  range: Range<F>,
  intervals: [Root<F>],
) -> Bool {
  are_apart(p.ring, intervals)
    and (every interval in intervals { interval.is_within(p.ring, range) })
    and (every interval in intervals {
      any root: K.Element { interval.isolates(reals, p, root) }
    })
    and every x: K.Element {
      if range.holds(reals, x) and is_root(reals, p.over(reals), x) {
        any interval in intervals { interval.holds(reals, x) }
      }
    }
}

proof fn the_search_is_right<F: OrderedField, K: Extension<F> + OrderedField>(
  reals: K,
  p: Polynomial<F>,
  range: Range<F>,
) {
  require are_reals_for(reals, p.ring),
    p.is_well_formed(),
    not p.is_zero(),
    range.is_reduced(p.ring)

  claim if search(p, range) returns intervals { are_the_roots_in(reals, p, range, intervals) }

  if search(p, range) returns intervals {
    chain = SturmChain.new(p)
    sturm.a_new_chain_is_right(reals, p)
    bound = root_bound(chain.square_free(), range)
    spans = spans_with_one_root(p.ring, chain, range, bound)
    the_bound_covers_every_root(reals, p, range, chain, bound)
    the_spans_are_right(reals, p, range, chain, bound)
    passes = search<F>.given(p, range).passes()
    prove passes == spans.size
    searching_passes(reals, p, range, chain, bound, spans, passes)
    unfold are_found_up_to(reals, p, range, intervals, bound)
  }
}

// Each interval has its ends in order, and is wholly below all those after it.
pub spec fn are_apart<F: OrderedField>(field: F, intervals: [Root<F>]) -> Bool {
  every j, later in intervals {
    is_element(field, later.low)
      and is_element(field, later.high)
      and is_at_most(field, later.low, later.high)
      and every i in 0..j { is_below(field, intervals[i].high, later.low) }
  }
}

// The search works upward, and has finished with every number of the range up to reached.
spec fn are_found_up_to<F: OrderedField, K: Extension<F> + OrderedField>(
  reals: K,
  p: Polynomial<F>,
  range: Range<F>,
  intervals: [Root<F>],
  reached: F.Element,
) -> Bool {
  opaque

  are_apart(p.ring, intervals)
    and (every interval in intervals {
      is_at_most(p.ring, interval.high, reached) and interval.is_within(p.ring, range)
    })
    and (every interval in intervals {
      any root: K.Element { interval.isolates(reals, p, root) }
    })
    and every x: K.Element {
      if range.holds(reals, x)
          and is_root(reals, p.over(reals), x)
          and is_at_most(reals, x, reals.embed(reached)) {
        any interval in intervals { interval.holds(reals, x) }
      }
    }
}

proof fn passing_no_root<F: OrderedField, K: Extension<F> + OrderedField>(
  reals: K,
  p: Polynomial<F>,
  range: Range<F>,
  intervals: [Root<F>],
  low: F.Element,
  high: F.Element,
) {
  spec field = p.ring

  require are_reals_for(reals, field), p.is_well_formed()
  require is_element(field, low), is_element(field, high), is_at_most(field, low, high)
  require are_found_up_to(reals, p, range, intervals, low)
  require every x: K.Element {
    not (textbook.is_in_span(reals, reals.embed(low), x, reals.embed(high))
      and range.holds(reals, x)
      and is_root(reals, p.over(reals), x))
  }

  claim are_found_up_to(reals, p, range, intervals, high)
}

spec fn Span.has_just<F: OrderedField, K: Extension<F> + OrderedField>(
  self,
  reals: K,
  p: Polynomial<F>,
  root: K.Element,
) -> Bool {
  every x: K.Element {
    if @holds(reals, x) and is_root(reals, p.over(reals), x) { x == root }
  }
}

inline spec fn Root.is_in<F: OrderedField>(self, field: F, span: Span<F>) -> Bool {
  is_at_most(field, span.low.at, @low) and is_at_most(field, @high, span.high.at)
}

// A root's record starts out true.
proof fn one_fall_gives_a_true_record<F: OrderedField, K: Extension<F> + OrderedField>(
  reals: K,
  p: Polynomial<F>,
  chain: SturmChain<F>,
  span: Span<F>,
  interval: Root<F>,
) {
  spec (field, simple) = (p.ring, chain.square_free())

  require chain.is_for(reals, p), p.is_well_formed(), span.is_true(reals, field, chain)
  require span.low.sign_changes - span.high.sign_changes == 1
  require interval
    == rough_root(Frozen.of(simple), Frozen.of(chain.repeats), span.low.at, span.high.at)

  claim interval.is_in(field, span)
  claim any root: K.Element {
    span.holds(reals, root)
      and span.has_just(reals, p, root)
      and interval.closes_in_on(reals, p, root)
  }

  (low, high) = (reals.embed(span.low.at), reals.embed(span.high.at))
  sturm.open_the_chain(reals, p, chain, low)
  polynomial.sign_is_right(reals, simple, span.high.at)
  prove every x: K.Element {
    if is_element(reals, x) {
      is_root(reals, simple.over(reals), x) == is_root(reals, p.over(reals), x)
    }
  }

  textbook.sturms_theorem(reals, chain.over(reals), low, high)
  prove every root: K.Element {
    if span.holds(reals, root) and is_root(reals, simple.over(reals), root) {
      span.has_just(reals, p, root) and interval.closes_in_on(reals, p, root)
    }
  } by {
    textbook.the_only_root_is_a_crossing(reals, chain.over(reals), low, root, high)
    sturm.open_the_chain(reals, p, chain, root)
    prove has_root_once_less(reals, chain.repeats, p, root)

    unfold interval.closes_in_on(reals, p, root)
  }
}

proof fn adding_an_interval<F: OrderedField, K: Extension<F> + OrderedField>(
  reals: K,
  p: Polynomial<F>,
  range: Range<F>,
  intervals: [Root<F>],
  span: Span<F>,
  interval: Root<F>,
  root: K.Element,
) {
  spec (field, longer) = (p.ring, intervals + [interval])

  require interval.closes_in_on(reals, p, root), span.has_just(reals, p, root)
  require is_element(field, span.low.at),
    is_element(field, span.high.at),
    interval.is_in(field, span)
  require are_found_up_to(reals, p, range, intervals, span.low.at)
  require intervals.size == 0 or intervals[intervals.size - 1].high != interval.low
  require span.holds(reals, root), range.is_reduced(field), interval.is_within(field, range)

  claim are_found_up_to(reals, p, range, longer, span.high.at)

  unfold are_found_up_to(reals, p, range, intervals, span.low.at)
  prove every earlier in intervals { is_below(field, earlier.high, interval.low) } by {
    prove is_at_most(field, earlier.high, intervals[intervals.size - 1].high)
  }

  // A root at the low end would be in this span, or in an earlier interval.
  a_number_in_the_range(reals, field, range, interval.low)
  prove interval.isolates(reals, p, root)
}

proof fn apart_from_is_right<F: OrderedField, K: Extension<F> + OrderedField>(
  reals: K,
  p: Polynomial<F>,
  interval: Root<F>,
  root: K.Element,
  lower: [Root<F>],
) {
  require interval.closes_in_on(reals, p, root)

  claim if interval.apart_from(lower) returns moved {
    moved.closes_in_on(reals, p, root)
      and moved.is_inside(p.ring, interval)
      and (lower.size == 0 or lower[lower.size - 1].high != moved.low)
  }

  if interval.apart_from(lower) returns _ and lower.size > 0 {
    passes = Root.apart_from<F>.given(interval, lower).passes()
    separating_passes(reals, p, interval, root, lower, passes)
  }
}

proof fn separating_passes<F: OrderedField, K: Extension<F> + OrderedField>(
  reals: K,
  p: Polynomial<F>,
  interval: Root<F>,
  root: K.Element,
  lower: [Root<F>],
  n: Int,
) {
  spec moved = Root.apart_from<F>.given(interval, lower).after(n).root

  require interval.closes_in_on(reals, p, root)
  require n >= 0, Root.apart_from<F>.given(interval, lower).reaches(n)
  decreases n

  claim moved.closes_in_on(reals, p, root) and moved.is_inside(p.ring, interval)

  if n > 0 {
    separating_passes(reals, p, interval, root, lower, n - 1)
    before = Root.apart_from<F>.given(interval, lower).after(n - 1).root
    halving_keeps_the_root(reals, p, before, root)
  }
}

// A span's root is added if it's in the range.
proof fn taking_a_span<F: OrderedField, K: Extension<F> + OrderedField>(
  reals: K,
  p: Polynomial<F>,
  range: Range<F>,
  chain: SturmChain<F>,
  span: Span<F>,
  rough: Root<F>,
  earlier: [Root<F>],
  intervals: [Root<F>],
) {
  spec field = p.ring

  require chain.is_for(reals, p), p.is_well_formed(), range.is_reduced(field)
  require span.is_true(reals, field, chain), span.low.sign_changes - span.high.sign_changes == 1
  require are_found_up_to(reals, p, range, earlier, span.low.at)
  require rough == rough_root(
    Frozen.of(chain.square_free()),
    Frozen.of(chain.repeats),
    span.low.at,
    span.high.at,
  )
  require rough.within(range) returns _
  require if rough.within(range) is some(kept) {
    kept.apart_from(earlier) returns _ and intervals == earlier + [kept.apart_from(earlier)]
  } else {
    intervals == earlier
  }

  claim are_found_up_to(reals, p, range, intervals, span.high.at)

  sturm.open_the_chain(reals, p, chain, reals.zero())
  one_fall_gives_a_true_record(reals, p, chain, span, rough)
  prove every root: K.Element {
    if span.holds(reals, root)
        and span.has_just(reals, p, root)
        and rough.closes_in_on(reals, p, root) {
      are_found_up_to(reals, p, range, intervals, span.high.at)
    }
  } by {
    within_is_right(reals, p, rough, root, range)
    if rough.within(range) is some(kept) {
      added = kept.apart_from(earlier)
      apart_from_is_right(reals, p, kept, root, earlier)
      prove added.is_within(field, range)
      adding_an_interval(reals, p, range, earlier, span, added, root)
    } else {
      passing_no_root(reals, p, range, earlier, span.low.at, span.high.at)
    }
  }
}

proof fn searching_passes<F: OrderedField, K: Extension<F> + OrderedField>(
  reals: K,
  p: Polynomial<F>,
  range: Range<F>,
  chain: SturmChain<F>,
  bound: F.Element,
  spans: [Span<F>],
  n: Int,
) {
  spec (field, start) = (p.ring, start_of(spans, n, bound))
  spec intervals = search<F>.given(p, range).after(n).roots

  require p.is_well_formed(), not p.is_zero(), range.is_reduced(field)
  require 0 <= n <= spans.size, search<F>.given(p, range).reaches(n)
  require chain == SturmChain.new(p), chain.is_for(reals, p)
  require bound == root_bound(chain.square_free(), range), is_element(field, bound)
  require spans == spans_with_one_root(field, chain, range, bound)
  require are_split_up_to(reals, p, range, chain, spans, bound)
  decreases n

  claim are_found_up_to(reals, p, range, intervals, start)

  sturm.open_the_chain(reals, p, chain, reals.zero())
  a_gap_has_no_root(reals, p, range, chain, spans, bound, n, reals.zero())
  prove every x: K.Element {
    if range.holds(reals, x)
        and is_root(reals, p.over(reals), x)
        and is_at_most(reals, x, reals.embed(start)) {
      n > 0 and is_at_most(reals, x, reals.embed(spans[n - 1].high.at))
    }
  } by {
    a_gap_has_no_root(reals, p, range, chain, spans, bound, n, x)
  }

  if n > 0 {
    searching_passes(reals, p, range, chain, bound, spans, n - 1)
    (span, earlier) = (spans[n - 1], search<F>.given(p, range).after(n - 1).roots)
    rough = rough_root(
      Frozen.of(chain.square_free()),
      Frozen.of(chain.repeats),
      span.low.at,
      span.high.at,
    )
    taking_a_span(reals, p, range, chain, span, rough, earlier, intervals)
    passing_no_root(reals, p, range, intervals, span.high.at, start)
  }
}
