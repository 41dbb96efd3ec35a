// spans_with_one_root puts each root of the range in a span of its own.

part of roots

// The spans are in order, each counts one root, and they hold every root of the range up to
// reached.
spec fn are_split_up_to<F: OrderedField, K: Extension<F> + OrderedField>(
  reals: K,
  p: Polynomial<F>,
  range: Range<F>,
  chain: SturmChain<F>,
  spans: [Span<F>],
  reached: F.Element,
) -> Bool {
  opaque

  (every j, span in spans {
    span.is_true(reals, p.ring, chain)
      and span.low.sign_changes - span.high.sign_changes == 1
      and is_at_most(p.ring, span.high.at, reached)
      and every i in 0..j { is_at_most(p.ring, spans[i].high.at, span.low.at) }
  })
    and every x: K.Element {
      if range.holds(reals, x)
          and is_root(reals, p.over(reals), x)
          and is_at_most(reals, x, reals.embed(reached)) {
        any span in spans { span.holds(reals, x) }
      }
    }
}

// The ends are in order, and have the chain's true counts.
spec fn Span.is_true<F: OrderedField, K: Extension<F> + OrderedField>(
  self,
  reals: K,
  field: F,
  chain: SturmChain<F>,
) -> Bool {
  is_element(field, @low.at)
    and is_element(field, @high.at)
    and is_below(field, @low.at, @high.at)
    and @low.sign_changes == textbook.changes_at(reals, chain.over(reals), reals.embed(@low.at))
    and @high.sign_changes == textbook.changes_at(reals, chain.over(reals), reals.embed(@high.at))
}

inline spec fn Span.holds<F: OrderedField, K: Extension<F> + OrderedField>(
  self,
  reals: K,
  x: K.Element,
) -> Bool {
  textbook.is_in_span(reals, reals.embed(@low.at), x, reals.embed(@high.at))
}

// The spans meet end to end, from bound downward, and this is where the first n of them stop.
inline spec fn lowest_end<F: OrderedField>(
  pending: [Span<F>],
  n: Int,
  bound: F.Element,
) -> F.Element {
  if 0 < n <= pending.size { pending[n - 1].low.at } else { bound }
}

spec fn are_end_to_end<F: OrderedField, K: Extension<F> + OrderedField>(
  reals: K,
  field: F,
  chain: SturmChain<F>,
  pending: [Span<F>],
  bound: F.Element,
) -> Bool {
  every i, span in pending {
    span.is_true(reals, field, chain) and span.high.at == lowest_end(pending, i, bound)
  }
}

proof fn the_bound_covers_every_root<F: OrderedField, K: Extension<F> + OrderedField>(
  reals: K,
  p: Polynomial<F>,
  range: Range<F>,
  chain: SturmChain<F>,
  bound: F.Element,
) {
  spec field = p.ring

  require chain.is_for(reals, p), p.is_well_formed(), range.is_reduced(field)
  require root_bound(chain.square_free(), range) returns _,
    bound == root_bound(chain.square_free(), range)

  claim is_element(field, bound) and is_below(field, field.neg(bound), bound)
  claim every x: K.Element {
    if range.holds(reals, x) and is_root(reals, p.over(reals), x) {
      is_below(reals, reals.embed(field.neg(bound)), x) and is_below(reals, x, reals.embed(bound))
    }
  } by {
    roots_are_inside_the_bound(reals, chain.square_free(), range, x)
  }

  sturm.open_the_chain(reals, p, chain, reals.zero())
  roots_are_inside_the_bound(reals, chain.square_free(), range, reals.zero())
}

proof fn the_spans_are_right<F: OrderedField, K: Extension<F> + OrderedField>(
  reals: K,
  p: Polynomial<F>,
  range: Range<F>,
  chain: SturmChain<F>,
  bound: F.Element,
) {
  spec field = p.ring

  require chain.is_for(reals, p), p.is_well_formed(), range.is_reduced(field)
  require root_bound(chain.square_free(), range) returns _,
    bound == root_bound(chain.square_free(), range)

  claim if spans_with_one_root(field, chain, range, bound) returns spans {
    are_split_up_to(reals, p, range, chain, spans, bound)
  }

  if spans_with_one_root(field, chain, range, bound) returns _ {
    passes = spans_with_one_root<F>.given(field, chain, range, bound).passes()
    splitting_passes(reals, p, range, chain, bound, passes)
  }
}

proof fn splitting_passes<F: OrderedField, K: Extension<F> + OrderedField>(
  reals: K,
  p: Polynomial<F>,
  range: Range<F>,
  chain: SturmChain<F>,
  bound: F.Element,
  n: Int,
) {
  spec field = p.ring
  spec found = spans_with_one_root<F>.given(field, chain, range, bound).after(n).found
  spec pending = spans_with_one_root<F>.given(field, chain, range, bound).after(n).pending

  require chain.is_for(reals, p), p.is_well_formed(), range.is_reduced(field)
  require root_bound(chain.square_free(), range) returns _,
    bound == root_bound(chain.square_free(), range)
  require n >= 0, spans_with_one_root<F>.given(field, chain, range, bound).reaches(n)
  decreases n

  claim are_end_to_end(reals, field, chain, pending, bound)
  claim are_split_up_to(reals, p, range, chain, found, lowest_end(pending, pending.size, bound))

  if n == 0 {
    the_bound_covers_every_root(reals, p, range, chain, bound)
    sturm.sign_changes_is_right(reals, p, chain, field.neg(bound))
    sturm.sign_changes_is_right(reals, p, chain, bound)
  } else {
    splitting_passes(reals, p, range, chain, bound, n - 1)
    earlier = spans_with_one_root<F>.given(field, chain, range, bound).after(n - 1).found
    stack = spans_with_one_root<F>.given(field, chain, range, bound).after(n - 1).pending
    span = stack[stack.size - 1]
    count = span.low.sign_changes - span.high.sign_changes
    prove span.is_true(reals, field, chain)
    if span.is_outside(field, range) or count < 1 {
      skipping_a_span(reals, p, range, chain, earlier, span)
    } else if count == 1 {
      keeping_a_span(reals, p, range, chain, earlier, span)
    } else {
      the_midpoint_is_between(field, span.low.at, span.high.at)
      sturm.sign_changes_is_right(reals, p, chain, midpoint(field, span.low.at, span.high.at))
    }
  }
}

proof fn skipping_a_span<F: OrderedField, K: Extension<F> + OrderedField>(
  reals: K,
  p: Polynomial<F>,
  range: Range<F>,
  chain: SturmChain<F>,
  spans: [Span<F>],
  span: Span<F>,
) {
  spec field = p.ring

  require chain.is_for(reals, p), p.is_well_formed(), range.is_reduced(field)
  require span.is_true(reals, field, chain)
  require span.is_outside(field, range) or span.low.sign_changes <= span.high.sign_changes
  require are_split_up_to(reals, p, range, chain, spans, span.low.at)

  claim are_split_up_to(reals, p, range, chain, spans, span.high.at)

  prove every x: K.Element {
    not (span.holds(reals, x) and range.holds(reals, x) and is_root(reals, p.over(reals), x))
  } by {
    if span.is_outside(field, range) {
      a_number_outside_the_range(reals, field, range, span.low.at, x)
      a_number_outside_the_range(reals, field, range, span.high.at, x)
    } else {
      (low, high) = (reals.embed(span.low.at), reals.embed(span.high.at))
      sturm.open_the_chain(reals, p, chain, x)
      textbook.roots_are_counted(reals, chain.over(reals), low, x, x, high)
    }
  }
}

proof fn keeping_a_span<F: OrderedField, K: Extension<F> + OrderedField>(
  reals: K,
  p: Polynomial<F>,
  range: Range<F>,
  chain: SturmChain<F>,
  spans: [Span<F>],
  span: Span<F>,
) {
  require are_reals_for(reals, p.ring), span.is_true(reals, p.ring, chain)
  require span.low.sign_changes - span.high.sign_changes == 1
  require are_split_up_to(reals, p, range, chain, spans, span.low.at)

  claim are_split_up_to(reals, p, range, chain, spans + [span], span.high.at)
}

// Where span n starts, or the bound if there are no more.
inline spec fn start_of<F: OrderedField>(spans: [Span<F>], n: Int, bound: F.Element) -> F.Element {
  if 0 <= n < spans.size { spans[n].low.at } else { bound }
}

// No root of the range is between span n and the one before it.
proof fn a_gap_has_no_root<F: OrderedField, K: Extension<F> + OrderedField>(
  reals: K,
  p: Polynomial<F>,
  range: Range<F>,
  chain: SturmChain<F>,
  spans: [Span<F>],
  bound: F.Element,
  n: Int,
  x: K.Element,
) {
  spec (field, start) = (p.ring, start_of(spans, n, bound))

  require are_reals_for(reals, field), is_element(field, bound), 0 <= n <= spans.size
  require are_split_up_to(reals, p, range, chain, spans, bound)

  claim is_element(field, start)
  claim if n > 0 {
    spans[n - 1].is_true(reals, field, chain)
      and spans[n - 1].low.sign_changes - spans[n - 1].high.sign_changes == 1
      and is_at_most(field, spans[n - 1].high.at, start)
  }

  claim if range.holds(reals, x)
      and is_root(reals, p.over(reals), x)
      and is_at_most(reals, x, reals.embed(start)) {
    n > 0 and is_at_most(reals, x, reals.embed(spans[n - 1].high.at))
  }

  unfold are_split_up_to(reals, p, range, chain, spans, bound)
  prove is_at_most(field, start, bound)
  prove every j, span in spans {
    if span.holds(reals, x) and is_at_most(reals, x, reals.embed(start)) {
      n > 0 and is_at_most(reals, x, reals.embed(spans[n - 1].high.at))
    }
  } by {
    // x is too low for span n or a later one, and an earlier one ends no higher than span n - 1.
    prove if j >= n { is_at_most(field, start, span.low.at) }
  }
}
