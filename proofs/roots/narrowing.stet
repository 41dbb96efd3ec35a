// What it means for an interval to isolate a root, and why narrowing keeps that true. In each
// theorem, reals stands for the real numbers, so it covers roots that aren't in the field.

part of roots

// x is in the interval, with both ends included.
pub spec fn Root.holds<F: OrderedField, K: Extension<F> + OrderedField>(
  self,
  reals: K,
  x: K.Element,
) -> Bool {
  is_element(reals, x)
    and is_at_most(reals, reals.embed(@low), x)
    and is_at_most(reals, x, reals.embed(@high))
}

// The interval's record is true, and is about this root of p. The next theorem spells that out.
pub spec fn Root.isolates<F: OrderedField, K: Extension<F> + OrderedField>(
  self,
  reals: K,
  p: Polynomial<F>,
  root: K.Element,
) -> Bool {
  @closes_in_on(reals, p, root)
    and (@is_exact() or not is_root(reals, p.over(reals), reals.embed(@low)))
}

// The interval holds exactly one distinct root. It's just that root, or has no root at either end.
pub proof fn an_interval_holds_one_root<F: OrderedField, K: Extension<F> + OrderedField>(
  reals: K,
  p: Polynomial<F>,
  interval: Root<F>,
  root: K.Element,
  x: K.Element,
) {
  spec (field, a) = (p.ring, p.over(reals))

  require interval.isolates(reals, p, root)

  claim interval.holds(reals, root) and is_root(reals, a, root)
  claim if interval.holds(reals, x) and is_root(reals, a, x) { x == root }
  claim (p.evaluate(interval.low) == field.zero()) == interval.is_exact()
  claim (p.evaluate(interval.high) == field.zero()) == interval.is_exact()
  claim interval.brackets_a_root()

  unfold interval.closes_in_on(reals, p, root)
  prove laws.compare(field, interval.low, interval.high) <= 0
  polynomial.sign_is_right(reals, p, interval.low)
  polynomial.sign_is_right(reals, p, interval.high)
  polynomial.sign_is_right(reals, interval.crossing, interval.low)
  polynomial.sign_is_right(reals, interval.crossing, interval.high)
}

// A narrowed interval is inside the old one, and isolates the same root.
pub proof fn narrowing_keeps_the_root<F: OrderedField, K: Extension<F> + OrderedField>(
  reals: K,
  p: Polynomial<F>,
  interval: Root<F>,
  root: K.Element,
  width: F.Element,
) {
  spec field = p.ring

  require interval.isolates(reals, p, root)

  claim if interval.narrowed(width) returns close {
    close.isolates(reals, p, root)
      and close.is_inside(field, interval)
      and is_at_most(field, field.sub(close.high, close.low), field.reduce(width))
  }

  about_closing_in(reals, p, interval, root)
  if interval.narrowed(width) returns close {
    narrowing_passes(
      reals,
      p,
      interval,
      root,
      width,
      Root.narrowed<F>.given(interval, width).passes(),
    )
    about_closing_in(reals, p, close, root)
    unfold laws.compare(field, field.reduce(width), field.sub(close.high, close.low))
  }
}

pub inline spec fn Root.is_inside(self, field: F, other: Root<F>) -> Bool {
  is_at_most(field, other.low, @low) and is_at_most(field, @high, other.high)
}

// The same as isolates, except that the low end may still be a neighboring root, as in what
// rough_root returns.
spec fn Root.closes_in_on<F: OrderedField, K: Extension<F> + OrderedField>(
  self,
  reals: K,
  p: Polynomial<F>,
  root: K.Element,
) -> Bool {
  opaque

  simple = @crossing.over(reals)
  are_reals_for(reals, p.ring)
    and p.is_well_formed()
    and @crossing.ring == p.ring
    and @crossing.is_well_formed()
    and is_element(p.ring, @low)
    and is_element(p.ring, @high)
    and (every x: K.Element {
      if is_element(reals, x) {
        is_root(reals, simple, x) == is_root(reals, p.over(reals), x)
          or (is_root(reals, p.over(reals), x) and is_at_most(reals, x, reals.embed(@low)))
      }
    })
    and not is_root(reals, textbook.derivative(reals, simple), root)
    and has_root_once_less(reals, @repeats, p, root)
    and textbook.crosses_at(
      reals,
      simple,
      reals.embed(@low),
      root,
      reals.embed(@high),
      @sign_at_high,
    )
}

spec fn has_root_once_less<F: OrderedField, K: Extension<F> + OrderedField>(
  reals: K,
  repeats: Polynomial<F>,
  p: Polynomial<F>,
  root: K.Element,
) -> Bool {
  opaque

  repeats.ring == p.ring
    and repeats.is_well_formed()
    and not repeats.is_zero()
    and textbook.multiplicity(reals, repeats.over(reals), root)
      == textbook.multiplicity(reals, p.over(reals), root) - 1
}

proof fn about_closing_in<F: OrderedField, K: Extension<F> + OrderedField>(
  reals: K,
  p: Polynomial<F>,
  interval: Root<F>,
  root: K.Element,
) {
  spec field = p.ring

  require interval.closes_in_on(reals, p, root)

  about interval.closes_in_on(reals, p, root)
  claim are_reals_for(reals, field) and p.is_well_formed() and interval.crossing.ring == field
  claim is_element(field, interval.low)
    and is_element(field, interval.high)
    and is_at_most(field, interval.low, interval.high)
  claim interval.holds(reals, root) and (interval.is_exact() or root != reals.embed(interval.low))
}

proof fn the_midpoint_is_between<F: OrderedField>(field: F, a: F.Element, b: F.Element) {
  spec middle = midpoint(field, a, b)

  require laws.is_ordered_field(field), is_element(field, a), is_element(field, b)

  claim midpoint(field, a, b) returns _
  claim is_element(field, middle)
  claim laws.compare(field, a, middle) == laws.compare(field, a, b)
  claim laws.compare(field, middle, b) == laws.compare(field, a, b)

  polynomial.from_int_is_right(field, 2)
  unfold textbook.copies(field, field.one(), 2) 3
  laws.use_the_order(field, field.add(a, b), field.add(field.one(), field.one()))
  laws.half_the_sum_is_between(field, a, middle, b)
}

// A proof can't make a call that edits, so it calls this instead of halve.
fn Root.halved(self) -> Root<F> {
  var half = self
  half.halve()
  half
}

proof fn halving_keeps_the_root<F: OrderedField, K: Extension<F> + OrderedField>(
  reals: K,
  p: Polynomial<F>,
  interval: Root<F>,
  root: K.Element,
) {
  spec field = p.ring

  require interval.closes_in_on(reals, p, root)

  claim if interval.halved() returns half {
    half.closes_in_on(reals, p, root)
      and half.is_inside(field, interval)
      and (half.isolates(reals, p, root) or not interval.isolates(reals, p, root))
  }

  unfold interval.closes_in_on(reals, p, root)
  if interval.halved() returns half {
    middle = midpoint(field, interval.low, interval.high)
    the_midpoint_is_between(field, interval.low, interval.high)
    polynomial.sign_is_right(reals, interval.crossing, middle)
    side = laws.compare(reals, reals.embed(middle), root)
    prove half.low == if side <= 0 { middle } else { interval.low }
    prove half.high == if side >= 0 { middle } else { interval.high }
    prove textbook.crosses_at(
      reals,
      half.crossing.over(reals),
      reals.embed(half.low),
      root,
      reals.embed(half.high),
      half.sign_at_high,
    )
  }
}

proof fn narrowing_passes<F: OrderedField, K: Extension<F> + OrderedField>(
  reals: K,
  p: Polynomial<F>,
  interval: Root<F>,
  root: K.Element,
  width: F.Element,
  n: Int,
) {
  spec close = Root.narrowed<F>.given(interval, width).after(n).root

  require interval.isolates(reals, p, root),
    n >= 0,
    Root.narrowed<F>.given(interval, width).reaches(n)
  decreases n

  claim close.isolates(reals, p, root) and close.is_inside(p.ring, interval)

  if n > 0 {
    narrowing_passes(reals, p, interval, root, width, n - 1)
    before = Root.narrowed<F>.given(interval, width).after(n - 1).root
    halving_keeps_the_root(reals, p, before, root)
  }
}
