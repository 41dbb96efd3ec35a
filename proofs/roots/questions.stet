// Each question about a root gets the true answer for the real number itself. In each theorem,
// reals stands for the real numbers, so it covers roots that aren't in the field.

part of roots

pub proof fn a_multiplicity_is_true<F: OrderedField, K: Extension<F> + OrderedField>(
  reals: K,
  p: Polynomial<F>,
  interval: Root<F>,
  root: K.Element,
) {
  require interval.isolates(reals, p, root)

  claim if interval.multiplicity() returns count {
    count == textbook.multiplicity(reals, p.over(reals), root)
  }

  if interval.multiplicity() returns _ {
    passes = Root.multiplicity<F>.given(interval).passes()
    deriving_passes(reals, p, interval, root, passes)
    last = Root.multiplicity<F>.given(interval).after(passes).rest
    a_sign_is_true(reals, p, interval, root, last)
  }
}

proof fn deriving_passes<F: OrderedField, K: Extension<F> + OrderedField>(
  reals: K,
  p: Polynomial<F>,
  interval: Root<F>,
  root: K.Element,
  n: Int,
) {
  spec count = Root.multiplicity<F>.given(interval).after(n).count
  spec rest = Root.multiplicity<F>.given(interval).after(n).rest

  require interval.isolates(reals, p, root), n >= 0, Root.multiplicity<F>.given(interval).reaches(n)
  decreases n

  claim rest.ring == p.ring and rest.is_well_formed() and not rest.is_zero()
  claim count + textbook.multiplicity(reals, rest.over(reals), root)
    == textbook.multiplicity(reals, p.over(reals), root)

  if n == 0 {
    unfold interval.closes_in_on(reals, p, root)
    unfold has_root_once_less(reals, interval.repeats, p, root)
  } else {
    deriving_passes(reals, p, interval, root, n - 1)
    before = Root.multiplicity<F>.given(interval).after(n - 1).rest
    a_sign_is_true(reals, p, interval, root, before)
    polynomial.derivative_is_right(before)
    textbook.embedded_derivative(reals, p.ring, before.coefficients)
    textbook.a_derivative_has_the_root_once_less(reals, before.over(reals), root)
  }
}

pub proof fn a_sign_is_true<F: OrderedField, K: Extension<F> + OrderedField>(
  reals: K,
  p: Polynomial<F>,
  interval: Root<F>,
  root: K.Element,
  q: Polynomial<F>,
) {
  require interval.isolates(reals, p, root), q.ring == p.ring, q.is_well_formed()

  claim if interval.sign_of(q) returns sign { sign == textbook.sign_at(reals, q.over(reals), root) }

  unfold interval.closes_in_on(reals, p, root)
  if interval.sign_of(q) returns _ {
    if interval.is_exact() or q.coefficients.size <= 1 {
      polynomial.sign_is_right(reals, q, interval.low)
    } else {
      (low, high) = (reals.embed(interval.low), reals.embed(interval.high))
      prove textbook.has_one_simple_root(reals, interval.crossing.over(reals), low, root, high)
      prove textbook.sign_at(reals, interval.crossing.over(reals), high) == interval.sign_at_high
      sturm.the_relative_sign_is_right(
        reals, interval.crossing, q, interval.low, root, interval.high,
      )
    }
  }
}

pub proof fn two_roots_compare_truly<F: OrderedField, K: Extension<F> + OrderedField>(
  reals: K,
  p: Polynomial<F>,
  interval: Root<F>,
  root: K.Element,
  q: Polynomial<F>,
  other: Root<F>,
  other_root: K.Element,
) {
  require interval.isolates(reals, p, root), other.isolates(reals, q, other_root), p.ring == q.ring

  claim if interval.compare(other) returns side { side == laws.compare(reals, root, other_root) }

  unfold other.closes_in_on(reals, q, other_root)
  if interval.compare(other) returns _ {
    compare_to_is_right(reals, p, interval, root, other.low)
    compare_to_is_right(reals, p, interval, root, other.high)
    a_sign_is_true(reals, p, interval, root, other.crossing)
  }
}

pub proof fn a_root_compares_truly_with_a_number<F: OrderedField, K: Extension<F> + OrderedField>(
  reals: K,
  p: Polynomial<F>,
  interval: Root<F>,
  root: K.Element,
  number: F.Element,
) {
  require interval.isolates(reals, p, root)

  claim if interval.compare_to(number) returns side {
    side == laws.compare(reals, root, reals.embed(p.ring.reduce(number)))
  }

  compare_to_is_right(reals, p, interval, root, number)
}

// The search asks this while an interval's low end may still be another root.
proof fn compare_to_is_right<F: OrderedField, K: Extension<F> + OrderedField>(
  reals: K,
  p: Polynomial<F>,
  interval: Root<F>,
  root: K.Element,
  number: F.Element,
) {
  spec (field, x) = (p.ring, p.ring.reduce(number))

  require interval.closes_in_on(reals, p, root)

  claim if interval.compare_to(number) returns side {
    side == laws.compare(reals, root, reals.embed(x))
  }

  unfold interval.closes_in_on(reals, p, root)
  if interval.compare_to(number) returns _ {
    order_is_right(field, interval.low, x)
    order_is_right(field, x, interval.low)
    order_is_right(field, x, interval.high)
    polynomial.sign_is_right(reals, interval.crossing, x)
  }
}

proof fn order_is_right<F: OrderedField>(field: F, a: F.Element, b: F.Element) {
  claim order(field, a, b) == laws.compare(field, a, b)
}
