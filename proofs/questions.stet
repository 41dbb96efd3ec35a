// Each question about a root gets the true answer for the real number itself. In each theorem,
// reals stands for the real numbers, so it covers roots that aren't in the field.

part of roots

pub proof fn a_root_compares_truly_with_a_number<F: OrderedField, K: Extension<F> + OrderedField>(
  reals: K,
  p: Polynomial<F>,
  interval: Root<F>,
  root: K.Element,
  number: F.Element,
) {
  require interval.isolates(reals, p, root)

  claim if interval.compare_to(number) returns side {
    side == laws.compare(reals, root, reals.embed(p.ring.reduce(number)))
  }

  compare_to_is_right(reals, p, interval, root, number)
}

// The search asks this while an interval's low end may still be another root.
proof fn compare_to_is_right<F: OrderedField, K: Extension<F> + OrderedField>(
  reals: K,
  p: Polynomial<F>,
  interval: Root<F>,
  root: K.Element,
  number: F.Element,
) {
  spec (field, x) = (p.ring, p.ring.reduce(number))

  require interval.closes_in_on(reals, p, root)

  claim if interval.compare_to(number) returns side {
    side == laws.compare(reals, root, reals.embed(x))
  }

  unfold interval.closes_in_on(reals, p, root)
  if interval.compare_to(number) returns _ {
    order_is_right(field, interval.low, x)
    order_is_right(field, x, interval.low)
    order_is_right(field, x, interval.high)
    polynomial.sign_is_right(reals, interval.square_free, x)
  }
}

proof fn order_is_right<F: OrderedField>(field: F, a: F.Element, b: F.Element) {
  claim order(field, a, b) == laws.compare(field, a, b)
}
