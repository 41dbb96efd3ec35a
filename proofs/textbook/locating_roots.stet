// Where roots can be, going by a Sturm chain's count or by the sizes of the coefficients.

part of textbook

// The interval is just the root, or else has it inside, with one sign above it and the other below.
// The low end may still be another root.
internal spec fn crosses_at<F: OrderedField>(
  field: F,
  p: [F.Element],
  low: F.Element,
  root: F.Element,
  high: F.Element,
  sign_above: Int,
) -> Bool {
  is_element(field, root)
    and is_root(field, p, root)
    and if low == high {
      root == low
    } else {
      is_below(field, low, root)
        and is_below(field, root, high)
        and (sign_above == 1 or sign_above == -1)
        and every x: F.Element {
          if is_element(field, x) and is_at_most(field, low, x) and is_at_most(field, x, high) {
            sign_at(field, p, x)
                == (if sign_above == 1 {
                  compare(field, x, root)
                } else {
                  -compare(field, x, root)
                })
              or (x == low and is_root(field, p, x))
          }
        }
    }
}

// Each root in a span makes the count fall.
internal proof fn roots_are_counted<F: OrderedField>(
  field: F,
  chain: [List<F.Element>],
  a: F.Element,
  x: F.Element,
  y: F.Element,
  b: F.Element,
) {
  require is_sturm_chain(field, chain), is_element(field, a), is_element(field, b)
  require is_in_span(field, a, x, b), is_in_span(field, a, y, b)
  require is_root(field, chain[0], x), is_root(field, chain[0], y)

  claim changes_at(field, chain, a) - changes_at(field, chain, b) >= if x == y { 1 } else { 2 }

  (lower, higher) = if is_below(field, x, y) { (x, y) } else { (y, x) }
  sturms_theorem(field, chain, a, lower)
  if x != y { sturms_theorem(field, chain, lower, higher) }
  if higher != b { sturms_theorem(field, chain, higher, b) }
}

internal proof fn the_only_root_is_a_crossing<F: OrderedField>(
  field: F,
  chain: [List<F.Element>],
  a: F.Element,
  root: F.Element,
  b: F.Element,
) {
  spec sign = sign_at(field, chain[0], b)

  require is_sturm_chain(field, chain), is_element(field, a), is_element(field, b)
  require is_in_span(field, a, root, b), is_root(field, chain[0], root)
  require changes_at(field, chain, a) - changes_at(field, chain, b) == 1

  claim every x: F.Element {
    if is_in_span(field, a, x, b) and is_root(field, chain[0], x) { x == root }
  }

  claim crosses_at(field, chain[0], if sign == 0 { b } else { a }, root, b, sign)

  p = chain[0]
  prove every x: F.Element {
    if is_in_span(field, a, x, b) and is_root(field, p, x) { x == root }
  } by {
    roots_are_counted(field, chain, a, x, root, b)
  }

  if sign != 0 {
    slope = sign_at(field, derivative(field, p), root)
    use_the_chain(field, chain, root)
    prove signs_at(field, chain, root)[0] == 0
    sign_beside_a_root(field, p, root, b)
    prove slope == sign
    prove every x: F.Element {
      if is_element(field, x) and is_at_most(field, a, x) and is_at_most(field, x, b) {
        is_root(field, p, x)
          or sign_at(field, p, x)
            == if sign == 1 { compare(field, x, root) } else { -compare(field, x, root) }
      }
    } by {
      sign_beside_a_root(field, p, root, x)
    }
  }
}

// At a positive point, excess is the size of p's top term, less the sizes of the others.
internal spec fn is_excess<F: OrderedField>(field: F, excess: [F.Element], p: [F.Element]) -> Bool {
  excess.size == p.size and every k in 0..p.size {
    size = laws.magnitude(field, at(field, p, k))
    at(field, excess, k) == if k == p.size - 1 { size } else { field.neg(size) }
  }
}

// If the top term outweighs the others at bound, it does from there on, in both directions.
internal proof fn the_excess_is_a_floor<F: OrderedField>(
  field: F,
  excess: [F.Element],
  p: [F.Element],
  bound: F.Element,
  x: F.Element,
) {
  require is_ordered_field(field),
    is_polynomial(field, p),
    is_polynomial(field, excess),
    is_excess(field, excess, p)
  require is_element(field, bound), is_element(field, x)
  require field.sign(bound) == 1, is_at_most(field, bound, laws.magnitude(field, x))
  require sign_at(field, excess, bound) == 1
  decreases p.size

  claim is_at_most(field, value(field, excess, bound), laws.magnitude(field, value(field, p, x)))

  if p.size > 1 {
    (floor, higher) = (value(field, rest(field, excess), bound), value(field, rest(field, p), x))
    (size, distance) = (laws.magnitude(field, higher), laws.magnitude(field, x))
    less = field.neg(laws.magnitude(field, at(field, p, 0)))
    prove at(field, excess, 0) == less and field.sign(less) <= 0
    prove field.sign(field.mul(floor, bound)) == 1
    the_excess_is_a_floor(field, rest(field, excess), rest(field, p), bound, x)

    laws.multiplying_keeps_order(field, floor, size, bound)
    laws.multiplying_keeps_order(field, bound, distance, size)
    laws.magnitude_of_a_product(field, higher, x)
    prove is_at_most(field, field.mul(floor, bound), field.mul(size, distance))
    laws.adding_keeps_order(field, field.mul(floor, bound), field.mul(size, distance), less)
    laws.magnitude_of_a_sum(field, field.mul(higher, x), at(field, p, 0))
  }
}
