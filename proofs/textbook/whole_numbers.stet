// The whole numbers in a ring, and that in an ordered field there's none between two neighbors.

part of textbook

proof fn the_next_whole_number<R: Ring>(ring: R, n: Int) {
  require is_ring(ring)
  claim whole(ring, n + 1) == ring.add(whole(ring, n), ring.one())

  if n < 0 {
    use_laws(ring, whole(ring, n + 1), ring.neg(ring.one()), ring.one())
  }
}

proof fn whole_numbers_add_up<R: Ring>(ring: R, m: Int, n: Int) {
  require is_ring(ring)
  decreases max(n, -n)
  claim ring.add(whole(ring, m), whole(ring, n)) == whole(ring, m + n)

  if n > 0 {
    whole_numbers_add_up(ring, m, n - 1)
    the_next_whole_number(ring, n - 1)
    use_laws(ring, whole(ring, m), whole(ring, n - 1), ring.one())
  } else if n < 0 {
    whole_numbers_add_up(ring, m - 1, n + 1)
    use_laws(ring, whole(ring, m - 1), ring.one(), whole(ring, n))
  }
}

proof fn whole_numbers_rise<F: OrderedField>(field: F, m: Int, n: Int) {
  require is_ordered_field(field), m <= n
  decreases n - m
  claim is_at_most(field, whole(field, m), whole(field, n))

  if m < n {
    whole_numbers_rise(field, m, n - 1)
    the_next_whole_number(field, n - 1)
    laws.adding_keeps_order(field, field.zero(), field.one(), whole(field, n - 1))
  }
}

internal proof fn zero_and_one_are_whole<R: Ring>(ring: R) {
  require is_ring(ring)
  claim is_whole(ring, ring.zero()) and is_whole(ring, ring.one())

  the_next_whole_number(ring, 0)
  this_is_whole(ring, AnyInteger { value: 0 })
  this_is_whole(ring, AnyInteger { value: 1 })
}

proof fn this_is_whole<R: Ring>(ring: R, n: AnyInteger) {
  claim is_whole(ring, whole(ring, n.value))
}

internal proof fn about_a_whole_number<R: Ring>(ring: R, a: R.Element) {
  require is_ring(ring), is_whole(ring, a)

  about is_whole(ring, a)
  claim is_element(ring, a)
}

internal proof fn sums_stay_whole<R: Ring>(ring: R, a: R.Element, b: R.Element) {
  require is_ring(ring), is_whole(ring, a), is_whole(ring, b)
  claim is_whole(ring, ring.add(a, b))

  prove every m: AnyInteger {
    every n: AnyInteger {
      if a == whole(ring, m.value) and b == whole(ring, n.value) { is_whole(ring, ring.add(a, b)) }
    }
  } by {
    whole_numbers_add_up(ring, m.value, n.value)
  }
}

internal proof fn negatives_stay_whole<R: Ring>(ring: R, a: R.Element) {
  require is_ring(ring), is_whole(ring, a)
  claim is_whole(ring, ring.neg(a))

  prove every n: AnyInteger {
    if a == whole(ring, n.value) { is_whole(ring, ring.neg(a)) }
  } by {
    whole_numbers_add_up(ring, n.value, -n.value)
    laws.cancel_a_summand(ring, a, whole(ring, -n.value))
  }
}

internal proof fn whole_numbers_are_apart<F: OrderedField>(field: F, a: F.Element, b: F.Element) {
  require is_ordered_field(field), is_whole(field, a), is_whole(field, b)
  claim is_at_most(field, b, a) or is_at_most(field, field.add(a, field.one()), b)

  prove every m: AnyInteger {
    every n: AnyInteger {
      if a == whole(field, m.value) and b == whole(field, n.value) {
        is_at_most(field, b, a) or is_at_most(field, field.add(a, field.one()), b)
      }
    }
  } by {
    if n.value <= m.value {
      whole_numbers_rise(field, n.value, m.value)
    } else {
      the_next_whole_number(field, m.value)
      whole_numbers_rise(field, m.value + 1, n.value)
    }
  }
}
