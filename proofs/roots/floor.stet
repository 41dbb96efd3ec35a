// floor finds the largest whole number that's at most x.

part of roots

proof fn floor_is_right<F: OrderedField>(field: F, x: F.Element) {
  require laws.is_ordered_field(field), is_element(field, x)

  claim if floor(field, x) returns whole {
    is_whole(field, whole)
      and is_at_most(field, whole, x)
      and is_below(field, x, field.add(whole, field.one()))
  }

  if floor(field, x) returns _ {
    doublings = floor<F>.given(field, x).loop(1).passes()
    widening_passes(field, x, doublings)
    bisecting_passes(field, x, doublings, doublings)
  }
}

spec fn two_to_the<F: OrderedField>(field: F, power: Int) -> F.Element {
  if power <= 0 { return field.one() }
  field.add(two_to_the(field, power - 1), two_to_the(field, power - 1))
}

proof fn powers_of_two_are_whole<F: OrderedField>(field: F, power: Int) {
  require laws.is_ordered_field(field)
  decreases max(power, 0)
  claim is_whole(field, two_to_the(field, power))

  if power <= 0 {
    textbook.zero_and_one_are_whole(field)
  } else {
    powers_of_two_are_whole(field, power - 1)
    textbook.sums_stay_whole(field, two_to_the(field, power - 1), two_to_the(field, power - 1))
  }
}

proof fn halving_undoes_doubling<F: OrderedField>(field: F, a: F.Element) {
  spec half = midpoint(field, field.zero(), field.add(a, a))
  spec two = field.add(field.one(), field.one())

  require laws.is_ordered_field(field), is_element(field, a)

  claim half == a

  the_midpoint_is_between(field, field.zero(), field.add(a, a))
  polynomial.from_int_is_right(field, 2)
  unfold textbook.copies(field, field.one(), 2) 3
  laws.use_laws(field, a, field.one(), field.one())
  laws.multiplying_keeps_order(field, half, a, two)
}

proof fn widening_passes<F: OrderedField>(field: F, x: F.Element, n: Int) {
  require n >= 0, floor<F>.given(field, x).loop(1).reaches(n)
  decreases n

  claim floor<F>.given(field, x).loop(1).after(n).gap == two_to_the(field, n)
  claim floor<F>.given(field, x).loop(1).after(n).doublings == n

  if n > 0 { widening_passes(field, x, n - 1) }
}

proof fn bisecting_passes<F: OrderedField>(field: F, x: F.Element, doublings: Int, n: Int) {
  spec whole = floor<F>.given(field, x).loop(2).after(n).whole
  spec gap = floor<F>.given(field, x).loop(2).after(n).gap

  require laws.is_ordered_field(field), is_element(field, x), floor(field, x) returns _
  require doublings == floor<F>.given(field, x).loop(1).passes(), 0 <= n <= doublings
  require floor<F>.given(field, x).loop(2).reaches(n)
  decreases n

  claim gap == two_to_the(field, doublings - n) and is_whole(field, whole)
  claim is_at_most(field, whole, x) and is_below(field, x, field.add(whole, gap))

  widening_passes(field, x, doublings)
  powers_of_two_are_whole(field, doublings - n)
  if n == 0 {
    textbook.zero_and_one_are_whole(field)
    textbook.negatives_stay_whole(field, gap)
    order_is_right(field, x, gap)
    order_is_right(field, x, field.neg(gap))
    prove laws.compare(field, x, field.zero()) == field.sign(x)
  } else {
    bisecting_passes(field, x, doublings, n - 1)
    before = floor<F>.given(field, x).loop(2).after(n - 1).whole
    halving_undoes_doubling(field, two_to_the(field, doublings - n))
    textbook.sums_stay_whole(field, before, gap)
    order_is_right(field, x, field.add(before, gap))
    laws.use_laws(field, before, gap, gap)
  }
}
