// Signs and comparisons in an ordered field.

part of laws

internal proof fn about_an_ordered_field<F: OrderedField>(field: F) {
  require is_ordered_field(field)

  about is_ordered_field(field)
  claim is_field(field) and has_true_quotients(field) and not field.is_negative(field.zero())
}

internal proof fn use_the_order<F: OrderedField>(field: F, a: F.Element, b: F.Element) {
  require is_ordered_field(field), is_element(field, a), is_element(field, b)
  claim order_holds(field, a, b)
}

internal proof fn sign_of_a_negative<F: OrderedField>(field: F, a: F.Element) {
  require is_ordered_field(field), is_element(field, a)

  about is_ordered_field(field), field.neg(a)
  claim field.sign(field.neg(a)) == -field.sign(a)
}

internal proof fn sign_of_a_product<F: OrderedField>(field: F, a: F.Element, b: F.Element) {
  require is_ordered_field(field), is_element(field, a), is_element(field, b)

  about is_ordered_field(field), field.mul(a, b)
  claim field.sign(field.mul(a, b)) == field.sign(a) * field.sign(b)

  use_the_order(field, magnitude(field, a), magnitude(field, b))
  negatives_in_products(field, a, b)
  negatives_in_products(field, a, field.neg(b))
}

internal proof fn sign_of_a_sum<F: OrderedField>(field: F, a: F.Element, b: F.Element) {
  require is_ordered_field(field), is_element(field, a), is_element(field, b)

  about is_ordered_field(field), field.add(a, b)
  claim if field.sign(a) == field.sign(b) { field.sign(field.add(a, b)) == field.sign(a) }

  use_the_order(field, a, b)
  use_the_order(field, field.neg(a), field.neg(b))
  negative_of_a_sum(field, a, b)
}

internal proof fn one_is_positive<F: OrderedField>(field: F) {
  require is_ordered_field(field)

  about is_ordered_field(field)
  claim field.sign(field.one()) == 1
}

internal proof fn about_a_comparison<F: OrderedField>(field: F, a: F.Element, b: F.Element) {
  require is_ordered_field(field), is_element(field, a), is_element(field, b)

  about compare(field, a, b)
  claim compare(field, b, a) == -compare(field, a, b) and (compare(field, a, b) == 0) == (a == b)
  claim if b == field.zero() { compare(field, a, b) == field.sign(a) }

  negative_of_a_sum(field, b, field.neg(a))
  adding_undoes_subtracting(field, a, b)
}

internal proof fn comparisons_chain<F: OrderedField>(
  field: F,
  a: F.Element,
  b: F.Element,
  c: F.Element,
) {
  require is_ordered_field(field), is_element(field, a), is_element(field, b), is_element(field, c)

  about compare(field, a, b), compare(field, b, c)
  claim if is_below(field, a, b) and is_below(field, b, c) { is_below(field, a, c) }

  use_laws(field, a, field.neg(b), field.sub(b, c))
  cancel_a_summand(field, b, field.neg(c))
}

internal proof fn adding_keeps_order<F: OrderedField>(
  field: F,
  a: F.Element,
  b: F.Element,
  c: F.Element,
) {
  require is_ordered_field(field), is_element(field, a), is_element(field, b), is_element(field, c)
  claim compare(field, field.add(a, c), field.add(b, c)) == compare(field, a, b)

  negative_of_a_sum(field, b, c)
  swap_middle_terms(field, a, c, field.neg(b), field.neg(c))
}

internal proof fn multiplying_keeps_order<F: OrderedField>(
  field: F,
  a: F.Element,
  b: F.Element,
  c: F.Element,
) {
  require is_ordered_field(field), is_element(field, a), is_element(field, b), is_element(field, c)
  claim compare(field, field.mul(a, c), field.mul(b, c)) == compare(field, a, b) * field.sign(c)

  use_laws(field, a, field.neg(b), c)
  negatives_in_products(field, b, c)
}

internal proof fn negating_reverses_order<F: OrderedField>(field: F, a: F.Element, b: F.Element) {
  require is_ordered_field(field), is_element(field, a), is_element(field, b)
  claim compare(field, field.neg(a), field.neg(b)) == compare(field, b, a)

  negative_of_a_sum(field, b, b)
}

internal proof fn half_the_sum_is_between<F: OrderedField>(
  field: F,
  a: F.Element,
  middle: F.Element,
  b: F.Element,
) {
  require is_ordered_field(field),
    is_element(field, a),
    is_element(field, middle),
    is_element(field, b)
  require field.mul(middle, field.add(field.one(), field.one())) == field.add(a, b)
  claim compare(field, a, middle) == compare(field, a, b)
  claim compare(field, middle, b) == compare(field, a, b)

  use_laws(field, middle, field.one(), field.one())
  adding_keeps_order(field, a, middle, b)
  adding_keeps_order(field, middle, b, middle)
}

internal proof fn magnitude_of_a_product<F: OrderedField>(field: F, a: F.Element, b: F.Element) {
  require is_ordered_field(field), is_element(field, a), is_element(field, b)
  claim magnitude(field, field.mul(a, b)) == field.mul(magnitude(field, a), magnitude(field, b))

  negatives_in_products(field, a, b)
  negatives_in_products(field, a, field.neg(b))
  negative_of_a_sum(field, field.mul(a, b), a)
}

internal proof fn magnitude_bounds<F: OrderedField>(field: F, a: F.Element) {
  spec size = magnitude(field, a)

  require is_ordered_field(field), is_element(field, a)

  claim is_element(field, size) and field.sign(size) >= 0
  claim is_at_most(field, a, size) and is_at_most(field, field.neg(a), size)
  claim is_at_most(field, field.neg(size), a) and is_at_most(field, field.neg(size), field.neg(a))
}

// This is the triangle inequality.
internal proof fn magnitude_of_a_sum<F: OrderedField>(field: F, a: F.Element, b: F.Element) {
  spec less = field.neg(magnitude(field, b))

  require is_ordered_field(field), is_element(field, a), is_element(field, b)

  claim is_at_most(field, field.add(magnitude(field, a), less), magnitude(field, field.add(a, b)))

  magnitude_bounds(field, b)
  magnitude_bounds(field, field.add(a, b))
  if field.is_negative(a) {
    adding_keeps_order(field, less, field.neg(b), field.neg(a))
    negative_of_a_sum(field, a, b)
  } else {
    adding_keeps_order(field, less, b, a)
  }
}
