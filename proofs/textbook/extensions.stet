// Arithmetic on polynomials gives the same answers in a larger field.

part of textbook

internal proof fn embedded_term<R: Ring, K: Extension<R>>(
  field: K,
  ring: R,
  a: [R.Element],
  k: Int,
) {
  require extends(field, ring)

  about at(field, embedded(field, ring, a), k)
  claim at(field, embedded(field, ring, a), k) == field.embed(at(ring, a, k))
}

internal proof fn about_embedded<R: Ring, K: Extension<R>>(field: K, ring: R, a: [R.Element]) {
  spec image = embedded(field, ring, a)

  require extends(field, ring), is_polynomial(ring, a)

  about embedded(field, ring, a)
  claim is_polynomial(field, image) and image.size == a.size
}

internal proof fn embedded_sum<R: Ring, K: Extension<R>>(
  field: K,
  ring: R,
  a: [R.Element],
  b: [R.Element],
) {
  spec left = embedded(field, ring, plus(ring, a, b))
  spec right = plus(field, embedded(field, ring, a), embedded(field, ring, b))

  require extends(field, ring), is_polynomial(ring, a), is_polynomial(ring, b)

  claim left == right

  prove every k in 0..max(left.size, right.size) { at(field, left, k) == at(field, right, k) } by {
    laws.use_the_embedding(field, ring, at(ring, a, k), at(ring, b, k))
  }

  term_by_term(field, left, right)
}

internal proof fn embedded_multiple<R: Ring, K: Extension<R>>(
  field: K,
  ring: R,
  factor: R.Element,
  a: [R.Element],
) {
  spec left = embedded(field, ring, scaled(ring, factor, a))
  spec right = scaled(field, field.embed(factor), embedded(field, ring, a))

  require extends(field, ring), is_element(ring, factor), is_polynomial(ring, a)

  claim left == right

  prove every k in 0..max(left.size, right.size) { at(field, left, k) == at(field, right, k) } by {
    laws.use_the_embedding(field, ring, factor, at(ring, a, k))
  }
}

internal proof fn embedded_product<R: Ring, K: Extension<R>>(
  field: K,
  ring: R,
  a: [R.Element],
  b: [R.Element],
) {
  spec (image_a, image_b) = (embedded(field, ring, a), embedded(field, ring, b))

  require extends(field, ring), is_polynomial(ring, a), is_polynomial(ring, b)
  decreases a.size

  claim embedded(field, ring, times(ring, a, b)) == times(field, image_a, image_b)

  if a.size > 0 {
    higher = times(ring, rest(ring, a), b)
    embedded_product(field, ring, rest(ring, a), b)
    term_by_term(field, embedded(field, ring, rest(ring, a)), rest(field, image_a))
    term_by_term(
      field,
      embedded(field, ring, shifted(ring, higher)),
      shifted(field, embedded(field, ring, higher)),
    )
    embedded_multiple(field, ring, at(ring, a, 0), b)
    embedded_sum(field, ring, scaled(ring, at(ring, a, 0), b), shifted(ring, higher))
  }
}

internal proof fn embedded_value<R: Ring, K: Extension<R>>(
  field: K,
  ring: R,
  a: [R.Element],
  x: R.Element,
) {
  spec image = embedded(field, ring, a)

  require extends(field, ring), is_polynomial(ring, a), is_element(ring, x)
  decreases a.size

  claim field.embed(value(ring, a, x)) == value(field, image, field.embed(x))

  if a.size > 0 {
    higher = value(ring, rest(ring, a), x)
    embedded_value(field, ring, rest(ring, a), x)
    term_by_term(field, embedded(field, ring, rest(ring, a)), rest(field, image))
    laws.use_the_embedding(field, ring, higher, x)
    laws.use_the_embedding(field, ring, ring.mul(higher, x), at(ring, a, 0))
  }
}

proof fn embedded_ones<R: Ring, K: Extension<R>>(field: K, ring: R, count: Int) {
  require extends(field, ring)
  decreases max(count, 0)
  claim field.embed(copies(ring, ring.one(), count)) == copies(field, field.one(), count)

  if count > 0 { embedded_ones(field, ring, count - 1) }
}

internal proof fn embedded_derivative<R: Ring, K: Extension<R>>(field: K, ring: R, a: [R.Element]) {
  spec left = embedded(field, ring, derivative(ring, a))
  spec right = derivative(field, embedded(field, ring, a))

  require extends(field, ring), is_polynomial(ring, a)

  claim left == right

  prove every k in 0..max(left.size, right.size) { at(field, left, k) == at(field, right, k) } by {
    embedded_ones(field, ring, k + 1)
    laws.use_the_embedding(field, ring, copies(ring, ring.one(), k + 1), at(ring, a, k + 1))
  }

  term_by_term(field, left, right)
}

internal proof fn about_the_reals_for_a_field<F: OrderedField, K: Extension<F> + OrderedField>(
  reals: K,
  field: F,
) {
  require are_reals_for(reals, field)

  about are_reals_for(reals, field)
  claim is_real_closed(reals) and is_ordered_field(field) and extends(reals, field)
}

internal proof fn sign_of_an_image<F: OrderedField, K: Extension<F> + OrderedField>(
  reals: K,
  field: F,
  a: F.Element,
) {
  require are_reals_for(reals, field), is_element(field, a)

  about are_reals_for(reals, field), reals.embed(a)
  claim reals.sign(reals.embed(a)) == field.sign(a)
}

internal proof fn order_of_images<F: OrderedField, K: Extension<F> + OrderedField>(
  reals: K,
  field: F,
  a: F.Element,
  b: F.Element,
) {
  require are_reals_for(reals, field), is_element(field, a), is_element(field, b)

  about are_reals_for(reals, field), compare(reals, reals.embed(a), reals.embed(b))
  about are_reals_for(reals, field), compare(field, a, b)
  claim compare(reals, reals.embed(a), reals.embed(b)) == compare(field, a, b)

  laws.use_the_embedding(reals, field, a, field.neg(b))
  laws.image_of_a_negative(reals, field, b)
}
