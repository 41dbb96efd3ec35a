// Everyday facts about a ring's elements. The prover applies those with an `about` by itself.

part of laws

internal proof fn about_a_sum<R: Ring>(ring: R, a: R.Element, b: R.Element) {
  require is_ring(ring), is_element(ring, a), is_element(ring, b)

  about is_ring(ring), ring.add(a, b)
  claim is_element(ring, ring.add(a, b)) and ring.add(a, b) == ring.add(b, a)
  claim if b == ring.zero() { ring.add(a, b) == a }
}

internal proof fn about_a_product<R: Ring>(ring: R, a: R.Element, b: R.Element) {
  require is_ring(ring), is_element(ring, a), is_element(ring, b)

  about is_ring(ring), ring.mul(a, b)
  claim is_element(ring, ring.mul(a, b))
  claim if a == ring.zero() or b == ring.zero() { ring.mul(a, b) == ring.zero() }
  claim if a == ring.one() { ring.mul(a, b) == b }
  claim if b == ring.one() { ring.mul(a, b) == a }

  use_laws(ring, a, b, b)
  use_laws(ring, b, a, a)
  zero_laws(ring, a)
}

internal proof fn about_a_negative<R: Ring>(ring: R, a: R.Element) {
  require is_ring(ring), is_element(ring, a)

  about is_ring(ring), ring.neg(a)
  claim is_element(ring, ring.neg(a)) and ring.add(a, ring.neg(a)) == ring.zero()
}

internal proof fn about_a_difference<R: Ring>(ring: R, a: R.Element, b: R.Element) {
  require is_ring(ring), is_element(ring, a), is_element(ring, b)

  about is_ring(ring), ring.sub(a, b)
  claim ring.sub(a, b) == ring.add(a, ring.neg(b))

  use_laws(ring, a, b, b)
}

internal proof fn swap_middle_terms<R: Ring>(
  ring: R,
  a: R.Element,
  b: R.Element,
  c: R.Element,
  d: R.Element,
) {
  require is_ring(ring), is_element(ring, a), is_element(ring, b)
  require is_element(ring, c), is_element(ring, d)
  claim ring.add(ring.add(a, b), ring.add(c, d)) == ring.add(ring.add(a, c), ring.add(b, d))

  use_laws(ring, a, b, ring.add(c, d))
  use_laws(ring, b, c, d)
  use_laws(ring, c, b, d)
  use_laws(ring, a, c, ring.add(b, d))
}

internal proof fn cancel_a_summand<R: Ring>(ring: R, a: R.Element, b: R.Element) {
  require is_ring(ring), is_element(ring, a), is_element(ring, b)
  claim ring.add(ring.neg(a), ring.add(a, b)) == b

  use_laws(ring, ring.neg(a), a, b)
}

internal proof fn negatives_in_products<R: Ring>(ring: R, a: R.Element, b: R.Element) {
  require is_ring(ring), is_element(ring, a), is_element(ring, b)
  claim ring.mul(ring.neg(a), b) == ring.neg(ring.mul(a, b))
  claim ring.mul(a, ring.neg(b)) == ring.neg(ring.mul(a, b))

  use_laws(ring, a, ring.neg(a), b)
  use_laws(ring, a, b, ring.neg(b))
  cancel_a_summand(ring, ring.mul(a, b), ring.mul(ring.neg(a), b))
}

internal proof fn about_a_domain<R: Ring>(ring: R) {
  require is_domain(ring)

  about is_domain(ring)
  claim is_ring(ring) and commutes(ring) and ring.one() != ring.zero()
}

internal proof fn about_a_product_in_a_domain<R: Ring>(ring: R, a: R.Element, b: R.Element) {
  require is_domain(ring), is_element(ring, a), is_element(ring, b)

  about is_domain(ring), ring.mul(a, b)
  claim ring.mul(a, b) == ring.mul(b, a)
  claim (ring.mul(a, b) == ring.zero()) == (a == ring.zero() or b == ring.zero())
}

internal proof fn about_a_field<F: RingWithInverses>(field: F) {
  require is_field(field)

  about is_field(field)
  claim is_domain(field)
}

internal proof fn about_a_reciprocal<F: RingWithInverses>(field: F, a: F.Element) {
  require is_field(field), is_nonzero(field, a)

  about reciprocal(field, a)
  claim is_nonzero(field, reciprocal(field, a))
    and field.mul(reciprocal(field, a), a) == field.one()
}

internal proof fn about_an_extension<R: Ring, K: Extension<R>>(field: K, ring: R) {
  require extends(field, ring)

  about extends(field, ring)
  claim is_field(field) and is_ring(ring) and field.embed(ring.one()) == field.one()
}

internal proof fn use_the_embedding<R: Ring, K: Extension<R>>(
  field: K,
  ring: R,
  a: R.Element,
  b: R.Element,
) {
  require extends(field, ring), is_element(ring, a), is_element(ring, b)
  claim embeds_both(field, ring, a, b)
}

internal proof fn about_an_image<R: Ring, K: Extension<R>>(field: K, ring: R, a: R.Element) {
  require extends(field, ring), is_element(ring, a)

  about extends(field, ring), field.embed(a)
  claim is_element(field, field.embed(a)) and (field.embed(a) == field.zero()) == (a == ring.zero())
}

internal proof fn image_of_a_negative<R: Ring, K: Extension<R>>(field: K, ring: R, a: R.Element) {
  require extends(field, ring), is_element(ring, a)
  claim field.embed(ring.neg(a)) == field.neg(field.embed(a))

  use_the_embedding(field, ring, a, ring.neg(a))
  cancel_a_summand(field, field.embed(a), field.embed(ring.neg(a)))
}

internal proof fn about_an_exact_quotient<R: IntegralDomain>(ring: R, a: R.Element, b: R.Element) {
  require has_true_quotients(ring), is_element(ring, a), is_nonzero(ring, b)

  about has_true_quotients(ring), ring.exact_quotient(a, b)
  claim if ring.exact_quotient(a, b) is some(q) { is_element(ring, q) and ring.mul(q, b) == a }

  unfold has_true_quotients(ring)
}

internal proof fn negative_of_a_sum<R: Ring>(ring: R, a: R.Element, b: R.Element) {
  require is_ring(ring), is_element(ring, a), is_element(ring, b)
  claim ring.neg(ring.add(a, b)) == ring.add(ring.neg(a), ring.neg(b))
  claim ring.neg(ring.neg(a)) == a

  cancel_a_summand(ring, ring.add(a, b), ring.add(ring.neg(a), ring.neg(b)))
}

internal proof fn use_a_fraction_inverse<R: Ring>(ring: R, a: R.Element) {
  require is_ring(ring), is_element(ring, a)
  claim if ring.fraction_inverse(a) is some(b) {
    commutes(ring) and is_element(ring, b) and ring.mul(b, a) == ring.one()
  }
}

internal proof fn swap_middle_factors<R: Ring>(
  ring: R,
  a: R.Element,
  b: R.Element,
  c: R.Element,
  d: R.Element,
) {
  require is_ring(ring), commutes(ring), is_element(ring, a), is_element(ring, b)
  require is_element(ring, c), is_element(ring, d)
  claim ring.mul(ring.mul(a, b), ring.mul(c, d)) == ring.mul(ring.mul(a, c), ring.mul(b, d))

  use_laws(ring, ring.mul(a, b), c, d)
  swap_last_factors(ring, a, b, c)
  use_laws(ring, ring.mul(a, c), b, d)
}
