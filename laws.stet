// The laws that the theorems assume of a ring. Nothing here is compiled.

pub module

part proofs/laws/elements, proofs/laws/order

import ./rings { IntegralDomain, OrderedField, Ring, RingWithInverses }

// The laws only have to hold of reduced values, since a ring is given no others.
pub spec fn is_element<R: Ring>(ring: R, a: R.Element) -> Bool { ring.reduce(a) == a }

pub spec fn are_elements<R: Ring>(ring: R, values: [R.Element]) -> Bool {
  every value in values { is_element(ring, value) }
}

// A proof that names is_ring, is_domain, is_field, is_ordered_field or extends is given the lemmas
// about them, which the prover can't prove again for big numbers. So for those rings, the theorems
// list the parts that these five are made of.
pub spec fn is_ring<R: Ring>(ring: R) -> Bool {
  opaque

  has_ring_laws(ring)
}

pub spec fn has_ring_laws<R: Ring>(ring: R) -> Bool {
  opaque

  has_true_fraction_inverses(ring)
    and is_element(ring, ring.zero())
    and is_element(ring, ring.one())
    and every a: R.Element {
      is_element(ring, ring.reduce(a)) and every b: R.Element {
        every c: R.Element {
          if is_element(ring, a) and is_element(ring, b) and is_element(ring, c) {
            laws_hold(ring, a, b, c)
          }
        }
      }
    }
}

pub spec fn laws_hold<R: Ring>(ring: R, a: R.Element, b: R.Element, c: R.Element) -> Bool {
  is_element(ring, ring.add(a, b))
    and is_element(ring, ring.neg(a))
    and is_element(ring, ring.mul(a, b))
    and ring.add(a, b) == ring.add(b, a)
    and ring.add(ring.add(a, b), c) == ring.add(a, ring.add(b, c))
    and ring.add(a, ring.zero()) == a
    and ring.add(a, ring.neg(a)) == ring.zero()
    and ring.sub(a, b) == ring.add(a, ring.neg(b))
    and ring.mul(ring.mul(a, b), c) == ring.mul(a, ring.mul(b, c))
    and ring.mul(a, ring.one()) == a
    and ring.mul(ring.one(), a) == a
    and ring.mul(a, ring.add(b, c)) == ring.add(ring.mul(a, b), ring.mul(a, c))
    and ring.mul(ring.add(a, b), c) == ring.add(ring.mul(a, c), ring.mul(b, c))
}

pub spec fn commutes<R: Ring>(ring: R) -> Bool {
  opaque

  every a: R.Element {
    every b: R.Element {
      if is_element(ring, a) and is_element(ring, b) { ring.mul(a, b) == ring.mul(b, a) }
    }
  }
}

// This asks nothing of a ring that leaves fraction_inverse out.
pub spec fn has_true_fraction_inverses<R: Ring>(ring: R) -> Bool {
  opaque

  every a: R.Element {
    if is_element(ring, a) and ring.fraction_inverse(a) is some(b) {
      commutes(ring) and is_element(ring, b) and ring.mul(b, a) == ring.one()
    }
  }
}

pub spec fn has_true_inverses<R: RingWithInverses>(ring: R) -> Bool {
  opaque

  every a: R.Element {
    if is_element(ring, a) and ring.inverse(a) is some(b) {
      is_element(ring, b) and ring.mul(b, a) == ring.one()
    }
  }
}

pub spec fn is_domain<R: Ring>(ring: R) -> Bool {
  opaque

  is_ring(ring) and commutes(ring) and has_no_zero_divisors(ring)
}

// One isn't zero, and no two nonzero elements multiply to zero.
pub spec fn has_no_zero_divisors<R: Ring>(ring: R) -> Bool {
  opaque

  ring.one() != ring.zero() and every a: R.Element {
    every b: R.Element {
      if is_nonzero(ring, a) and is_nonzero(ring, b) { ring.mul(a, b) != ring.zero() }
    }
  }
}

pub inline spec fn is_nonzero<R: Ring>(ring: R, a: R.Element) -> Bool {
  is_element(ring, a) and a != ring.zero()
}

pub spec fn has_true_quotients<R: IntegralDomain>(ring: R) -> Bool {
  opaque

  every a: R.Element {
    every b: R.Element {
      if is_element(ring, a) and is_nonzero(ring, b) and ring.exact_quotient(a, b) is some(q) {
        is_element(ring, q) and ring.mul(q, b) == a
      }
    }
  }
}

// A division that comes out even is right. Any other may return anything.
pub spec fn has_true_even_quotients<R: IntegralDomain>(ring: R) -> Bool {
  opaque

  every q: R.Element {
    every b: R.Element {
      if is_element(ring, q) and is_nonzero(ring, b) { ring.exact_quotient(ring.mul(b, q), b) == q }
    }
  }
}

pub spec fn is_field<F: RingWithInverses>(field: F) -> Bool {
  opaque

  is_domain(field) and has_true_inverses(field) and has_every_inverse(field)
}

pub spec fn has_every_inverse<F: RingWithInverses>(field: F) -> Bool {
  opaque

  every a: F.Element {
    if is_nonzero(field, a) { field.inverse(a) is not none }
  }
}

pub spec fn reciprocal<F: RingWithInverses>(field: F, a: F.Element) -> F.Element {
  opaque

  field.inverse(a) else field.zero()
}

pub spec fn is_ordered_field<F: OrderedField>(field: F) -> Bool {
  opaque

  is_field(field) and has_true_quotients(field) and has_an_order(field)
}

pub spec fn has_an_order<F: OrderedField>(field: F) -> Bool {
  opaque

  not field.is_negative(field.zero()) and every a: F.Element {
    every b: F.Element {
      if is_element(field, a) and is_element(field, b) { order_holds(field, a, b) }
    }
  }
}

pub spec fn order_holds<F: OrderedField>(field: F, a: F.Element, b: F.Element) -> Bool {
  field.sign(field.neg(a)) == -field.sign(a)
    and (b == field.zero() or field.exact_quotient(a, b) is not none)
    and if field.sign(a) == 1 and field.sign(b) == 1 {
      field.sign(field.add(a, b)) == 1 and field.sign(field.mul(a, b)) == 1
    }
}

// -1, 0 or 1, as a is below, equal to or above b.
pub spec fn compare<F: OrderedField>(field: F, a: F.Element, b: F.Element) -> Int {
  opaque

  claim -1 <= result <= 1

  field.sign(field.sub(a, b))
}

pub inline spec fn is_below<F: OrderedField>(field: F, a: F.Element, b: F.Element) -> Bool {
  compare(field, a, b) < 0
}

pub inline spec fn is_at_most<F: OrderedField>(field: F, a: F.Element, b: F.Element) -> Bool {
  compare(field, a, b) <= 0
}

pub spec fn magnitude<F: OrderedField>(field: F, a: F.Element) -> F.Element {
  if field.is_negative(a) { field.neg(a) } else { a }
}

// A field that has a copy of the ring R in it, as the rationals do of the integers, and the reals
// do of the rationals. Only the theorems use one, so it needn't be anything that you can compute
// in.
pub trait Extension<R: Ring>: RingWithInverses {
  embed(self, a: R.Element) -> Self.Element uses nothing
}

// field is a field, and ring's elements add and multiply there as they do in ring.
pub spec fn extends<R: Ring, K: Extension<R>>(field: K, ring: R) -> Bool {
  opaque

  is_field(field) and is_ring(ring) and embeds(field, ring)
}

pub spec fn embeds<R: Ring, K: Extension<R>>(field: K, ring: R) -> Bool {
  opaque

  field.embed(ring.one()) == field.one() and every a: R.Element {
    every b: R.Element {
      if is_element(ring, a) and is_element(ring, b) { embeds_both(field, ring, a, b) }
    }
  }
}

pub spec fn embeds_both<R: Ring, K: Extension<R>>(
  field: K,
  ring: R,
  a: R.Element,
  b: R.Element,
) -> Bool {
  is_element(field, field.embed(a))
    and (field.embed(a) == field.zero()) == (a == ring.zero())
    and field.embed(ring.add(a, b)) == field.add(field.embed(a), field.embed(b))
    and field.embed(ring.mul(a, b)) == field.mul(field.embed(a), field.embed(b))
}

// Every sum, difference and product can be worked out. The theorems assume this of any ring, as the
// spec does. For big numbers it's an ideal, since a large enough one would fill the memory.
pub spec fn never_overflows<R: Ring>(ring: R) -> Bool {
  ring.zero() returns _ and ring.one() returns _ and every a: R.Element {
    every b: R.Element {
      ring.add(a, b) returns _
        and ring.sub(a, b) returns _
        and ring.mul(a, b) returns _
        and ring.neg(a) returns _
    }
  }
}

pub proof fn use_laws<R: Ring>(ring: R, a: R.Element, b: R.Element, c: R.Element) {
  require is_ring(ring), is_element(ring, a), is_element(ring, b), is_element(ring, c)
  claim laws_hold(ring, a, b, c)
}

pub proof fn constants_are_elements<R: Ring>(ring: R) {
  require is_ring(ring)

  about is_ring(ring)
  claim is_element(ring, ring.zero()) and is_element(ring, ring.one())
}

pub proof fn reduced_is_element<R: Ring>(ring: R, a: R.Element) {
  require is_ring(ring)

  about is_ring(ring), ring.reduce(a)
  claim is_element(ring, ring.reduce(a))
}

pub proof fn results_are_elements<R: Ring>(ring: R, a: R.Element, b: R.Element) {
  require is_ring(ring), is_element(ring, a), is_element(ring, b)
  claim is_element(ring, ring.add(a, b))
    and is_element(ring, ring.sub(a, b))
    and is_element(ring, ring.mul(a, b))
}

pub proof fn adding_undoes_subtracting<R: Ring>(ring: R, a: R.Element, b: R.Element) {
  require is_ring(ring), is_element(ring, a), is_element(ring, b)
  claim ring.add(b, ring.sub(a, b)) == a

  use_laws(ring, a, ring.neg(b), b)
}

pub proof fn zero_laws<R: Ring>(ring: R, a: R.Element) {
  require is_ring(ring), is_element(ring, a)
  claim ring.add(a, ring.zero()) == a and ring.add(ring.zero(), a) == a
  claim ring.mul(a, ring.zero()) == ring.zero() and ring.mul(ring.zero(), a) == ring.zero()

  zero = ring.zero()
  use_laws(ring, zero, zero, a)

  // Since zero is zero plus zero, each product is its own double.
  only_zero_is_its_own_double(ring, ring.mul(a, zero))
  only_zero_is_its_own_double(ring, ring.mul(zero, a))
}

proof fn only_zero_is_its_own_double<R: Ring>(ring: R, a: R.Element) {
  require is_ring(ring), is_element(ring, a), ring.add(a, a) == a
  claim a == ring.zero()
}

pub proof fn swap_last_factors<R: Ring>(ring: R, a: R.Element, b: R.Element, c: R.Element) {
  require is_ring(ring),
    commutes(ring),
    is_element(ring, a),
    is_element(ring, b),
    is_element(ring, c)
  claim ring.mul(ring.mul(a, b), c) == ring.mul(ring.mul(a, c), b)
  claim ring.mul(b, c) == ring.mul(c, b)

  use_laws(ring, a, b, c)
  use_laws(ring, a, c, b)
}
