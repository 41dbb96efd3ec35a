// Sums, differences, negatives, multiples and products are the textbook's, in any ring that obeys
// the laws.

part of polynomial

pub proof fn add_is_right<R: Ring>(a: Polynomial<R>, b: Polynomial<R>) {
  spec (ring, wanted) = (a.ring, plus(a.ring, a.coefficients, b.coefficients))

  require a.is_well_formed(), b.is_well_formed(), a.ring == b.ring

  claim if a.add(b) returns sum { sum.is_exactly(ring, wanted) }

  if a.add(b) returns sum {
    agrees_below(sum, wanted, max(a.coefficients.size, b.coefficients.size))
  }
}

pub proof fn sub_is_right<R: Ring>(a: Polynomial<R>, b: Polynomial<R>) {
  spec ring = a.ring
  spec wanted = textbook.minus(ring, a.coefficients, b.coefficients)
  spec size = max(a.coefficients.size, b.coefficients.size)

  require a.is_well_formed(), b.is_well_formed(), a.ring == b.ring

  claim if a.sub(b) returns difference { difference.is_exactly(ring, wanted) }

  if a.sub(b) returns difference {
    prove every k in 0..size {
      term(ring, difference.coefficients, k) == at(ring, wanted, k)
    } by {
      laws.negatives_in_products(ring, ring.one(), at(ring, b.coefficients, k))
    }

    agrees_below(difference, wanted, size)
  }
}

pub proof fn neg_is_right<R: Ring>(a: Polynomial<R>) {
  spec (ring, wanted) = (a.ring, textbook.negated(a.ring, a.coefficients))

  require a.is_well_formed()

  claim if a.neg() returns negative { negative.is_exactly(ring, wanted) }

  if a.neg() returns negative {
    prove every k in 0..a.coefficients.size {
      term(ring, negative.coefficients, k) == at(ring, wanted, k)
    } by {
      laws.negatives_in_products(ring, ring.one(), at(ring, a.coefficients, k))
    }
  }
}

pub proof fn scale_is_right<R: Ring>(a: Polynomial<R>, factor: R.Element) {
  spec (ring, wanted) = (a.ring, scaled(a.ring, a.ring.reduce(factor), a.coefficients))

  require a.is_well_formed()

  claim if a.scale(factor) returns multiple { multiple.is_exactly(ring, wanted) }

  if a.scale(factor) returns multiple { agrees_below(multiple, wanted, a.coefficients.size) }
}

pub proof fn mul_is_right<R: Ring>(a: Polynomial<R>, b: Polynomial<R>) {
  spec (ring, wanted) = (a.ring, times(a.ring, a.coefficients, b.coefficients))
  spec size = a.coefficients.size + b.coefficients.size

  require a.is_well_formed(), b.is_well_formed(), a.ring == b.ring

  claim if a.mul(b) returns product { product.is_exactly(ring, wanted) }

  if a.mul(b) returns product {
    prove every k in 0..size { term(ring, product.coefficients, k) == at(ring, wanted, k) } by {
      column_is_a_term(ring, a.coefficients, a.coefficients, b.coefficients, k, 0)
    }
  }
}

// higher is what's left of a without the terms below first.
proof fn column_is_a_term<R: Ring>(
  ring: R,
  a: [R.Element],
  higher: [R.Element],
  b: [R.Element],
  power: Int,
  first: Int,
) {
  require 0 <= first <= a.size, higher == a[first..]
  require is_polynomial(ring, higher), is_polynomial(ring, b)
  decreases higher.size
  claim column_sum(ring, a, b, power, first) == at(ring, times(ring, higher, b), power - first)

  if higher.size > 0 {
    column_is_a_term(ring, a, textbook.rest(ring, higher), b, power, first + 1)
  }
}

proof fn agrees_below<R: Ring>(p: Polynomial<R>, wanted: [R.Element], size: Int) {
  require is_polynomial(p.ring, wanted), p.coefficients.size <= size, wanted.size <= size
  require every k in 0..size { term(p.ring, p.coefficients, k) == at(p.ring, wanted, k) }
  claim p.is_exactly(p.ring, wanted)
}

proof fn has_these_terms<R: Ring>(p: Polynomial<R>, terms: [R.Element]) {
  spec wanted = textbook.trim(p.ring, terms)

  require laws.is_ring(p.ring), laws.are_elements(p.ring, terms), p.coefficients.size <= terms.size
  require every k, c in terms { term(p.ring, p.coefficients, k) == c }

  claim p.is_exactly(p.ring, wanted)
}
