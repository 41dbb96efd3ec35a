// The package's arithmetic is the textbook's, in any ring that obeys the laws.

part of polynomial

pub proof fn new_polynomials_are_well_formed<R: Ring>(ring: R, coefficients: [R.Element]) {
  require laws.is_ring(ring)

  claim if Polynomial.new(ring, coefficients) returns p {
    p.is_exactly(ring, textbook.trim(ring, coefficients.map(c => ring.reduce(c))))
  }

  reduced = coefficients.map(c => ring.reduce(c))
  if Polynomial.new(ring, coefficients) returns p { has_these_terms(p, reduced) }
}

pub proof fn zero_and_one_are_right<R: Ring>(ring: R) {
  require laws.is_ring(ring)

  claim Polynomial.zero(ring).is_exactly(ring, [])
  claim if Polynomial.one(ring) returns one { one.is_exactly(ring, constant(ring, ring.one())) }
}

// The degree is the highest power whose coefficient isn't zero, and that's the leading one. Other
// claims are written in these words, and this holds whether or not the ring obeys its laws.
pub proof fn degree_and_leading_are_right<R: Ring>(p: Polynomial<R>) {
  spec zero = p.ring.zero()

  claim p.is_zero() == every c in p.coefficients { c == zero }
  claim if p.degree() is some(degree) {
    p.leading() == p.coefficient(degree)
      and p.leading() != zero
      and every power, c in p.coefficients { power <= degree or c == zero }
  } else {
    p.is_zero() and p.leading() == zero
  }
}

pub proof fn add_is_right<R: Ring>(a: Polynomial<R>, b: Polynomial<R>) {
  spec (ring, wanted) = (a.ring, plus(a.ring, a.coefficients, b.coefficients))

  require a.is_well_formed(), b.is_well_formed(), a.ring == b.ring

  claim if a.add(b) returns sum { sum.is_exactly(ring, wanted) }

  if a.add(b) returns sum {
    agrees_below(sum, wanted, max(a.coefficients.size, b.coefficients.size))
  }
}

pub proof fn sub_is_right<R: Ring>(a: Polynomial<R>, b: Polynomial<R>) {
  spec ring = a.ring
  spec wanted = textbook.minus(ring, a.coefficients, b.coefficients)
  spec size = max(a.coefficients.size, b.coefficients.size)

  require a.is_well_formed(), b.is_well_formed(), a.ring == b.ring

  claim if a.sub(b) returns difference { difference.is_exactly(ring, wanted) }

  if a.sub(b) returns difference {
    prove every k in 0..size {
      term(ring, difference.coefficients, k) == at(ring, wanted, k)
    } by {
      laws.negatives_in_products(ring, ring.one(), at(ring, b.coefficients, k))
    }

    agrees_below(difference, wanted, size)
  }
}

pub proof fn neg_is_right<R: Ring>(a: Polynomial<R>) {
  spec (ring, wanted) = (a.ring, textbook.negated(a.ring, a.coefficients))

  require a.is_well_formed()

  claim if a.neg() returns negative { negative.is_exactly(ring, wanted) }

  if a.neg() returns negative {
    prove every k in 0..a.coefficients.size {
      term(ring, negative.coefficients, k) == at(ring, wanted, k)
    } by {
      laws.negatives_in_products(ring, ring.one(), at(ring, a.coefficients, k))
    }
  }
}

pub proof fn scale_is_right<R: Ring>(a: Polynomial<R>, factor: R.Element) {
  spec (ring, wanted) = (a.ring, scaled(a.ring, a.ring.reduce(factor), a.coefficients))

  require a.is_well_formed()

  claim if a.scale(factor) returns multiple { multiple.is_exactly(ring, wanted) }

  if a.scale(factor) returns multiple { agrees_below(multiple, wanted, a.coefficients.size) }
}

pub proof fn mul_is_right<R: Ring>(a: Polynomial<R>, b: Polynomial<R>) {
  spec (ring, wanted) = (a.ring, times(a.ring, a.coefficients, b.coefficients))
  spec size = a.coefficients.size + b.coefficients.size

  require a.is_well_formed(), b.is_well_formed(), a.ring == b.ring

  claim if a.mul(b) returns product { product.is_exactly(ring, wanted) }

  if a.mul(b) returns product {
    prove every k in 0..size { term(ring, product.coefficients, k) == at(ring, wanted, k) } by {
      column_is_a_term(ring, a.coefficients, a.coefficients, b.coefficients, k, 0)
    }
  }
}

// higher is what's left of a without the terms below first.
proof fn column_is_a_term<R: Ring>(
  ring: R,
  a: [R.Element],
  higher: [R.Element],
  b: [R.Element],
  power: Int,
  first: Int,
) {
  require 0 <= first <= a.size, higher == a[first..]
  require is_polynomial(ring, higher), is_polynomial(ring, b)
  decreases higher.size
  claim column_sum(ring, a, b, power, first) == at(ring, times(ring, higher, b), power - first)

  if higher.size > 0 {
    column_is_a_term(ring, a, textbook.rest(ring, higher), b, power, first + 1)
  }
}

proof fn agrees_below<R: Ring>(p: Polynomial<R>, wanted: [R.Element], size: Int) {
  require is_polynomial(p.ring, wanted), p.coefficients.size <= size, wanted.size <= size
  require every k in 0..size { term(p.ring, p.coefficients, k) == at(p.ring, wanted, k) }
  claim p.is_exactly(p.ring, wanted)
}

proof fn has_these_terms<R: Ring>(p: Polynomial<R>, terms: [R.Element]) {
  spec wanted = textbook.trim(p.ring, terms)

  require laws.is_ring(p.ring), laws.are_elements(p.ring, terms), p.coefficients.size <= terms.size
  require every k, c in terms { term(p.ring, p.coefficients, k) == c }

  claim p.is_exactly(p.ring, wanted)
}

pub proof fn evaluate_is_right<R: Ring>(p: Polynomial<R>, x: R.Element) {
  require p.is_well_formed()
  claim p.evaluate(x) == textbook.value(p.ring, p.coefficients, p.ring.reduce(x))

  horner_is_the_value(p.ring, p.coefficients, p.coefficients, p.ring.reduce(x), 0)
}

proof fn horner_is_the_value<R: Ring>(
  ring: R,
  a: [R.Element],
  higher: [R.Element],
  x: R.Element,
  first: Int,
) {
  require 0 <= first <= a.size, higher == a[first..]
  decreases higher.size
  claim horner(ring, a, x, first) == textbook.value(ring, higher, x)

  if higher.size > 0 {
    horner_is_the_value(ring, a, textbook.rest(ring, higher), x, first + 1)
  }
}

// The sign that the code finds at a point is the one that the polynomial has there in the reals.
pub proof fn sign_is_right<F: OrderedField, K: Extension<F> + OrderedField>(
  reals: K,
  p: Polynomial<F>,
  x: F.Element,
) {
  require textbook.are_reals_for(reals, p.ring), p.is_well_formed(), laws.is_element(p.ring, x)
  claim p.ring.sign(p.evaluate(x)) == textbook.sign_at(reals, p.over(reals), reals.embed(x))

  evaluate_is_right(p, x)
  textbook.embedded_value(reals, p.ring, p.coefficients, x)
}
