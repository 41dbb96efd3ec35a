// Polynomials as a textbook defines them, which is what the theorems compare the package with.
// Nothing here is compiled. A polynomial is a list of its coefficients, from the constant term up.

pub module

part proofs/textbook/sums, proofs/textbook/products, proofs/textbook/derivatives
part proofs/textbook/divisors, proofs/textbook/extensions, proofs/textbook/values
part proofs/textbook/repeated_roots, proofs/textbook/sign_changes, proofs/textbook/sturm
part proofs/textbook/locating_roots, proofs/textbook/multiplicities, proofs/textbook/other_signs
part proofs/textbook/whole_numbers, proofs/textbook/descartes, proofs/textbook/common_factors

import ./laws {
  Extension, are_elements, compare, extends, is_at_most, is_below, is_domain, is_element, is_field,
  is_nonzero, is_ordered_field, is_ring, use_laws,
}
import ./rings { OrderedField, Ring, RingWithInverses }

// The coefficients are reduced elements of a ring, and the top one isn't zero.
pub spec fn is_polynomial<R: Ring>(ring: R, a: [R.Element]) -> Bool {
  opaque

  is_ring(ring) and are_elements(ring, a) and (a.size == 0 or a[a.size - 1] != ring.zero())
}

// The coefficient of x^power.
pub spec fn at<R: Ring>(ring: R, a: [R.Element], power: Int) -> R.Element {
  opaque

  if 0 <= power < a.size { a[power] } else { ring.zero() }
}

// Drops the zeros at the top.
pub spec fn trim<R: Ring>(ring: R, a: [R.Element]) -> [R.Element] {
  opaque

  if a.size > 0 and a[a.size - 1] == ring.zero() { trim(ring, a[..a.size - 1]) } else { a }
}

pub spec fn constant<R: Ring>(ring: R, c: R.Element) -> [R.Element] {
  opaque

  trim(ring, [c])
}

pub spec fn plus<R: Ring>(ring: R, a: [R.Element], b: [R.Element]) -> [R.Element] {
  opaque

  trim(ring, range_list(0, max(a.size, b.size)).map(k => ring.add(at(ring, a, k), at(ring, b, k))))
}

pub spec fn scaled<R: Ring>(ring: R, factor: R.Element, a: [R.Element]) -> [R.Element] {
  opaque

  trim(ring, a.map(c => ring.mul(factor, c)))
}

// a times x.
pub spec fn shifted<R: Ring>(ring: R, a: [R.Element]) -> [R.Element] {
  opaque

  trim(ring, [ring.zero()] + a)
}

// a divided by x, without its constant term.
pub spec fn rest<R: Ring>(_ring: R, a: [R.Element]) -> [R.Element] {
  opaque

  claim result.size <= max(a.size - 1, 0)

  if a.size == 0 { a } else { a[1..] }
}

// The sum of each term of a times b, in that order.
pub spec fn times<R: Ring>(ring: R, a: [R.Element], b: [R.Element]) -> [R.Element] {
  opaque

  decreases a.size

  if a.size == 0 { return [] }
  plus(ring, scaled(ring, at(ring, a, 0), b), shifted(ring, times(ring, rest(ring, a), b)))
}

// a to the power exponent, which is one if exponent isn't positive.
pub spec fn power<R: Ring>(ring: R, a: [R.Element], exponent: Int) -> [R.Element] {
  opaque

  if exponent <= 0 { return constant(ring, ring.one()) }
  times(ring, power(ring, a, exponent - 1), a)
}

pub inline spec fn negated<R: Ring>(ring: R, a: [R.Element]) -> [R.Element] {
  scaled(ring, ring.neg(ring.one()), a)
}

pub inline spec fn minus<R: Ring>(ring: R, a: [R.Element], b: [R.Element]) -> [R.Element] {
  plus(ring, a, negated(ring, b))
}

// p(inner), as the sum of each coefficient of p from first up, times its power of inner.
pub spec fn composed<R: Ring>(
  ring: R,
  p: [R.Element],
  inner: [R.Element],
  first: Int,
) -> [R.Element] {
  decreases max(p.size - first, 0)

  if first >= p.size { return [] }
  higher = composed(ring, p, inner, first + 1)
  plus(ring, higher, scaled(ring, at(ring, p, first), power(ring, inner, first)))
}

// a's value at x, by Horner's rule.
pub spec fn value<R: Ring>(ring: R, a: [R.Element], x: R.Element) -> R.Element {
  opaque

  decreases a.size

  if a.size == 0 { return ring.zero() }
  ring.add(ring.mul(value(ring, rest(ring, a), x), x), at(ring, a, 0))
}

// The polynomial x - root.
pub spec fn linear<R: Ring>(ring: R, root: R.Element) -> [R.Element] {
  opaque

  plus(ring, constant(ring, ring.neg(root)), shifted(ring, constant(ring, ring.one())))
}

// The sum of count copies of an element.
pub spec fn copies<R: Ring>(ring: R, a: R.Element, count: Int) -> R.Element {
  if count <= 0 { ring.zero() } else { ring.add(copies(ring, a, count - 1), a) }
}

// The sum of n ones, or of -n minus ones.
pub spec fn whole<R: Ring>(ring: R, n: Int) -> R.Element {
  if n < 0 { copies(ring, ring.neg(ring.one()), -n) } else { copies(ring, ring.one(), n) }
}

// This lets `any` go over integers of any size.
pub spec data AnyInteger { value: Int }

// a is zero, or a sum of ones or of minus ones.
pub spec fn is_whole<R: Ring>(ring: R, a: R.Element) -> Bool {
  opaque

  any n: AnyInteger { a == whole(ring, n.value) }
}

// Each c x^n becomes n c x^(n - 1).
pub spec fn derivative<R: Ring>(ring: R, a: [R.Element]) -> [R.Element] {
  opaque

  trim(ring, range_list(1, a.size).map(n => ring.mul(copies(ring, ring.one(), n), a[n])))
}

// Long division, in which each term of the quotient cancels the top of what's left.
pub spec fn quotient<F: RingWithInverses>(field: F, a: [F.Element], b: [F.Element]) -> [F.Element] {
  opaque

  decreases a.size

  if a.size == 0 or b.size == 0 { return [] }
  higher = shifted(field, quotient(field, rest(field, a), b))
  top = at(field, minus(field, a, times(field, higher, b)), b.size - 1)
  plus(field, higher, constant(field, field.mul(top, laws.reciprocal(field, b[b.size - 1]))))
}

pub inline spec fn remainder<F: RingWithInverses>(
  field: F,
  a: [F.Element],
  b: [F.Element],
) -> [F.Element] {
  minus(field, a, times(field, quotient(field, a, b), b))
}

// a is some polynomial times d. If any polynomial will do, the quotient does.
pub spec fn divides<F: RingWithInverses>(field: F, d: [F.Element], a: [F.Element]) -> Bool {
  times(field, quotient(field, a, d), d) == a
}

// The ordinary remainder algorithm.
pub spec fn euclid<F: RingWithInverses>(field: F, a: [F.Element], b: [F.Element]) -> [F.Element] {
  opaque

  require is_field(field), is_polynomial(field, a), is_polynomial(field, b)
  decreases b.size
  claim is_polynomial(field, result)

  if b.size == 0 { a } else { euclid(field, b, remainder(field, a, b)) }
}

// a is a nonzero constant times b.
pub spec fn is_multiple<F: RingWithInverses>(field: F, a: [F.Element], b: [F.Element]) -> Bool {
  any factor: F.Element { is_nonzero(field, factor) and a == scaled(field, factor, b) }
}

// The same polynomial, with its coefficients taken as elements of a larger field.
pub spec fn embedded<R: Ring, K: Extension<R>>(field: K, ring: R, a: [R.Element]) -> [K.Element] {
  opaque

  range_list(0, a.size).map(k => field.embed(at(ring, a, k)))
}

pub inline spec fn is_root<R: Ring>(ring: R, a: [R.Element], x: R.Element) -> Bool {
  value(ring, a, x) == ring.zero()
}

// How many times x - root can be divided out of a nonzero polynomial.
pub spec fn multiplicity<F: RingWithInverses>(field: F, a: [F.Element], root: F.Element) -> Int {
  opaque

  decreases a.size
  claim result >= 0

  lower = quotient(field, a, linear(field, root))
  if is_root(field, a, root) and lower.size < a.size {
    multiplicity(field, lower, root) + 1
  } else {
    0
  }
}

pub inline spec fn sign_at<F: OrderedField>(field: F, a: [F.Element], x: F.Element) -> Int {
  field.sign(value(field, a, x))
}

// x is strictly between a and b, whichever of those is the lower.
pub inline spec fn is_between<F: OrderedField>(
  field: F,
  a: F.Element,
  x: F.Element,
  b: F.Element,
) -> Bool {
  is_element(field, x)
    and compare(field, a, x) != 0
    and compare(field, a, x) == compare(field, x, b)
}

// This lets `every` go over lists of any length.
pub spec data AnyPolynomial<R: Ring> { coefficients: List<R.Element> }

// An ordered field in which a polynomial can't change its sign without passing through zero. That's
// all that the theorems know of the real numbers.
pub spec fn is_real_closed<F: OrderedField>(field: F) -> Bool {
  opaque

  is_ordered_field(field) and every p: AnyPolynomial<F> {
    every a: F.Element {
      every b: F.Element { has_intermediate_root(field, p.coefficients, a, b) }
    }
  }
}

pub spec fn has_intermediate_root<F: OrderedField>(
  field: F,
  p: [F.Element],
  a: F.Element,
  b: F.Element,
) -> Bool {
  if is_polynomial(field, p)
      and is_element(field, a)
      and is_element(field, b)
      and sign_at(field, p, a) * sign_at(field, p, b) < 0 {
    any x: F.Element { is_between(field, a, x, b) and is_root(field, p, x) }
  }
}

// reals is real closed, and has the ordered field in it, in the same order.
pub spec fn are_reals_for<F: OrderedField, K: Extension<F> + OrderedField>(
  reals: K,
  field: F,
) -> Bool {
  opaque

  is_real_closed(reals)
    and is_ordered_field(field)
    and extends(reals, field)
    and every a: F.Element {
      if is_element(field, a) { reals.sign(reals.embed(a)) == field.sign(a) }
    }
}
