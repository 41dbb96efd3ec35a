// Powers are the textbook's, in any ring that obeys the laws.

part of polynomial

pub proof fn pow_is_right<R: Ring>(p: Polynomial<R>, exponent: Size) {
  require p.is_well_formed()

  claim if p.pow(exponent) returns found {
    found.is_exactly(p.ring, textbook.power(p.ring, p.coefficients, exponent))
  }

  plain_pow_is_right(p, exponent)
  pow_in_whole_numbers_is_right(p, exponent)
}

proof fn plain_pow_is_right<R: Ring>(p: Polynomial<R>, exponent: Size) {
  require p.is_well_formed()

  claim if p.plain_pow(exponent) returns found {
    found.is_exactly(p.ring, textbook.power(p.ring, p.coefficients, exponent))
  }

  if p.plain_pow(exponent) returns _ {
    squaring_passes(p, exponent, Polynomial.plain_pow<R>.given(p, exponent).passes())
  }
}

// What's been multiplied in, and what's still to come, make up the exponent. weight is the power
// that square holds.
proof fn squaring_passes<R: Ring>(p: Polynomial<R>, exponent: Size, n: Int) {
  spec product = Polynomial.plain_pow<R>.given(p, exponent).after(n).product
  spec square = Polynomial.plain_pow<R>.given(p, exponent).after(n).square
  spec rest = Polynomial.plain_pow<R>.given(p, exponent).after(n).rest
  spec (ring, a) = (p.ring, p.coefficients)

  require p.is_well_formed(), n >= 0, Polynomial.plain_pow<R>.given(p, exponent).reaches(n)
  decreases n

  claim rest >= 0 and rest * weight(n) <= exponent
  claim product.is_exactly(ring, textbook.power(ring, a, exponent - rest * weight(n)))
  claim if rest > 0 { square.is_exactly(ring, textbook.power(ring, a, weight(n))) }

  if n > 0 {
    squaring_passes(p, exponent, n - 1)
    old_product = Polynomial.plain_pow<R>.given(p, exponent).after(n - 1).product
    old_square = Polynomial.plain_pow<R>.given(p, exponent).after(n - 1).square
    old_rest = Polynomial.plain_pow<R>.given(p, exponent).after(n - 1).rest
    mul_is_right(old_product, old_square)
    mul_is_right(old_square, old_square)
    textbook.powers_multiply(ring, a, exponent - old_rest * weight(n - 1), weight(n - 1))
    textbook.powers_multiply(ring, a, weight(n - 1), weight(n - 1))
  }
}

spec fn weight(doublings: Int) -> Int {
  claim result > 0

  if doublings <= 0 { 1 } else { 2 * weight(doublings - 1) }
}

proof fn raised_is_element<R: Ring>(ring: R, base: R.Element, exponent: Int) {
  require laws.is_ring(ring), laws.is_element(ring, base)
  decreases max(exponent, 0)
  claim laws.is_element(ring, raised(ring, base, exponent))

  if exponent > 0 { raised_is_element(ring, base, exponent - 1) }
}

proof fn exponents_add<R: Ring>(ring: R, base: R.Element, m: Int, n: Int) {
  require laws.is_ring(ring), laws.is_element(ring, base), m >= 0, n >= 0
  decreases n
  claim ring.mul(raised(ring, base, m), raised(ring, base, n)) == raised(ring, base, m + n)

  raised_is_element(ring, base, m)
  laws.use_laws(ring, raised(ring, base, m), raised(ring, base, n - 1), base)
  if n > 0 { exponents_add(ring, base, m, n - 1) }
}
