// The definitions that the claims about polynomials are written in. They're never compiled.

part of polynomial

// The coefficient of x^power in a list that starts with the constant term.
pub spec fn term<R: Ring>(ring: R, coefficients: [R.Element], power: Int) -> R.Element {
  if 0 <= power < coefficients.size { coefficients[power] } else { ring.zero() }
}

// The ring obeys its laws, and the coefficients are reduced. The theorems require this, and each
// way to make a polynomial is proved to give it.
pub inline spec fn Polynomial.is_well_formed(self) -> Bool { is_polynomial(@ring, @coefficients) }

// The polynomial is well formed, is over this ring, and has these coefficients.
pub inline spec fn Polynomial.is_exactly(self, ring: R, coefficients: [R.Element]) -> Bool {
  @ring == ring and @coefficients == coefficients and is_polynomial(ring, @coefficients)
}

// The coefficients, as elements of a field that contains the ring.
pub inline spec fn Polynomial.over<R: Ring, K: Extension<R>>(self, field: K) -> [K.Element] {
  embedded(field, @ring, @coefficients)
}

pub inline spec fn divides_both<R: Ring, K: Extension<R>>(
  field: K,
  d: [K.Element],
  a: Polynomial<R>,
  b: Polynomial<R>,
) -> Bool {
  divides(field, d, a.over(field)) and divides(field, d, b.over(field))
}

// quotient * divisor + remainder is the dividend, and both are well formed.
pub inline spec fn is_division<R: Ring>(
  ring: R,
  dividend: [R.Element],
  divisor: [R.Element],
  quotient: Polynomial<R>,
  remainder: Polynomial<R>,
) -> Bool {
  quotient.ring == ring
    and remainder.ring == ring
    and quotient.is_well_formed()
    and remainder.is_well_formed()
    and plus(ring, times(ring, quotient.coefficients, divisor), remainder.coefficients) == dividend
}

// The sum of a[i] * b[power - i] over each i from first up, for which both exist.
pub spec fn column_sum<R: Ring>(
  ring: R,
  a: [R.Element],
  b: [R.Element],
  power: Int,
  first: Int,
) -> R.Element {
  decreases max(a.size - first, 0)

  i = max(max(first, 0), power + 1 - b.size)
  if i >= a.size or i > power { return ring.zero() }
  ring.add(column_sum(ring, a, b, power, i + 1), ring.mul(a[i], b[power - i]))
}

// What long division takes for the coefficient of x^i in the quotient, given those above it.
spec fn quotient_term<R: Ring>(
  ring: R,
  dividend: [R.Element],
  divisor: [R.Element],
  inverse: R.Element,
  quotient: [R.Element],
  i: Int,
) -> R.Element {
  power = i + divisor.size - 1
  ring.mul(
    ring.sub(term(ring, dividend, power), column_sum(ring, quotient, divisor, power, i + 1)),
    inverse,
  )
}

// base to the power exponent, which is one if exponent isn't positive.
pub spec fn raised<R: Ring>(ring: R, base: R.Element, exponent: Int) -> R.Element {
  if exponent <= 0 { ring.one() } else { ring.mul(raised(ring, base, exponent - 1), base) }
}

// The same terms as in column_sum, each times b's top coefficient to the power i - first.
spec fn weighted_sum<R: Ring>(
  ring: R,
  a: [R.Element],
  b: [R.Element],
  power: Int,
  first: Int,
) -> R.Element {
  decreases max(a.size - first, 0)

  if not (0 <= first < a.size and 0 <= power - first < b.size) { return ring.zero() }
  above = weighted_sum(ring, a, b, power, first + 1)
  ring.add(ring.mul(above, b[b.size - 1]), ring.mul(a[first], b[power - first]))
}

// What pseudo-division takes for numerator i, given those above it.
spec fn numerator_term<R: Ring>(
  ring: R,
  dividend: [R.Element],
  divisor: [R.Element],
  powers: [R.Element],
  numerators: [R.Element],
  i: Int,
) -> R.Element {
  power = i + divisor.size - 1
  wanted = ring.mul(term(ring, powers, numerators.size - 1 - i), term(ring, dividend, power))
  ring.sub(wanted, weighted_sum(ring, numerators, divisor, power, i + 1))
}

// The sum of each coefficient from first up, times its power of x.
pub spec fn sum_of_terms<R: Ring>(
  ring: R,
  coefficients: [R.Element],
  x: R.Element,
  first: Int,
) -> R.Element {
  decreases max(coefficients.size - first, 0)

  if not 0 <= first < coefficients.size { return ring.zero() }
  ring.add(
    sum_of_terms(ring, coefficients, x, first + 1),
    ring.mul(coefficients[first], raised(ring, x, first)),
  )
}

// Horner's rule, for the coefficients from first up.
pub spec fn horner<R: Ring>(
  ring: R,
  coefficients: [R.Element],
  x: R.Element,
  first: Int,
) -> R.Element {
  decreases max(coefficients.size - first, 0)

  if not 0 <= first < coefficients.size { return ring.zero() }
  ring.add(ring.mul(horner(ring, coefficients, x, first + 1), x), coefficients[first])
}
