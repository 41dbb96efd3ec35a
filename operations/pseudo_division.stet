// Division without inverses, which scales the dividend instead.

part of polynomial

// quotient * divisor + remainder is multiplier times the dividend, and the remainder is zero or has
// a lower degree than the divisor.
pub data PseudoDivision<R: Ring> {
  multiplier: R.Element,
  quotient: Polynomial<R>,
  remainder: Polynomial<R>,
}

// Divides by any nonzero polynomial. If the dividend's degree is m and the divisor's is n, the
// multiplier is the divisor's leading coefficient to the power m - n + 1, or one if m is below n.
// In a ring such as the integers modulo 4, that power may be zero.
pub fn Polynomial.pseudo_div_rem<R: CommutativeRing>(
  self,
  divisor: Polynomial<R>,
) -> PseudoDivision<R> fails DivisionByZero {
  require @ring == divisor.ring

  if divisor.is_zero() { fail DivisionByZero {} }
  steps = max(@coefficients.size - divisor.coefficients.size + 1, 0)
  powers = powers_of(@ring, divisor.leading(), steps)
  numerators = quotient_numerators(@ring, @coefficients, divisor.coefficients, powers)
  quotient = List.filled_by(steps, i => @ring.mul(numerators[i], powers[i]))
  multiplier = powers[steps]
  PseudoDivision {
    multiplier,
    quotient: trimmed(@ring, quotient),
    remainder: @scale(multiplier).left_over(quotient, divisor),
  }
}

// Returns the powers of base from 0 to highest.
fn powers_of<R: Ring>(ring: R, base: R.Element, highest: Size) -> List<R.Element> {
  var powers: List<R.Element> = [ring.one()]
  for k in 0..highest { powers.push(ring.mul(powers[k], base)) }
  powers
}

// Follows long_quotient as if there were fractions, and returns only the numerators. The top one
// would be over the divisor's leading coefficient, the next over its square, and so on. This saves
// scaling the whole dividend again at each step.
fn quotient_numerators<R: Ring>(
  ring: R,
  dividend: [R.Element],
  divisor: [R.Element],
  powers: [R.Element],
) -> List<R.Element> {
  require divisor.size > 0, powers.size == max(dividend.size - divisor.size + 1, 0) + 1

  degree = divisor.size - 1
  steps = powers.size - 1
  var numerators = List.filled(steps, ring.zero())
  for i in reverse 0..steps {
    supplied = weighted_column(ring, numerators, divisor, i)
    numerators[i] = ring.sub(ring.mul(powers[steps - 1 - i], dividend[i + degree]), supplied)
  }

  numerators
}

// Returns what the numerators above i contribute to the coefficient that numerator i has to match,
// once they're all put over the denominator of the lowest.
fn weighted_column<R: Ring>(
  ring: R,
  numerators: [R.Element],
  divisor: [R.Element],
  i: Size,
) -> R.Element {
  require divisor.size > 0

  degree = divisor.size - 1
  var sum = ring.zero()
  for j in reverse i + 1..min(numerators.size, i + degree + 1) {
    sum = ring.add(ring.mul(sum, divisor[degree]), ring.mul(numerators[j], divisor[i + degree - j]))
  }

  sum
}
