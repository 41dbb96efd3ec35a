// Division without inverses, which scales the dividend instead.

part of polynomial

// quotient * divisor + remainder is multiplier times the dividend, and the remainder is zero or has
// a lower degree than the divisor.
pub data PseudoDivision<R: Ring> {
  multiplier: R.Element,
  quotient: Polynomial<R>,
  remainder: Polynomial<R>,
}

// Divides by any nonzero polynomial. If the dividend's degree is m and the divisor's is n, the
// multiplier is the divisor's leading coefficient to the power m - n + 1, or one if m is below n.
// In a ring such as the integers modulo 4, that power may be zero.
pub fn Polynomial.pseudo_div_rem<R: CommutativeRing>(
  self,
  divisor: Polynomial<R>,
) -> PseudoDivision<R> fails DivisionByZero {
  require @ring == divisor.ring

  claim fails == divisor.is_zero()
  claim if succeeds {
    result.remainder.coefficients.size < divisor.coefficients.size
  }

  claim if succeeds {
    result.multiplier
      == raised(@ring, divisor.leading(), @coefficients.size - divisor.coefficients.size + 1)
  }

  if divisor.is_zero() { fail DivisionByZero {} }
  steps = max(@coefficients.size - divisor.coefficients.size + 1, 0)
  powers = powers_of(@ring, divisor.leading(), steps)
  if @pseudo_div_rem_should_clear(divisor) {
    return @pseudo_div_rem_in_whole_numbers(divisor, powers[steps])
  }

  @plain_pseudo_div_rem(divisor, powers)
}

// powers are those of the divisor's leading coefficient, from one up to the multiplier.
fn Polynomial.plain_pseudo_div_rem(
  self,
  divisor: Polynomial<R>,
  powers: [R.Element],
) -> PseudoDivision<R> {
  require not divisor.is_zero()
  require powers.size == max(@coefficients.size - divisor.coefficients.size + 1, 0) + 1

  multiplier = powers[powers.size - 1]
  numerators = quotient_numerators(@ring, @coefficients, divisor.coefficients, powers)
  quotient = scaled_quotient(@ring, numerators, powers)
  PseudoDivision {
    multiplier,
    quotient: trimmed(@ring, quotient),
    remainder: @scale(multiplier).left_over(quotient, divisor),
  }
}

// Returns the powers of base from 0 to highest.
fn powers_of<R: Ring>(ring: R, base: R.Element, highest: Size) -> List<R.Element> {
  claim result.size == highest + 1 and every k, power in result { power == raised(ring, base, k) }

  var powers: List<R.Element> = [ring.one()]
  for k in 0..highest { powers.push(ring.mul(powers[k], base)) }
  powers
}

// Turns the numerators into the quotient times the multiplier, which has no fractions.
fn scaled_quotient<R: Ring>(
  ring: R,
  numerators: [R.Element],
  powers: [R.Element],
) -> List<R.Element> {
  require numerators.size <= powers.size

  claim result.size == numerators.size
  claim every i, c in result { c == ring.mul(numerators[i], powers[i]) }

  List.filled_by(numerators.size, i => ring.mul(numerators[i], powers[i]))
}

// Follows long_quotient as if there were fractions, and returns only the numerators. The top one
// would be over the divisor's leading coefficient, the next over its square, and so on. This saves
// scaling the whole dividend again at each step.
fn quotient_numerators<R: Ring>(
  ring: R,
  dividend: [R.Element],
  divisor: [R.Element],
  powers: [R.Element],
) -> List<R.Element> {
  require divisor.size > 0, powers.size == max(dividend.size - divisor.size + 1, 0) + 1

  claim result.size == powers.size - 1
  claim every i in 0..result.size {
    result[i] == numerator_term(ring, dividend, divisor, powers, result, i)
  }

  degree = divisor.size - 1
  steps = powers.size - 1
  var numerators = List.filled(steps, ring.zero())
  for i in reverse 0..steps {
    invariant every j in i..steps {
      numerators[j] == numerator_term(ring, dividend, divisor, powers, numerators, j)
    }

    spec before = numerators
    supplied = weighted_column(ring, numerators, divisor, i)
    numerators[i] = ring.sub(ring.mul(powers[steps - 1 - i], dividend[i + degree]), supplied)
    prove every j in i..steps {
      numerator_term(ring, dividend, divisor, powers, numerators, j)
        == numerator_term(ring, dividend, divisor, powers, before, j)
    } by {
      weighted_ignores_lower(ring, before, numerators, divisor, j + degree, j + 1)
    }
  }

  numerators
}

// Returns what the numerators above i contribute to the coefficient that numerator i has to match,
// once they're all put over the denominator of the lowest.
fn weighted_column<R: Ring>(
  ring: R,
  numerators: [R.Element],
  divisor: [R.Element],
  i: Size,
) -> R.Element {
  require divisor.size > 0

  claim result == weighted_sum(ring, numerators, divisor, i + divisor.size - 1, i + 1)

  degree = divisor.size - 1
  var sum = ring.zero()
  for j in reverse i + 1..min(numerators.size, i + degree + 1) {
    invariant sum == weighted_sum(ring, numerators, divisor, i + degree, j)

    sum = ring.add(ring.mul(sum, divisor[degree]), ring.mul(numerators[j], divisor[i + degree - j]))
  }

  sum
}
