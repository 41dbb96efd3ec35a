// Division with a remainder.

part of polynomial

// quotient * divisor + remainder is the dividend, and the remainder is zero or has a lower degree
// than the divisor.
pub data Division<R: Ring> { quotient: Polynomial<R>, remainder: Polynomial<R> }

pub data DivisionByZero {}

DivisionByZero is Shown {
  fn text(self) -> LogLine { "can't divide by the zero polynomial" }
}

pub data NotInvertible {}

NotInvertible is Shown {
  fn text(self) -> LogLine { "the leading coefficient has no inverse" }
}

// Divides by a polynomial whose leading coefficient has an inverse. If the ring doesn't commute,
// note that the divisor goes on the right of the quotient.
pub fn Polynomial.div_rem<R: RingWithInverses>(self, divisor: Polynomial<R>) -> Division<R>
    fails DivisionByZero | NotInvertible {
  require @ring == divisor.ring

  claim if divisor.is_zero() {
    fails DivisionByZero {}
  } else if @ring.inverse(divisor.leading()) is none {
    fails NotInvertible {}
  } else {
    succeeds and result.remainder.coefficients.size < divisor.coefficients.size
  }

  if divisor.is_zero() { fail DivisionByZero {} }
  inverse = @ring.inverse(divisor.leading()) else fail NotInvertible {}
  if @div_rem_should_clear(divisor, inverse) { return @div_rem_in_whole_numbers(divisor, inverse) }
  @plain_div_rem(divisor, inverse)
}

// This is long division. inverse is that of the divisor's leading coefficient.
fn Polynomial.plain_div_rem(self, divisor: Polynomial<R>, inverse: R.Element) -> Division<R> {
  require not divisor.is_zero()

  quotient = long_quotient(@ring, @coefficients, divisor.coefficients, inverse)
  Division { quotient: trimmed(@ring, quotient), remainder: @left_over(quotient, divisor) }
}

// Scales a polynomial so that its leading coefficient is one. As in scale, the factor goes on the
// left. Zero stays as it is.
pub fn Polynomial.monic<R: RingWithInverses>(self) -> Polynomial<R> fails NotInvertible {
  claim fails == (not @is_zero() and @ring.inverse(@leading()) is none)
  claim if succeeds and @is_zero() { result.is_zero() }

  if @is_zero() { return self }
  @scale(@ring.inverse(@leading()) else fail NotInvertible {})
}

// Finds the quotient's coefficients from the top down. Each supplies what those above it leave
// missing from one coefficient of the dividend. inverse is that of the divisor's top coefficient.
fn long_quotient<R: Ring>(
  ring: R,
  dividend: [R.Element],
  divisor: [R.Element],
  inverse: R.Element,
) -> List<R.Element> {
  require divisor.size > 0

  claim result.size == max(dividend.size - divisor.size + 1, 0)
  claim every i in 0..result.size {
    result[i] == quotient_term(ring, dividend, divisor, inverse, result, i)
  }

  degree = divisor.size - 1
  var quotient = List.filled(max(dividend.size - degree, 0), ring.zero())
  for i in reverse 0..quotient.size {
    invariant every j in i..quotient.size {
      quotient[j] == quotient_term(ring, dividend, divisor, inverse, quotient, j)
    }

    spec before = quotient
    missing = ring.sub(dividend[i + degree], column(ring, quotient, divisor, i + degree, i + 1))
    quotient[i] = ring.mul(missing, inverse)
    prove every j in i..quotient.size {
      quotient_term(ring, dividend, divisor, inverse, quotient, j)
        == quotient_term(ring, dividend, divisor, inverse, before, j)
    } by {
      column_ignores_lower(ring, before, quotient, divisor, j + degree, j + 1)
    }
  }

  quotient
}

// Returns this polynomial minus quotient * divisor, for a quotient that cancels every power from
// the divisor's degree up.
fn Polynomial.left_over(self, quotient: [R.Element], divisor: Polynomial<R>) -> Polynomial<R> {
  require not divisor.is_zero()

  claim identical(result.ring, @ring) and result.coefficients.size < divisor.coefficients.size
  claim every k in 0..divisor.coefficients.size - 1 {
    term(@ring, result.coefficients, k) == @ring.sub(
      term(@ring, @coefficients, k),
      column_sum(@ring, quotient, divisor.coefficients, k, 0),
    )
  }

  trimmed(@ring, List.filled_by(divisor.coefficients.size - 1, k => {
    @ring.sub(@coefficient(k), column(@ring, quotient, divisor.coefficients, k, 0))
  }))
}
