import ./rationals { Rational, Rationals }
import ./test/support/helpers { Fractions, Positive, over_rationals }

test "each member of a Sturm chain is a positive multiple of the textbook's" (
  coefficients: Fractions,
) {
  spread = Polynomial.from_ints(Rationals {}, [0, 1]).pow(each(1, 2, 3))
  p = over_rationals(coefficients).compose(spread)
  if p.is_zero() { return }

  var expected = p, next = p.derivative()
  for member in chain_with_slope(p) {
    expect member.monic() == expected.monic()
    expect member.leading().numerator.sign() == expected.leading().numerator.sign()
    (expected, next) =
      (next, if next.is_zero() { next } else { expected.div_rem(next).remainder.neg() })
  }

  expect expected.is_zero()
}

test "a repeated root counts once, in the interval that ends at it" {
  // This is (x - 1)^2 (x + 2).
  chain = SturmChain.new(Polynomial.from_ints(Rationals {}, [2, -3, 0, 1]))
  expect chain.square_free().monic() == Polynomial.from_ints(Rationals {}, [-2, 1, 1])
  expect [-3, -2, 0, 1, 2].map(x => chain.sign_changes(Rational(x))) == [2, 1, 1, 0, 0]
}

test "the chain of a polynomial with fractions has only whole coefficients" (
  coefficients: Fractions,
) {
  p = over_rationals(coefficients).pow(each(1, 2))
  if p.is_zero() { return }
  for member in SturmChain.new(p).members {
    expect member.coefficients.all(c => c.denominator.to_int() == 1)
  }
}

test "a constant factor leaves no trace in the chain" (
  coefficients: Fractions,
  top: Positive,
  bottom: Positive,
) {
  p = over_rationals(coefficients).pow(each(1, 2))
  if p.is_zero() { return }
  expect SturmChain.new(p.scale(Rational(top, bottom))).members == SturmChain.new(p).members
}
