import big { Integer }
import ../../polynomial { Polynomial }
import ../../rationals { Rational, Rationals }
import ../../roots { Root, ZeroPolynomial, isolate_roots }
import ../rings/quadratic { Quadratic }
import ../support/helpers { Fractions, Small, Smalls, over_rationals, with_ints }
import ../support/known_roots { with_roots }
import ../support/root_checks { expect_isolated }

fn expect_roots(found: [Root<Rationals>], rising: [Rational]) {
  expect found.size == rising.size
  for i, root in found {
    expect root.low.compare(rising[i]) <= 0 and rising[i].compare(root.high) <= 0
    if i > 0 { expect found[i - 1].high.compare(root.low) < 0 }
  }
}

test "the zero polynomial is refused, and some others have no real roots" {
  expect isolate_roots(with_ints([])) fails ZeroPolynomial {}
  expect isolate_roots(with_ints([-5])).is_empty()
  expect isolate_roots(with_ints([1, 0, 2, 0, 1])).is_empty()
}

test "a root at zero is found, however often it's repeated" {
  expect_roots(isolate_roots(with_ints([0, -3]).pow(each(1..5))), [Rational(0)])
}

test "the roots that a polynomial was built from are found" (roots: Fractions, scale: Small) {
  if scale == 0 { return }
  var rising = roots.map(((top, bottom)) => Rational(top, bottom))
  p = with_roots(rising).pow(each(1, 2)).mul(with_ints([scale, scale, scale]))
  rising.sort_with((a, b) => a.compare(b) < 0)
  rising.dedup()
  expect_roots(isolate_roots(p), rising)
}

test "Wilkinson's polynomial, whose roots are all points where the search splits" {
  rising = List.filled_by(20, i => Rational(i + 1))
  expect_roots(isolate_roots(with_roots(rising)), rising)
}

test "roots that are huge, tiny or too close for floats" {
  huge = Rational.from_integer(Integer.from_int(10).pow(100))
  tiny = Rational(1).div(huge) else panic("huge isn't zero")
  rising = [
    huge.neg(),
    tiny.neg(),
    Rational(0),
    tiny,
    Rational(1, 3),
    Rational(1, 3).add(tiny),
    huge,
  ]
  expect_roots(isolate_roots(with_roots(rising)), rising)
}

test "Mignotte's polynomial, with two irrational roots that almost meet" {
  p = with_ints([0, 1]).pow(12).sub(with_ints([-1, 100]).pow(2).scale(Rational(2)))
  roots = isolate_roots(p)
  expect roots.size == 4
  expect_isolated(p, roots)
}

test "Descartes' rule confirms the intervals for whole coefficients" (
  a: Smalls,
  repeated: [Small; 3],
) {
  spread = with_ints([0, 1]).pow(each(1, 2))
  p = with_ints(a).compose(spread).mul(with_ints(repeated).pow(each(0, 2)))
  if not p.is_zero() { expect_isolated(p, isolate_roots(p)) }
}

test "Descartes' rule confirms the intervals for coefficients that are fractions" (
  coefficients: Fractions,
) {
  p = over_rationals(coefficients)
  if not p.is_zero() { expect_isolated(p, isolate_roots(p)) }
}

test "Descartes' rule confirms the intervals over the field of numbers a + b√2" (
  coefficients: [(Small, Small); 4],
) {
  field = Quadratic { base: Rationals {}, d: 2 }
  p = Polynomial.new(field, coefficients.map(((a, b)) => field.surd(a, b)))
  if not p.is_zero() { expect_isolated(p, isolate_roots(p)) }
}
