// Polynomials of a few terms take paths of their own.
import ../polynomial { Polynomial }
import ../rationals { Rational, Rationals }
import ../roots { isolate_roots }
import ./awkward { awkward }
import ./descartes { expect_isolated }
import ./helpers { Small, with_ints }
import ./quadratic { Quadratic }

type Gap = Int where 0 <= it <= 9

// Each term is a coefficient, and how many powers it's above the one before.
fn spaced(terms: [(Small, Gap)]) -> Polynomial<Rationals> {
  var coefficients = List<Int>()
  for (c, gap) in terms { coefficients += List.filled(gap, 0) + [c] }
  with_ints(coefficients)
}

test "Descartes' rule confirms the intervals of three terms" (terms: [(Small, Gap); 3]) {
  p = spaced(terms)
  if p.is_zero() { return }
  expect_isolated(p, isolate_roots(p))
  expect isolate_roots(awkward(p)).map(root => root.high.value)
    == isolate_roots(p).map(root => root.high)
}

test "and over a field that gives no content" {
  field = Quadratic { base: Rationals {}, d: 2 }
  var coefficients = List.filled(14, field.zero())
  (coefficients[0], coefficients[13]) = (field.surd(1, 1), field.surd(0, -1))
  coefficients[each(1..13)] = field.surd(3, -5)
  p = Polynomial.new(field, coefficients)
  expect_isolated(p, isolate_roots(p))
}

test "three terms can have a double root" {
  // Here n x^m - m x^n - (n - m) touches zero at 1.
  (n, m) = (each(55, 56), each(2, 21, 34, 53))
  p = with_ints([m - n] + List.filled(m - 1, 0) + [n] + List.filled(n - m - 1, 0) + [-m])
  root = isolate_roots(p).last() else panic("it has a root")
  expect root.compare_to(Rational(1)) == 0 and root.multiplicity() == 2
}

test "a gcd of a few terms agrees with Euclid's" (
  first: [(Small, Gap); 3],
  second: [(Small, Gap); 2],
) {
  p = spaced(first)
  var a = p, b = each(spaced(second), p.derivative())
  found = a.gcd(b)
  while not b.is_zero() { (a, b) = (b, a.div_rem(b).remainder) }
  expect found.monic() == a.monic()
}
