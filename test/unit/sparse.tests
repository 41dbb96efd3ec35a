// Polynomials of a few terms take paths of their own.
import ../../polynomial { Polynomial }
import ../../rationals { Rational, Rationals }
import ../../roots { End, isolate_roots, isolate_roots_in }
import ../rings/awkward { awkward, unreduced }
import ../rings/quadratic { Quadratic }
import ../support/ends { any_end, is_in }
import ../support/helpers { Small, SmallModulus, with_ints }
import ../support/root_checks { expect_isolated, expect_one_root_each }

type Gap = Int where 0 <= it <= 9

// Each term is a coefficient, and how many powers it's above the one before.
fn spaced(terms: [(Small, Gap)]) -> Polynomial<Rationals> {
  var coefficients = List<Int>()
  for (c, gap) in terms { coefficients += List.filled(gap, 0) + [c] }
  with_ints(coefficients)
}

test "Descartes' rule confirms the intervals of three terms" (terms: [(Small, Gap); 3]) {
  p = spaced(terms)
  if p.is_zero() { return }
  expect_isolated(p, isolate_roots(p))
  expect isolate_roots(awkward(p)).map(root => root.high.value)
    == isolate_roots(p).map(root => root.high)
}

test "three terms are isolated over a field that gives no content" {
  field = Quadratic { base: Rationals {}, d: 2 }
  var coefficients = List.filled(14, field.zero())
  (coefficients[0], coefficients[13]) = (field.surd(1, 1), field.surd(0, -1))
  coefficients[each(1..13)] = field.surd(3, -5)
  p = Polynomial.new(field, coefficients)
  expect_isolated(p, isolate_roots(p))
}

test "three terms can have a double root" {
  // Here n x^m - m x^n - (n - m) touches zero at 1.
  (n, m) = (each(55, 56), each(2, 21, 34, 53))
  p = with_ints([m - n] + List.filled(m - 1, 0) + [n] + List.filled(n - m - 1, 0) + [-m])
  root = isolate_roots(p).last() else panic("it has a root")
  expect root.compare_to(Rational(1)) == 0 and root.multiplicity() == 2
}

test "Descartes' rule confirms the intervals of a few terms with any double root" (
  terms: [(Small, Gap); 2],
  at: (Small, SmallModulus),
) {
  // Taking away a tangent leaves a polynomial that touches zero there.
  (curve, x) = (spaced(terms), Rational(at.0, at.1))
  slope = curve.derivative().evaluate(x)
  tangent = Polynomial.new(Rationals {}, [curve.evaluate(x).sub(slope.mul(x)), slope])
  p = curve.sub(tangent).mul(with_ints([0, 1]).pow(each(0, 3)))
  if p.is_zero() { return }
  roots = isolate_roots(p)
  expect_isolated(p, roots)
  expect roots.any(root => root.compare_to(x) == 0 and root.multiplicity() >= 2)
}

test "a gcd of a few terms agrees with Euclid's" (
  first: [(Small, Gap); 3],
  second: [(Small, Gap); 2],
) {
  p = spaced(first)
  var a = p, b = each(spaced(second), p.derivative())
  found = a.gcd(b)
  while not b.is_zero() { (a, b) = (b, a.div_rem(b).remainder) }
  expect found.monic() == a.monic()
}

// Expects a range to have the same roots as that part of the whole line, which Sturm's count finds.
fn expect_part_of_the_line(p: Polynomial<Rationals>, low: End<Rationals>, high: End<Rationals>) {
  wanted = isolate_roots(p).filter(root => is_in(low, high, end => root.compare_to(end)))
  found = isolate_roots_in(p, low, high)
  expect found.size == wanted.size
  expect_one_root_each(p, found)
  for i, root in found {
    expect root.compare(wanted[i]) == 0 and root.multiplicity() == wanted[i].multiplicity()
    expect root.sign_of(p.derivative()) == wanted[i].sign_of(p.derivative())
  }
}

test "a range of a few terms has the roots that the whole line has there" (
  terms: [(Small, Gap); 4],
  start: (Small, SmallModulus),
  width: SmallModulus,
) {
  p = spaced(terms).compose(with_ints([0, 0, 0, 1]))
  if p.is_zero() { return }
  low = Rational(start.0, start.1)
  high = each(End<Rationals>.included(low.add(Rational(width, 6))), End<Rationals>.absent)
  expect_part_of_the_line(p, any_end(low, may_be_absent: false), high)
}

test "a range of a few terms has the right roots if one is at an end, at zero or repeated" {
  // In y, these are y - 1, y(y - 1), (y + 1)^2 (y - 1), (y - 1)^2, (y - 1)(y - 2) and y + 1.
  in_y: List<List<Int>> = [[-1, 1], [0, -1, 1], [-1, -1, 1, 1], [1, -2, 1], [2, -3, 1], [1, 1]]
  p = with_ints(in_y[each(0..6)]).compose(with_ints([0, 1]).pow(15)).scale(Rational(each(1, -1), 3))
  (low, high) = each((0, 0), (0, 1), (0, 2), (0, 4), (2, 2), (2, 3), (3, 4), (-2, 2))
  expect_part_of_the_line(
    p,
    any_end(Rational(low, 2), may_be_absent: false),
    any_end(Rational(high, 2), may_be_absent: false),
  )
}

test "an outlay and its returns have one root above zero, in a field of my own" {
  p = awkward(spaced([(4, 2), (1, 9), (2, 7), (3, 8), (-4, 9)]).compose(with_ints([0, 0, 1])))
  roots = isolate_roots_in(p, :excluded(unreduced(Rational(0))), :absent)
  expect roots.size == 1 and roots[0].multiplicity() == 1 and roots[0].sign_of(p) == 0
  expect roots[0].sign_of(p.derivative()) == -1
}

// The dwarfing term makes the polynomial look like a high power, so it takes the other path.
test "eighteen terms have one root above zero, whether or not a middle one dwarfs the ends" {
  (middle, cell_start) = each((-1, 10352), (-100_000, 10769))
  var coefficients = List.filled_by(340, k => if k % 20 == 0 { -1 } else { 0 }) + [1]
  coefficients[180] = middle
  roots = isolate_roots_in(with_ints(coefficients), :excluded(Rational(0)), :absent)
  expect roots.size == 1 and roots[0].multiplicity() == 1

  cell = roots[0].narrowed_to_grid(Rational(1, 10_000))
  expect cell.low == Rational(cell_start, 10_000) and cell.high == Rational(cell_start + 1, 10_000)
}
