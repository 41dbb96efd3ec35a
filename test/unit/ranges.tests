import ../../polynomial { Polynomial }
import ../../rationals { Rational, Rationals }
import ../../roots { End, ReversedRange, Root, ZeroPolynomial, isolate_roots, isolate_roots_in }
import ../rings/awkward { awkward, unreduced }
import ../rings/quadratic { Quadratic }
import ../support/ends { any_end, is_in }
import ../support/helpers {
  Fractions, Small, SmallModulus, Smalls, as_rationals, in_order, tenth_to_the, with_ints,
}
import ../support/known_roots { with_roots }
import ../support/root_checks { expect_isolated, expect_one_root_each }

fn ends(roots: [Root<Rationals>]) -> List<(Rational, Rational)> {
  roots.map(root => (root.low, root.high))
}

fn holds(root: Root<Rationals>, x: Rational) -> Bool {
  is_in(:included(root.low), :included(root.high), end => x.compare(end))
}

// Expects just those of p's roots that are in the range, each in an interval that is too.
fn expect_range(
  p: Polynomial<Rationals>,
  all: [Rational],
  low: End<Rationals>,
  high: End<Rationals>,
) {
  found = isolate_roots_in(p, low, high)
  wanted = all.filter(x => is_in(low, high, end => x.compare(end)))
  expect found.size == wanted.size
  expect_one_root_each(p, found)
  for i, root in found {
    expect holds(root, wanted[i])
    expect [root.low, root.high].all(x => is_in(low, high, end => x.compare(end)))
    expect holds(root.narrowed(Rational(1, 100)), wanted[i])
    if wanted[i] == low.number() or wanted[i] == high.number() { expect root.is_exact() }
  }
}

test "a segment, a ray and the whole line each give just their own roots" {
  (zero, half, one) = (Rational(0), Rational(1, 2), Rational(1))
  p = with_roots([zero, one]).mul(with_ints([-1, 2]).pow(2)).mul(with_ints([-2, 0, 1]))

  closed = isolate_roots_in(p, :included(zero), :included(one))
  expect closed.size == 3 and holds(closed[1], half)
  expect ends(closed)[0] == (zero, zero) and ends(closed)[2] == (one, one)

  open = isolate_roots_in(p, :excluded(zero), :excluded(one))
  expect open.size == 1 and holds(open[0], half)
  expect not holds(open[0], zero) and not holds(open[0], one)

  ray = isolate_roots_in(p, :excluded(zero), :absent)
  expect ray.size == 3 and holds(ray[0], half) and holds(ray[1], one)
  expect ray[2].compare_to(Rational(1414, 1000)) == 1
  expect ray[2].compare_to(Rational(1415, 1000)) == -1

  expect isolate_roots_in(p, :absent, :absent).size == 5
}

test "a root at an end is a single point if that's included, and otherwise is left out" {
  (p, third) = (with_ints([-1, 3]), Rational(1, 3))
  expect ends(isolate_roots_in(p, :included(third), :included(Rational(1)))) == [(third, third)]
  expect ends(isolate_roots_in(p, :included(third), :included(third))) == [(third, third)]
  expect isolate_roots_in(p, :excluded(third), :included(third)).is_empty()
  expect isolate_roots_in(p, :included(third), :excluded(third)).is_empty()
  expect isolate_roots_in(p, :excluded(third), :excluded(third)).is_empty()
}

test "a reversed range is refused, but the zero polynomial is reported first" {
  (zero, one) = (Rational(0), Rational(1))
  (low, high) = (any_end(one), any_end(zero))
  expect isolate_roots_in(with_ints([]), low, high) fails ZeroPolynomial {}
  expect isolate_roots_in(with_ints([]), high, low) fails ZeroPolynomial {}
  expect isolate_roots_in(with_ints([5]), high, low).is_empty()
  if low is not :absent and high is not :absent {
    expect isolate_roots_in(with_ints([-1, 3]), low, high) fails ReversedRange {}
    expect isolate_roots_in(with_ints([5]), low, high) fails ReversedRange {}
  }
}

test "a range has just the known roots that are in it" (
  fractions: Fractions,
  others: [(Small, SmallModulus); 2],
  picks: [u8; 2],
) {
  // The ends are often roots themselves.
  numbers = as_rationals(fractions) + as_rationals(others)
  limits = in_order(picks[..].map(pick => numbers[Int(pick) % numbers.size]))
  known = as_rationals(fractions)
  expect_range(
    with_roots(known),
    in_order(known),
    any_end(limits[0]),
    any_end(limits[limits.size - 1]),
  )
}

test "a range has the right roots if its ends are very near to one, or very far from all" {
  root = each(Rational(0), Rational(1, 3), Rational(-1))
  known = [root.sub(Rational(1)), root, root.add(Rational(1))]
  gap = each(tenth_to_the(40), Rational(1).div(tenth_to_the(40)) else panic("it isn't 0"))
  (low, high) = each((root.sub(gap), root.add(gap)), (root.add(gap), root.add(gap).add(gap)))
  expect_range(with_roots(known), known, any_end(low), any_end(high))
}

test "if the line is cut in two, each root is found just once" (
  a: Smalls,
  cut: (Small, SmallModulus),
) {
  at = Rational(cut.0, cut.1)
  p = with_ints(a).mul(with_roots([at]).pow(each(0..3)))
  if p.is_zero() { return }
  (included, excluded) = (End<Rationals>.included(at), End<Rationals>.excluded(at))
  (top, bottom) = each((included, excluded), (excluded, included))
  expect_isolated(p, isolate_roots_in(p, :absent, top) + isolate_roots_in(p, bottom, :absent))
  expect ends(isolate_roots_in(p, :absent, :absent)) == ends(isolate_roots(p))
}

test "an end can be irrational, in a field that has it" {
  field = Quadratic { base: Rationals {}, d: 2 }
  (p, low, high) = (Polynomial.from_ints(field, [0, -2, 0, 1]), field.surd(0, -1), field.surd(0, 1))
  roots = isolate_roots_in(p, :excluded(low), :included(high))
  expect roots.size == 2 and roots[0].compare_to(field.zero()) == 0
  expect roots[1].low == high and roots[1].high == high
}

test "a range's ends are reduced" {
  (third, half) = (Rational(1, 3), Rational(1, 2))
  p = awkward(with_roots([third, half]))
  roots = isolate_roots_in(p, :included(unreduced(third)), :excluded(unreduced(half)))
  expect roots.size == 1 and roots[0].is_exact() and roots[0].low.value == third
}
