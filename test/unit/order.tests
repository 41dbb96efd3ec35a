import ../../polynomial { Polynomial }
import ../../rationals { Rational, Rationals }
import ../../roots { isolate_roots, isolate_roots_in }
import ../rings/awkward { awkward, unreduced }
import ../rings/quadratic { Quadratic }
import ../support/helpers {
  Fractions, Small, SmallModulus, Smalls, as_rationals, in_order, tenth_to_the, with_ints,
}
import ../support/known_roots { with_roots }

test "the square root of 2 is between two numbers that a float can't tell from it" {
  root = isolate_roots(with_ints([-2, 0, 1]))[1].narrowed(tenth_to_the(each(0, 3, 30)))
  expect root.compare_to(Rational(14142135623730951).mul(tenth_to_the(16))) == -1
  expect root.compare_to(Rational(14142135623730950).mul(tenth_to_the(16))) == 1
  expect root.compare_to(root.low) == 1 and root.compare_to(root.high) == -1
}

test "the root of 3x - 1 is equal to 1/3, though no halving lands on it" {
  (root, third) = (isolate_roots(with_ints([-1, 3]))[0], Rational(1, 3))
  expect root.compare_to(third) == 0
  expect root.compare_to(third.add(tenth_to_the(1000))) == -1
  expect root.compare_to(third.sub(tenth_to_the(1000))) == 1
}

test "a known root compares with a number as the fractions do" (
  fractions: Fractions,
  other: (Small, SmallModulus),
) {
  known = in_order(as_rationals(fractions))
  p = with_roots(as_rationals(fractions))
  (roots, awkward_roots) = (isolate_roots(p), isolate_roots(awkward(p)))
  for i, root in roots {
    for number in known + [Rational(other.0, other.1), root.low, root.high] {
      expect root.compare_to(number) == known[i].compare(number)
      expect awkward_roots[i].compare_to(unreduced(number)) == known[i].compare(number)
    }
  }
}

test "in a field that has the square root of 2, a root can be equal to it" {
  field = Quadratic { base: Rationals {}, d: 2 }
  roots = isolate_roots(Polynomial.from_ints(field, [-2, 0, 1]))
  expect roots.map(root => root.compare_to(field.surd(0, 1))) == [-1, 0]
  expect roots.map(root => root.compare_to(field.surd(0, -1))) == [0, 1]
}

test "the square root of 2 is the same number whatever it's a root of" {
  wide = isolate_roots(with_ints([-2, 0, 1]))[1]
  root = each(wide, wide.narrowed(tenth_to_the(80)))
  expect isolate_roots(with_ints([-4, 0, 0, 0, 1])).map(other => root.compare(other)) == [1, 0]
  expect root.compare(wide) == 0 and wide.compare(root) == 0

  nudged = with_ints([-2, 0, 1]).sub(Polynomial.new(Rationals {}, [tenth_to_the(each(60, 2000))]))
  higher = isolate_roots(nudged)[1]
  expect root.compare(higher) == -1 and higher.compare(root) == 1
}

test "1/3 is the same number in any interval, or as a single point" {
  line = with_ints([-1, 3])
  thirds = [
    isolate_roots(line)[0],
    isolate_roots(line.mul(with_ints([-2, 0, 1])))[1],
    isolate_roots_in(line, :included(Rational(1, 3)), :absent)[0],
  ]
  expect thirds[each(0..3)].compare(thirds[each(0..3)]) == 0
}

test "known roots compare as the fractions do" (a: Fractions, b: Fractions, width: SmallModulus) {
  (known, others) = (in_order(as_rationals(a)), in_order(as_rationals(b + a.first_items(2))))
  other_roots = isolate_roots(with_roots(others).neg())
  for i, wide in isolate_roots(with_roots(as_rationals(a))) {
    for root in [wide, wide.narrowed(Rational(1, width * width))] {
      expect other_roots.map(other => root.compare(other)) == others.map(x => known[i].compare(x))
      expect other_roots.map(other => other.compare(root)) == others.map(x => x.compare(known[i]))
    }
  }
}

test "sorting the roots of two polynomials gives those of their product" (
  a: Smalls,
  b: Smalls,
  common: [Small; 3],
) {
  factor = with_ints(common).pow(each(0, 1))
  (p, q) = (with_ints(a).mul(factor), with_ints(b).mul(factor))
  if p.is_zero() or q.is_zero() { return }
  var roots = isolate_roots(p) + isolate_roots(q)
  roots.sort_with((x, y) => x.compare(y) < 0)

  // The product's intervals don't touch, so they rank the roots without any comparison of two.
  all = isolate_roots(p.mul(q))
  ranks = roots.map(root => all.count(other => root.compare_to(other.low) >= 0))
  expect ranks.is_sorted()
  for i, x in roots {
    for j, y in roots { expect x.compare(y) == (ranks[i] - ranks[j]).sign() }
  }
}
