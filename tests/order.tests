import ../polynomial { Polynomial }
import ../rationals { Rational, Rationals }
import ../roots { isolate_roots }
import ./awkward { awkward, unreduced }
import ./helpers {
  Fractions, Small, SmallModulus, as_rationals, in_order, tenth_to_the, with_ints, with_roots,
}
import ./quadratic { Quadratic }

test "the square root of 2 is between two numbers that a float can't tell from it" {
  root = isolate_roots(with_ints([-2, 0, 1]))[1].narrowed(tenth_to_the(each(0, 3, 30)))
  expect root.compare_to(Rational(14142135623730951).mul(tenth_to_the(16))) == -1
  expect root.compare_to(Rational(14142135623730950).mul(tenth_to_the(16))) == 1
  expect root.compare_to(root.low) == 1 and root.compare_to(root.high) == -1
}

test "the root of 3x - 1 is equal to 1/3, though no halving lands on it" {
  (root, third) = (isolate_roots(with_ints([-1, 3]))[0], Rational(1, 3))
  expect root.compare_to(third) == 0
  expect root.compare_to(third.add(tenth_to_the(1000))) == -1
  expect root.compare_to(third.sub(tenth_to_the(1000))) == 1
}

test "a known root compares with a number as the fractions do" (
  fractions: Fractions,
  other: (Small, SmallModulus),
) {
  known = in_order(as_rationals(fractions))
  p = with_roots(as_rationals(fractions))
  (roots, awkward_roots) = (isolate_roots(p), isolate_roots(awkward(p)))
  for i, root in roots {
    for number in known + [Rational(other.0, other.1), root.low, root.high] {
      expect root.compare_to(number) == known[i].compare(number)
      expect awkward_roots[i].compare_to(unreduced(number)) == known[i].compare(number)
    }
  }
}

test "in a field that has the square root of 2, a root can be equal to it" {
  field = Quadratic { base: Rationals {}, d: 2 }
  roots = isolate_roots(Polynomial.from_ints(field, [-2, 0, 1]))
  expect roots.map(root => root.compare_to(field.surd(0, 1))) == [-1, 0]
  expect roots.map(root => root.compare_to(field.surd(0, -1))) == [0, 1]
}
