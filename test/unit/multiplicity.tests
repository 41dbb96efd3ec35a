import ../../polynomial { Polynomial }
import ../../rationals { Rational, Rationals }
import ../../roots { isolate_roots, isolate_roots_in }
import ../rings/awkward { awkward }
import ../rings/quadratic { Quadratic }
import ../support/helpers { Fractions, Small, as_rationals, in_order, tenth_to_the, with_ints }
import ../support/known_roots { with_roots }
import ../support/root_checks { has_root_in }

test "multiplicities are the same after narrowing, and within a range" {
  p = with_ints([3, 1]).mul(with_ints([-1, 1]).pow(2)).mul(with_ints([-2, 0, 1]).pow(3))
  roots = isolate_roots(p)
  expect roots.map(root => root.multiplicity()) == [1, 3, 2, 3]
  expect roots.map(root => root.narrowed(Rational(1, 1000)).multiplicity()) == [1, 3, 2, 3]

  low = Rational(each(0, 1))
  some_roots = isolate_roots_in(p, :included(low), :included(Rational(2)))
  expect some_roots.map(root => root.multiplicity()) == [2, 3]
}

test "a root counts as often as it was put in" (fractions: Fractions, again: Fractions) {
  given = as_rationals(fractions + fractions.first_items(again.size) + again)
  p = with_roots(given).mul(with_ints([-1, -1, -1]).pow(each(0..3)))
  wanted = in_order(given).map(x => given.count(other => other == x))
  expect isolate_roots(p).map(root => root.multiplicity()) == wanted
  expect isolate_roots(awkward(p)).map(root => root.multiplicity()) == wanted
}

test "a root counts as often as repeated gcds keep it" (a: [Small; 4], b: [Small; 3]) {
  p = with_ints(a).pow(each(1, 2)).mul(with_ints(b).pow(each(1, 3)))
  if p.is_zero() { return }
  for root in isolate_roots(p) {
    var rest = p, count = 0
    while has_root_in(rest, root) { (rest, count) = (rest.gcd(rest.derivative()), count + 1) }
    expect root.multiplicity() == count
  }
}

test "two roots that almost meet aren't a double root" {
  third = Rational(1, 3)
  p = with_roots([third, third.add(tenth_to_the(60)), third])
  expect isolate_roots(p).map(root => root.multiplicity()) == [2, 1]
}

test "a root can be repeated a hundred times" {
  p = with_ints([-2, 0, 1]).pow(100).mul(with_ints([0, 1]).pow(37))
  expect isolate_roots(p).map(root => root.multiplicity()) == [100, 37, 100]
}

test "over the numbers a + b√2, conjugates can have different multiplicities" {
  field = Quadratic { base: Rationals {}, d: 2 }
  line = Polynomial.new(field, [field.surd(0, -1), field.one()])
  p = Polynomial.from_ints(field, [-2, 0, 1]).mul(line.pow(2))
  expect isolate_roots(p).map(root => root.multiplicity()) == [1, 3]
}
