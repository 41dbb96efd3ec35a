import ../../polynomial { Polynomial }
import ../../rationals { Rational, Rationals }
import ../../rings { Ring }
import ../../roots { Root, WidthNotPositive, isolate_roots, isolate_roots_in }
import ../rings/awkward { awkward, unreduced }
import ../rings/quadratic { Quadratic }
import ../support/helpers {
  Fractions, Small, SmallModulus, Smalls, as_rationals, in_order, tenth_to_the, whole, with_ints,
}
import ../support/known_roots { with_roots }
import ../support/root_checks { expect_isolated }

fn ends(root: Root<Rationals>) -> (Rational, Rational) { (root.low, root.high) }

fn on_grid(p: Polynomial<Rationals>, step: Rational) -> List<(Rational, Rational)> {
  isolate_roots(p).map(root => ends(root.narrowed_to_grid(step)))
}

fn from_to(low: Int, high: Int, over: Int) -> (Rational, Rational) {
  (Rational(low, over), Rational(high, over))
}

fn square_root_of_2() -> Root<Rationals> { isolate_roots(with_ints([-2, 0, 1]))[1] }

test "the square roots of 2 are put in hundredths" {
  expect on_grid(with_ints([-2, 0, 1]), Rational(1, 100))
    == [from_to(-142, -141, 100), from_to(141, 142, 100)]
}

test "1/3 is in a cell of some grids, and on a line of others" {
  p = with_ints([-1, 3])
  expect on_grid(p, Rational(1, 1000)) == [from_to(333, 334, 1000)]
  expect on_grid(p, Rational(1, 2)) == [from_to(0, 1, 2)]
  expect on_grid(p, Rational(1, each(3, 6))) == [from_to(1, 1, 3)]
}

test "roots on grid lines become single points, and keep their multiplicities" {
  p = with_ints([7, 10]).mul(with_ints([-1, 10]).pow(2))
  roots = isolate_roots(p).map(root => root.narrowed_to_grid(Rational(1, 10)))
  expect roots.map(root => ends(root)) == [from_to(-7, -7, 10), from_to(1, 1, 10)]
  expect roots.map(root => root.multiplicity()) == [1, 2]
  expect on_grid(with_ints([0, 1]), Rational(1, 10)) == [from_to(0, 0, 1)]
}

test "a root that's barely off a grid line stays on its own side" {
  tenth = Rational(1, 10)
  expect on_grid(with_roots([tenth.add(tenth_to_the(40))]), tenth) == [from_to(1, 2, 10)]
  expect on_grid(with_roots([tenth.sub(tenth_to_the(40))]), tenth) == [from_to(0, 1, 10)]
}

test "a root from a range is put on a grid, whose step needn't divide 1" {
  p = with_ints([-1, -1, 0, 1])
  root = isolate_roots_in(p, :included(Rational(0)), :included(Rational(2)))[0]
  expect ends(root.narrowed_to_grid(Rational(1, 64))) == from_to(84, 85, 64)
  expect ends(root.narrowed_to_grid(Rational(3, 100))) == from_to(132, 135, 100)
}

test "a cell is a root like any other" {
  cell = square_root_of_2().narrowed_to_grid(Rational(1, 100))
  expect ends(cell.narrowed_to_grid(Rational(1, 100))) == ends(cell)
  finer = cell.narrowed_to_grid(Rational(1, 10_000))
  expect ends(finer) == from_to(14142, 14143, 10_000)
  expect finer.compare(isolate_roots(with_ints([-4, 0, 0, 0, 1]))[1]) == 0
  expect finer.sign_of(with_ints([-3, 1])) == -1
  expect ends(cell.narrowed(Rational(1, 200))) == from_to(1410, 1415, 1000)
}

test "a step that isn't positive is refused, even for a single point" {
  point = isolate_roots(with_ints([-1, 3]))[0].narrowed_to_grid(Rational(1, 3))
  root = each(square_root_of_2(), point)
  expect root.narrowed_to_grid(Rational(each(0, -1), 10)) fails WidthNotPositive {}
}

test "the square root of 2 is put on a grid of 300 places" {
  step = tenth_to_the(300)
  cell = square_root_of_2().narrowed_to_grid(step)
  n = cell.low.div(step) else panic("the step isn't zero")
  (next, square) = (n.add(Rational(1)), Rational.from_integer(whole(10).pow(600).mul_int(2)))
  expect n.denominator == whole(1) and n.numerator.sign() > 0 and cell.high == next.mul(step)
  expect n.mul(n).compare(square) < 0 and next.mul(next).compare(square) > 0
}

test "a cell is cut short of another root that's in it, or on its edge" {
  p = with_roots([Rational(1, 3), each(Rational(2, 3), Rational(1))])
  roots = isolate_roots(p).map(root => root.narrowed_to_grid(Rational(1)))
  expect ends(roots[0]) == from_to(0, 1, 2)
  expect_isolated(p, roots)
}

test "a cell is cut short of a range's excluded end" {
  root = isolate_roots_in(with_ints([-1, 3]), :excluded(Rational(0)), :absent)[0]
  expect ends(root) == from_to(1, 2, 4)
  expect ends(root.narrowed_to_grid(Rational(2, 5))) == (Rational(1, 4), Rational(2, 5))
}

test "a coarser grid never widens an interval, or a single point that's off it" {
  cell = square_root_of_2().narrowed_to_grid(Rational(1, 100))
  point = isolate_roots(with_ints([-1, 3]))[0].narrowed_to_grid(Rational(1, 3))
  root = each(cell, point)
  expect ends(root.narrowed_to_grid(each(Rational(1, 10), Rational(1000)))) == ends(root)
}

// Returns the last line that's at most x, by the division of whole numbers.
fn line_below(x: Rational, step: Rational) -> Rational {
  steps = x.div(step) else panic("the step isn't zero")
  division = steps.numerator.div_rem_floor(steps.denominator) else panic("nor is a denominator")
  Rational.from_integer(division.quotient).mul(step)
}

// What an interval should become, if its root is known to be x.
fn wanted_ends(held: Root<Rationals>, x: Rational, step: Rational) -> (Rational, Rational) {
  below = line_below(x, step)
  if below == x or held.is_exact() { return (x, x) }
  inside = in_order([held.low, below, below.add(step), held.high])
  above = inside.find_where(end => end.compare(x) > 0) else panic("the cell's top is above x")
  (inside[above - 1], inside[above])
}

test "known roots land where division puts them, on one grid and then another" (
  fractions: Fractions,
  steps: [(SmallModulus, SmallModulus); 2],
) {
  known = in_order(as_rationals(fractions))
  p = with_roots(as_rationals(fractions))
  var roots = isolate_roots(p), awkward_roots = isolate_roots(awkward(p))
  for (top, bottom) in steps {
    step = Rational(top, bottom * bottom)
    wanted = List.filled_by(known.size, i => wanted_ends(roots[i], known[i], step))
    roots = roots.map(root => root.narrowed_to_grid(step))
    awkward_roots = awkward_roots.map(root => root.narrowed_to_grid(unreduced(step)))
    expect roots.map(root => ends(root)) == wanted
    expect awkward_roots.map(root => (root.low.value, root.high.value)) == wanted
  }
}

test "a root on or beside a line is placed, at any distance from zero" (
  power: u8,
  offset: Small,
  is_negative: Bool,
) {
  step = each(Rational(3, 7), tenth_to_the(30), Rational(1_000_000_007))
  count = Rational.from_integer(whole(1).shl(power)).add(Rational(offset))
  line = step.mul(if is_negative { count.neg() } else { count })
  x = line.add(Rational(each(-1, 0, 1)).mul(tenth_to_the(60)))
  held = isolate_roots(with_roots([x]))[0]
  expect ends(held.narrowed_to_grid(step)) == wanted_ends(held, x, step)
}

test "any roots stay isolated, inside their old intervals, with no line between their ends" (
  a: Smalls,
  repeated: [Small; 3],
  top: SmallModulus,
  parts: u8,
) {
  p = with_ints(a).mul(with_ints(repeated).pow(each(0, 2)))
  if p.is_zero() { return }
  step = Rational(top, Int(parts) + 1)
  before = isolate_roots(p)
  roots = before.map(root => root.narrowed_to_grid(step))
  expect_isolated(p, roots)
  for i, root in roots {
    below = line_below(root.low, step)
    expect root.high.compare(below.add(step)) <= 0
    expect before[i].low.compare(root.low) <= 0 and root.high.compare(before[i].high) <= 0
    expect root.low == below or root.low == before[i].low
    expect root.is_exact() or root.high == below.add(step) or root.high == before[i].high
    expect root.multiplicity() == before[i].multiplicity() and root.compare(before[i]) == 0
  }
}

test "a step can be irrational, in a field that has one" {
  field = Quadratic { base: Rationals {}, d: 2 }
  step = field.exact_quotient(field.surd(0, 1), field.from_int(10)) else panic("10 isn't zero")
  p = Polynomial.from_ints(field, [-2, 0, 1]).mul(Polynomial.from_ints(field, [-7, 0, 1]))
  cells = isolate_roots(p).map(root => root.narrowed_to_grid(step))

  // The square root of 7 is about 18.7 steps.
  lines = [-19, -18, -10, 10, 18, 19].map(n => field.mul(field.from_int(n), step))
  expect cells.map(cell => (cell.low, cell.high))
    == [(lines[0], lines[1]), (lines[2], lines[2]), (lines[3], lines[3]), (lines[4], lines[5])]
}
