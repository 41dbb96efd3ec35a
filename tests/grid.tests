import ../polynomial { Polynomial }
import ../rationals { Rational, Rationals }
import ../roots { Root, WidthNotPositive, isolate_roots, isolate_roots_in }
import ./descartes { expect_isolated }
import ./helpers { tenth_to_the, whole, with_ints, with_roots }

fn ends(root: Root<Rationals>) -> (Rational, Rational) { (root.low, root.high) }

fn on_grid(p: Polynomial<Rationals>, step: Rational) -> List<(Rational, Rational)> {
  isolate_roots(p).map(root => ends(root.narrowed_to_grid(step)))
}

fn from_to(low: Int, high: Int, over: Int) -> (Rational, Rational) {
  (Rational(low, over), Rational(high, over))
}

fn square_root_of_2() -> Root<Rationals> { isolate_roots(with_ints([-2, 0, 1]))[1] }

test "the square roots of 2 are put in hundredths" {
  expect on_grid(with_ints([-2, 0, 1]), Rational(1, 100))
    == [from_to(-142, -141, 100), from_to(141, 142, 100)]
}

test "1/3 is in a cell of some grids, and on a line of others" {
  p = with_ints([-1, 3])
  expect on_grid(p, Rational(1, 1000)) == [from_to(333, 334, 1000)]
  expect on_grid(p, Rational(1, 2)) == [from_to(0, 1, 2)]
  expect on_grid(p, Rational(1, each(3, 6))) == [from_to(1, 1, 3)]
}

test "roots on grid lines become single points, and keep their multiplicities" {
  p = with_ints([7, 10]).mul(with_ints([-1, 10]).pow(2))
  roots = isolate_roots(p).map(root => root.narrowed_to_grid(Rational(1, 10)))
  expect roots.map(root => ends(root)) == [from_to(-7, -7, 10), from_to(1, 1, 10)]
  expect roots.map(root => root.multiplicity()) == [1, 2]
  expect on_grid(with_ints([0, 1]), Rational(1, 10)) == [from_to(0, 0, 1)]
}

test "a root that's barely off a grid line stays on its own side" {
  tenth = Rational(1, 10)
  expect on_grid(with_roots([tenth.add(tenth_to_the(40))]), tenth) == [from_to(1, 2, 10)]
  expect on_grid(with_roots([tenth.sub(tenth_to_the(40))]), tenth) == [from_to(0, 1, 10)]
}

test "a root from a range is put on a grid, whose step needn't divide 1" {
  p = with_ints([-1, -1, 0, 1])
  root = isolate_roots_in(p, :included(Rational(0)), :included(Rational(2)))[0]
  expect ends(root.narrowed_to_grid(Rational(1, 64))) == from_to(84, 85, 64)
  expect ends(root.narrowed_to_grid(Rational(3, 100))) == from_to(132, 135, 100)
}

test "a cell is a root like any other" {
  cell = square_root_of_2().narrowed_to_grid(Rational(1, 100))
  expect ends(cell.narrowed_to_grid(Rational(1, 100))) == ends(cell)
  finer = cell.narrowed_to_grid(Rational(1, 10_000))
  expect ends(finer) == from_to(14142, 14143, 10_000)
  expect finer.compare(isolate_roots(with_ints([-4, 0, 0, 0, 1]))[1]) == 0
  expect finer.sign_of(with_ints([-3, 1])) == -1
  expect ends(cell.narrowed(Rational(1, 200))) == from_to(1410, 1415, 1000)
}

test "a step that isn't positive is refused, even for a single point" {
  point = isolate_roots(with_ints([-1, 3]))[0].narrowed_to_grid(Rational(1, 3))
  root = each(square_root_of_2(), point)
  expect root.narrowed_to_grid(Rational(each(0, -1), 10)) fails WidthNotPositive {}
}

test "the square root of 2 is put on a grid of 300 places" {
  step = tenth_to_the(300)
  cell = square_root_of_2().narrowed_to_grid(step)
  n = cell.low.div(step) else panic("the step isn't zero")
  (next, square) = (n.add(Rational(1)), Rational.from_integer(whole(10).pow(600).mul_int(2)))
  expect n.denominator == whole(1) and n.numerator.sign() > 0 and cell.high == next.mul(step)
  expect n.mul(n).compare(square) < 0 and next.mul(next).compare(square) > 0
}

test "a cell is cut short of another root that's in it, or on its edge" {
  p = with_roots([Rational(1, 3), each(Rational(2, 3), Rational(1))])
  roots = isolate_roots(p).map(root => root.narrowed_to_grid(Rational(1)))
  expect ends(roots[0]) == from_to(0, 1, 2)
  expect_isolated(p, roots)
}

test "a cell is cut short of a range's excluded end" {
  root = isolate_roots_in(with_ints([-1, 3]), :excluded(Rational(0)), :absent)[0]
  expect ends(root) == from_to(1, 2, 4)
  expect ends(root.narrowed_to_grid(Rational(2, 5))) == (Rational(1, 4), Rational(2, 5))
}

test "a coarser grid never widens an interval, or a single point that's off it" {
  cell = square_root_of_2().narrowed_to_grid(Rational(1, 100))
  point = isolate_roots(with_ints([-1, 3]))[0].narrowed_to_grid(Rational(1, 3))
  root = each(cell, point)
  expect ends(root.narrowed_to_grid(each(Rational(1, 10), Rational(1000)))) == ends(root)
}
