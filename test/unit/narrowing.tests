import big { Integer }
import ../../rationals { Rational }
import ../../roots { WidthNotPositive, isolate_roots }
import ../support/helpers { Small, Smalls, with_ints }
import ../support/root_checks { expect_isolated }

test "the square root of 2 is narrowed to fifty places" {
  places = Integer.from_int(10).pow(50)
  width = Rational.from_integers(Integer.from_int(1), places.mul_int(1000)) else panic("it isn't 0")
  root = isolate_roots(with_ints([-2, 0, 1]))[1].narrowed(width)
  for end in [root.low, root.high] {
    digits = end.numerator.mul(places).div_rem_floor(end.denominator)?.quotient
    expect digits?.decimal() == "141421356237309504880168872420969807856967187537694"
  }
}

test "a root where the polynomial only touches zero is narrowed too" {
  root = isolate_roots(with_ints([-1, 3]).pow(2))[0].narrowed(Rational(1, 1_000_000))
  expect root.low.compare(Rational(1, 3)) < 0 and Rational(1, 3).compare(root.high) < 0
  expect root.high.sub(root.low).compare(Rational(1, 1_000_000)) <= 0
}

test "an interval that lands on its root becomes a point, and stays one" {
  wide = isolate_roots(with_ints([-3, 8]))[0]
  expect not wide.is_exact()
  root = wide.narrowed(Rational(1, 1000)).narrowed(Rational(1, 1_000_000))
  expect root.is_exact() and root.low == Rational(3, 8)
}

test "a width that isn't positive is refused, and one that's already met changes nothing" {
  before = isolate_roots(with_ints([-2, 0, 1]))[0]
  expect before.narrowed(Rational(each(0, -1))) fails WidthNotPositive {}
  root = before.narrowed(before.high.sub(before.low))
  expect root.low == before.low and root.high == before.high
}

test "a narrowed interval is inside the old one, and keeps its root" (
  a: Smalls,
  repeated: [Small; 2],
  parts: u16,
) {
  p = with_ints(a).mul(with_ints(repeated).pow(each(0, 2)))
  if p.is_zero() { return }
  width = Rational(1, Int(parts) + 1)
  before = isolate_roots(p)
  roots = before.map(root => root.narrowed(width))
  for i, root in roots {
    expect root.high.sub(root.low).compare(width) <= 0
    expect before[i].low.compare(root.low) <= 0 and root.high.compare(before[i].high) <= 0
  }

  expect_isolated(p, roots)
}
