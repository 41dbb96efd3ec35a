import system { FakeLog, FakeStdout }

fn looped_curve() -> Curve {
  Curve {
    x: Polynomial.from_ints(Rationals {}, [-1, 0, 1]),
    y: Polynomial.from_ints(Rationals {}, [0, -1, 0, 1]),
    start: Rational(-2),
    end: Rational(2),
  }
}

test "the demo prints each meeting, in order" {
  var stdout = FakeStdout.new()
  code = with Console = edit stdout, Log = FakeLog.new() { main() }
  expect code == 0
  expect stdout.out.utf8_lossy() == """
    At t = -1.000000, the curve crosses segment 3.
    At t = 0.000000, the curve touches segment 2.
    At the same point, the curve crosses segment 3.
    At t = 1.000000, the curve crosses segment 3.
    At t = 1.414214, the curve crosses segment 1.

    """
}

test "the curve crosses the line x = 1 twice, but only once from (1, 0) to (1, 2)" {
  curve = looped_curve()
  roots = isolate_roots_in(
    curve.x.sub(constant(Rational(1))),
    :included(curve.start),
    :included(curve.end),
  )
  expect roots.map(t => t.multiplicity()) == [1, 1]
  expect roots.map(t => t.sign_of(curve.y)) == [-1, 1]
  expect roots.map(t => t.sign_of(curve.y.sub(constant(Rational(2))))) == [-1, -1]

  (a, b) = each((point(1, 0), point(1, 2)), (point(1, 2), point(1, 0)))
  expect meetings(curve, Segment { from: a, to: b }).map(t => t.compare(roots[1])) == [0]
}

test "the curve only touches the line x = -1" {
  found = meetings(looped_curve(), Segment { from: point(-1, -9), to: point(-1, 9) })
  expect found.map(t => (t.compare_to(Rational(0)), t.multiplicity())) == [(0, 2)]
}
