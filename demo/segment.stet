// Finds where a piece of a curve meets a line segment, and whether it crosses there or only
// touches. Every decision is exact, and numbers are only rounded to be printed.
import ../polynomial { Polynomial }
import ../rationals { Rational, Rationals }
import ../roots { Root, isolate_roots_in }

// The points (x(t), y(t)), for t from start to end.
data Curve { x: Polynomial<Rationals>, y: Polynomial<Rationals>, start: Rational, end: Rational }

data Point { x: Rational, y: Rational }

// The two points have to differ.
data Segment { from: Point, to: Point }

// Returns each t at which the curve is on the segment, lowest first. It fails with ZeroPolynomial
// if the whole curve lies on the segment's line.
fn meetings(curve: Curve, segment: Segment) -> List<Root<Rationals>> {
  (dx, dy) = (segment.to.x.sub(segment.from.x), segment.to.y.sub(segment.from.y))
  (x, y) = (curve.x.sub(constant(segment.from.x)), curve.y.sub(constant(segment.from.y)))

  // This is zero where the curve is on the line, and its sign says which side the curve is on.
  across = x.scale(dy).sub(y.scale(dx))
  on_line = isolate_roots_in(across, :included(curve.start), :included(curve.end))

  // These say how far the curve is past each end of the segment, in the segment's direction.
  past_from = x.scale(dx).add(y.scale(dy))
  past_to = past_from.sub(constant(dx.mul(dx).add(dy.mul(dy))))
  on_line.filter(t => t.sign_of(past_from) >= 0 and t.sign_of(past_to) <= 0)
}

fn constant(c: Rational) -> Polynomial<Rationals> { Polynomial.new(Rationals {}, [c]) }

fn point(x: Int, y: Int) -> Point { Point { x: Rational(x), y: Rational(y) } }

fn rounded(t: Root<Rationals>) -> Text {
  near = t.narrowed(Rational(1, 1_000_000_000)).low
  near.to_float()?.to_fixed(6) else "{near}"
}

fn main() {
  curve = Curve {
    x: Polynomial.from_ints(Rationals {}, [-1, 0, 1]),
    y: Polynomial.from_ints(Rationals {}, [0, -1, 0, 1]),
    start: Rational(-2),
    end: Rational(2),
  }

  // The curve meets the last of these at its very end, twice, and where it meets the second.
  segments = [
    Segment { from: point(1, 0), to: point(1, 2) },
    Segment { from: point(-1, -1), to: point(-1, 1) },
    Segment { from: point(-2, 0), to: point(0, 0) },
  ]

  var all = List<(Root<Rationals>, Int)>()
  for i, segment in segments {
    for t in meetings(curve, segment) { all.push((t, i + 1)) }
  }

  // This puts the meetings in their order along the curve.
  all.sort_with((a, b) => a.0.compare(b.0) < 0)
  for i, (t, number) in all {
    is_same = i > 0 and t.compare(all[i - 1].0) == 0
    place = if is_same { "At the same point" } else { "At t = {rounded(t)}" }
    verb = if t.multiplicity() % 2 == 1 { "crosses" } else { "touches" }
    Console.print("{place}, the curve {verb} segment {number}.")
  }
}
