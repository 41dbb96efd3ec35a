// Makes polynomials whose roots are known, and checks intervals. Both scripts and tests use these.
import ../../polynomial { Polynomial }
import ../../rationals { Rational, Rationals }
import ../../roots { Root }

pub fn with_roots(roots: [Rational]) -> Polynomial<Rationals> {
  var p = Polynomial.one(Rationals {})
  for root in roots {
    p = p.mul(Polynomial.new(Rationals {}, [root.neg(), Rational(1)]))
  }

  p
}

// Whether the interval is exactly from this many millionths to the next.
pub fn is_cell(root: Root<Rationals>, millionths: Int) -> Bool {
  root.low == Rational(millionths, 1_000_000) and root.high == Rational(millionths + 1, 1_000_000)
}

// Whether p has opposite signs at the interval's ends, or is zero at one.
pub fn changes_sign_in(p: Polynomial<Rationals>, root: Root<Rationals>) -> Bool {
  p.evaluate(root.low).mul(p.evaluate(root.high)).numerator.sign() <= 0
}
