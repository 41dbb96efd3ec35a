// Rings that a user might bring: the numbers a + b√d, where a and b come from another ring.
import ../../rings { CommutativeRing, IntegralDomain, OrderedField, Ring, RingWithInverses }

pub data Surd<R: Ring> { a: R.Element, b: R.Element }

Surd<R: Ring of Shown> is Shown {
  fn text(self) -> Text { "{@a} + {@b}√d" }
}

// d mustn't be a square.
pub data Quadratic<R: IntegralDomain> { base: R, d: Int }

pub fn Quadratic.surd(self, a: Int, b: Int) -> Surd<R> {
  Surd { a: @base.from_int(a), b: @base.from_int(b) }
}

pub Quadratic<R: IntegralDomain> is Ring, CommutativeRing, IntegralDomain {
  Element = Surd<R>

  fn zero(self) -> Surd<R> { @surd(0, 0) }
  fn one(self) -> Surd<R> { @surd(1, 0) }
  fn neg(self, x: Surd<R>) -> Surd<R> { Surd { a: @base.neg(x.a), b: @base.neg(x.b) } }

  fn add(self, x: Surd<R>, y: Surd<R>) -> Surd<R> {
    Surd { a: @base.add(x.a, y.a), b: @base.add(x.b, y.b) }
  }

  fn mul(self, x: Surd<R>, y: Surd<R>) -> Surd<R> {
    Surd {
      a: @base.add(@base.mul(x.a, y.a), @base.mul(@base.from_int(@d), @base.mul(x.b, y.b))),
      b: @base.add(@base.mul(x.a, y.b), @base.mul(x.b, y.a)),
    }
  }

  fn exact_quotient(self, x: Surd<R>, y: Surd<R>) -> Surd<R>? {
    conjugate = Surd<R> { a: y.a, b: @base.neg(y.b) }
    (top, norm) = (@mul(x, conjugate), @mul(y, conjugate).a)
    Surd { a: try @base.exact_quotient(top.a, norm), b: try @base.exact_quotient(top.b, norm) }
  }
}

pub Quadratic<R: IntegralDomain> is RingWithInverses {
  fn inverse(self, x: Surd<R>) -> Surd<R>? {
    if x == @zero() { none } else { @exact_quotient(@one(), x) }
  }
}

// This is only right if d is positive.
pub Quadratic<R: OrderedField> is OrderedField {
  fn is_negative(self, x: Surd<R>) -> Bool {
    // Whichever of a and b√d has the larger square decides.
    norm = @mul(x, Surd { a: x.a, b: @base.neg(x.b) }).a
    @base.is_negative(if @base.is_negative(norm) { x.b } else { x.a })
  }
}
