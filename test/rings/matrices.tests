// A ring that a user might bring, which doesn't commute: 2 by 2 matrices modulo 3.
import ../../polynomial { Polynomial }
import ../../rings { Ring, RingWithInverses }

pub type Entry = Int where 0 <= it < 3

// The rows are (a, b) and (c, d).
pub data Matrix { a: Entry, b: Entry, c: Entry, d: Entry }

pub data Matrices {}

pub fn matrix(a: Int, b: Int, c: Int, d: Int) -> Matrix {
  Matrix { a: a.floor_mod(3), b: b.floor_mod(3), c: c.floor_mod(3), d: d.floor_mod(3) }
}

pub Matrices is Ring {
  Element = Matrix

  fn zero(self) -> Matrix { matrix(0, 0, 0, 0) }
  fn one(self) -> Matrix { matrix(1, 0, 0, 1) }
  fn neg(self, m: Matrix) -> Matrix { matrix(-m.a, -m.b, -m.c, -m.d) }

  fn add(self, m: Matrix, n: Matrix) -> Matrix {
    matrix(m.a + n.a, m.b + n.b, m.c + n.c, m.d + n.d)
  }

  fn mul(self, m: Matrix, n: Matrix) -> Matrix {
    matrix(
      m.a * n.a + m.b * n.c,
      m.a * n.b + m.b * n.d,
      m.c * n.a + m.d * n.c,
      m.c * n.b + m.d * n.d,
    )
  }
}

pub Matrices is RingWithInverses {
  fn inverse(self, m: Matrix) -> Matrix? {
    // Modulo 3, a determinant that isn't zero is its own inverse.
    d = (m.a * m.d - m.b * m.c).floor_mod(3)
    if d == 0 { none } else { matrix(d * m.d, -d * m.b, -d * m.c, d * m.a) }
  }
}

pub fn over_matrices(coefficients: [Matrix]) -> Polynomial<Matrices> {
  Polynomial.new(Matrices {}, coefficients)
}
