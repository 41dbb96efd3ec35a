// A field that a codec might bring, whose elements are kept and printed as logarithms. So -1 stands
// for zero, 0 for one, 1 for α and 2 for α^2.
import ../../rings { Ring }

pub data FourLogarithms {}

pub FourLogarithms is Ring {
  Element = Int

  fn zero(self) -> Int { -1 }
  fn one(self) -> Int { 0 }
  fn neg(self, a: Int) -> Int { a }

  fn add(self, a: Int, b: Int) -> Int {
    if a == -1 { b } else if b == -1 { a } else if a == b { -1 } else { 3 - a - b }
  }

  fn mul(self, a: Int, b: Int) -> Int {
    if a == -1 or b == -1 { -1 } else { (a + b) % 3 }
  }
}
