// A ring of plain Ints, whose uneven divisions and contents are whatever a test chooses.
import ../../rings { CommutativeRing, IntegralDomain, Ring }

// What a division returns if it doesn't come out even.
pub type IfUneven = refused | truncated | always(Int)

// Every polynomial gets the same guess at its content.
pub data SmallIntegers { uneven: IfUneven = :refused, guess: Int = 1 }

pub SmallIntegers is Ring, CommutativeRing, IntegralDomain {
  Element = Int

  fn zero(self) -> Int { 0 }
  fn one(self) -> Int { 1 }
  fn add(self, a: Int, b: Int) -> Int { a + b }
  fn neg(self, a: Int) -> Int { -a }
  fn mul(self, a: Int, b: Int) -> Int { a * b }

  fn exact_quotient(self, a: Int, b: Int) -> Int? {
    if a % b == 0 { return a / b }
    match @uneven {
      :refused => none
      :truncated => a / b
      :always(answer) => answer
    }
  }

  fn content(self, _coefficients: [Int]) -> Int { @guess }
}
