// Rings whose division doesn't say when it's inexact.
import ../polynomial { Polynomial }
import ../rings { CommutativeRing, IntegralDomain, Ring }

// Small whole numbers, with a division that drops any remainder.
data Truncating {}

Truncating is Ring, CommutativeRing, IntegralDomain {
  Element = Int

  fn zero(self) -> Int { 0 }
  fn one(self) -> Int { 1 }
  fn add(self, a: Int, b: Int) -> Int { a + b }
  fn neg(self, a: Int) -> Int { -a }
  fn mul(self, a: Int, b: Int) -> Int { a * b }
  fn exact_quotient(self, a: Int, b: Int) -> Int? { a / b }
}

test "a division that drops its remainder gives the right gcd" {
  ring = Truncating {}
  expect Polynomial.new(ring, [1, 0, 0, 1]).gcd(Polynomial.new(ring, [1, 0, 2])).coefficients == [1]

  found = Polynomial.new(ring, [2, 1, 0, 2, 1]).gcd(Polynomial.new(ring, [2, 1, 4, 2]))
  expect found.degree() == 1 and found == Polynomial.new(ring, [2, 1]).scale(found.leading())
}
