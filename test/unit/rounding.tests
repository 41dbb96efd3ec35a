// Rings whose division doesn't say when it's inexact.
import big { Integer }
import ../../integers { Integers, primitive_part }
import ../../polynomial { Polynomial }
import ../../rings { CommutativeRing, IntegralDomain, OrderedField, Ring, RingWithInverses }
import ../../roots { isolate_roots }
import ../rings/small_integers { SmallIntegers }
import ../support/helpers { Smalls, over_integers, whole }

test "a division that drops its remainder, or gives what would overflow, gives the right gcd" {
  ring = each(
    SmallIntegers { uneven: :truncated },
    SmallIntegers { uneven: :always(Int.max_value()) },
    SmallIntegers { uneven: :always(Int.min_value()) },
  )
  expect Polynomial.new(ring, [1, 0, 0, 1]).gcd(Polynomial.new(ring, [1, 0, 2])).coefficients == [1]

  found = Polynomial.new(ring, [2, 1, 0, 2, 1]).gcd(Polynomial.new(ring, [2, 1, 4, 2]))
  expect found.degree() == 1 and found == Polynomial.new(ring, [2, 1]).scale(found.leading())
}

// What a division returns if it doesn't come out even.
type Uneven = rounded_down | rounded_up | dividend | divisor | always(Int)

data Careless { uneven: Uneven, has_content: Bool }

Careless is Ring, CommutativeRing, IntegralDomain {
  Element = Integer

  fn zero(self) -> Integer { whole(0) }
  fn one(self) -> Integer { whole(1) }
  fn add(self, a: Integer, b: Integer) -> Integer { a.add(b) }
  fn neg(self, a: Integer) -> Integer { a.neg() }
  fn mul(self, a: Integer, b: Integer) -> Integer { a.mul(b) }

  fn exact_quotient(self, a: Integer, b: Integer) -> Integer? {
    division = a.div_rem_floor(b) else panic("nothing is divided by zero")
    if division.remainder.is_zero() { return division.quotient }
    match @uneven {
      :rounded_down => division.quotient
      :rounded_up => division.quotient.add_int(1)
      :dividend => a
      :divisor => b
      :always(answer) => whole(answer)
    }
  }

  fn content(self, coefficients: [Integer]) -> Integer {
    if @has_content { Integers {}.content(coefficients) } else { whole(1) }
  }
}

test "a gcd is right whatever an uneven division returns" (
  ring: Careless,
  a: Smalls,
  b: Smalls,
  common: Smalls,
) {
  spread = over_integers([0, 1]).pow(each(1, 3))
  factor = each(over_integers([1]), over_integers(common))
  p = over_integers(a).compose(spread).mul(factor)
  q = over_integers(b).compose(spread).mul(factor)
  found = Polynomial.new(ring, p.coefficients).gcd(Polynomial.new(ring, q.coefficients))
  expect primitive_part(Polynomial.new(Integers {}, found.coefficients)) == primitive_part(p.gcd(q))
}

data Floats {}

Floats is Ring, CommutativeRing, RingWithInverses, IntegralDomain, OrderedField {
  Element = F64

  fn zero(self) -> F64 { 0.0 }
  fn one(self) -> F64 { 1.0 }
  fn add(self, a: F64, b: F64) -> F64 { a + b }
  fn neg(self, a: F64) -> F64 { -a }
  fn mul(self, a: F64, b: F64) -> F64 { a * b }
  fn inverse(self, a: F64) -> F64? { 1.0 / a }
  fn exact_quotient(self, a: F64, b: F64) -> F64? { a / b }
  fn is_negative(self, a: F64) -> Bool { a < 0.0 }
}

test "a gcd or an isolation over floats doesn't detect that they round" {
  var p = Polynomial.one(Floats {})
  for root in [0.1, 0.49, 0.7, 1.3, 4.9] { p = p.mul(Polynomial.new(Floats {}, [-root, 1.0])) }
  p = p.scale(each(1.0, 0.3, 49.0))
  expect p.gcd(p.derivative()).coefficients == [1.0] and isolate_roots(p).size == 5
}
