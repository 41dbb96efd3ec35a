# polynomial

Polynomials in one variable over any ring that you supply: arithmetic, evaluation, composition, division and greatest common divisors. Over an exact ordered field, such as the rationals, it also puts every real root in an interval of its own.

To use it, run `stet add DIR local/polynomial`, where DIR is this folder.

```stet
import local/polynomial { Polynomial }
import local/polynomial/rationals { Rational, Rationals }
import local/polynomial/roots { isolate_roots }

fn main() {
  // Coefficients go from the constant term up.
  p = Polynomial.from_ints(Rationals {}, [2, -2, -1, 1])
  division = p.div_rem(Polynomial.from_ints(Rationals {}, [1, 2]))
  Console.print("{p} is ({division.quotient})(2x + 1) + {division.remainder}")

  for root in isolate_roots(p) {
    close = root.narrowed(Rational(1, 100))
    Console.print("a root from {close.low} to {close.high}")
  }
}
```
```
x^3 - x^2 - 2x + 2 is ((1/2)x^2 - (3/4)x - 5/8)(2x + 1) + 21/8
a root from -91/64 to -181/128
a root from 1 to 1
a root from 181/128 to 91/64
```

demo/main.stet is a longer program. It works out a QR code's Reed-Solomon bytes over a field of its own, and finds where a curve crosses a line.

## What you can do
A ring is a value whose methods do the arithmetic, so it can hold a modulus that's only known at run time. Each trait in rings.stet that it has allows more.

| The ring is | By giving | And then you have |
|-|-|-|
| `Ring` | `zero`, `one`, `add`, `neg` and `mul`, which needn't commute | `Polynomial.new`, `from_ints`, `zero` and `one`; `degree`, `coefficient`, `leading` and `is_zero`; `add`, `sub`, `neg`, `scale`, `mul`, `pow`, `evaluate`, `compose` and `derivative`; `==`, and printing if the elements print |
| `RingWithInverses` | `inverse` | `div_rem` and `monic`, which fail if the leading coefficient has no inverse |
| `CommutativeRing` | your word for it | `pseudo_div_rem`, by any nonzero polynomial |
| `IntegralDomain` | `exact_quotient` | `gcd`, by subresultants, up to a constant factor |
| `OrderedField` | `is_negative` | `roots.isolate_roots`, by Sturm's theorem, and `narrowed` on each root |

These rings come with the package.

| Module | Ring | Elements | Goes as far as |
|-|-|-|-|
| modular | `Modular { modulus: 12 }` | `Int` | `CommutativeRing` |
| modular | `PrimeField.new(101)` | `Int` | `IntegralDomain` |
| integers | `Integers {}` | `big.Integer` | `IntegralDomain`. `primitive_part` gives a gcd's smallest form |
| rationals | `Rationals {}` | `Rational` | `OrderedField`. `Rational.from_float` converts a float exactly |

Here's a ring of your own, in which a polynomial's remainder is a CRC.

```stet
import local/polynomial { Polynomial }
import local/polynomial/rings { Ring, RingWithInverses }

data Bits {}

Bits is Ring, RingWithInverses {
  Element = Bool

  fn zero(self) -> Bool { false }
  fn one(self) -> Bool { true }
  fn add(self, a: Bool, b: Bool) -> Bool { a != b }
  fn neg(self, a: Bool) -> Bool { a }
  fn mul(self, a: Bool, b: Bool) -> Bool { a and b }
  fn inverse(self, a: Bool) -> Bool? {
    if a { true } else { none }
  }
}

test "x^3 leaves x + 1 when it's divided by x^3 + x + 1" {
  message = Polynomial.new(Bits {}, [false, false, false, true])
  generator = Polynomial.new(Bits {}, [true, true, false, true])
  expect message.div_rem(generator).remainder.coefficients == [true, true]
}
```

Your ring's arithmetic must never round or overflow, so floats won't do, and a plain Int only will while it stays small. Nothing checks that your ring obeys its laws. Combining polynomials over two different rings, such as modulo 5 and modulo 7, panics.

## Speed
Multiplying and dividing take time in proportion to the product of the degrees, and there's no fast multiplication. In test/large.stet, each of these takes about a second or less: a product of degree 10,000 modulo a prime, a gcd of degree 200 over the integers, isolating 100 roots, and narrowing √2 to 10,000 bits.

## What's proved
These hold for every call that returns. The first two need nothing of the ring.
- No polynomial has a zero for its top coefficient. Each coefficient from `new`, `add`, `sub`, `scale` and `mul` is the one that the textbook formula gives.
- `div_rem` fails exactly when the divisor is zero or the ring finds no inverse for its leading coefficient, and `pseudo_div_rem` exactly when it's zero. A remainder is zero or has a lower degree than the divisor.
- In any ring that obeys the laws in laws.stet, and whose operations always return, for polynomials whose coefficients are reduced (proofs/theorems.stet):
  - Quotient times divisor plus remainder is the dividend, even if the ring doesn't commute.
  - If it does commute, pseudo-division gives back the dividend times its multiplier.
  - `evaluate` gives the sum of each coefficient times its power of x.
- `Modular` and `PrimeField` obey those laws for every modulus, and any inverse that they return is right (proved.stet).
- `isolate_roots` fails only for the zero polynomial, and `narrowed` only for a width that isn't positive. A narrowed interval is a single point or is no wider than you asked. A root records a polynomial and the way that its sign changes across the interval. If that record is true, narrowing keeps it true, or ends on a point where the polynomial is zero.

## What's only tested
- Greatest common divisors, against Euclid's algorithm over fractions. That their inner divisions are exact is also checked on every call.
- That isolation and narrowing finish, that the intervals are disjoint, each hold one root and miss none, that a root's record starts out true, and that a narrowed interval is inside the old one. The intervals are checked against known roots and by Descartes' rule of signs.
- `compose`, `pow`, `derivative`, `neg`, `monic`, `from_ints`, `primitive_part` and printing.
- The arithmetic of `Integers` and `Rationals`, the test for primes, and that the modular rings find every inverse that exists.
