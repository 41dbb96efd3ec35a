# polynomial

This package does exact arithmetic on polynomials in one variable, with coefficients of any kind that you can add and multiply. It adds, multiplies, evaluates, composes and divides them, and finds their greatest common divisors. If the coefficients are exact real numbers, such as fractions, it also finds every real root. An error-correcting code might use it over a finite field, and a geometry program to find where a curve crosses a line.

## Getting started
Run `stet add DIR local/polynomial` in your project, where DIR is this folder. Then make a polynomial from a *ring*, which says how its coefficients add and multiply, and a list of those coefficients.

```stet
import local/polynomial { Polynomial }
import local/polynomial/rationals { Rational, Rationals }
import local/polynomial/roots { isolate_roots }

fn main() {
  // Coefficients go from the constant term up.
  p = Polynomial.from_ints(Rationals {}, [2, -2, -1, 1])
  division = p.div_rem(Polynomial.from_ints(Rationals {}, [1, 2]))
  Console.print("{p} is ({division.quotient})(2x + 1) + {division.remainder}")

  q = Polynomial.from_ints(Rationals {}, [-1, 0, 1])
  Console.print("it shares the factor {p.gcd(q).monic()} with {q}")

  for root in isolate_roots(p) {
    close = root.narrowed(Rational(1, 100))
    Console.print("it has a root from {close.low} to {close.high}")
  }
}
```
```
x^3 - x^2 - 2x + 2 is ((1/2)x^2 - (3/4)x - 5/8)(2x + 1) + 21/8
it shares the factor x - 1 with x^2 - 1
it has a root from -91/64 to -181/128
it has a root from 1 to 1
it has a root from 181/128 to 91/64
```

A root may be irrational, so `isolate_roots` gives you an interval that holds it and no other, and `narrowed` makes that as small as you like. The roots come back from lowest to highest, and a repeated one comes back once. The zero polynomial is refused with `ZeroPolynomial`, since every number is a root of it.

demo/main.stet is a longer program. It works out a QR code's Reed-Solomon bytes over a field of its own, and finds where a curve crosses a line.

## Narrowing to a grid
`root.narrowed_to_grid(step)` puts a root on the grid whose lines are the whole multiples of the step. A root that's on a line comes back as that single point, and any other as its cell. A step or a width that isn't positive fails with `WidthNotPositive`.

```stet
import local/polynomial { Polynomial }
import local/polynomial/rationals { Rational, Rationals }
import local/polynomial/roots { isolate_roots }

// This is (10x - 1)(x^2 - 2), on a grid of hundredths.
fn main() {
  for root in isolate_roots(Polynomial.from_ints(Rationals {}, [2, -20, -1, 10])) {
    cell = root.narrowed_to_grid(Rational(1, 100))
    Console.print(if cell.is_exact() { "at {cell.low}" } else { "from {cell.low} to {cell.high}" })
  }
}
```
```
from -71/50 to -141/100
at 1/10
from 141/100 to 71/50
```

What you get is a root like any other, so it stays inside the interval that you held. **If the cell reaches outside that, you get just the part that's inside, and an end may be off the grid.** That keeps out other roots, and whatever is past a range's end. With a step of 1, the lower root of (3x - 1)(3x - 2) gives 0 to 1/2, since 0 to 1 holds both. A single point stays as it is, even off the grid, so `is_exact` alone doesn't say that a root is on a line. No line is ever strictly between the ends, so rounding the lower one down to the grid always finds the right cell.

## Questions about a root
An interval only says roughly where its root is, but these answers are about the root itself. They have no tolerances, and ties are found.

| To ask | Write | You get |
|-|-|-|
| Which roots are in a range | `isolate_roots_in(p, low, high)`, where each end is `:included(x)`, `:excluded(x)` or `:absent` | Intervals that lie within the range, lowest first. A root at an included end is a single point. It fails with `ZeroPolynomial`, or else with `ReversedRange` if low is above high |
| How many times it's a root of the p that you gave | `root.multiplicity()` | An odd number where p crosses zero, and an even one where it only touches |
| Another polynomial's sign there | `root.sign_of(q)` | -1, 0 or 1 |
| Where it is against a number | `root.compare_to(x)` | -1, 0 or 1, for below, equal or above |
| Where it is against a root of any polynomial | `root.compare(other)` | The same, so you can sort with `roots.sort_with((a, b) => a.compare(b) < 0)` |

```stet
import local/polynomial { Polynomial }
import local/polynomial/rationals { Rational, Rationals }
import local/polynomial/roots { isolate_roots_in }

// Does the curve (t^2 - 1, t^3 - t), for t from -2 to 2, meet the segment from (1, 0) to (1, 2)?
fn main() {
  x = Polynomial.from_ints(Rationals {}, [-1, 0, 1])
  y = Polynomial.from_ints(Rationals {}, [0, -1, 0, 1])
  (one, two) = (Polynomial.one(Rationals {}), Polynomial.from_ints(Rationals {}, [2]))
  for t in isolate_roots_in(x.sub(one), :included(Rational(-2)), :included(Rational(2))) {
    verb = if t.multiplicity() % 2 == 1 { "crosses" } else { "touches" }
    place = if t.sign_of(y) >= 0 and t.sign_of(y.sub(two)) <= 0 { "on" } else { "off" }
    Console.print("for a t from {t.low} to {t.high}, it {verb} the line, {place} the segment")
  }
}
```
```
for a t from -2 to 0, it crosses the line, off the segment
for a t from 1 to 2, it crosses the line, on the segment
```

demo/segment.stet does the whole job for any segment, and sorts the meetings with several. Run it with `stet run demo/segment.stet`.

## Choosing a ring
A ring is a value whose methods do the arithmetic, so it can hold a modulus that's only known at run time. The more of the traits in rings.stet that it has, the more you can do with its polynomials.

| The ring is | By giving | And then you have |
|-|-|-|
| `Ring` | `zero`, `one`, `add`, `neg` and `mul`, which needn't commute | `Polynomial.new`, `from_ints`, `zero` and `one`; `degree`, `coefficient`, `leading` and `is_zero`; `add`, `sub`, `neg`, `scale`, `mul`, `pow`, `evaluate`, `compose` and `derivative`; `==`, and printing if the elements print |
| `RingWithInverses` | `inverse` | `div_rem` and `monic`, which fail if the leading coefficient has no inverse |
| `CommutativeRing` | your word for it | `pseudo_div_rem`, by any nonzero polynomial |
| `IntegralDomain` | `exact_quotient` | `gcd`, by subresultants, up to a constant factor |
| `OrderedField` | `is_negative` | `roots.isolate_roots` and `isolate_roots_in`, by Sturm's theorem or Descartes' rule of signs, and `narrowed`, `narrowed_to_grid` and the questions above on each root |

These rings come with the package.

| Module | Ring | Elements | Goes as far as |
|-|-|-|-|
| modular | `Modular { modulus: 12 }` | `Int` | `CommutativeRing` |
| modular | `PrimeField.new(101)` | `Int` | `IntegralDomain` |
| integers | `Integers {}` | `big.Integer` | `IntegralDomain`. `primitive_part` gives a gcd's smallest form |
| rationals | `Rationals {}` | `Rational` | `OrderedField`. `Rational.from_float` converts a float exactly |

## Bringing your own ring
Here's a ring of bits, in which a polynomial's remainder is a CRC.

```stet
import local/polynomial { Polynomial }
import local/polynomial/rings { Ring, RingWithInverses }

data Bits {}

Bits is Ring, RingWithInverses {
  Element = Bool

  fn zero(self) -> Bool { false }
  fn one(self) -> Bool { true }
  fn add(self, a: Bool, b: Bool) -> Bool { a != b }
  fn neg(self, a: Bool) -> Bool { a }
  fn mul(self, a: Bool, b: Bool) -> Bool { a and b }
  fn inverse(self, a: Bool) -> Bool? {
    if a { true } else { none }
  }
}

test "x^3 leaves x + 1 when it's divided by x^3 + x + 1" {
  message = Polynomial.new(Bits {}, [false, false, false, true])
  generator = Polynomial.new(Bits {}, [true, true, false, true])
  expect message.div_rem(generator).remainder.coefficients == [true, true]
}
```

- **Its arithmetic must never round or overflow.** Nothing checks that your ring obeys its laws, so floats give wrong answers with no warning. A plain Int will do only while it stays small.
- **Keep its tables in a `Frozen` or a `const`,** since each polynomial holds a copy of its ring. With the tables of a 65,536-element field in plain lists, 2,000 gcds took 2 s instead of 12 ms.
- **If its elements can grow long, give `IntegralDomain`'s optional `content`.** That changes an answer by no more than a constant factor, but can save a gcd or an isolation minutes.
- **If they're fractions, give both `fraction_denominator` and `fraction_inverse`,** as `Rationals` does. Powers, compositions and division can then be a hundred times faster. A ring that gives `fraction_denominator` without `fraction_inverse` can panic.
- Its `exact_quotient` only has to be right when the division comes out even. Otherwise it may return none or any value, so `a / b` will do for Ints.
- The zero polynomial prints as 0, however the ring's zero prints.

Combining polynomials over two different rings, such as modulo 5 and modulo 7, panics. So does asking a root about a polynomial or a root over a different field.

## Speed
Multiplying and dividing take time in proportion to the product of the degrees. In an optimized build, it takes about two seconds or less to make a product of degree 10,000 modulo a prime, to find a gcd of degree 200 over the integers, or to isolate 100 roots. These are the cases in which it matters how you call the package.

- **Ask about a root without narrowing it first.** A sign costs about as much as a gcd, however near the tie, and a narrow interval doesn't help.
- **Narrow only as far as you need, and in one call.** Isolation and narrowing gain one bit at a time, so 1,000 digits of the roots at degree 100 take over a minute. At hundreds of digits, narrowing a grid's cell again is a few times slower than starting from the root that isolation gave.
- **Give a range if you can.** A tiny leading coefficient puts a root far away, and at degree 60, one of 10^-300 makes the whole line take 40 seconds.
- **Make a high power of x with `new`.** Zero coefficients cost as much as others, so x^100,000 takes minutes with `pow`.
- **If your fractions are long, use `pow` in place of `mul`,** or `scale` them to whole numbers first, since `mul` reduces a fraction for each product that it adds up.
- **If you know a polynomial's factors, ask about each of them.** Many different multiplicities are slow. Just isolating the product of (7x - i)^i, for i from 1 to 30, took 14 s. A high one is slow too, and that of x^3000 takes 6 seconds to count.
- **For a few terms of a high degree, ask just for the roots above zero,** with `isolate_roots_in(p, :excluded(Rational(0)), :absent)`. For those below zero, ask the same of p(-x).

That last case is an investment's daily rate, where each power is a number of days. Two or three terms are quick in any range. More are quick only above zero, and only if their signs change at most once, as outlays and then returns do. So -1000x^1095 + 300x^821 + 150x^550 + 100x^220 + 700 takes a few milliseconds there, and over a minute on the whole line. At least nine coefficients in ten have to be zero, from the lowest term up. If there are more than 16 terms, none may be over 10,000 times the size of the first and last together.

## What's proved, and what's only tested
If your ring obeys the laws in laws.stet, and a call returns, these things are proved of its answer.

- Sums, products, powers, values, compositions and derivatives are the ones that a textbook defines.
- Quotient times divisor plus remainder gives back the dividend. In pseudo-division, it gives back the dividend times the multiplier.
- A gcd is a nonzero constant times the one that Euclid's algorithm finds over fractions, so long as your `exact_quotient` returns none when there's a remainder.
- Isolation finds every real root, on the whole line or in your range, and puts each in an interval of its own.
- Narrowing keeps the root, and is as fine as you asked. Multiplicities, signs and comparisons are those of the real root itself.

The rings that come with the package are proved separately to obey the laws for what they offer. That takes it that numbers fit in memory, that a `PrimeField`'s modulus is prime, and that two functions in Stet's big package are right.

These things are only tested.

- Calls finish, and don't panic when they're used as described here. Only multiplicities, signs and comparisons are proved to finish.
- A gcd is right in a ring whose uneven divisions return a value, as `a / b` does.
- Printing, `primitive_part`, converting to and from floats, and `PrimeField.new`'s test for a prime are right, and so are the modular rings' remainders, such as 6 for -1 modulo 7.
- Large inputs take a reasonable amount of time and memory.

That two polynomials or roots are over the same ring is checked on every call. [proofs/README.md](proofs/README.md) has the exact conditions, and says where each theorem is.

## Working on the package
Each .stet file at the top is a module, apart from package.stet and proved.stet. Callers can't import exact_division, subresultants or sturm, which do the work behind gcds and isolation. The folder operations/ has the rest of the code of polynomial and roots, proofs/ has the proofs, and [test/README.md](test/README.md) explains the tests. NOTES.md has the rules that must always hold.

A change has to pass `stet prove --thorough`, and then `stet test --thorough --scripts`.
