# polynomial

Polynomials in one variable over any ring that you supply: arithmetic, evaluation, composition, division and greatest common divisors. Over an exact ordered field, such as the rationals, it also puts every real root in an interval of its own, and answers exact questions about it.

To use it, run `stet add DIR local/polynomial`, where DIR is this folder.

```stet
import local/polynomial { Polynomial }
import local/polynomial/rationals { Rational, Rationals }
import local/polynomial/roots { isolate_roots }

fn main() {
  // Coefficients go from the constant term up.
  p = Polynomial.from_ints(Rationals {}, [2, -2, -1, 1])
  division = p.div_rem(Polynomial.from_ints(Rationals {}, [1, 2]))
  Console.print("{p} is ({division.quotient})(2x + 1) + {division.remainder}")

  for root in isolate_roots(p) {
    close = root.narrowed(Rational(1, 100))
    Console.print("a root from {close.low} to {close.high}")
  }
}
```
```
x^3 - x^2 - 2x + 2 is ((1/2)x^2 - (3/4)x - 5/8)(2x + 1) + 21/8
a root from -91/64 to -181/128
a root from 1 to 1
a root from 181/128 to 91/64
```

demo/main.stet is a longer program. It works out a QR code's Reed-Solomon bytes over a field of its own, and finds where a curve crosses a line.

## Narrowing to a grid
`root.narrowed_to_grid(step)` puts a root on the grid whose lines are the whole multiples of the step. A root that's on a line comes back as that single point, and any other as its cell. A step that isn't positive fails with `WidthNotPositive`.

```stet
import local/polynomial { Polynomial }
import local/polynomial/rationals { Rational, Rationals }
import local/polynomial/roots { isolate_roots }

// This is (10x - 1)(x^2 - 2), on a grid of hundredths.
fn main() {
  for root in isolate_roots(Polynomial.from_ints(Rationals {}, [2, -20, -1, 10])) {
    cell = root.narrowed_to_grid(Rational(1, 100))
    Console.print(if cell.is_exact() { "at {cell.low}" } else { "from {cell.low} to {cell.high}" })
  }
}
```
```
from -71/50 to -141/100
at 1/10
from 141/100 to 71/50
```

What you get is a root like any other, so it stays inside the interval that you held. **If the cell reaches outside that, you get just the part that's inside, and an end may be off the grid.** That keeps out other roots, and whatever is past a range's end. With a step of 1, the lower root of (3x - 1)(3x - 2) gives 0 to 1/2, since 0 to 1 holds both. A single point stays as it is, even off the grid, so `is_exact` alone doesn't say that a root is on a line. No line is ever strictly between the ends, so rounding the lower one down to the grid always finds the right cell.

## Questions about a root
An interval only says roughly where its root is, but these answers are about the root itself. They have no tolerances, and ties are found.

| To ask | Write | You get |
|-|-|-|
| Which roots are in a range | `isolate_roots_in(p, low, high)`, where each end is `:included(x)`, `:excluded(x)` or `:absent` | Intervals that lie within the range, lowest first. A root at an included end is a single point. It fails with `ZeroPolynomial`, or else with `ReversedRange` if low is above high |
| How many times it's a root | `root.multiplicity()` | An odd number where p crosses zero, and an even one where it only touches |
| Another polynomial's sign there | `root.sign_of(q)` | -1, 0 or 1 |
| Where it is against a number | `root.compare_to(x)` | -1, 0 or 1, for below, equal or above |
| Where it is against a root of any polynomial | `root.compare(other)` | The same, so you can sort with `roots.sort_with((a, b) => a.compare(b) < 0)` |

```stet
import local/polynomial { Polynomial }
import local/polynomial/rationals { Rational, Rationals }
import local/polynomial/roots { isolate_roots_in }

// Does the curve (t^2 - 1, t^3 - t), for t from -2 to 2, meet the segment from (1, 0) to (1, 2)?
fn main() {
  x = Polynomial.from_ints(Rationals {}, [-1, 0, 1])
  y = Polynomial.from_ints(Rationals {}, [0, -1, 0, 1])
  (one, two) = (Polynomial.one(Rationals {}), Polynomial.from_ints(Rationals {}, [2]))
  for t in isolate_roots_in(x.sub(one), :included(Rational(-2)), :included(Rational(2))) {
    verb = if t.multiplicity() % 2 == 1 { "crosses" } else { "touches" }
    place = if t.sign_of(y) >= 0 and t.sign_of(y.sub(two)) <= 0 { "on" } else { "off" }
    Console.print("for a t from {t.low} to {t.high}, it {verb} the line, {place} the segment")
  }
}
```
```
for a t from -2 to 0, it crosses the line, off the segment
for a t from 1 to 2, it crosses the line, on the segment
```

demo/segment.stet does the whole job for any segment, and sorts the meetings with several. Run it with `stet run demo/segment.stet`.

## What you can do
A ring is a value whose methods do the arithmetic, so it can hold a modulus that's only known at run time. Each trait in rings.stet that it has allows more.

| The ring is | By giving | And then you have |
|-|-|-|
| `Ring` | `zero`, `one`, `add`, `neg` and `mul`, which needn't commute | `Polynomial.new`, `from_ints`, `zero` and `one`; `degree`, `coefficient`, `leading` and `is_zero`; `add`, `sub`, `neg`, `scale`, `mul`, `pow`, `evaluate`, `compose` and `derivative`; `==`, and printing if the elements print |
| `RingWithInverses` | `inverse` | `div_rem` and `monic`, which fail if the leading coefficient has no inverse |
| `CommutativeRing` | your word for it | `pseudo_div_rem`, by any nonzero polynomial |
| `IntegralDomain` | `exact_quotient` | `gcd`, by subresultants, up to a constant factor |
| `OrderedField` | `is_negative` | `roots.isolate_roots` and `isolate_roots_in`, by Sturm's theorem or Descartes' rule of signs, and `narrowed`, `narrowed_to_grid` and the questions above on each root |

These rings come with the package.

| Module | Ring | Elements | Goes as far as |
|-|-|-|-|
| modular | `Modular { modulus: 12 }` | `Int` | `CommutativeRing` |
| modular | `PrimeField.new(101)` | `Int` | `IntegralDomain` |
| integers | `Integers {}` | `big.Integer` | `IntegralDomain`. `primitive_part` gives a gcd's smallest form |
| rationals | `Rationals {}` | `Rational` | `OrderedField`. `Rational.from_float` converts a float exactly |

Here's a ring of your own, in which a polynomial's remainder is a CRC.

```stet
import local/polynomial { Polynomial }
import local/polynomial/rings { Ring, RingWithInverses }

data Bits {}

Bits is Ring, RingWithInverses {
  Element = Bool

  fn zero(self) -> Bool { false }
  fn one(self) -> Bool { true }
  fn add(self, a: Bool, b: Bool) -> Bool { a != b }
  fn neg(self, a: Bool) -> Bool { a }
  fn mul(self, a: Bool, b: Bool) -> Bool { a and b }
  fn inverse(self, a: Bool) -> Bool? {
    if a { true } else { none }
  }
}

test "x^3 leaves x + 1 when it's divided by x^3 + x + 1" {
  message = Polynomial.new(Bits {}, [false, false, false, true])
  generator = Polynomial.new(Bits {}, [true, true, false, true])
  expect message.div_rem(generator).remainder.coefficients == [true, true]
}
```

If your elements can grow long, as whole numbers and fractions do, give `IntegralDomain`'s optional `content` too. It changes an answer by no more than a constant factor, but can save a gcd or an isolation minutes. If they're fractions, give `Ring`'s optional `fraction_denominator` and `fraction_inverse` as well, as `Rationals` does. Powers, compositions and division are then worked out in whole numbers, which can be a hundred times faster.

Your `exact_quotient` only has to be right when the division comes out even. Otherwise it may return none or any value, so `a / b` will do for Ints.

Your ring's arithmetic must never round or overflow, so floats won't do, and a plain Int only will while it stays small. Nothing checks that your ring obeys its laws. Combining polynomials over two different rings, such as modulo 5 and modulo 7, panics, and so does asking a root about a polynomial or a root over a different field.

## Speed
Multiplying and dividing take time in proportion to the product of the degrees, and there's no fast multiplication. In test/large.stet, each of these takes two seconds or less once it's optimized: a product of degree 10,000 modulo a prime, a gcd of degree 200 over the integers or 80 with fractions, isolating 100 roots, and narrowing √2 to 10,000 bits. Finding the roots from 0 to 1 of 2,000 cubics from floats, with a multiplicity and a sign at each, takes about a quarter of a second.

A grid usually costs little more than a width of the same size. For √2, a step of 10^-300 takes a hundredth of a second, and 10^-3000 half a second.

Over `Rationals`, a decimal step, end or number costs about what a binary fraction does, even at a high degree. For the higher root of x^10950 - 237/100, comparing with 10001/10000 takes a quarter of a second, and a grid of 10^-6 three seconds. Decimal coefficients cost about what whole ones do in a power, a composition or a division, so (7/10 x + 3/10)^2000 takes two seconds.

A sign costs about as much as a gcd of the two polynomials, however near the tie, and so does comparing two roots if one is inside the other's interval. At degree 100 that's a tenth of a second or so. Narrowing first doesn't help a sign.

These are slow:
- Zero coefficients cost as much as others, so make a high power of x with `new`. With `pow`, x^100,000 takes minutes.
- Isolation and narrowing gain one bit at a time. At degree 60, a leading coefficient of 10^-300 takes 40 seconds, and at degree 100, narrowing the roots to 1,000 digits takes over a minute. Moving an interval into a range is the same, so a root that's 10^-3000 from an end takes a second.
- Long fractions have to be reduced at each bit. So at hundreds of digits, it's a few times slower to narrow a cell again than to start from the root that isolation gave.
- `mul` reduces a fraction for each product that it adds up. If the fractions are long, use `pow` where you can, or `scale` them to whole numbers first.
- A multiplicity takes a derivative for each repeat, so that of x^3000 takes 6 seconds.

### A few terms of a high degree
An investment's daily rate is a root of such a polynomial, in which each power is a number of days.

| The polynomial has | Where you ask for roots | For example |
|-|-|-|
| Two or three terms, at any powers | Anywhere | -1000x^3650 + 600x^1217 + 700 takes under a second |
| More terms, whose signs change at most once, as outlays and then returns do | A range above zero | -1000x^1095 + 300x^821 + 150x^550 + 100x^220 + 700 takes a few milliseconds |
| Four or more terms | The whole line, or a range that reaches below zero | **Slow.** Those five take over a minute |
| Four or more terms, whose signs change more than once | Anywhere | **Slow** in the same way, however narrow the range |

The slow ones can cost as much as if no coefficient were zero. **So for a rate, ask just for the roots above zero,** with `isolate_roots_in(p, :excluded(Rational(0)), :absent)`. For those below zero, ask the same of p(-x), which is quick if its own signs change at most once.

The second row is for polynomials in which at least nine coefficients in ten are zero, from the lowest term up. If there are more than 16 terms, none may be over 10,000 times the size of the first and last together. The range may include zero itself, unless that's a root.

## What's proved
The proofs say that a call's answer is right if it gives one. They don't rule out a panic, and only the four questions about a root are proved to finish.

**In any ring, whether or not it obeys its laws**
- No polynomial has a zero for its top coefficient, and `degree`, `leading` and `is_zero` are right. Each coefficient from `new`, `add`, `sub`, `neg`, `scale` and `mul` is the one that the textbook formula gives.
- `div_rem` fails exactly when the divisor is zero or the ring finds no inverse for its leading coefficient, and `pseudo_div_rem` exactly when it's zero. A remainder is zero or has a lower degree than the divisor. `monic` fails exactly when the polynomial isn't zero and the ring finds no such inverse.
- `isolate_roots` fails exactly for the zero polynomial, and `narrowed` and `narrowed_to_grid` exactly for a width or a step that isn't positive. `isolate_roots_in` fails with `ZeroPolynomial` for the zero polynomial, and otherwise exactly when the lower end is above the upper, with `ReversedRange`.
- `multiplicity`, `sign_of`, `compare_to` and `compare` never run forever, so long as the ring's own operations don't.

**In a ring that obeys the laws in laws.stet.** These compare the code with the definitions in textbook.stet.

| What | Where, in proofs/ |
|-|-|
| Sums, differences, negatives, multiples, products, powers, values, compositions, derivatives and `from_ints` are the textbook's, even if the ring doesn't commute. | arithmetic, composition, counting |
| Quotient times divisor plus remainder is the dividend, even if the ring doesn't commute. If it does, pseudo-division gives back the dividend times its multiplier. | theorems |
| `monic` multiplies by the inverse on the left, and leaves a leading one. | theorems |
| The gcd is a nonzero constant times the one that Euclid's algorithm finds over fractions. There it divides both polynomials, and whatever divides both divides it. That's for a ring whose `exact_quotient` returns none if there's a remainder. | gcd |
| If `exact_quotient` returns something else there, dividing out a constant that really divides each coefficient still gives the right answer. That a gcd only divides out such constants is only tested. | ../operations/proofs/subresultants |
| Isolation's intervals are in order and don't touch. Each holds exactly one distinct real root, and every real root is in one, irrational or not. An interval is just its root, or has no root at either end. | isolation, narrowing |
| A narrowed interval is inside the old one, holds the same root and no other, and is no wider than you asked. That stays true however often you narrow it. | narrowing |
| On a grid, no line is strictly between the two ends. You get a line as a single point exactly when the root is on it. Otherwise you get just the part of the root's cell that's in the old interval. Either way it holds the same root and no other, and is no wider than the step. | grid |
| A range's intervals keep isolation's rules and lie wholly within the range, and every root in it is in one of them. A root at an included end is a single point. If you cut a range in two and give the cut to one side, just one side finds each root. | ranges |
| A multiplicity is the number of times that x minus the root divides your polynomial. A sign, and a comparison with a number or a root, is the one that the real root has. That holds for any root from isolation or a range, however it's been narrowed. | questions |

Those theorems need each coefficient to be in the ring's standard form, such as 2 and not 9 modulo 7. Every constructor of `Polynomial` is proved to give that form, and every method to keep it.

**Of the rings that come with the package**
- `Modular` and `PrimeField` obey the laws of a commutative ring for every modulus. They find an inverse exactly when the number shares no factor with the modulus, and it's right. If its modulus is prime, a `PrimeField` obeys the laws of a field (proved.stet). It isn't proved that they give the right remainders, such as 6 for -1 modulo 7. That's tested for `Modular`, which `PrimeField` calls.
- The arithmetic of `Integers` is exact, and obeys the laws of an integral domain (proofs/integers.stet).
- A `Rational` is always in its lowest terms, and its arithmetic and `compare` are exact. `Rationals` obeys the laws of an ordered field, and has the integers in it (rationals.stet, proofs/rationals.stet).

**Where the proofs stop**
- The theorems take it that a ring's operations always return, as the spec does, and so do the laws of `Integers` and `Rationals`. For those that's an ideal, since a large enough number would fill the memory. That each of their answers is exact doesn't depend on it.
- The theorems are proved once, for a ring of which only its laws are known. That a ring of ours obeys them is a separate proof, and the prover doesn't join the two.
- What's proved of `Rational` assumes that `gcd` and `trailing_zeros` in Stet's big package are right. Stet only tests them, and so do we.
- The constructors and operations are covered one by one, so one that's added later needs a theorem of its own, and the compiler won't always notice that it's missing.
- "Over fractions" means in any field that contains your ring. A "real root" is one in any ordered field that contains yours, and in which a polynomial can't change sign without passing through zero. That the real numbers are such a field is taken as known.

## What's checked on every call
- That two polynomials or roots are over the same ring before they're combined.
- That the ring finds a quotient for each division inside a gcd, an isolation, a narrowing, a question about a root or `primitive_part`, and that its `content` isn't zero. Otherwise the call panics. Those divisions come out even, and their quotients aren't checked.
- That what the ring gives for one divided by a constant really is its inverse, before it's used as one. If it isn't, each coefficient is divided instead.

## What's only tested
- That gcds, isolation with or without a range, and narrowing to a width or a grid finish, and that no call panics when it's used as described here. A gcd's steps are compared with the minors of Sylvester's matrix, which also shows that their coefficients are as small as they should be.
- That a whole gcd is right in a ring whose uneven divisions round, or return any other value.
- That `content` leaves whole numbers with no common factor, over `Integers` and `Rationals`. Only speed and `primitive_part` depend on that.
- How much time and memory a call takes.
- That the check for different rings is there in each operation.
- `primitive_part`, printing, and converting a `Rational` to or from a float.
- That `PrimeField.new` accepts just the primes.

The tests also check the proved rules on real rings, and without the proofs' definitions: gcds against Euclid's algorithm, grid cells against the division of whole numbers, and intervals, signs, comparisons and multiplicities against known roots and by Descartes' rule of signs.
