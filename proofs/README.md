# Exactly what's proved
The package's README.md has the short account, and this page has the conditions. The proofs say that a call's answer is right if it gives one. They don't rule out a panic, and only the four questions about a root are proved to finish.

## Finding a theorem
A module's proofs are here under its own name, in a file or a folder. In a folder, each file is named for an operation or a subject, and the theorems for users are each a `pub proof fn`. So `pow_is_right`, which is about `pow` in polynomial.stet, is in polynomial/powers.stet.

| Where | What's there |
|-|-|
| polynomial/, roots/ | The theorems about the public calls. polynomial/definitions.stet has the terms that a polynomial's claims use |
| integers.stet, modular.stet, rationals.stet | That those rings obey the laws |
| exact_division.stet, subresultants/, sturm/ | That the private modules do what gcds and isolation need |
| laws/, textbook/, factors.stet | Mathematics that runs none of the package's operations, about a ring's elements, polynomials and common factors of whole numbers |
| found/ | Long proofs that `stet prove` has saved. Commit them, but don't edit them |

The laws and the textbook's definitions are in laws.stet and textbook.stet, at the package's top. They're kept apart from the code that they check, however alike the two look, since otherwise one slip would change both.

## In any ring, whether or not it obeys its laws
Most of these are claims on the functions themselves.
- No polynomial has a zero for its top coefficient, and `degree`, `leading` and `is_zero` are right. Each coefficient from `new`, `add`, `sub`, `neg`, `scale` and `mul` is the one that the textbook formula gives.
- `div_rem` fails exactly when the divisor is zero or the ring finds no inverse for its leading coefficient, and `pseudo_div_rem` exactly when it's zero. A remainder is zero or has a lower degree than the divisor. `monic` fails exactly when the polynomial isn't zero and the ring finds no such inverse.
- `isolate_roots` fails exactly for the zero polynomial, and `narrowed` and `narrowed_to_grid` exactly for a width or a step that isn't positive. `isolate_roots_in` fails with `ZeroPolynomial` for the zero polynomial, and otherwise exactly when the lower end is above the upper, with `ReversedRange`.
- If an interval's polynomial is zero at its one point, or has opposite signs at its two ends, that's still so after `narrowed` (`brackets_a_root`). That it's the same root needs the laws.
- `multiplicity`, `sign_of`, `compare_to` and `compare` never run forever, so long as the ring's own operations don't.

## In a ring that obeys the laws in laws.stet
These compare the code with the definitions in textbook.stet.

| What | Where |
|-|-|
| Sums, differences, negatives, multiples, products, powers, values, compositions, derivatives and `from_ints` are the textbook's, even if the ring doesn't commute. | arithmetic, powers, evaluation, composition, derivatives and constructors, in polynomial/ |
| Quotient times divisor plus remainder is the dividend, even if the ring doesn't commute. If it does, pseudo-division gives back the dividend times its multiplier. | polynomial/division, polynomial/pseudo_division |
| `monic` multiplies by the inverse on the left, and leaves a leading one. | polynomial/division |
| The gcd is a nonzero constant times the one that Euclid's algorithm finds over fractions. There it divides both polynomials, and whatever divides both divides it. That's for a ring whose `exact_quotient` returns none if there's a remainder. | polynomial/gcd |
| If `exact_quotient` returns something else there, dividing out a constant that really divides each coefficient still gives the right answer. That a gcd only divides out such constants is only tested. | exact_division |
| Isolation's intervals are in order and don't touch. Each holds exactly one distinct real root, and every real root is in one, irrational or not. An interval is just its root, or has no root at either end. | roots/isolation, roots/narrowing |
| A narrowed interval is inside the old one, holds the same root and no other, and is no wider than you asked. That stays true however often you narrow it. | roots/narrowing |
| On a grid, no line is strictly between the two ends. You get a line as a single point exactly when the root is on it. Otherwise you get just the part of the root's cell that's in the old interval. Either way it holds the same root and no other, and is no wider than the step. | roots/grid |
| A range's intervals keep isolation's rules and lie wholly within the range, and every root in it is in one of them. A root at an included end is a single point. If you cut a range in two and give the cut to one side, just one side finds each root. | roots/ranges |
| A multiplicity is the number of times that x minus the root divides your polynomial. A sign, and a comparison with a number or a root, is the one that the real root has. That holds for any root from isolation or a range, however it's been narrowed. | roots/questions |

Those theorems need each coefficient to be in the ring's standard form, such as 2 and not 9 modulo 7. Every constructor of `Polynomial` is proved to give that form, and every method to keep it.

## Of the rings that come with the package
- `Modular` and `PrimeField` obey the laws of a commutative ring for every modulus. They find an inverse exactly when the number shares no factor with the modulus, and it's right. If its modulus is prime, a `PrimeField` obeys the laws of a field (proofs/modular.stet). It isn't proved that they give the right remainders, such as 6 for -1 modulo 7. That's tested.
- The arithmetic of `Integers` is exact, and obeys the laws of an integral domain (proofs/integers.stet).
- A `Rational` is always in its lowest terms, and its arithmetic and `compare` are exact. `Rationals` obeys the laws of an ordered field, and has the integers in it (rationals.stet, proofs/rationals.stet).

## Where the proofs stop
- The theorems take it that a ring's operations always return, as the spec does, and so do the laws of `Integers` and `Rationals`. For those that's an ideal, since a large enough number would fill the memory. That each of their answers is exact doesn't depend on it.
- The theorems are proved once, for a ring of which only its laws are known. That a ring of ours obeys them is a separate proof, and the prover doesn't join the two.
- What's proved of `Rational` assumes that `gcd` and `trailing_zeros` in Stet's big package are right. Stet only tests them, and so do we.
- The constructors and operations are covered one by one, so one that's added later needs a theorem of its own, and the compiler won't always notice that it's missing.
- "Over fractions" means in any field that contains your ring. A "real root" is one in any ordered field that contains yours, and in which a polynomial can't change sign without passing through zero. That the real numbers are such a field is taken as known.

## What's checked on every call
- That two polynomials or roots are over the same ring before they're combined.
- That the ring finds a quotient for each division inside a gcd, an isolation, a narrowing, a question about a root or `primitive_part`, and that its `content` isn't zero. Otherwise the call panics. Those divisions come out even, and their quotients aren't checked.
- That what the ring gives for one divided by a constant really is its inverse, before it's used as one. If it isn't, each coefficient is divided instead.

## What's only tested
- That gcds, isolation with or without a range, and narrowing to a width or a grid finish, and that no call panics when it's used as described here. A gcd's steps are compared with the minors of Sylvester's matrix, which also shows that their coefficients are as small as they should be.
- That a whole gcd is right in a ring whose uneven divisions round, or return any other value.
- That `content` leaves whole numbers with no common factor, over `Integers` and `Rationals`. Only speed and `primitive_part` depend on that.
- How much time and memory a call takes.
- That the check for different rings is there in each operation.
- `primitive_part`, printing, and converting a `Rational` to or from a float.
- That `PrimeField.new` accepts just the primes.

The tests also check the proved rules on real rings, and without the proofs' definitions: gcds against Euclid's algorithm, grid cells against the division of whole numbers, and intervals, signs, comparisons and multiplicities against known roots and by Descartes' rule of signs.
