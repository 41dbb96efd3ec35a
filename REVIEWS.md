# Reviews

## 2027-01-06, at 1c1ef90
I found no wrong answer and no panic in a ring that obeys its laws. One bug makes some calls take minutes.

### Bug: at a high degree, a decimal step, end or number takes minutes
Take p = x^10950 - 237/100 over `Rationals`. That's the daily rate over 30 years, as in test/large.stet, and `isolate_roots(p)` takes 0.02 s. Below, r is its higher root, fresh from isolation. These are optimized builds, and every answer is right.

| Call | Took | To compare |
|-|-|-|
| `r.narrowed_to_grid(Rational(1, 1_000_000))` | 136 s | 7 s for that width |
| `r.narrowed_to_grid(Rational(1, 1_000_000_000))` | 510 s, beside other jobs | 17 s for that width, and 18 s for a step of 2^-30 |
| `isolate_roots_in(p, :included(Rational(1)), :included(Rational(10001, 10000)))` | 63 s | 4 s if the upper end is 8193/8192 |
| `r.compare_to(Rational(10001, 10000))` | 63 s | 0.5 s for 8193/8192 |
| For x^3650 - 237/100, narrowing the root's cell of 10^-6 to a width of 10^-9 | 150 s, beside other jobs | 3 s from the fresh root |

Each should take about as long as the call beside it. The numbers have at most ten digits, and Python's whole numbers give p's exact sign at 10001/10000 or 1000079/1000000 in 0.1 s. README.md says that a grid "usually costs little more than a width of the same size", and that narrowing a cell again is "a few times slower". It doesn't list `compare_to` or such an end as slow. At degree 1,000, a grid of 10^-9 already takes 0.9 s, against 0.16 s for the width.

### For the owner to decide
The documents allow each of these, but they could hurt a user.
- **A grid doesn't always give the cell that the ticket asks for** (the open question in NOTES.md). It also happens when the cell holds no other root and there's no range. With a step of 1/100, the root 1/8 gives 12/100 to 13/100 for 8x - 1, but the single point 1/8 for (8x - 1)(5x - 1). With a step of 5, √2 gives 1 to 2. So a caller who reads `is_exact()` as "on a line", as README.md's example suggests, or `low` as a line, is sometimes wrong.
- **An `exact_quotient` that rounds gives a wrong gcd with no warning.** In a ring of small Ints where it's just `a / b`, the gcd of x^3 + 1 and 2x^2 + 1 is -2x + 4, and should be 1. That ring breaks the trait's rule, but the slip is easy to make, and README.md said that an inexact division always panics. I corrected that sentence.
- **A ring of floats loses roots with no warning,** as NOTES.md says. (x - 0.1)^2 (x - 0.7) gives one interval, -2 to 2.

### What I tried
All of it was from a separate program that adds the package, and most was compared with Python's fractions.
- 4,500 pairs of polynomials with shared, repeated and nearly equal roots: ranges that end on roots, widths and grids in turn, multiplicities, signs, comparisons, gcds and division.
- 67,000 other cases: floats to and from fractions (ties, subnormals and overflow), the extreme Ints, moduli from 1 to 2^63 - 1, primes and strong pseudoprimes, gcds modulo a prime and over the integers, and long fractions.
- Rings of my own: polynomials as coefficients, plain Ints, and a field with √2 and irrational steps. A program that uses them passes `stet release`.
- Times, with one argument changed, for sparse, dense, repeated, clustered, huge and tiny roots.
- Three slips in a copy, to check what's called proved. The prover caught one in `monic` and one in pseudo-division, at line 121, which its summary lists as "Not proved, since this program doesn't build their code". It missed a `PrimeField.reduce` that reads every negative number as zero, and so did `stet test`. The committed one is right.

## 2027-01-06, at 424665c
This second review looked where the first didn't. I found no wrong answer and no panic. Two more bugs make some calls take minutes. All times are from optimized builds, with up to three other jobs on four cores.

### Bug 1: isolating a few terms takes minutes, depending on where the middle ones are
These find the daily rate of an investment with a few payments, where each power is a number of days. The call is `isolate_roots(p)` over `Rationals`.

| p | Took |
|-|-|
| -1000x^3650 + 600x^1217 + 700 | **544 s** |
| The same, with the middle power 1, 1825 or 3649 | 0.03 s, 0.3 s and 0.04 s |
| -1000x^1095 + 300x^821 + 150x^550 + 100x^220 + 700 | **100 s**, and 87 s for just the range from 1 to 2 |

The answers are right: -2 to 0 and 1 to 2 for the first, and -2 to 2 for the last. Each should take seconds at most, as the middle row does with the same degree and coefficients. The roots are simple and far apart, and the signs of the terms alone show that there's just one above zero. test/large.stet has this very job with two terms, at degree 10,950. README.md says that "zero coefficients cost as much as others", but it names only `pow` there, and nothing in it says that moving one term can cost 10,000 times as much.

### Bug 2: powers and compositions take minutes when a coefficient is a decimal
All are over `Rationals`. The first is the binomial distribution for 2,000 trials.

| Call | Took | To compare |
|-|-|-|
| (7/10 x + 3/10)`.pow(2000)` | **291 s** | 3 s for (7x + 3)`.pow(2000)`, which has the same numerators |
| The same, `.pow(1000)` | 20 s | 0.12 s |
| `p.compose(x + 1/10)`, for p of degree 1,000 with whole coefficients up to 100 | 19 s | 0.2 s for x + 10 |
| `a.div_rem(b)`, for degrees 1,000 and 500 with whole coefficients up to 100, where b leads with 97 | 15 s | 0.07 s for `pseudo_div_rem` |

Each should take about as long as the call beside it, since its answer is no longer, and for the powers and the division it differs only by a constant factor. Python writes out the first answer, in lowest terms, in under a second. I checked the power of 1,000 against the binomial formula, and it's right. README.md says that "multiplying and dividing take time in proportion to the product of the degrees", and warns of long fractions only for narrowing. The first review's bug was about putting a decimal into a polynomial, so check these calls too when that's fixed.

### For the owner to decide
- **A ring that holds its tables is slow, and fills the memory.** The spec names a codec, and the demo says that a real one would use a table. I wrote the field of 65,536 elements with 384 KB of tables in two `List` fields of the ring. Then 20,000 gcds of degree 32 take 29 s, and keeping 10,000 such polynomials takes 3.7 GB. With the tables in a `Frozen` or a `const`, that's 0.2 s and 13 MB. README.md invites a ring to hold what's known at run time, and doesn't say to keep it small.
- **Printing can mislead in a ring of your own.** A coefficient that prints as 1 is left out even if it isn't the ring's one. So in a field whose elements are stored as logarithms, αx + α prints as `x + 1`. With polynomials in y as coefficients, x + y prints as `x + (x)`.
- **Many different multiplicities are slow.** For the product of (7x - i)^i for i from 1 to 30, which has degree 465, isolation takes 20 s, and isolation with all 30 multiplicities takes 209 s. They're right. README.md warns of repeats, but its example takes 6 s for 3,000 of them.

### What I tried
All of it was from separate programs that add the package.
- 3,000 pairs of sparse polynomials with shared and repeated factors, up to degree 48, against Python: gcds, numbers of roots, and the sign and multiplicity at 7,835 roots.
- What the proofs assume of the big package: 60,000 fractions to reduce, with up to 3,000 limbs of awkward values or chosen continued fractions, and 3,000 to print.
- Rings whose elements are optionals, Sets and quaternions modulo 12, which don't commute and have zero divisors: 20,000 cases each of products, derivatives, compositions and division, and 20,000 gcds over the first. That program passes `stet release`.
- 200 tasks that share two roots, and README.md's three programs, which print what it shows.
- Misuse from outside: `==` on roots, `<` on fractions, and changing or forging a root's ends. The compiler refuses each.
- Times for loans, Taylor series, floats, Mignotte's polynomials and signs at narrowed roots.

I didn't try a build for a browser, and this review didn't go through what README.md calls proved.
