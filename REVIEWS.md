# Reviews

## 2027-01-06, at 1c1ef90
I found no wrong answer and no panic in a ring that obeys its laws. One bug makes some calls take minutes.

### Bug: at a high degree, a decimal step, end or number takes minutes
Take p = x^10950 - 237/100 over `Rationals`. That's the daily rate over 30 years, as in test/large.stet, and `isolate_roots(p)` takes 0.02 s. Below, r is its higher root, fresh from isolation. These are optimized builds, and every answer is right.

| Call | Took | To compare |
|-|-|-|
| `r.narrowed_to_grid(Rational(1, 1_000_000))` | 136 s | 7 s for that width |
| `r.narrowed_to_grid(Rational(1, 1_000_000_000))` | 510 s, beside other jobs | 17 s for that width, and 18 s for a step of 2^-30 |
| `isolate_roots_in(p, :included(Rational(1)), :included(Rational(10001, 10000)))` | 63 s | 4 s if the upper end is 8193/8192 |
| `r.compare_to(Rational(10001, 10000))` | 63 s | 0.5 s for 8193/8192 |
| For x^3650 - 237/100, narrowing the root's cell of 10^-6 to a width of 10^-9 | 150 s, beside other jobs | 3 s from the fresh root |

Each should take about as long as the call beside it. The numbers have at most ten digits, and Python's whole numbers give p's exact sign at 10001/10000 or 1000079/1000000 in 0.1 s. README.md says that a grid "usually costs little more than a width of the same size", and that narrowing a cell again is "a few times slower". It doesn't list `compare_to` or such an end as slow. At degree 1,000, a grid of 10^-9 already takes 0.9 s, against 0.16 s for the width.

### For the owner to decide
The documents allow each of these, but they could hurt a user.
- **A grid doesn't always give the cell that the ticket asks for** (the open question in NOTES.md). It also happens when the cell holds no other root and there's no range. With a step of 1/100, the root 1/8 gives 12/100 to 13/100 for 8x - 1, but the single point 1/8 for (8x - 1)(5x - 1). With a step of 5, √2 gives 1 to 2. So a caller who reads `is_exact()` as "on a line", as README.md's example suggests, or `low` as a line, is sometimes wrong.
- **An `exact_quotient` that rounds gives a wrong gcd with no warning.** In a ring of small Ints where it's just `a / b`, the gcd of x^3 + 1 and 2x^2 + 1 is -2x + 4, and should be 1. That ring breaks the trait's rule, but the slip is easy to make, and README.md said that an inexact division always panics. I corrected that sentence.
- **A ring of floats loses roots with no warning,** as NOTES.md says. (x - 0.1)^2 (x - 0.7) gives one interval, -2 to 2.

### What I tried
All of it was from a separate program that adds the package, and most was compared with Python's fractions.
- 4,500 pairs of polynomials with shared, repeated and nearly equal roots: ranges that end on roots, widths and grids in turn, multiplicities, signs, comparisons, gcds and division.
- 67,000 other cases: floats to and from fractions (ties, subnormals and overflow), the extreme Ints, moduli from 1 to 2^63 - 1, primes and strong pseudoprimes, gcds modulo a prime and over the integers, and long fractions.
- Rings of my own: polynomials as coefficients, plain Ints, and a field with √2 and irrational steps. A program that uses them passes `stet release`.
- Times, with one argument changed, for sparse, dense, repeated, clustered, huge and tiny roots.
- Three slips in a copy, to check what's called proved. The prover caught one in `monic` and one in pseudo-division, at line 121, which its summary lists as "Not proved, since this program doesn't build their code". It missed a `PrimeField.reduce` that reads every negative number as zero, and so did `stet test`. The committed one is right.
