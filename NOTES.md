# Notes

## Open questions
None.

## Rules that must always hold
1. Sums, products, values and compositions are the ones that I'd get by hand, in my ring, even if it doesn't commute or two nonzero elements can multiply to zero.
2. Equal polynomials compare equal, and have the same degree, however I came by them.
3. Quotient times divisor plus remainder gives back my dividend, and the remainder's degree is below the divisor's. Pseudo-division gives back the dividend times the multiplier that it reports.
4. A division is refused only if the divisor is zero or, for `div_rem`, its leading coefficient has no inverse, and then it always is.
5. The greatest common divisor is the one that the ordinary remainder algorithm finds over fractions, up to a constant factor. That's so in any integral domain whose division is right when it comes out even, whatever it returns otherwise.
6. For any nonzero polynomial I get disjoint intervals, each holding exactly one distinct real root, and no root is missed.
7. Narrowing an interval, to a width or to a grid, makes it as small as I ask, keeps it inside the old one, and never loses its root.
8. Polynomials and roots over different rings are never combined, even if a polynomial is zero.
9. A multiplicity, a sign or a comparison is the true one for the real root itself, irrational or not, however near the tie, and however wide or narrow its interval. Every such question finishes, and leaves my root as it was.
10. A range gives me every root that's in it and no other. So if I cut a range in two, and give the cut to just one side, each root is found exactly once.
11. An interval from a range lies wholly within it, so it never reaches an excluded end. A root at an included end is that single point.
12. When I narrow a root to a grid, no grid line is ever strictly between the two ends that I get, so I always know which cell the root is in.
13. A root that's on a grid line comes back as that single point, and one that's off it, however slightly, is never moved onto it.
14. Printing never leaves out a nonzero coefficient, unless it's the ring's one or minus one.

## Other rules
- When the coefficients don't commute, the divisor is on the right, and so is the variable when a polynomial is evaluated or composed. `scale` and `monic` put their factor on the left.
- Intervals include their ends, and no two from one call touch.
- Other arithmetic that rounds isn't detected, so a ring of floats gets wrong answers with no warning, such as one root for (x - 0.1)^2 (x - 0.7).
- The zero polynomial has no degree, its leading coefficient is zero, and its power 0 is one.
- `div_rem` refuses a divisor whose leading coefficient has no inverse, even if the division would have come out evenly.
- Pseudo-division's multiplier is the divisor's leading coefficient to the power m - n + 1, for degrees m and n, or one if m is below n. It can be zero in a ring such as the integers modulo 4.
- A gcd that's a nonzero constant is returned as one, so over the integers the gcd of 4x and 6 is 1. Otherwise, if one polynomial divides the other over fractions, the gcd is that one as it was given. The gcd of two zeros is zero.
- `from_ints` reads n as the sum of n ones, so in a field of bytes 2 means zero. `new` takes the elements themselves.
- Roots come back from lowest to highest, and a repeated root comes back once. Its multiplicity is in the polynomial that was given.
- An interval is either a single point, which is the root, or has no root at either end. A rational root isn't always found as a single point.
- A range whose ends are equal holds that one number if both are included, and otherwise nothing.
- A lower end above the upper end is refused, and so is the zero polynomial, whatever the range. If both apply, it's the zero polynomial that's reported.
- Two roots are equal if they're the same real number, whatever their intervals and polynomials are.
- A root that's off the grid comes back as its cell, less any part that's outside the interval that I held. So a single point stays as it is, and so does an interval that's already within one cell. No call gives both grid lines regardless.
- A grid's step that's zero or negative is refused with the same failure as such a width, even for a root that's a single point.
- Before an x, a coefficient is left out only if it prints as 1 and is the ring's one, or prints as -1 and is its minus one. So a minus one that prints as 1 is kept.
