# Notes

## Open questions
None.

## Rules that must always hold
1. Sums, products, values and compositions are the ones that I'd get by hand, in my ring, even if it doesn't commute or two nonzero elements can multiply to zero.
2. Equal polynomials compare equal, and have the same degree, however I came by them.
3. Quotient times divisor plus remainder gives back my dividend, and the remainder's degree is below the divisor's. Pseudo-division gives back the dividend times the multiplier that it reports.
4. A division is refused exactly when the divisor is zero or, for `div_rem`, its leading coefficient has no inverse. That's so even if it would have come out evenly.
5. The greatest common divisor is the one that the ordinary remainder algorithm finds over fractions, up to a constant factor. That's so in any integral domain whose division is right when it comes out even, whatever it returns otherwise.
6. For any nonzero polynomial, I get one interval for each distinct real root on the whole line or in my range, and no other. An interval includes its ends, holds just that root, touches no other from the same call, and lies wholly within the range. It's either a single point, as it always is for a root at an included end, or has no root at either end. So if I cut a range in two, and give the cut to just one side, each root is found exactly once.
7. Narrowing an interval, to a width or to a grid, makes it as small as I ask, keeps it inside the old one, and never loses its root. No grid line is ever strictly between the two ends that I get. A root that's on a line comes back as that single point, and one that's off it, however slightly, is never moved onto it.
8. A multiplicity, a sign or a comparison is the true one for the real root itself, irrational or not, however near the tie, and however wide or narrow its interval. Every such question finishes, and leaves my root as it was.
9. Polynomials and roots over different rings are never combined, even if a polynomial is zero.
10. Printing never leaves out a nonzero coefficient, unless it's before an x, and either is the ring's one and prints as 1, or is its minus one and prints as -1.

## Other rules
- When the coefficients don't commute, the divisor is on the right, and so is the variable when a polynomial is evaluated or composed. `scale` and `monic` put their factor on the left.
- The zero polynomial has no degree, its leading coefficient is zero, and its power 0 is one.
- Pseudo-division's multiplier is the divisor's leading coefficient to the power m - n + 1, for degrees m and n, or one if m is below n. It can be zero in a ring such as the integers modulo 4.
- A gcd that's a nonzero constant is returned as one, so over the integers the gcd of 4x and 6 is 1. Otherwise, if one polynomial divides the other over fractions, the gcd is that one as it was given. The gcd of two zeros is zero.
- `from_ints` reads n as the sum of n ones, so in a field of bytes 2 means zero. `new` takes the elements themselves.
- A rational root isn't always found as a single point.
- A range whose ends are equal holds that one number if both are included, and otherwise nothing.
- Two roots are equal if they're the same real number, whatever their intervals and polynomials are.
- A width or a step that isn't positive is refused even for a root that's a single point.
