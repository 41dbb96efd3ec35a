// Checks root intervals without the package's own search. It counts roots by Descartes' rule of
// signs, which owes nothing to Sturm's theorem, and shares no code with operations/descartes.stet.
import ../../polynomial { Polynomial }
import ../../rings { OrderedField }
import ../../roots { Root }

pub fn is_less<F: OrderedField>(field: F, a: F.Element, b: F.Element) -> Bool {
  field.is_negative(field.sub(a, b))
}

// Expects the intervals to be in order and apart, with one root in each.
pub fn expect_one_root_each<F: OrderedField>(p: Polynomial<F>, roots: [Root<F>]) {
  field = p.ring
  simple = without_repeats(p)
  for i, root in roots {
    if i > 0 { expect is_less(field, roots[i - 1].high, root.low) }
    expect (p.evaluate(root.low) == field.zero()) == root.is_exact()
    expect (p.evaluate(root.high) == field.zero()) == root.is_exact()
    if not root.is_exact() {
      expect is_less(field, root.low, root.high)
      expect count_between(simple, root.low, root.high) == 1
    }
  }
}

// The same, and that there's no root anywhere else.
pub fn expect_isolated<F: OrderedField>(p: Polynomial<F>, roots: [Root<F>]) {
  field = p.ring
  simple = without_repeats(p)
  expect_one_root_each(p, roots)

  // This is Cauchy's bound, loosened.
  var bound = field.one()
  for c in simple.coefficients {
    bound = field.add(bound, field.add(field.one(), field.mul(c, c)))
  }

  expect count_between(simple, field.neg(bound), bound) == roots.size
}

// Whether a nonzero polynomial has a root anywhere in the interval.
pub fn has_root_in<F: OrderedField>(p: Polynomial<F>, interval: Root<F>) -> Bool {
  [interval.low, interval.high].any(end => p.evaluate(end) == p.ring.zero())
    or (not interval.is_exact()
      and count_between(without_repeats(p), interval.low, interval.high) > 0)
}

fn without_repeats<F: OrderedField>(p: Polynomial<F>) -> Polynomial<F> {
  var a = p, b = p.derivative()
  while not b.is_zero() { (a, b) = (b, a.div_rem(b).remainder.monic()) }
  p.div_rem(a).quotient.monic()
}

// Counts the roots that are strictly between low and high, of a polynomial with no repeated ones.
fn count_between<F: OrderedField>(p: Polynomial<F>, low: F.Element, high: F.Element) -> Int {
  // The substitutions take that interval to (0, 1), then to (1, ∞) and then to (0, ∞).
  field = p.ring
  unit = p.compose(Polynomial.new(field, [low, field.sub(high, low)]))
  flipped = Polynomial.new(field, unit.coefficients.reversed())
  moved = flipped.compose(Polynomial.from_ints(field, [1, 1]))
  var signs = moved.coefficients.filter(c => c != field.zero()).map(c => field.is_negative(c))
  signs.dedup()
  if signs.size <= 2 { return signs.size - 1 }

  // A third is used so that this splits at other points than the package does.
  third = field.inverse(field.from_int(3)) else panic("an ordered field has thirds")
  split = field.add(low, field.mul(third, field.sub(high, low)))
  at_split = if p.evaluate(split) == field.zero() { 1 } else { 0 }
  count_between(p, low, split) + at_split + count_between(p, split, high)
}
