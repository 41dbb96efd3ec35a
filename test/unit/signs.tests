import ../../polynomial { Polynomial }
import ../../rationals { Rational, Rationals }
import ../../rings { OrderedField }
import ../../roots { isolate_roots, isolate_roots_in }
import ../rings/awkward { awkward }
import ../rings/quadratic { Quadratic, Surd }
import ../support/helpers {
  Fractions, Small, Smalls, as_rationals, in_order, over_rationals, tenth_to_the, with_ints,
}
import ../support/known_roots { with_roots }
import ../support/root_checks { has_root_in }

fn constant(c: Rational) -> Polynomial<Rationals> { Polynomial.new(Rationals {}, [c]) }

test "signs at the square root of 2" {
  square = with_ints([-2, 0, 1])
  wide = isolate_roots(square.mul(with_ints([-3, 1])))[1]
  root = each(wide, wide.narrowed(tenth_to_the(60)))
  expect root.sign_of(with_ints([-4, 0, 0, 0, 1])) == 0
  expect root.sign_of(with_ints([])) == 0
  expect root.sign_of(with_ints([-3, 1])) == -1
  expect root.sign_of(with_ints([-7])) == -1
  expect root.sign_of(square.pow(2)) == 0

  tiny = constant(tenth_to_the(each(40, 2000)))
  expect root.sign_of(square.pow(2).add(tiny)) == 1
  expect root.sign_of(square.pow(2).sub(tiny)) == -1
}

test "the sign at a known root is that of the value there" (
  fractions: Fractions,
  coefficients: Fractions,
  shared: u8,
) {
  known = in_order(as_rationals(fractions))
  p = with_roots(as_rationals(fractions)).mul(with_ints([1, 1, 1]).pow(each(0, 1)))
  factor = with_roots(known.first_items(Int(shared) % 3)).pow(each(1, 2))
  q = over_rationals(coefficients).mul(factor)
  wanted = known.map(x => q.evaluate(x).numerator.sign())
  expect isolate_roots(p).map(root => root.sign_of(q)) == wanted
  expect isolate_roots(awkward(p)).map(root => root.sign_of(awkward(q))) == wanted
}

test "the sign at a + b√2 is that of the value that a larger field works out" (
  a: Small,
  b: Small,
  coefficients: Smalls,
  others: [Small; 2],
) {
  if b <= 0 { return }
  field = Quadratic { base: Rationals {}, d: 2 }
  pair = with_ints([a * a - 2 * b * b, -2 * a, 1])
  p = pair.mul(with_roots(others[..].map(n => Rational(n))))
  irrational = isolate_roots(p).filter(root => others.all(n => root.compare_to(Rational(n)) != 0))

  // Powers of x leave gaps between the remainders' degrees.
  q = with_ints(coefficients).compose(with_ints([0, 1]).pow(each(1, 3))).mul(pair.pow(each(0, 1)))
  larger = Polynomial.new(field, q.coefficients.map(c => Surd<Rationals> { a: c, b: Rational(0) }))
  expect irrational.map(root => root.sign_of(q))
    == [-b, b].map(times => field.sign(larger.evaluate(field.surd(a, times))))
}

// Narrows the interval until q has no root in it, unless the two share the root.
fn sign_by_narrowing<F: OrderedField>(p: Polynomial<F>, i: Size, q: Polynomial<F>) -> Int {
  field = p.ring
  half = field.inverse(field.from_int(2)) else panic("an ordered field has halves")
  var root = isolate_roots(p)[i]
  if has_root_in(p.gcd(q), root) { return 0 }
  while has_root_in(q, root) {
    root = root.narrowed(field.mul(half, field.sub(root.high, root.low)))
  }

  field.sign(q.evaluate(root.low))
}

fn expect_signs<F: OrderedField>(p: Polynomial<F>, q: Polynomial<F>) {
  if p.is_zero() or q.is_zero() { return }
  for i, root in isolate_roots(p) { expect root.sign_of(q) == sign_by_narrowing(p, i, q) }
}

test "narrowing and Descartes' rule confirm the sign at any root" (
  a: [Small; 5],
  b: Smalls,
  common: [Small; 3],
) {
  factor = with_ints(common).pow(each(0, 1))
  spread = with_ints([0, 1]).pow(each(1, 2))
  expect_signs(with_ints(a).compose(spread).mul(factor), with_ints(b).mul(factor))
}

test "narrowing and Descartes' rule confirm signs over the field of numbers a + b√2" (
  a: [(Small, Small); 3],
  b: [(Small, Small); 4],
) {
  field = Quadratic { base: Rationals {}, d: 2 }
  p = Polynomial.new(field, a.map(((whole, times)) => field.surd(whole, times)))
  q = Polynomial.new(field, b.map(((whole, times)) => field.surd(whole, times)))
  (first, second) = each((p, q), (q, p))
  expect_signs(first, second)
}

test "a root from a range gives signs, even if it's a single point" {
  p = with_ints([-1, 3]).mul(with_ints([-2, 0, 1]))
  roots = isolate_roots_in(p, :included(Rational(1, 3)), :excluded(Rational(10, 7)))
  expect roots.map(root => root.sign_of(with_ints([-1, 3]))) == [0, 1]
  expect roots.map(root => root.sign_of(with_ints([-2, 0, 1]))) == [-1, 0]
}
