import ../../polynomial { Polynomial }
import ../../rings { Ring }
import ../rings/matrices { Matrix, matrix, over_matrices }
import ../support/helpers { Small, SmallModulus, Smalls, modulo, over_integers, whole }

type FewMatrices = List<Matrix> where it.size <= 5

test "values, compositions and derivatives that were worked by hand" {
  p = over_integers([5, 0, 3])
  expect p.evaluate(whole(-2)) == whole(17)
  expect p.compose(over_integers([1, 1])) == over_integers([8, 6, 3])
  expect over_integers([1, 1]).compose(p) == over_integers([6, 0, 3])
  expect p.compose(over_integers([])) == over_integers([5])
  expect p.derivative() == over_integers([0, 6])
  expect over_integers([]).evaluate(whole(9)) == whole(0)
  expect modulo(7, [5, 0, 3]).evaluate(-2) == 3
}

test "coefficients grow past 64 bits" {
  expect "{over_integers([1, 1]).pow(100).coefficient(50)}" == "100891344545564193334812497256"
}

test "modulo a prime p, (x + 1)^p is x^p + 1, whose derivative is zero" {
  p = modulo(5, [1, 1]).pow(5)
  expect p == modulo(5, [1, 0, 0, 0, 0, 1])
  expect p.derivative().is_zero()
}

test "a huge power of a constant takes few steps" {
  expect modulo(7, [3]).pow(6_000_000_000_001) == modulo(7, [3])
}

// Adds up the terms one at a time, with each coefficient on the left of its power.
fn expect_term_by_term<R: Ring>(p: Polynomial<R>, inner: Polynomial<R>, x: R.Element) {
  ring = p.ring
  var value = ring.zero(), x_power = ring.one()
  var composed = Polynomial.zero(ring), inner_power = Polynomial.one(ring)
  for k, c in p.coefficients {
    expect inner.pow(k) == inner_power
    value = ring.add(value, ring.mul(c, x_power))
    composed = composed.add(inner_power.scale(c))
    x_power = ring.mul(x_power, x)
    inner_power = inner_power.mul(inner)
  }

  expect p.evaluate(x) == value and p.compose(inner) == composed
}

test "values, powers and compositions match term-by-term ones, modulo any number" (
  m: SmallModulus,
  p: Smalls,
  inner: Smalls,
  x: Int,
) {
  expect_term_by_term(modulo(m, p), modulo(m, inner), x)
}

test "values, powers and compositions match term-by-term ones, over matrices" (
  p: FewMatrices,
  inner: FewMatrices,
  x: Matrix,
) {
  expect_term_by_term(over_matrices(p), over_matrices(inner), x)
}

test "a coefficient goes on the left of the variable" {
  p = over_matrices([matrix(0, 0, 0, 0), matrix(0, 1, 0, 0)])
  expect p.evaluate(matrix(0, 0, 1, 0)) == matrix(1, 0, 0, 0)
}

test "the product and chain rules hold over the integers" (a: Smalls, b: Smalls, x: Small) {
  (p, q) = (over_integers(a), over_integers(b))
  expect p.compose(q).evaluate(whole(x)) == p.evaluate(q.evaluate(whole(x)))
  expect p.mul(q).derivative() == p.derivative().mul(q).add(p.mul(q.derivative()))
  expect p.compose(q).derivative() == p.derivative().compose(q).mul(q.derivative())
}
