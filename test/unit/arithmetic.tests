import ../../integers { Integers }
import ../../modular { Modular, PrimeField }
import ../../polynomial { Polynomial }
import ../../rings { Ring }
import ../rings/matrices { Matrix, matrix, over_matrices }
import ../support/helpers { SmallModulus, Smalls, modulo, over_integers, whole }

test "zeros at the top are dropped, and those below are kept" {
  p = Polynomial.new(Integers {}, [whole(0), whole(7), whole(0), whole(0)])
  expect p.coefficients == [whole(0), whole(7)]
  expect p.degree() == 1 and p.leading() == whole(7)
  expect p.coefficient(0) == whole(0) and p.coefficient(1) == whole(7)
  expect p.coefficient(1000) == whole(0)
}

test "the zero polynomial has no degree" {
  zero = over_integers([0, 0])
  expect zero == Polynomial.zero(Integers {}) and zero.is_zero()
  expect zero.degree() is none and zero.leading() == whole(0)
  expect Polynomial.one(Integers {}).degree() == 0
}

test "any Int can be a coefficient" (n: Int) {
  for m in [n, Int.min_value(), Int.max_value()] { expect Integers {}.from_int(m) == whole(m) }
}

test "sums and products that were worked by hand" {
  a = over_integers([1, 2, 3])
  b = over_integers([4, 5, -3])
  expect a.add(b) == over_integers([5, 7])
  expect a.sub(b) == over_integers([-3, -3, 6])
  expect a.neg() == over_integers([-1, -2, -3])
  expect a.scale(whole(2)) == over_integers([2, 4, 6])
  expect a.scale(whole(0)).is_zero()
  expect a.mul(b) == over_integers([4, 13, 19, 9, -9])
}

// Multiplies every term by every other, as on paper.
fn plain_product<R: Ring>(a: Polynomial<R>, b: Polynomial<R>) -> Polynomial<R> {
  ring = a.ring
  var product = List.filled(a.coefficients.size + b.coefficients.size, ring.zero())
  for i, left in a.coefficients {
    for j, right in b.coefficients {
      product[i + j] = ring.add(product[i + j], ring.mul(left, right))
    }
  }

  Polynomial.new(ring, product)
}

fn expect_ring_laws<R: Ring>(a: Polynomial<R>, b: Polynomial<R>, c: Polynomial<R>) {
  one = Polynomial.one(a.ring)
  expect a.mul(b) == plain_product(a, b)
  expect a.add(b) == b.add(a) and a.add(b).add(c) == a.add(b.add(c))
  expect a.sub(b) == a.add(b.neg()) and a.sub(a).is_zero()
  expect a.mul(one) == a and one.mul(a) == a
  expect a.mul(b).mul(c) == a.mul(b.mul(c))
  expect a.mul(b.add(c)) == a.mul(b).add(a.mul(c))
  expect a.scale(b.leading()) == Polynomial.new(a.ring, [b.leading()]).mul(a)
}

test "polynomials over the integers form a ring" (a: Smalls, b: Smalls, c: Smalls) {
  expect_ring_laws(over_integers(a), over_integers(b), over_integers(c))
}

test "polynomials modulo any number form a ring" (
  m: SmallModulus,
  a: Smalls,
  b: Smalls,
  c: Smalls,
) {
  expect_ring_laws(modulo(m, a), modulo(m, b), modulo(m, c))
}

test "polynomials over matrices form a ring" (a: List<Matrix>, b: List<Matrix>, c: List<Matrix>) {
  expect_ring_laws(over_matrices(a), over_matrices(b), over_matrices(c))
}

test "coefficients are reduced as they come in" {
  expect modulo(7, [9, -1, 14]).coefficients == [2, 6]
  expect modulo(7, [9, -1, 14]) == Polynomial.from_ints(Modular { modulus: 7 }, [9, -1, 14])
  expect modulo(7, [1, 2]).scale(-1).coefficients == [6, 5]
}

test "a prime field reduces negative coefficients, points and factors" {
  p = Polynomial.new(PrimeField.new(7), [-1, -8, 9])
  expect "{p}" == "2x^2 + 6x + 6"
  expect p.evaluate(-2) == 2
  expect "{p.scale(-1)}" == "5x^2 + x + 1"
}

test "a product's degree drops when the leading coefficients multiply to zero" {
  expect modulo(6, [1, 2]).mul(modulo(6, [1, 3])) == modulo(6, [1, 5])
  expect modulo(6, [2, 2]).mul(modulo(6, [3, 3])).is_zero()
}

test "modulo 1, one is zero" { expect Polynomial.one(Modular { modulus: 1 }).is_zero() }

test "the order of a product is kept" {
  up = over_matrices([matrix(0, 1, 0, 0)])
  down = over_matrices([matrix(0, 0, 1, 0)])
  expect up.mul(down) == over_matrices([matrix(1, 0, 0, 0)])
  expect down.mul(up) == over_matrices([matrix(0, 0, 0, 1)])
}
