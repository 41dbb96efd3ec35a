// Generated polynomials are short, so these tests give each operation hundreds of terms, and an
// answer that's known from a formula.
import big { Integer }
import tasks
import ../../integers { Integers, primitive_part }
import ../../polynomial { Polynomial }
import ../../rationals { Rational }
import ../../roots { isolate_roots }
import ../support/helpers { Positive, over_integers, whole, with_ints }

const degree = 300

// Returns 1 + 2x + 3x^2 + …
fn counting() -> Polynomial<Integers> { over_integers(List.filled_by(degree + 1, k => k + 1)) }

fn x_to_the(power: Size) -> Polynomial<Integers> { over_integers(List.filled(power, 0) + [1]) }

// Returns a row of Pascal's triangle, which holds the coefficients of (x + 1)^n.
fn binomials(n: Size) -> Polynomial<Integers> {
  var row: List<Integer> = [whole(1)]
  for k in 0..n {
    division = row[k].mul_int(n - k).div_rem_floor(whole(k + 1)) else panic("k + 1 isn't 0")
    row.push(division.quotient)
  }

  Polynomial.new(Integers {}, row)
}

test "a long power has the binomial coefficients" {
  expect over_integers([1, 1]).pow(degree) == binomials(degree)
}

test "composition keeps every term of a long polynomial, on the outside or the inside" {
  expect x_to_the(degree).compose(over_integers([1, 1])) == binomials(degree)
  expect binomials(degree).compose(over_integers([-1, 1])) == x_to_the(degree)
  expect counting().compose(x_to_the(1)) == counting()
  expect over_integers([0, 1, 1]).compose(counting()) == counting().pow(2).add(counting())
}

test "the operations that go term by term keep every term of a long polynomial" {
  p = counting()
  expect p.coefficients == List.filled_by(degree + 1, k => whole(k + 1))
  expect p.neg().coefficients == List.filled_by(degree + 1, k => whole(-k - 1))
  expect p.derivative().coefficients == List.filled_by(degree, k => whole((k + 1) * (k + 2)))
  expect primitive_part(p.scale(whole(-6))) == p
  expect with_ints(List.filled(degree, 3)).monic() == with_ints(List.filled(degree, 1))
  expect "{p}"
    == List.filled_by(degree - 1, i => "{degree - i + 1}x^{degree - i} + ").join("") + "2x + 1"
}

test "the gcd of x^m - 1 and x^n - 1 is x^gcd(m, n) - 1" {
  (m, n, one) = (degree, each(1, 130, 225, degree - 1), x_to_the(0))
  expect primitive_part(x_to_the(m).sub(one).gcd(x_to_the(n).sub(one)))
    == x_to_the(m.gcd(n)).sub(one)
}

test "a gcd may take as many steps as the degree" {
  // Each Fibonacci polynomial leaves the one before it as a remainder, and no two neighbors share a
  // factor.
  var lower = x_to_the(0), higher = x_to_the(1)
  for _ in 0..degree / 2 {
    (lower, higher) = (higher, higher.mul(x_to_the(1)).add(lower))
  }

  common = over_integers([3, 1])
  expect primitive_part(higher.mul(common).gcd(lower.mul(common))) == common
}

test "x^n - 2 has two real roots if n is even, and one if it's odd" {
  n = each(degree, degree + 1)
  p = with_ints([-2] + List.filled(n - 1, 0) + [1])
  roots = isolate_roots(p)
  expect roots.size == 2 - n % 2
  for root in roots {
    expect p.evaluate(root.low).mul(p.evaluate(root.high)).compare(Rational(0)) < 0
  }
}

// The remainders here come to some tens of kilobytes. Anything that kept a number of their length
// for each power of x, as a quotient does, would need tens of megabytes.
test "a gcd's memory grows in step with the gap between the degrees" (
  long_ends: (Positive, Positive),
  short: [Positive; 3],
) {
  a = over_integers([long_ends.0] + List.filled(1500, 0) + [long_ends.1])
  b = over_integers(short[..each(1..=3)])
  common = over_integers([1, 1])
  found =
    tasks.isolated(limits: tasks.Limits { memory: 4 << 20 }, () => a.mul(common).gcd(b.mul(common)))
  expect found.evaluate(whole(-1)).is_zero() and not found.is_zero()
}

test "an isolation's memory grows in step with the gap between the powers" (
  constant: Positive,
  slope: u16,
  top: Positive,
) {
  p = with_ints([-constant, Int(slope) * each(0, 1)] + List.filled(998, 0) + [top])
  expect tasks.isolated(limits: tasks.Limits { memory: 4 << 20 }, () => isolate_roots(p).size) == 2
}
