// Runs each operation on a large input, checks its answer and prints how long it took.
import big { Integer }
import random
import ../integers { Integers, primitive_part }
import ../modular { PrimeField }
import ../polynomial { Polynomial }
import ../rationals { Rational, Rationals }
import ../rings { Ring }
import ../roots { isolate_roots }

data WrongAnswer { job: Text }

fn timed<E>(job: Str, is_right: fn() -> Bool fails E) fails E | WrongAnswer {
  start = Clock.monotonic()
  if not is_right() { fail WrongAnswer { job } }
  Console.print("{(Clock.monotonic() - start).ms()} ms\t{job}")
}

// Returns a polynomial with random 32-bit coefficients, none of which is zero.
fn sample<R: Ring>(ring: R, degree: Size, seed: Int) -> Polynomial<R> {
  var rng = random.new(seed)
  Polynomial.from_ints(
    ring,
    List.filled_by(degree + 1, _ => 2 * rng.between(-(1 << 30), 1 << 30) + 1),
  )
}

fn with_roots(roots: [Rational]) -> Polynomial<Rationals> {
  var p = Polynomial.one(Rationals {})
  for root in roots {
    p = p.mul(Polynomial.new(Rationals {}, [root.neg(), Rational(1)]))
  }

  p
}

// The Chebyshev polynomial of degree n has n roots, which crowd toward -1 and 1.
fn chebyshev(n: Size) -> Polynomial<Rationals> {
  two_x = Polynomial.from_ints(Rationals {}, [0, 2])
  var p = Polynomial.one(Rationals {}), next = Polynomial.from_ints(Rationals {}, [0, 1])
  for _ in 0..n { (p, next) = (next, two_x.mul(next).sub(p)) }
  p
}

fn changes_sign_at_each_root(p: Polynomial<Rationals>) -> Bool {
  roots = isolate_roots(p)
  roots.size % 2 == (p.coefficients.size - 1) % 2
    and roots.all(root => p.evaluate(root.low).mul(p.evaluate(root.high)).numerator.sign() <= 0)
}

fn main() {
  field = PrimeField.new((1 << 61) - 1)
  timed("multiply and divide, degree 5,000, modulo a 61-bit prime", () => {
    (a, b) = (sample(field, 5000, 1), sample(field, 5000, 2))
    a.mul(b).div_rem(b).quotient == a
  })

  timed("gcd, degree 3,000, modulo a 61-bit prime", () => {
    common = sample(field, 1000, 3)
    sample(field, 2000, 1).mul(common).gcd(sample(field, 2000, 2).mul(common)).monic()
      == common.monic()
  })

  timed("compose, degree 30 in degree 30, over the integers", () => {
    (a, b, x) = (sample(Integers {}, 30, 1), sample(Integers {}, 30, 2), Integer.from_int(3))
    a.compose(b).evaluate(x) == a.evaluate(b.evaluate(x))
  })

  timed("gcd, degree 200, over the integers", () => {
    common = sample(Integers {}, 50, 3)
    found = sample(Integers {}, 150, 1).mul(common).gcd(sample(Integers {}, 150, 2).mul(common))
    primitive_part(found) == primitive_part(common)
  })

  timed("isolate, degree 150, random whole coefficients", () => {
    changes_sign_at_each_root(sample(Rationals {}, 150, 1))
  })

  timed("isolate, degree 60, random fractions", () => {
    var rng = random.new(1)
    fractions = List.filled_by(61, _ => Rational(rng.between(-1000, 1000), rng.between(1, 1000)))
    changes_sign_at_each_root(Polynomial.new(Rationals {}, fractions))
  })

  timed("isolate, Wilkinson's polynomial of degree 100", () => {
    isolate_roots(with_roots(List.filled_by(100, i => Rational(i + 1)))).size == 100
  })

  timed(
    "isolate, Chebyshev's polynomial of degree 100",
    () => isolate_roots(chebyshev(100)).size == 100,
  )

  timed("narrow the square root of 2 to 10,000 bits", () => {
    p = Polynomial.from_ints(Rationals {}, [-2, 0, 1])
    width = Rational.from_integers(Integer.from_int(1), Integer.from_int(1).shl(10_000))
      else panic("it isn't 0")
    root = isolate_roots(p)[1].narrowed(width)
    root.high.sub(root.low) == width and p.evaluate(root.low).numerator.negative
  })
}
