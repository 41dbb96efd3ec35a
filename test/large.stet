// Runs each operation on a large input, checks its answer and its cost, and prints how long it
// took.
import big { Integer }
import random
import ../integers { Integers, primitive_part }
import ../modular { PrimeField }
import ../polynomial { Polynomial }
import ../rationals { Rational, Rationals }
import ../rings { Ring }
import ../roots { isolate_roots, isolate_roots_in }
import ./support/known_roots { changes_sign_in, with_roots }
import ./support/timing { timed }

// Returns a polynomial with random 32-bit coefficients, none of which is zero.
fn sample<R: Ring>(ring: R, degree: Size, seed: Int) -> Polynomial<R> {
  var rng = random.new(seed)
  Polynomial.from_ints(
    ring,
    List.filled_by(degree + 1, _ => 2 * rng.between(-(1 << 30), 1 << 30) + 1),
  )
}

// Returns a polynomial whose coefficients are random fractions, of up to three digits over three.
fn fractions(degree: Size, seed: Int) -> Polynomial<Rationals> {
  var rng = random.new(seed)
  Polynomial.new(
    Rationals {},
    List.filled_by(degree + 1, _ => Rational(rng.between(-1000, 1000), rng.between(1, 1000))),
  )
}

// The Chebyshev polynomial of degree n has n roots, which crowd toward -1 and 1.
fn chebyshev(n: Size) -> Polynomial<Rationals> {
  two_x = Polynomial.from_ints(Rationals {}, [0, 2])
  var p = Polynomial.one(Rationals {}), next = Polynomial.from_ints(Rationals {}, [0, 1])
  for _ in 0..n { (p, next) = (next, two_x.mul(next).sub(p)) }
  p
}

// If no root is repeated, p changes sign at each real one, and the others come in pairs.
fn isolates_simple_roots(p: Polynomial<Rationals>) -> Bool {
  roots = isolate_roots(p)
  roots.size % 2 == (p.coefficients.size - 1) % 2 and roots.all(root => changes_sign_in(p, root))
}

fn from_floats(coefficients: [F64]) -> Polynomial<Rationals> {
  Polynomial.new(
    Rationals {},
    coefficients.map(c => Rational.from_float(c) else panic("it's finite")),
  )
}

// Returns a cubic with a root near each of the three numbers.
fn cubic_through(a: F64, b: F64, c: F64) -> Polynomial<Rationals> {
  from_floats([-a * b * c, a * b + b * c + a * c, -(a + b + c), 1.0].map(term => 0.3 * term))
}

// Each of a cubic's three roots is in its own third of the range. The other cubic's are in between.
fn answers_about_a_cubic(edit rng: random.Rng) -> Bool {
  [a, b, c] = [0.0, 0.35, 0.7].map(start => start + 0.2 * rng.float()) else panic("there are three")
  (p, q) = (cubic_through(a, b, c), cubic_through(a + 0.1, b + 0.1, c + 0.1))
  roots = isolate_roots_in(p, :included(Rational(0)), :included(Rational(1)))
  roots.map(root => (root.multiplicity(), root.sign_of(q))) == [(1, -1), (1, 1), (1, -1)]
}

fn answers_about_chebyshev_roots() -> Bool {
  (p, q) = (chebyshev(100), chebyshev(20))
  var roots = isolate_roots(p)
  signs = roots.map(root => root.sign_of(q))
  roots += isolate_roots(q)
  roots.sort_with((a, b) => a.compare(b) < 0)
  steps = List.filled_by(119, i => roots[i].compare(roots[i + 1]))
  isolate_roots_in(p, :included(Rational(0)), :included(Rational(1))).size == 50
    and [-1, 0, 1].map(sign => signs.count(found => found == sign)) == [40, 20, 40]
    and roots.size == 120
    and [-1, 0].map(step => steps.count(found => found == step)) == [99, 20]
}

fn is_square_root_of_2_placed(places: Size) -> Bool {
  scale = Rational.from_integer(Integer.from_int(10).pow(places))
  step = Rational(1).div(scale) else panic("it isn't 0")
  p = Polynomial.from_ints(Rationals {}, [-2, 0, 1])
  cell = isolate_roots(p)[1].narrowed_to_grid(step)
  cell.low.mul(scale).denominator.to_int() == 1
    and cell.high.sub(cell.low) == step
    and [cell.low, cell.high].map(end => p.evaluate(end).numerator.sign()) == [-1, 1]
}

fn main() {
  field = PrimeField.new((1 << 61) - 1)
  timed("multiply and divide, degree 5,000, modulo a 61-bit prime", () => {
    (a, b) = (sample(field, 5000, 1), sample(field, 5000, 2))
    a.mul(b).div_rem(b).quotient == a
  })

  timed("pseudo-divide, degree 300 by 150, over the integers", () => {
    (a, b) = (sample(Integers {}, 300, 1), sample(Integers {}, 150, 2))
    division = a.pseudo_div_rem(b)
    division.quotient.mul(b).add(division.remainder) == a.scale(division.multiplier)
  })

  timed("gcd, degree 3,000, modulo a 61-bit prime", () => {
    common = sample(field, 1000, 3)
    sample(field, 2000, 1).mul(common).gcd(sample(field, 2000, 2).mul(common)).monic()
      == common.monic()
  })

  timed("compose, degree 30 in degree 30, over the integers", () => {
    (a, b, x) = (sample(Integers {}, 30, 1), sample(Integers {}, 30, 2), Integer.from_int(3))
    a.compose(b).evaluate(x) == a.evaluate(b.evaluate(x))
  })

  timed("gcd, degree 200, over the integers", () => {
    common = sample(Integers {}, 50, 3)
    found = sample(Integers {}, 150, 1).mul(common).gcd(sample(Integers {}, 150, 2).mul(common))
    primitive_part(found) == primitive_part(common)
  })

  timed("gcd, degree 80, random fractions", () => {
    common = fractions(5, 3)
    fractions(75, 1).mul(common).gcd(fractions(75, 2).mul(common)).monic() == common.monic()
  })

  timed("gcd of three, degree 150, over the integers", () => {
    common = sample(Integers {}, 10, 4)
    shared_by_two = sample(Integers {}, 40, 5).mul(common)
    (a, b) = (
      sample(Integers {}, 100, 1).mul(shared_by_two),
      sample(Integers {}, 100, 2).mul(shared_by_two),
    )
    primitive_part(a.gcd(b).gcd(sample(Integers {}, 140, 3).mul(common))) == primitive_part(common)
  })

  timed("gcd of a line and degree 10,000, over the integers", () => {
    line = sample(Integers {}, 1, 2)
    primitive_part(sample(Integers {}, 9999, 1).mul(line).gcd(line)) == primitive_part(line)
  })

  timed("isolate a gcd of degree 80, without making it monic", () => {
    common = sample(Rationals {}, 80, 3)
    found = sample(Rationals {}, 90, 1).mul(common).gcd(sample(Rationals {}, 90, 2).mul(common))
    isolate_roots(found).map(root => root.high) == isolate_roots(common).map(root => root.high)
  })

  timed("isolate, degree 150, random whole coefficients", () => {
    isolates_simple_roots(sample(Rationals {}, 150, 1))
  })

  timed("isolate, degree 60, random fractions", () => { isolates_simple_roots(fractions(60, 1)) })

  timed("isolate the daily rate that multiplies a sum by 2.37 in 10,950 days", () => {
    growth = Rational.from_float(2.37) else panic("it's finite")
    p = Polynomial.new(
      Rationals {},
      [growth.neg()] + List.filled(10_949, Rational(0)) + [Rational(1)],
    )
    isolate_roots(p).size == 2
  })

  timed("isolate, Wilkinson's polynomial of degree 100", () => {
    isolate_roots(with_roots(List.filled_by(100, i => Rational(i + 1)))).size == 100
  })

  timed(
    "isolate, Chebyshev's polynomial of degree 100",
    () => isolate_roots(chebyshev(100)).size == 100,
  )

  timed("narrow the square root of 2 to 10,000 bits", () => {
    p = Polynomial.from_ints(Rationals {}, [-2, 0, 1])
    width = Rational.from_integers(Integer.from_int(1), Integer.from_int(1).shl(10_000))
      else panic("it isn't 0")
    root = isolate_roots(p)[1].narrowed(width)
    root.high.sub(root.low) == width and p.evaluate(root.low).numerator.negative
  })

  for places in [300, 1000] {
    timed("narrow the square root of 2 to a grid of 10^-{places}", () => {
      is_square_root_of_2_placed(places)
    })
  }

  timed("narrow to a grid of 10^-12, Chebyshev's polynomial of degree 50", () => {
    (p, step) = (chebyshev(50), Rational(1, 1_000_000_000_000))
    cells = isolate_roots(p).map(root => root.narrowed_to_grid(step))
    cells.size == 50 and cells.all(cell => {
      cell.high.sub(cell.low) == step
        and cell.low.div(step)?.denominator.to_int() == 1
        and p.evaluate(cell.low).mul(p.evaluate(cell.high)).numerator.negative
    })
  })

  timed("roots from 0 to 1, multiplicities and signs, for 2,000 cubics from floats", () => {
    var rng = random.new(1), right = 0
    for _ in 0..2000 {
      if answers_about_a_cubic(edit rng) { right += 1 }
    }

    right == 2000
  })

  timed("a range, signs and sorting, for Chebyshev's polynomials of degree 100 and 20", () => {
    answers_about_chebyshev_roots()
  })

  timed("isolate from 0 to 1, degree 40, with a leading coefficient of 10^-300", () => {
    p = chebyshev(39).add(from_floats(List.filled(40, 0.0) + [1e-300]))
    isolate_roots_in(p, :included(Rational(0)), :included(Rational(1))).size == 20
  })

  timed("isolate from 1/3 to 10^300, Chebyshev's polynomial of degree 100", () => {
    far = Rational.from_integer(Integer.from_int(10).pow(300))
    isolate_roots_in(chebyshev(100), :excluded(Rational(1, 3)), :excluded(far)).size == 39
  })

  timed("compare two roots that agree to 100,000 digits", () => {
    huge = Rational.from_integer(Integer.from_int(10).pow(100_000))
    p = Polynomial.from_ints(Rationals {}, [-2, 0, 1])
    nudged = p.scale(huge).sub(Polynomial.one(Rationals {}))
    isolate_roots(p)[1].compare(isolate_roots(nudged)[1]) == -1
  })

  timed("the sign of x^10000 - 2^5000 at the square root of 2", () => {
    power = Rational.from_integer(Integer.from_int(1).shl(5000))
    q = Polynomial.new(Rationals {}, [power.neg()] + List.filled(9999, Rational(0)) + [Rational(1)])
    isolate_roots(Polynomial.from_ints(Rationals {}, [-2, 0, 1]))[1].sign_of(q) == 0
  })

  timed("multiplicities of Chebyshev's polynomial of degree 20, to the tenth power", () => {
    isolate_roots(chebyshev(20).pow(10)).map(root => root.multiplicity()) == List.filled(20, 10)
  })
}
