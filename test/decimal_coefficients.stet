// Decimal coefficients cost about what whole ones do, in a power, a composition or a division.
import big { Integer }
import random
import ../polynomial { Polynomial }
import ../rationals { Rational, Rationals }
import ./support/timing { timed, timed_alike }

fn line(slope: Rational, constant: Rational) -> Polynomial<Rationals> {
  Polynomial.new(Rationals {}, [constant, slope])
}

fn to_the(base: Int, exponent: Size) -> Rational {
  Rational.from_integer(Integer.from_int(base).pow(exponent))
}

fn drawn(edit rng: random.Rng, degree: Size) -> Polynomial<Rationals> {
  Polynomial.from_ints(Rationals {}, List.filled_by(degree + 1, _ => rng.between(1, 100)))
}

// Tries each operation on whole numbers, and then on the same ones over a denominator. An answer is
// checked at one point.
fn try_a_drawn_denominator(seed: Int) {
  var rng = random.new(seed)
  (one, part) = (Rational(1), Rational(1, rng.between(100, 1000)))
  (short, middling, long) = (drawn(edit rng, 2), drawn(edit rng, 300), drawn(edit rng, 700))
  timed_alike("a power, in units of {part}", one, part, unit => {
    p = short.scale(unit)
    p.pow(400).evaluate(one) == Polynomial.new(Rationals {}, [p.evaluate(one)]).pow(400).leading()
  })

  timed_alike("a composition, in units of {part}", one, part, unit => {
    (p, q) = (long.scale(unit), short.scale(unit))
    p.compose(q).evaluate(one) == p.evaluate(q.evaluate(one))
  })

  timed_alike("a pseudo-division, in units of {part}", one, part, unit => {
    (a, b) = (long.scale(unit), middling.scale(unit))
    division = a.pseudo_div_rem(b)
    division.quotient.evaluate(one).mul(b.evaluate(one)).add(division.remainder.evaluate(one))
      == division.multiplier.mul(a.evaluate(one))
  })

  timed_alike("a division of one power by another, in units of {part}", one, part, unit => {
    p = short.scale(unit)
    division = p.pow(400).div_rem(p.pow(200))
    division.quotient == p.pow(200) and division.remainder.is_zero()
  })

  // A quotient that's short shouldn't be worked out from powers of the leading coefficient.
  (longest, lower) = (drawn(edit rng, 10_000), drawn(edit rng, 20).coefficients)
  timed_alike("a division that comes out even", one, to_the(97, 20), lead => {
    divisor = Polynomial.new(Rationals {}, lower + [lead])
    longest.mul(divisor).div_rem(divisor).quotient == longest
  })
}

// Unrelated denominators have a huge common one, which shouldn't be used if few are ever added.
fn try_unrelated_denominators() {
  (same, unrelated) = (with_denominators(0), with_denominators(2))
  minus_x = line(Rational(-1), Rational(0))
  timed_alike("put -x into unrelated fractions", same, unrelated, p => {
    p.compose(minus_x).coefficient(999) == p.coefficient(999).neg()
  })

  cycle = Polynomial.from_ints(Rationals {}, [-1] + List.filled(499, 0) + [1])
  timed_alike("divide unrelated fractions by x^500 - 1", same, unrelated, p => {
    p.div_rem(cycle).remainder.coefficient(1) == p.coefficient(1).add(p.coefficient(501))
  })
}

fn with_denominators(spacing: Int) -> Polynomial<Rationals> {
  Polynomial.new(Rationals {}, List.filled_by(1000, k => {
    Rational(1).div(to_the(1_000_000_001 + spacing * k, 20)) else panic("it isn't 0")
  }))
}

fn main() {
  for seed in 0..2 { try_a_drawn_denominator(seed) }
  try_unrelated_denominators()

  (one, tenth) = (Rational(1), Rational(1, 10))
  p = Polynomial.from_ints(Rationals {}, List.filled_by(1001, k => k * k % 201 - 100))
  low_terms = List.filled_by(500, k => k * k * k % 201 - 100)
  (b, monic) = (
    Polynomial.from_ints(Rationals {}, low_terms + [97]),
    Polynomial.from_ints(Rationals {}, low_terms + [1]),
  )

  timed_alike("put x + 1/10 into degree 1,000", Rational(10), tenth, shift => {
    p.compose(line(one, shift)).evaluate(one.sub(shift)) == Rational(-970)
  })

  timed_alike("divide degree 1,000 by degree 500, which leads with 97", monic, b, divisor => {
    quotient = p.div_rem(divisor).quotient
    quotient.degree() == 500 and quotient.leading() == Rational(-75).div(divisor.leading())
  })

  timed("multiply back a division of degree 1,000 by degree 500", () => {
    division = p.div_rem(b)
    division.quotient.mul(b).add(division.remainder) == p
  })

  timed("the binomial distribution for 2,000 trials", () => {
    chances = line(Rational(7, 10), Rational(3, 10)).pow(2000)
    chances.coefficient(0) == to_the(3, 2000).div(to_the(10, 2000))
      and chances.coefficient(1999) == Rational(6000).mul(to_the(7, 1999)).div(to_the(10, 2000))
      and chances.evaluate(one) == one
  })
}
