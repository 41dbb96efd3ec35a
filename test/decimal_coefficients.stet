// Decimal coefficients cost about what whole ones do, in a power, a composition or a division.
import big { Integer }
import ../polynomial { Polynomial }
import ../rationals { Rational, Rationals }
import ./timing { timed, timed_alike }

fn line(slope: Rational, constant: Rational) -> Polynomial<Rationals> {
  Polynomial.new(Rationals {}, [constant, slope])
}

fn to_the(base: Int, exponent: Size) -> Rational {
  Rational.from_integer(Integer.from_int(base).pow(exponent))
}

fn main() {
  (one, tenth) = (Rational(1), Rational(1, 10))
  p = Polynomial.from_ints(Rationals {}, List.filled_by(1001, k => k * k % 201 - 100))
  low_terms = List.filled_by(500, k => k * k * k % 201 - 100)
  (b, monic) = (
    Polynomial.from_ints(Rationals {}, low_terms + [97]),
    Polynomial.from_ints(Rationals {}, low_terms + [1]),
  )

  timed_alike("put x + 1/10 into degree 1,000", Rational(10), tenth, shift => {
    p.compose(line(one, shift)).evaluate(one.sub(shift)) == Rational(-970)
  })

  timed_alike("divide degree 1,000 by degree 500, which leads with 97", monic, b, divisor => {
    quotient = p.div_rem(divisor).quotient
    quotient.degree() == 500 and quotient.leading() == Rational(-75).div(divisor.leading())
  })

  timed("that quotient and remainder give back the dividend", () => {
    division = p.div_rem(b)
    division.quotient.mul(b).add(division.remainder) == p
  })

  timed("the binomial distribution for 2,000 trials", () => {
    chances = line(Rational(7, 10), Rational(3, 10)).pow(2000)
    chances.coefficient(0) == to_the(3, 2000).div(to_the(10, 2000))
      and chances.coefficient(1999) == Rational(6000).mul(to_the(7, 1999)).div(to_the(10, 2000))
      and chances.evaluate(one) == one
  })
}
