// Short ways to write the polynomials that tests use.
import big { Integer }
import ../../integers { Integers }
import ../../modular { Modular }
import ../../polynomial { Polynomial }
import ../../rationals { Rational, Rationals }

// Small numbers make zeros, ties and cancellations common.
pub type Small = Int where -4 <= it <= 4
pub type Smalls = List<Small> where it.size <= 8
pub type SmallModulus = Int where 1 <= it <= 12
pub type Fractions = List<(Small, SmallModulus)> where it.size <= 6

pub type Positive = Int where it >= 1

pub fn whole(n: Int) -> Integer { Integer.from_int(n) }

pub fn over_integers(coefficients: [Int]) -> Polynomial<Integers> {
  Polynomial.from_ints(Integers {}, coefficients)
}

pub fn modulo(modulus: SmallModulus, coefficients: [Int]) -> Polynomial<Modular> {
  Polynomial.new(Modular { modulus }, coefficients)
}

pub fn over_rationals(fractions: [(Small, SmallModulus)]) -> Polynomial<Rationals> {
  Polynomial.new(Rationals {}, fractions.map(((top, bottom)) => Rational(top, bottom)))
}

pub fn with_ints(coefficients: [Int]) -> Polynomial<Rationals> {
  Polynomial.from_ints(Rationals {}, coefficients)
}

pub fn tenth_to_the(power: Size) -> Rational {
  Rational.from_integers(whole(1), whole(10).pow(power)) else panic("no power of ten is zero")
}

// Returns the distinct numbers, from lowest to highest.
pub fn in_order(numbers: [Rational]) -> List<Rational> {
  var distinct = copy numbers
  distinct.sort_with((a, b) => a.compare(b) < 0)
  distinct.dedup()
  distinct
}

pub fn as_rationals(fractions: [(Small, SmallModulus)]) -> List<Rational> {
  fractions.map(((top, bottom)) => Rational(top, bottom))
}
