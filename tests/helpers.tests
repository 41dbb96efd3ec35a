// Short ways to write the polynomials that tests use.
import big { Integer }
import ../integers { Integers }
import ../modular { Modular }
import ../polynomial { Polynomial }

// Small numbers make zeros, ties and cancellations common.
pub type Small = Int where -4 <= it <= 4
pub type Smalls = List<Small> where it.size <= 8
pub type SmallModulus = Int where 1 <= it <= 12

pub fn whole(n: Int) -> Integer { Integer.from_int(n) }

pub fn over_integers(coefficients: [Int]) -> Polynomial<Integers> {
  Polynomial.from_ints(Integers {}, coefficients)
}

pub fn modulo(modulus: SmallModulus, coefficients: [Int]) -> Polynomial<Modular> {
  Polynomial.new(Modular { modulus }, coefficients)
}
