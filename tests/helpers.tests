// Short ways to write the polynomials that tests use.
import big { Integer }
import ../integers { Integers }
import ../polynomial { Polynomial }

// Small numbers make zeros, ties and cancellations common.
pub type Small = Int where -4 <= it <= 4
pub type Smalls = List<Small> where it.size <= 8

pub fn whole(n: Int) -> Integer { Integer.from_int(n) }

pub fn over_integers(coefficients: [Int]) -> Polynomial<Integers> {
  Polynomial.from_ints(Integers {}, coefficients)
}
