import big { Integer }
import ./integers { Integers }
import ./rationals { Rational }
import ./test/support/helpers { Small, Smalls, over_integers }

// Any constant multiple would give a right gcd, so this is what shows that the coefficients are as
// small as they should be. The example is Knuth's.
test "the subresultant sequence is the one in the textbook" {
  var sequence = Subresultants.new(
    Polynomial.from_ints(Integers {}, [-5, 2, 8, -3, -3, 0, 1, 0, 1]),
    Polynomial.from_ints(Integers {}, [21, -9, -4, 0, 5, 0, 3]),
  )

  members: List<List<Int>> = [[-9, 0, 3, 0, -15], [-245, 125, 65], [12300, -9326], [260708], []]
  for member in members {
    _ = sequence.advance()
    expect sequence.current == Polynomial.from_ints(Integers {}, member)
  }
}

type Few = List<Small> where it.size <= 4

// Returns the size of a square matrix's determinant, by Gaussian elimination.
fn absolute_determinant(matrix: [List<Rational>]) -> Integer {
  var rows = matrix.map(row => row), product = Rational(1)
  for at in 0..rows.size {
    below = rows[at..].find_where(row => row[at] != Rational(0)) else return Integer.from_int(0)
    rows.swap(at, at + below)
    pivot = rows[at]
    product = product.mul(pivot[at])
    for edit row in rows[at + 1..] {
      factor = row[at].div(pivot[at]) else panic("the pivot isn't zero")
      row = List.filled_by(row.size, k => row[k].sub(factor.mul(pivot[k])))
    }
  }

  product.numerator.abs()
}

// By definition, a coefficient of the subresultant of some degree is a minor of Sylvester's matrix.
fn sylvester_minor(
  a: Polynomial<Integers>,
  b: Polynomial<Integers>,
  degree: Size,
  power: Size,
) -> Integer {
  x = over_integers([0, 1])
  rows = List.filled_by(b.coefficients.size - 1 - degree, i => a.mul(x.pow(i)))
    + List.filled_by(a.coefficients.size - 1 - degree, i => b.mul(x.pow(i)))
  absolute_determinant(rows.map(row => List.filled_by(rows.size, k => {
    Rational.from_integer(row.coefficient(if k == 0 { power } else { degree + k }))
  })))
}

test "each member is a subresultant, up to its sign, however far the degree falls" (
  first: Few,
  second: Few,
) {
  spread = over_integers([0, 1]).pow(each(1, 2, 5))
  a = over_integers(first + [3]).compose(spread)
  b = over_integers(second + [-2]).compose(spread)
  if a.coefficients.size < b.coefficients.size { return }

  var sequence = Subresultants.new(a, b)
  while sequence.current.degree() is some(degree) and degree > 0 {
    _ = sequence.advance()
    for power in 0..degree {
      expect sequence.current.coefficient(power).abs() == sylvester_minor(a, b, degree - 1, power)
    }
  }
}

test "a remainder that's found alone is the one that pseudo-division gives" (
  first: Smalls,
  second: Smalls,
) {
  (a, b) =
    (over_integers(first).compose(over_integers([0, 1]).pow(each(1, 3))), over_integers(second))
  if not 1 < b.coefficients.size <= a.coefficients.size { return }
  division = a.pseudo_div_rem(b)
  expect pseudo_remainder(a, b) == (division.multiplier, division.remainder)
}
