// Finds the daily rates of investments with a few payments, in which each power is a number of
// days.
import ../polynomial { Polynomial }
import ../rationals { Rational, Rationals }
import ../roots { Root, isolate_roots, isolate_roots_in }
import ./timing { timed }

// Each payment is an amount and its power.
fn with_terms(payments: [(Int, Size)]) -> Polynomial<Rationals> {
  var coefficients = List<Int>()
  for (amount, power) in payments {
    coefficients.grow_to(power + 1, 0)
    coefficients[power] += amount
  }

  Polynomial.from_ints(Rationals {}, coefficients)
}

fn is_in_cell(root: Root<Rationals>, millionths: Int) -> Bool {
  cell = root.narrowed_to_grid(Rational(1, 1_000_000))
  cell.low == Rational(millionths, 1_000_000) and cell.high == Rational(millionths + 1, 1_000_000)
}

fn main() {
  timed("isolate and narrow -1000x^3650 + 600x^1217 + 700", () => {
    roots = isolate_roots(with_terms([(-1000, 3650), (600, 1217), (700, 0)]))
    roots.size == 2 and is_in_cell(roots[0], -999_670) and is_in_cell(roots[1], 1_000_085)
  })

  for middle in [1000, 2251] {
    timed("isolate -1000x^3650 + 600x^{middle} + 700", () => {
      isolate_roots(with_terms([(-1000, 3650), (600, middle), (700, 0)])).size == 2
    })
  }

  timed("isolate from 1 to 2, five payments in 1,095 days", () => {
    p = with_terms([(-1000, 1095), (300, 821), (150, 550), (100, 220), (700, 0)])
    roots = isolate_roots_in(p, :included(Rational(1)), :included(Rational(2)))
    roots.size == 1 and roots[0].multiplicity() == 1 and is_in_cell(roots[0], 1_000_280)
  })
}
