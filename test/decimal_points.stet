// At a high degree, a decimal step, end or number costs about what a binary fraction does.
import ../polynomial { Polynomial }
import ../rationals { Rational, Rationals }
import ../roots { Root, isolate_roots, isolate_roots_in }
import ./timing { timed }

// Its higher root is the daily rate that multiplies a sum by 2.37.
fn growth_in(days: Size) -> Polynomial<Rationals> {
  Polynomial.new(
    Rationals {},
    [Rational(-237, 100)] + List.filled(days - 1, Rational(0)) + [Rational(1)],
  )
}

fn daily_rate(days: Size) -> Root<Rationals> { isolate_roots(growth_in(days))[1] }

fn is_cell(root: Root<Rationals>, millionths: Int) -> Bool {
  root.low == Rational(millionths, 1_000_000) and root.high == Rational(millionths + 1, 1_000_000)
}

fn main() {
  (millionth, end) = (Rational(1, 1_000_000), Rational(10001, 10000))
  timed("compare with 10001/10000, degree 10,950", () => daily_rate(10_950).compare_to(end) == -1)
  timed("isolate from 1 to 10001/10000, degree 10,950", () => {
    isolate_roots_in(growth_in(10_950), :included(Rational(1)), :included(end)).size == 1
  })

  timed("narrow to a grid of 10^-6, degree 10,950", () => {
    is_cell(daily_rate(10_950).narrowed_to_grid(millionth), 1_000_078)
  })

  timed("narrow to that grid and then to a width of 10^-9, degree 3,650", () => {
    cell = daily_rate(3650).narrowed_to_grid(millionth)
    close = cell.narrowed(Rational(1, 1_000_000_000))
    is_cell(cell, 1_000_236)
      and close.compare_to(Rational(1_000_236_436, 1_000_000_000)) == 1
      and close.compare_to(Rational(1_000_236_437, 1_000_000_000)) == -1
  })
}
