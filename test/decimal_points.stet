// At a high degree, a decimal step, end or number costs about what a binary fraction does.
import random
import ../polynomial { Polynomial }
import ../rationals { Rational, Rationals }
import ../roots { Root, isolate_roots, isolate_roots_in }
import ./support/known_roots { is_cell }
import ./support/timing { timed, timed_alike }

// Its highest root is the daily rate that multiplies a sum by 2.37.
fn growth_in(days: Size) -> Polynomial<Rationals> {
  Polynomial.new(
    Rationals {},
    [Rational(-237, 100)] + List.filled(days - 1, Rational(0)) + [Rational(1)],
  )
}

fn daily_rate(days: Size) -> Root<Rationals> {
  isolate_roots(growth_in(days)).last() else panic("there's one above zero")
}

// Tries each call that puts a number into a polynomial, on a fraction with any denominator.
fn try_a_drawn_fraction(seed: Int) {
  var rng = random.new(seed)
  (degree, bottom) = (rng.between(2500, 3500), rng.between(9000, 16_000))
  (binary, drawn) = (Rational(16_385, 16_384), Rational(bottom + 1, bottom))
  dense = Polynomial.new(
    Rationals {},
    List.filled_by(degree, _ => Rational(rng.between(1, 1000), rng.between(1, 13))),
  )
  (rate, one) = (daily_rate(degree), Rational(1))
  about = "{drawn}, degree {degree}"
  timed_alike("evaluate at {about}", binary, drawn, x => dense.evaluate(x).compare(one) == 1)
  timed_alike("compare with {about}", binary, drawn, x => rate.compare_to(x) == 1)
  timed_alike("isolate up to {about}", binary, drawn, x => {
    isolate_roots_in(growth_in(degree), :included(one), :excluded(x)).is_empty()
  })

  timed_alike("narrow twice, from a grid through {about}", binary, drawn, x => {
    rate.narrowed_to_grid(x.sub(one)).narrowed(Rational(1, 100_000)).low.compare(x) == 1
  })

  timed_alike("a sign at a root that's exactly {about}", binary, drawn, x => {
    line = Polynomial.new(Rationals {}, [x.neg(), one])
    isolate_roots_in(line, :included(x), :absent)[0].sign_of(dense) == 1
  })
}

fn main() {
  for seed in 0..2 { try_a_drawn_fraction(seed) }

  (millionth, end) = (Rational(1, 1_000_000), Rational(10001, 10000))
  timed("compare with 10001/10000, degree 10,950", () => daily_rate(10_950).compare_to(end) == -1)
  timed("isolate from 1 to 10001/10000, degree 10,950", () => {
    isolate_roots_in(growth_in(10_950), :included(Rational(1)), :included(end)).size == 1
  })

  timed("narrow to a grid of 10^-6, degree 10,950", () => {
    is_cell(daily_rate(10_950).narrowed_to_grid(millionth), 1_000_078)
  })

  timed("narrow to that grid and then to a width of 10^-9, degree 3,650", () => {
    cell = daily_rate(3650).narrowed_to_grid(millionth)
    close = cell.narrowed(Rational(1, 1_000_000_000))
    is_cell(cell, 1_000_236)
      and close.compare_to(Rational(1_000_236_436, 1_000_000_000)) == 1
      and close.compare_to(Rational(1_000_236_437, 1_000_000_000)) == -1
  })
}
