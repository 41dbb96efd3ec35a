// Finds the daily rates of investments with a few payments, in which each power is a number of
// days.
import random
import ../polynomial { Polynomial }
import ../rationals { Rational, Rationals }
import ../roots { End, isolate_roots, isolate_roots_in }
import ./support/known_roots { changes_sign_in, is_cell }
import ./support/timing { timed, timed_alike }

// Each payment is an amount and its power.
fn with_terms(payments: [(Int, Int)]) -> Polynomial<Rationals> {
  var coefficients = List<Int>()
  for (amount, power) in payments {
    coefficients.grow_to(power + 1, 0)
    coefficients[power] += amount
  }

  Polynomial.from_ints(Rationals {}, coefficients)
}

// Three terms, with any signs and powers, cost about what they do if the middle one is halfway.
fn try_three_drawn_terms(edit rng: random.Rng) {
  (degree, lowest) = (rng.between(2000, 3000), rng.below(2) * rng.below(50))
  amounts = List.filled_by(3, _ => (2 * rng.below(2) - 1) * rng.between(100, 1000))
  middle = rng.between(1, degree - 1)
  job = "isolate {amounts} at the powers {degree}, {middle} and 0, times x^{lowest}"
  timed_alike(job, (degree / 2 * 2, degree / 2), (degree, middle), ((top, between)) => {
    p = with_terms([
      (amounts[0], lowest + top),
      (amounts[1], lowest + between),
      (amounts[2], lowest),
    ])
    roots = isolate_roots(p)
    roots.sum(root => root.multiplicity()) % 2 == (lowest + top) % 2
      and roots.all(root => root.compare_to(Rational(0)) == 0 or changes_sign_in(p, root))
  })
}

// Above zero, an outlay and its returns cost about what they do if the returns all come at once.
fn try_drawn_returns(edit rng: random.Rng) {
  (days, lowest) = (rng.between(1000, 4000), rng.below(2) * rng.below(2000))
  returns = List.filled_by(rng.between(3, 40), _ => (rng.between(1, 900), lowest + rng.below(days)))
  low = rng.choice([End<Rationals>.excluded(Rational(0)), :included(Rational(1, 2))])
    else panic("there are two")
  job = "isolate above zero, {returns.size} returns in {days} days, times x^{lowest}"
  timed_alike(job, returns.map(((amount, _)) => (amount, lowest)), returns, payments => {
    p = with_terms(payments + [(-1000, lowest + days)])
    roots = isolate_roots_in(p, low, :absent)
    roots.size == 1 and changes_sign_in(p, roots[0])
  })
}

fn main() {
  var rng = random.new(1)
  for _ in 0..6 {
    try_three_drawn_terms(edit rng)
    try_drawn_returns(edit rng)
  }

  millionth = Rational(1, 1_000_000)
  timed("isolate and narrow -1000x^3650 + 600x^1217 + 700", () => {
    roots = isolate_roots(with_terms([(-1000, 3650), (600, 1217), (700, 0)]))
    roots.size == 2
      and is_cell(roots[0].narrowed_to_grid(millionth), -999_670)
      and is_cell(roots[1].narrowed_to_grid(millionth), 1_000_085)
  })

  for middle in [1000, 2251] {
    timed("isolate -1000x^3650 + 600x^{middle} + 700", () => {
      isolate_roots(with_terms([(-1000, 3650), (600, middle), (700, 0)])).size == 2
    })
  }

  for middle in [1219, 2257] {
    timed("isolate three terms that touch zero at -1, with x^{middle} in the middle", () => {
      p = with_terms([(-middle, 3651), (3651, middle), (3651 - middle, 0)])
      isolate_roots(p).map(root => (root.compare_to(Rational(-1)), root.multiplicity()))
        == [(0, 2), (1, 1)]
    })
  }

  timed("isolate from 1 to 2, five payments in 1,095 days", () => {
    p = with_terms([(-1000, 1095), (300, 821), (150, 550), (100, 220), (700, 0)])
    roots = isolate_roots_in(p, :included(Rational(1)), :included(Rational(2)))
    roots.size == 1
      and roots[0].multiplicity() == 1
      and is_cell(roots[0].narrowed_to_grid(millionth), 1_000_280)
  })

  // The signs change just once here too, but narrowing shouldn't pay for the repeated factor.
  for (factor, power, spacing) in [
    (with_terms([(1, 1)]), 1000, 2),
    (with_terms([(1, 1), (1, 0)]), 1000, 2),
    (with_terms([(1, 30), (1, 0)]), 60, 30),
  ] {
    timed_alike("narrow a root above zero, beside ({factor})^{power}", 8, 600, bits => {
      p = factor.pow(power).mul(with_terms([(1, spacing), (-2, 0)]))
      width = Rational.from_float(0.5.powi(bits)) else panic("it's finite")
      root = isolate_roots_in(p, :excluded(Rational(0)), :absent)[0].narrowed(width)
      root.high.sub(root.low) == width
    })
  }
}
