// Powers, compositions and division, for a ring that says what its denominators are. Reducing a
// long fraction costs as much as dozens of multiplications. So these work in whole numbers, and
// only reduce each coefficient of the answer.
//
// Each of the four operations chooses in the same way. If pow_should_clear guesses that clearing
// the denominators will pay, pow calls pow_in_whole_numbers, and otherwise its own plain_pow. In a
// ring that obeys the laws, both give the same answer, so only speed depends on the guess.

part of polynomial

// A number that makes some fractions whole, and its inverse, which turns them back.
data Denominator<R: Ring> { value: R.Element, inverse: R.Element }

fn Denominator.new(ring: R, number: R.Element) -> Denominator<R> {
  value = ring.reduce(number)
  Denominator { value, inverse: inverse_of_a_fraction(ring, value) }
}

fn inverse_of_a_fraction<R: Ring>(ring: R, a: R.Element) -> R.Element {
  ring.fraction_inverse(a) else panic("a ring that gives denominators has to give inverses too")
}

fn is_fraction<R: Ring>(ring: R, a: R.Element) -> Bool { ring.fraction_denominator(a) is not none }

fn Polynomial.has_fractions(self) -> Bool { @coefficients.any(c => is_fraction(@ring, c)) }

// Returns the coefficients' least common denominator.
fn Polynomial.denominator(self) -> Denominator<R> {
  var common = @ring.one()
  for c in @coefficients {
    if @ring.fraction_denominator(@ring.mul(common, c)) is some(more) {
      common = @ring.mul(@ring.reduce(more), common)
    }
  }

  Denominator.new(@ring, common)
}

fn Polynomial.pow_should_clear(self, exponent: Size) -> Bool { exponent > 1 and @has_fractions() }

fn Polynomial.pow_in_whole_numbers(self, exponent: Size) -> Polynomial<R> {
  below = @denominator()
  unit = Polynomial.new(@ring, [below.inverse]).plain_pow(exponent)
  unit.mul(@scale(below.value).plain_pow(exponent))
}

// If the outer polynomial is a line, or the inner one a constant, clearing them doesn't pay. Nor
// does it if the inner one is a single whole term, such as -x, since then no fractions are added.
fn Polynomial.compose_should_clear(self, inner: Polynomial<R>) -> Bool {
  @coefficients.size > 2
    and inner.coefficients.size > 1
    and (inner.has_fractions() or (@has_fractions() and term_count(inner) > 1))
}

fn Polynomial.compose_in_whole_numbers(self, inner: Polynomial<R>) -> Polynomial<R> {
  below = inner.denominator()
  whole_inner = inner.scale(below.value)

  // This is Horner's rule, with each value multiplied by weight.
  var value = Polynomial.zero(@ring), weight = @denominator().value
  for c in reverse @coefficients {
    weight = @ring.mul(below.value, weight)
    value = value.mul(whole_inner).add(Polynomial.new(@ring, [@ring.mul(weight, c)]))
  }

  value.scale(inverse_of_a_fraction(@ring, weight))
}

// Clearing costs a pass over the coefficients, and saves reducing each product in a sum. A
// division's sums have about as many products as the quotient or the divisor has terms, whichever
// is fewer. With decimals, clearing breaks even at 4 to 8 of them, and is about three times as fast
// at 16. The margin is for unrelated denominators, whose common one is far longer than any of them.
const terms_worth_clearing = 16

fn Polynomial.is_large_enough_to_clear(self, divisor: Polynomial<R>) -> Bool {
  @coefficients.size - divisor.coefficients.size >= terms_worth_clearing
    and term_count(divisor) >= terms_worth_clearing
}

// Even whole polynomials have fractions in their quotient, if inverse is one.
fn Polynomial.div_rem_should_clear(self, divisor: Polynomial<R>, inverse: R.Element) -> Bool {
  @is_large_enough_to_clear(divisor)
    and (@has_fractions() or divisor.has_fractions() or is_fraction(@ring, inverse))
}

// inverse is that of the divisor's leading coefficient.
fn Polynomial.div_rem_in_whole_numbers(
  self,
  divisor: Polynomial<R>,
  inverse: R.Element,
) -> Division<R> {
  require divisor.coefficients.size > 1

  claim result.remainder.coefficients.size < divisor.coefficients.size

  (ring, degree) = (@ring, divisor.coefficients.size - 1)
  var product = QuotientTimesDivisor.new(divisor)
  var quotient = List.filled(max(@coefficients.size - degree, 0), ring.zero())
  for i in reverse 0..quotient.size {
    missing = ring.sub(@coefficients[i + degree], product.coefficient(ring, degree - 1))
    quotient[i] = ring.mul(missing, inverse)
    product.extend_quotient(ring, quotient[i])
  }

  left = List.filled_by(degree, k => ring.sub(@coefficient(k), product.coefficient(ring, k)))
  Division { quotient: Polynomial.new(ring, quotient), remainder: Polynomial.new(ring, left) }
}

fn Polynomial.pseudo_div_rem_should_clear(self, divisor: Polynomial<R>) -> Bool {
  @is_large_enough_to_clear(divisor) and (@has_fractions() or divisor.has_fractions())
}

// Fractions have inverses, so this is just a division of the dividend times the multiplier.
fn Polynomial.pseudo_div_rem_in_whole_numbers(
  self,
  divisor: Polynomial<R>,
  multiplier: R.Element,
) -> PseudoDivision<R> {
  inverse = inverse_of_a_fraction(@ring, divisor.leading())
  division = @scale(multiplier).div_rem_in_whole_numbers(divisor, inverse)
  PseudoDivision { multiplier, quotient: division.quotient, remainder: division.remainder }
}

// What a division has to take from the dividend so far, which is the quotient's terms that have
// been found, times the divisor. It only gives the powers below the divisor's degree, and works
// each out when it's asked. Both factors are kept as whole numbers over a denominator. The
// quotient's only grows when it has to, so unlike in pseudo-division, a quotient of short numbers
// stays cheap.
type QuotientTimesDivisor<R: Ring> {
  divisor: List<R.Element>,
  divisor_unit: R.Element,
  // Just the lowest terms, since no others reach those powers.
  quotient: List<R.Element>,
  quotient_denominator: Denominator<R>,
}

fn QuotientTimesDivisor.new(divisor: Polynomial<R>) -> QuotientTimesDivisor<R> {
  (ring, below) = (divisor.ring, divisor.denominator())
  QuotientTimesDivisor {
    divisor: divisor.coefficients.map(c => ring.mul(below.value, c)),
    divisor_unit: below.inverse,
    quotient: [],
    quotient_denominator: Denominator.new(ring, ring.one()),
  }
}

fn QuotientTimesDivisor.coefficient(self, ring: R, power: Size) -> R.Element {
  unit = ring.mul(@quotient_denominator.inverse, @divisor_unit)
  ring.mul(unit, column(ring, @quotient, @divisor, power, 0))
}

// Multiplies the quotient by x, and adds next as its constant term.
fn QuotientTimesDivisor.extend_quotient(edit self, ring: R, next: R.Element) {
  if ring.fraction_denominator(ring.mul(@quotient_denominator.value, next)) is some(found) {
    more = ring.reduce(found)
    @quotient = @quotient.map(c => ring.mul(more, c))
    @quotient_denominator = Denominator.new(ring, ring.mul(more, @quotient_denominator.value))
  }

  @quotient.insert(0, ring.mul(@quotient_denominator.value, next))
  if @quotient.size >= @divisor.size { _ = @quotient.pop() }
}
