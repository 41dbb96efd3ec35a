// Each way to make a polynomial gives the one that was asked for, and its degree is read rightly.

part of polynomial

pub proof fn new_polynomials_are_well_formed<R: Ring>(ring: R, coefficients: [R.Element]) {
  require laws.is_ring(ring)

  claim if Polynomial.new(ring, coefficients) returns p {
    p.is_exactly(ring, textbook.trim(ring, coefficients.map(c => ring.reduce(c))))
  }

  reduced = coefficients.map(c => ring.reduce(c))
  if Polynomial.new(ring, coefficients) returns p { has_these_terms(p, reduced) }
}

pub proof fn zero_and_one_are_right<R: Ring>(ring: R) {
  require laws.is_ring(ring)

  claim Polynomial.zero(ring).is_exactly(ring, [])
  claim if Polynomial.one(ring) returns one { one.is_exactly(ring, constant(ring, ring.one())) }
}

// The degree is the highest power whose coefficient isn't zero, and that's the leading one. Other
// claims are written in these words, and this holds whether or not the ring obeys its laws.
pub proof fn degree_and_leading_are_right<R: Ring>(p: Polynomial<R>) {
  spec zero = p.ring.zero()

  claim p.is_zero() == every c in p.coefficients { c == zero }
  claim if p.degree() is some(degree) {
    p.leading() == p.coefficient(degree)
      and p.leading() != zero
      and every power, c in p.coefficients { power <= degree or c == zero }
  } else {
    p.is_zero() and p.leading() == zero
  }
}

pub proof fn from_int_is_right<R: Ring>(ring: R, n: Int) {
  require laws.is_ring(ring)
  claim if ring.from_int(n) returns found { found == textbook.whole(ring, n) }

  if ring.from_int(n) returns _ {
    doubling_passes(ring, n, Ring.from_int<R>.given(ring, n).passes())
  }
}

proof fn doubling_passes<R: Ring>(ring: R, n: Int, passes: Int) {
  spec total = Ring.from_int<R>.given(ring, n).after(passes).total
  spec place = Ring.from_int<R>.given(ring, n).after(passes).place
  spec rest = Ring.from_int<R>.given(ring, n).after(passes).rest
  spec unit = if n < 0 { ring.neg(ring.one()) } else { ring.one() }
  spec done = max(n, -n) - max(rest, -rest) * weight(passes)

  require laws.is_ring(ring), passes >= 0, Ring.from_int<R>.given(ring, n).reaches(passes)
  decreases passes

  claim done >= 0 and total == textbook.copies(ring, unit, done)
  claim if rest != 0 { place == textbook.copies(ring, unit, weight(passes)) }

  if passes > 0 {
    doubling_passes(ring, n, passes - 1)
    old_rest = Ring.from_int<R>.given(ring, n).after(passes - 1).rest
    (left, step) = (max(old_rest, -old_rest), weight(passes - 1))
    textbook.copies_add_up(ring, unit, max(n, -n) - left * step, step)
    textbook.copies_add_up(ring, unit, step, step)
  }
}

pub proof fn from_ints_is_right<R: Ring>(ring: R, numbers: [Int]) {
  spec coefficients = numbers.map(n => textbook.whole(ring, n))

  require laws.is_ring(ring)

  claim if Polynomial.from_ints(ring, numbers) returns p {
    p.is_exactly(ring, textbook.trim(ring, coefficients))
  }

  if Polynomial.from_ints(ring, numbers) returns p {
    prove every k, n in numbers { term(ring, p.coefficients, k) == textbook.whole(ring, n) } by {
      from_int_is_right(ring, n)
    }

    has_these_terms(p, coefficients)
  }
}
