// Whole numbers become sums of ones, in from_ints and in derivatives.

part of polynomial

pub proof fn from_int_is_right<R: Ring>(ring: R, n: Int) {
  require laws.is_ring(ring)
  claim if ring.from_int(n) returns found { found == textbook.whole(ring, n) }

  if ring.from_int(n) returns _ {
    doubling_passes(ring, n, Ring.from_int<R>.given(ring, n).passes())
  }
}

proof fn doubling_passes<R: Ring>(ring: R, n: Int, passes: Int) {
  spec total = Ring.from_int<R>.given(ring, n).after(passes).total
  spec place = Ring.from_int<R>.given(ring, n).after(passes).place
  spec rest = Ring.from_int<R>.given(ring, n).after(passes).rest
  spec unit = if n < 0 { ring.neg(ring.one()) } else { ring.one() }
  spec done = max(n, -n) - max(rest, -rest) * weight(passes)

  require laws.is_ring(ring), passes >= 0, Ring.from_int<R>.given(ring, n).reaches(passes)
  decreases passes

  claim done >= 0 and total == textbook.copies(ring, unit, done)
  claim if rest != 0 { place == textbook.copies(ring, unit, weight(passes)) }

  if passes > 0 {
    doubling_passes(ring, n, passes - 1)
    old_rest = Ring.from_int<R>.given(ring, n).after(passes - 1).rest
    (left, step) = (max(old_rest, -old_rest), weight(passes - 1))
    textbook.copies_add_up(ring, unit, max(n, -n) - left * step, step)
    textbook.copies_add_up(ring, unit, step, step)
  }
}

pub proof fn from_ints_is_right<R: Ring>(ring: R, numbers: [Int]) {
  spec coefficients = numbers.map(n => textbook.whole(ring, n))

  require laws.is_ring(ring)

  claim if Polynomial.from_ints(ring, numbers) returns p {
    p.is_exactly(ring, textbook.trim(ring, coefficients))
  }

  if Polynomial.from_ints(ring, numbers) returns p {
    prove every k, n in numbers { term(ring, p.coefficients, k) == textbook.whole(ring, n) } by {
      from_int_is_right(ring, n)
    }

    has_these_terms(p, coefficients)
  }
}

pub proof fn derivative_is_right<R: Ring>(p: Polynomial<R>) {
  spec wanted = textbook.derivative(p.ring, p.coefficients)
  spec size = max(p.coefficients.size - 1, 0)

  require p.is_well_formed()

  claim if p.derivative() returns found { found.is_exactly(p.ring, wanted) }

  if p.derivative() returns found {
    slope_passes(p, size)
    agrees_below(found, wanted, size)
  }
}

proof fn slope_passes<R: Ring>(p: Polynomial<R>, n: Int) {
  spec slopes = Polynomial.derivative<R>.given(p).after(n).slopes
  spec power = Polynomial.derivative<R>.given(p).after(n).power

  require p.is_well_formed(), n >= 0, Polynomial.derivative<R>.given(p).reaches(n)
  decreases n

  claim slopes.size == n and power == textbook.copies(p.ring, p.ring.one(), n)
  claim every k, slope in slopes {
    slope == at(p.ring, textbook.derivative(p.ring, p.coefficients), k)
  }

  if n > 0 { slope_passes(p, n - 1) }
}
