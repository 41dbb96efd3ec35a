// A derivative is the textbook's, in any ring that obeys the laws.

part of polynomial

pub proof fn derivative_is_right<R: Ring>(p: Polynomial<R>) {
  spec wanted = textbook.derivative(p.ring, p.coefficients)
  spec size = max(p.coefficients.size - 1, 0)

  require p.is_well_formed()

  claim if p.derivative() returns found { found.is_exactly(p.ring, wanted) }

  if p.derivative() returns found {
    slope_passes(p, size)
    agrees_below(found, wanted, size)
  }
}

proof fn slope_passes<R: Ring>(p: Polynomial<R>, n: Int) {
  spec slopes = Polynomial.derivative<R>.given(p).after(n).slopes
  spec power = Polynomial.derivative<R>.given(p).after(n).power

  require p.is_well_formed(), n >= 0, Polynomial.derivative<R>.given(p).reaches(n)
  decreases n

  claim slopes.size == n and power == textbook.copies(p.ring, p.ring.one(), n)
  claim every k, slope in slopes {
    slope == at(p.ring, textbook.derivative(p.ring, p.coefficients), k)
  }

  if n > 0 { slope_passes(p, n - 1) }
}
