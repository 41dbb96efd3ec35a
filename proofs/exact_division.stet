// Dividing out a factor or a content only changes a polynomial by a nonzero constant.

part of exact_division

pub proof fn without_factor_divides<R: IntegralDomain>(p: Polynomial<R>, factor: R.Element) {
  spec ring = p.ring

  require laws.is_domain(ring), laws.has_true_quotients(ring)
  require p.is_well_formed(), is_nonzero(ring, factor)

  claim if without_factor(p, factor) returns smaller {
    smaller.ring == ring
      and smaller.is_well_formed()
      and scaled(ring, factor, smaller.coefficients) == p.coefficients
  }

  if without_factor(p, factor) returns smaller {
    if inverse_of(ring, factor) is some(inverse) {
      polynomial.scale_is_right(p, inverse)
      textbook.scaling_twice(ring, factor, inverse, p.coefficients)
    } else {
      prove every k in 0..p.coefficients.size {
        ring.exact_quotient(at(ring, p.coefficients, k), factor)
          == at(ring, smaller.coefficients, k)
      }

      unfold textbook.is_polynomial(ring, smaller.coefficients)

      textbook.term_by_term(ring, scaled(ring, factor, smaller.coefficients), p.coefficients)
    }
  }
}

// Dividing out a factor that's really there gives what it was multiplied by, whatever the ring
// returns for a division that isn't even.
pub proof fn an_even_division_is_right<R: IntegralDomain>(
  p: Polynomial<R>,
  factor: R.Element,
  wanted: [R.Element],
) {
  spec ring = p.ring

  require laws.is_domain(ring), laws.has_true_even_quotients(ring)
  require is_polynomial(ring, wanted), is_nonzero(ring, factor)
  require p.coefficients == scaled(ring, factor, wanted)

  claim if without_factor(p, factor) returns smaller { smaller.is_exactly(ring, wanted) }

  if without_factor(p, factor) returns smaller {
    if inverse_of(ring, factor) is some(inverse) {
      polynomial.scale_is_right(p, inverse)
      textbook.scaling_twice(ring, inverse, factor, wanted)
    } else {
      prove every k in 0..max(wanted.size, p.coefficients.size) {
        ring.exact_quotient(at(ring, p.coefficients, k), factor) == at(ring, wanted, k)
      } by {
        unfold laws.has_true_even_quotients(ring)
      }

      prove p.coefficients.size == wanted.size by {
        prove wanted.size == 0 or at(ring, p.coefficients, wanted.size - 1) != ring.zero()
      }

      prove every k in 0..wanted.size { at(ring, smaller.coefficients, k) == at(ring, wanted, k) }
      unfold is_polynomial(ring, smaller.coefficients)
      textbook.term_by_term(ring, smaller.coefficients, wanted)
    }
  }
}

// What without_content divides by.
spec fn content_of<R: IntegralDomain>(p: Polynomial<R>) -> R.Element {
  if p.is_zero() { p.ring.one() } else { p.ring.reduce(p.ring.content(p.coefficients)) }
}

// Whatever a ring gives for the content, a call that returns has just divided by a nonzero
// constant.
pub proof fn clearing_divides<R: IntegralDomain>(p: Polynomial<R>) {
  spec ring = p.ring

  require laws.is_domain(ring), laws.has_true_quotients(ring), p.is_well_formed()

  claim if without_content(p) returns cleared {
    cleared.ring == ring
      and cleared.is_well_formed()
      and cleared.coefficients.size == p.coefficients.size
      and is_nonzero(ring, content_of(p))
      and scaled(ring, content_of(p), cleared.coefficients) == p.coefficients
  }

  if without_content(p) returns cleared and not p.is_zero() {
    prove cleared == without_factor(p, content_of(p))
    without_factor_divides(p, content_of(p))
  }
}

// What without_content multiplies by, in a field that contains the ring.
pub spec fn clearing_factor<R: IntegralDomain, K: Extension<R>>(
  field: K,
  p: Polynomial<R>,
) -> K.Element {
  laws.reciprocal(field, field.embed(content_of(p)))
}

pub proof fn clearing_scales<R: IntegralDomain, K: Extension<R>>(field: K, p: Polynomial<R>) {
  spec (ring, factor) = (p.ring, clearing_factor(field, p))

  require laws.is_domain(ring), laws.has_true_quotients(ring), laws.extends(field, ring)
  require p.is_well_formed()

  claim if without_content(p) returns cleared {
    cleared.ring == ring
      and cleared.is_well_formed()
      and cleared.is_zero() == p.is_zero()
      and is_nonzero(field, factor)
      and cleared.over(field) == scaled(field, factor, p.over(field))
  }

  clearing_divides(p)
  if without_content(p) returns cleared {
    textbook.embedded_multiple(field, ring, content_of(p), cleared.coefficients)
    textbook.scaling_twice(field, factor, field.embed(content_of(p)), cleared.over(field))
  }
}

pub proof fn clearing_keeps_the_divisors<R: IntegralDomain, K: Extension<R>>(
  field: K,
  p: Polynomial<R>,
  d: [K.Element],
) {
  require laws.is_domain(p.ring), laws.has_true_quotients(p.ring), laws.extends(field, p.ring)
  require p.is_well_formed(), textbook.is_polynomial(field, d)

  claim if without_content(p) returns cleared {
    divides(field, d, cleared.over(field)) == divides(field, d, p.over(field))
  }

  clearing_scales(field, p)
  if without_content(p) returns _ {
    textbook.constants_dont_affect_divisors(field, d, clearing_factor(field, p), p.over(field))
  }
}
