// The rationals obey the laws that the theorems assume, and are a field of fractions for the
// integers.

part of rationals

pub Rationals is Extension<Integers> {
  fn embed(self, a: Integer) -> Rational { Rational.from_integer(a) }
}

// What the laws assume: that big finds factors rightly, and that there's room for every answer.
pub spec fn Rationals.is_exact(self) -> Bool {
  big_finds_factors() and laws.never_overflows(self) and every a: Rational {
    every b: Rational { a.div(b) returns _ }
  }
}

// Together, these are what is_ordered_field means.
pub proof fn rationals_obey_the_laws(field: Rationals) {
  require field.is_exact()

  claim laws.has_ring_laws(field) and laws.commutes(field) and laws.has_no_zero_divisors(field)
  claim laws.has_true_inverses(field) and laws.has_every_inverse(field)
  claim laws.has_true_quotients(field) and laws.has_an_order(field)

  rationals_are_a_ring(field)
  products_and_signs_behave(field)
  quotients_are_true(field)
}

proof fn rationals_are_a_ring(field: Rationals) {
  require field.is_exact()
  claim laws.has_ring_laws(field)

  products_and_signs_behave(field)
  quotients_are_true(field)
  prove laws.has_true_fraction_inverses(field)
  prove every a: Rational {
    every b: Rational {
      every c: Rational { laws.laws_hold(field, a, b, c) }
    }
  } by {
    sums_obey_the_laws(field, a, b, c)
    products_obey_the_laws(field, a, b, c)
    products_distribute(field, a, b, c)
    products_distribute(field, c, a, b)
    products_obey_the_laws(field, field.add(a, b), c, c)
    products_obey_the_laws(field, a, c, c)
    products_obey_the_laws(field, b, c, c)
  }
}

proof fn products_and_signs_behave(field: Rationals) {
  require field.is_exact()
  claim laws.commutes(field) and laws.has_no_zero_divisors(field) and laws.has_an_order(field)

  prove every a: Rational {
    every b: Rational {
      field.mul(a, b) == field.mul(b, a)
        and (a == field.zero() or b == field.zero() or field.mul(a, b) != field.zero())
        and laws.order_holds(field, a, b)
    }
  } by {
    products_obey_the_laws(field, a, b, b)
    signs_obey_the_laws(field, a, b)
  }
}

proof fn quotients_are_true(field: Rationals) {
  require field.is_exact()
  claim laws.has_true_quotients(field)
    and laws.has_true_inverses(field)
    and laws.has_every_inverse(field)

  prove every a: Rational {
    every b: Rational {
      if a.div(b) is some(q) { field.mul(q, b) == a } else { b == field.zero() }
    }
  } by {
    quotients_are_right(field, a, b)
  }
}

// So a gcd over the integers agrees with Euclid's over the rationals.
pub proof fn rationals_contain_the_integers(field: Rationals, ring: Integers) {
  require field.is_exact(), laws.never_overflows(ring)
  claim laws.embeds(field, ring)
}

// Two fractions that have the same value are ==.
pub proof fn equal_fractions(a: Rational, b: Rational, top: Int, bottom: Int) {
  require big_finds_factors(), a.is_fraction(top, bottom), b.is_fraction(top, bottom)
  claim a == b

  factors.lowest_terms_are_unique(a.top(), a.bottom(), b.top(), b.bottom())
  a.numerator.equals_by_value(b.numerator)
  a.denominator.equals_by_value(b.denominator)
}

proof fn cross_multiplying(a: Int, b: Int, c: Int, d: Int, top: Int, bottom: Int) {
  require bottom != 0, a * bottom == top * b, c * bottom == top * d
  claim a * d == c * b
}

proof fn is_zero_by_its_top(field: Rationals, a: Rational) {
  require big_finds_factors(), field.zero() returns _
  claim (a == field.zero()) == (a.top() == 0)

  if a.top() == 0 { equal_fractions(a, field.zero(), 0, 1) }
}

// The school rules hold whichever fraction stands for a, and not just its lowest terms.
proof fn school_rules(field: Rationals, a: Rational, top: Int, bottom: Int, b: Rational) {
  require big_finds_factors(), laws.never_overflows(field), a.is_fraction(top, bottom)

  claim field.add(a, b).is_fraction(top * b.bottom() + b.top() * bottom, bottom * b.bottom())
  claim field.mul(a, b).is_fraction(top * b.top(), bottom * b.bottom())

  (sum, product, below) = (field.add(a, b), field.mul(a, b), a.bottom() * b.bottom())
  another_form(a.top(), a.bottom(), top, bottom, b.top(), b.bottom())
  cross_multiplying(
    sum.top(),
    sum.bottom(),
    top * b.bottom() + b.top() * bottom,
    bottom * b.bottom(),
    a.top() * b.bottom() + b.top() * a.bottom(),
    below,
  )
}

proof fn another_form(a: Int, b: Int, top: Int, bottom: Int, c: Int, d: Int) {
  require a * bottom == top * b, bottom != 0, b > 0, d > 0

  claim (top * d + c * bottom) * (b * d) == (a * d + c * b) * (bottom * d)
  claim (top * c) * (b * d) == (a * c) * (bottom * d) and bottom * d != 0 and b * d != 0
}

proof fn both_commute(field: Rationals, a: Rational, b: Rational) {
  require big_finds_factors(), laws.never_overflows(field)
  claim field.add(a, b) == field.add(b, a) and field.mul(a, b) == field.mul(b, a)

  below = a.bottom() * b.bottom()
  equal_fractions(
    field.add(a, b),
    field.add(b, a),
    a.top() * b.bottom() + b.top() * a.bottom(),
    below,
  )
  equal_fractions(field.mul(a, b), field.mul(b, a), a.top() * b.top(), below)
}

proof fn sums_obey_the_laws(field: Rationals, a: Rational, b: Rational, c: Rational) {
  require big_finds_factors(), laws.never_overflows(field)

  claim field.add(a, b) == field.add(b, a)
  claim field.add(field.add(a, b), c) == field.add(a, field.add(b, c))
  claim field.add(a, field.zero()) == a and field.add(a, field.neg(a)) == field.zero()

  (ab, bc) = (field.add(a, b), field.add(b, c))
  (ab_top, bc_top) =
    (a.top() * b.bottom() + b.top() * a.bottom(), b.top() * c.bottom() + c.top() * b.bottom())
  (ab_bottom, bc_bottom) = (a.bottom() * b.bottom(), b.bottom() * c.bottom())
  both_commute(field, a, b)
  both_commute(field, a, bc)
  school_rules(field, ab, ab_top, ab_bottom, c)
  school_rules(field, bc, bc_top, bc_bottom, a)
  equal_fractions(
    field.add(ab, c),
    field.add(bc, a),
    ab_top * c.bottom() + c.top() * ab_bottom,
    ab_bottom * c.bottom(),
  )
  equal_fractions(field.add(a, field.zero()), a, a.top(), a.bottom())
  is_zero_by_its_top(field, field.add(a, field.neg(a)))
}

proof fn products_obey_the_laws(field: Rationals, a: Rational, b: Rational, c: Rational) {
  require big_finds_factors(), laws.never_overflows(field)

  claim field.mul(a, b) == field.mul(b, a)
  claim field.mul(field.mul(a, b), c) == field.mul(a, field.mul(b, c))
  claim field.mul(a, field.one()) == a and field.mul(field.one(), a) == a

  (ab, bc) = (field.mul(a, b), field.mul(b, c))
  both_commute(field, a, b)
  both_commute(field, a, bc)
  both_commute(field, a, field.one())
  school_rules(field, ab, a.top() * b.top(), a.bottom() * b.bottom(), c)
  school_rules(field, bc, b.top() * c.top(), b.bottom() * c.bottom(), a)
  equal_fractions(
    field.mul(ab, c),
    field.mul(bc, a),
    a.top() * b.top() * c.top(),
    a.bottom() * b.bottom() * c.bottom(),
  )
  equal_fractions(field.mul(a, field.one()), a, a.top(), a.bottom())
}

proof fn products_distribute(field: Rationals, a: Rational, b: Rational, c: Rational) {
  require big_finds_factors(), laws.never_overflows(field)
  claim field.mul(a, field.add(b, c)) == field.add(field.mul(a, b), field.mul(a, c))

  (sum, ab, ac) = (field.add(b, c), field.mul(a, b), field.mul(a, c))
  (sum_top, sum_bottom) = (b.top() * c.bottom() + c.top() * b.bottom(), b.bottom() * c.bottom())
  (top, bottom) = (sum_top * a.top(), sum_bottom * a.bottom())
  both_commute(field, a, sum)
  school_rules(field, sum, sum_top, sum_bottom, a)

  // Over their shared bottom, the two products' tops just add.
  widening(ab, a.top() * b.top(), a.bottom() * b.bottom(), c.bottom())
  widening(ac, a.top() * c.top(), a.bottom() * c.bottom(), b.bottom())
  adding_over_one_bottom(
    field,
    ab,
    ac,
    a.top() * b.top() * c.bottom(),
    a.top() * c.top() * b.bottom(),
    bottom,
  )
  equal_fractions(field.mul(sum, a), field.add(ab, ac), top, bottom)
}

proof fn widening(a: Rational, top: Int, bottom: Int, factor: Int) {
  require a.is_fraction(top, bottom), factor > 0
  claim a.is_fraction(top * factor, bottom * factor)
}

proof fn adding_over_one_bottom(
  field: Rationals,
  a: Rational,
  b: Rational,
  a_top: Int,
  b_top: Int,
  bottom: Int,
) {
  require big_finds_factors(),
    laws.never_overflows(field),
    a.is_fraction(a_top, bottom),
    b.is_fraction(b_top, bottom)
  claim field.add(a, b).is_fraction(a_top + b_top, bottom)

  sum = field.add(a, b)
  cross_multiplying(
    sum.top(),
    sum.bottom(),
    a_top + b_top,
    bottom,
    a.top() * b.bottom() + b.top() * a.bottom(),
    a.bottom() * b.bottom(),
  )
}

proof fn quotients_are_right(field: Rationals, a: Rational, b: Rational) {
  require big_finds_factors(), laws.never_overflows(field), a.div(b) returns _
  claim if a.div(b) is some(q) { field.mul(q, b) == a } else { b == field.zero() }

  is_zero_by_its_top(field, b)
  if a.div(b) is some(q) {
    (top, bottom) = (a.top() * b.bottom(), a.bottom() * b.top())
    school_rules(field, q, top, bottom, b)
    equal_fractions(field.mul(q, b), a, top * b.top(), bottom * b.bottom())
  }
}

proof fn signs_obey_the_laws(field: Rationals, a: Rational, b: Rational) {
  require big_finds_factors(), laws.never_overflows(field), a.div(b) returns _

  claim laws.order_holds(field, a, b)
  claim a == field.zero() or b == field.zero() or field.mul(a, b) != field.zero()

  (sum, product, below) = (field.add(a, b), field.mul(a, b), a.bottom() * b.bottom())
  sign_is_the_tops(field, a)
  sign_is_the_tops(field, b)
  signs_of_tops(a.top(), a.bottom(), b.top(), b.bottom())
  equal_fractions_share_a_sign(
    sum.top(),
    sum.bottom(),
    a.top() * b.bottom() + b.top() * a.bottom(),
    below,
  )
  equal_fractions_share_a_sign(product.top(), product.bottom(), a.top() * b.top(), below)
}

proof fn sign_is_the_tops(field: Rationals, a: Rational) {
  require big_finds_factors(), field.zero() returns _
  claim field.sign(a) == a.top().sign()

  is_zero_by_its_top(field, a)
}

proof fn signs_of_tops(a: Int, b: Int, c: Int, d: Int) {
  require b > 0, d > 0
  claim b * d > 0 and (a == 0 or c == 0 or a * c != 0)
  claim if a > 0 and c > 0 { a * c > 0 and a * d + c * b > 0 }
}

proof fn equal_fractions_share_a_sign(a: Int, b: Int, c: Int, d: Int) {
  require b > 0, d > 0, a * d == c * b
  claim a.sign() == c.sign()
}

spec fn Cancelled.is_of(self, first: Int, second: Int) -> Bool {
  @common.value() > 0
    and @second.value() > 0
    and @first.value() * @common.value() == first
    and @second.value() * @common.value() == second
    and are_coprime(@first.value(), @second.value())
}

proof fn a_product_is_in_its_lowest_terms(
  a: Rational,
  b: Rational,
  ours: Cancelled,
  theirs: Cancelled,
) {
  spec (p, q) = (ours.first.value(), theirs.second.value())
  spec (r, s) = (theirs.first.value(), ours.second.value())

  require big_finds_factors(), ours.is_of(a.top(), b.bottom()), theirs.is_of(b.top(), a.bottom())

  claim are_coprime(p * r, s * q) and s * q > 0
  claim (p * r) * (a.bottom() * b.bottom()) == (a.top() * b.top()) * (s * q)

  factors.factors_stay_coprime(p, ours.common.value(), q, theirs.common.value())
  factors.factors_stay_coprime(r, theirs.common.value(), s, ours.common.value())
  factors.products_stay_coprime(p, s, q)
}

proof fn a_sum_is_in_its_lowest_terms(a: Rational, b: Rational, below: Cancelled, sum: Cancelled) {
  spec (q, s, shared) = (below.first.value(), below.second.value(), below.common.value())
  spec (top, left) = (sum.first.value(), sum.second.value())

  require big_finds_factors(), below.is_of(a.bottom(), b.bottom())
  require sum.is_of(a.top() * s + b.top() * q, shared)

  claim are_coprime(top, q * s * left) and q * s * left > 0
  claim top * (a.bottom() * b.bottom())
    == (a.top() * b.bottom() + b.top() * a.bottom()) * (q * s * left)

  factors.a_cross_sum_stays_coprime(a.top(), q, shared, b.top(), s, top, sum.common.value())
  factors.order_doesnt_affect_factors(q, s)
  factors.a_cross_sum_stays_coprime(b.top(), s, shared, a.top(), q, top, sum.common.value())
  factors.products_stay_coprime(top, q, s)
}
