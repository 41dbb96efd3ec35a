// The integers obey the laws that the theorems assume.

part of integers

// This holds of every call that returns, and assumes nothing more.
pub proof fn arithmetic_is_exact(ring: Integers, a: Integer, b: Integer) {
  claim ring.zero().value() == 0 and ring.one().value() == 1
  claim if ring.neg(a) returns negative { negative.value() == -a.value() }
  claim if ring.add(a, b) returns sum { sum.value() == a.value() + b.value() }
  claim if ring.sub(a, b) returns difference { difference.value() == a.value() - b.value() }
  claim if ring.mul(a, b) returns product { product.value() == a.value() * b.value() }
}

// So does this. An inverse or a quotient is found just when there is one, and is right.
pub proof fn division_is_exact(ring: Integers, a: Integer, b: Integer) {
  claim if ring.inverse(a) returns found {
    if a.value() == 1 or a.value() == -1 { found == a } else { found is none }
  }

  claim if ring.exact_quotient(a, b) returns found {
    if found is some(q) {
      q.value() * b.value() == a.value()
    } else {
      b.value() == 0 or a.value() % b.value() != 0
    }
  }
}

// The first three laws are what is_domain means.
pub proof fn integers_obey_the_laws(ring: Integers) {
  require laws.never_overflows(ring)

  claim laws.has_ring_laws(ring) and laws.commutes(ring) and laws.has_no_zero_divisors(ring)
  claim laws.has_true_inverses(ring) and laws.has_true_quotients(ring)

  integers_are_a_ring(ring)
  products_behave(ring)
  quotients_are_true(ring)
}

proof fn integers_are_a_ring(ring: Integers) {
  require laws.never_overflows(ring)
  claim laws.has_ring_laws(ring)

  prove every a: Integer {
    every b: Integer {
      every c: Integer { laws.laws_hold(ring, a, b, c) }
    }
  } by {
    the_laws_hold(ring, a, b, c)
  }
}

proof fn products_behave(ring: Integers) {
  require laws.never_overflows(ring)
  claim laws.commutes(ring) and laws.has_no_zero_divisors(ring)

  prove every a: Integer {
    every b: Integer {
      ring.mul(a, b) == ring.mul(b, a)
        and (ring.mul(a, b) == ring.zero()) == (a == ring.zero() or b == ring.zero())
    }
  } by {
    the_laws_hold(ring, a, b, b)
  }
}

proof fn quotients_are_true(ring: Integers) {
  require laws.never_overflows(ring)
  claim laws.has_true_inverses(ring) and laws.has_true_quotients(ring)

  prove every a: Integer {
    every b: Integer {
      if ring.exact_quotient(a, b) is some(q) { ring.mul(q, b) == a }
    }
  } by {
    if ring.exact_quotient(a, b) is some(q) { ring.mul(q, b).equals_by_value(a) }
  }
}

proof fn the_laws_hold(ring: Integers, a: Integer, b: Integer, c: Integer) {
  require laws.never_overflows(ring)

  claim laws.laws_hold(ring, a, b, c)
  claim ring.mul(a, b) == ring.mul(b, a)
  claim (ring.mul(a, b) == ring.zero()) == (a == ring.zero() or b == ring.zero())

  (ab, bc, ac) = (ring.mul(a, b), ring.mul(b, c), ring.mul(a, c))
  products_regroup(a.value(), b.value(), c.value(), ab.value(), bc.value())
  products_distribute(a.value(), b.value(), c.value(), ring.add(b, c).value())
  products_distribute(c.value(), a.value(), b.value(), ring.add(a, b).value())
  ring.add(a, b).equals_by_value(ring.add(b, a))
  ring.add(ring.add(a, b), c).equals_by_value(ring.add(a, ring.add(b, c)))
  ring.add(a, ring.zero()).equals_by_value(a)
  ring.add(a, ring.neg(a)).equals_by_value(ring.zero())
  ring.sub(a, b).equals_by_value(ring.add(a, ring.neg(b)))
  ring.mul(ab, c).equals_by_value(ring.mul(a, bc))
  ring.mul(a, ring.one()).equals_by_value(a)
  ring.mul(ring.one(), a).equals_by_value(a)
  ring.mul(a, ring.add(b, c)).equals_by_value(ring.add(ab, ac))
  ring.mul(ring.add(a, b), c).equals_by_value(ring.add(ac, bc))
  ab.equals_by_value(ring.mul(b, a))
  ab.equals_by_value(ring.zero())
  a.equals_by_value(ring.zero())
  b.equals_by_value(ring.zero())
}

proof fn products_regroup(a: Int, b: Int, c: Int, ab: Int, bc: Int) {
  require ab == a * b, bc == b * c
  claim ab * c == a * bc and (ab == 0) == (a == 0 or b == 0)
}

proof fn products_distribute(a: Int, b: Int, c: Int, sum: Int) {
  require sum == b + c
  claim a * sum == a * b + a * c
}
