// The modular rings obey the laws that the theorems assume.

part of modular

pub proof fn modular_obeys_the_laws(ring: Modular) {
  claim laws.is_ring(ring) and laws.commutes(ring) and laws.has_true_inverses(ring)

  prove every a: Int {
    every b: Int {
      every c: Int {
        if laws.is_element(ring, a) and laws.is_element(ring, b) and laws.is_element(ring, c) {
          laws.laws_hold(ring, a, b, c)
        }
      }
    }
  } by {
    products_of_residues(a, b, c, ring.modulus)
  }
}

pub proof fn a_prime_field_obeys_the_laws(ring: PrimeField) {
  claim laws.is_ring(ring) and laws.commutes(ring) and laws.has_true_inverses(ring)

  prove every a: Int {
    every b: Int {
      every c: Int {
        if laws.is_element(ring, a) and laws.is_element(ring, b) and laws.is_element(ring, c) {
          laws.laws_hold(ring, a, b, c)
        }
      }
    }
  } by {
    products_of_residues(a, b, c, ring.modulus())
  }
}

// That PrimeField.new accepts only primes is left to the tests.
pub proof fn a_prime_field_is_a_field(field: PrimeField) {
  require factors.is_prime(field.modulus())
  claim laws.has_no_zero_divisors(field)
    and laws.has_every_inverse(field)
    and laws.has_true_quotients(field)

  prove every a: Int {
    every b: Int {
      if laws.is_element(field, a) and laws.is_nonzero(field, b) {
        field.inverse(b) is some(inverse)
          and field.mul(field.mul(a, inverse), b) == a
          and (a == 0 or field.mul(a, b) != 0)
      }
    }
  } by {
    factors.a_prime_shares_no_factor(field.modulus(), b)
    if field.inverse(b) is some(inverse) {
      products_of_residues(a, inverse, b, field.modulus())
      products_of_residues(a, b, inverse, field.modulus())
    }
  }
}

proof fn products_of_residues(a: Int, b: Int, c: Int, m: Int) {
  require 0 <= a < m, 0 <= b < m, 0 <= c < m
  claim (a * b % m) * c % m == a * (b * c % m) % m
  claim a * ((b + c) % m) % m == (a * b % m + a * c % m) % m
  claim ((a + b) % m) * c % m == (a * c % m + b * c % m) % m
}

// Each row of Euclid's algorithm is a remainder and its factor.
proof fn euclid_step(ring: Modular, unit: Int, row: (Int, Int), next: (Int, Int)) {
  spec m = ring.modulus

  require row.0 >= 0, next.0 > 0, 0 <= row.1 < m, 0 <= next.1 < m
  require big.is_congruent(row.1 * unit, row.0, m), big.is_congruent(next.1 * unit, next.0, m)

  claim big.is_congruent(
    ring.sub(row.1, ring.mul(row.0 / next.0, next.1)) * unit,
    row.0 % next.0,
    m,
  )

  quotient = row.0 / next.0
  product = ring.mul(quotient, next.1)
  factor = ring.sub(row.1, product)
  wraps = quotient * next.1 / m + if row.1 < product { 1 } else { 0 }
  prove factor == row.1 - quotient * next.1 + wraps * m
  (i, j) = ((row.1 * unit - row.0) / m, (next.1 * unit - next.0) / m)
  prove row.1 * unit == row.0 + i * m and next.1 * unit == next.0 + j * m
  big.congruent_by_multiple(factor * unit, row.0 % next.0, i - quotient * j + wraps * unit, m)
}
