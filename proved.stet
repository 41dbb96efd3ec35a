// Shows that the modular rings obey the laws that the theorems assume. This file is only here for
// its proofs, and can't be imported.
import big
import ./laws
import ./modular { Modular, PrimeField }

pub proof fn modular_obeys_the_laws(ring: Modular) {
  claim laws.is_ring(ring) and laws.commutes(ring) and laws.has_true_inverses(ring)

  prove every a: Int {
    every b: Int {
      every c: Int {
        if laws.is_element(ring, a) and laws.is_element(ring, b) and laws.is_element(ring, c) {
          laws.laws_hold(ring, a, b, c)
        }
      }
    }
  } by {
    products_of_residues(a, b, c, ring.modulus)
  }

  unfold laws.is_ring(ring)
  unfold laws.commutes(ring)
}

pub proof fn a_prime_field_obeys_the_laws(ring: PrimeField) {
  claim laws.is_ring(ring) and laws.commutes(ring) and laws.has_true_inverses(ring)

  prove every a: Int {
    every b: Int {
      every c: Int {
        if laws.is_element(ring, a) and laws.is_element(ring, b) and laws.is_element(ring, c) {
          laws.laws_hold(ring, a, b, c)
        }
      }
    }
  } by {
    products_of_residues(a, b, c, ring.modulus())
  }

  unfold laws.is_ring(ring)
  unfold laws.commutes(ring)
}

proof fn products_of_residues(a: Int, b: Int, c: Int, m: Int) {
  require 0 <= a < m, 0 <= b < m, 0 <= c < m
  claim (a * b % m) * c % m == a * (b * c % m) % m
  claim a * ((b + c) % m) % m == (a * b % m + a * c % m) % m
  claim ((a + b) % m) * c % m == (a * c % m + b * c % m) % m

  reduce_a_factor(a * b, c, m)
  reduce_a_factor(b * c, a, m)
  reduce_a_factor(b + c, a, m)
  reduce_a_factor(a + b, c, m)
  reduce_both_terms(a * b, a * c, m)
  reduce_both_terms(a * c, b * c, m)
}

proof fn reduce_a_factor(x: Int, y: Int, m: Int) {
  require x >= 0, y >= 0, m > 0
  claim (x % m) * y % m == x * y % m

  big.congruent_by_multiple(x * y, (x % m) * y, x / m * y, m)
  big.same_remainder(x * y, (x % m) * y, m)
}

proof fn reduce_both_terms(x: Int, y: Int, m: Int) {
  require x >= 0, y >= 0, m > 0
  claim (x % m + y % m) % m == (x + y) % m

  big.congruent_by_multiple(x + y, x % m + y % m, x / m + y / m, m)
  big.same_remainder(x + y, x % m + y % m, m)
}
