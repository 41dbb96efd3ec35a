// Shows that the modular rings obey the laws that the theorems assume. This file is only here for
// its proofs, and can't be imported. It imports every public module, so that they're all checked
// against the claim in polynomial.stet that lists the ways to make a polynomial.
import ./integers
import ./laws
import ./modular { Modular, PrimeField }
import ./operations/factors
import ./polynomial
import ./rationals
import ./rings
import ./roots
import ./textbook

pub proof fn modular_obeys_the_laws(ring: Modular) {
  claim laws.is_ring(ring) and laws.commutes(ring) and laws.has_true_inverses(ring)

  prove every a: Int {
    every b: Int {
      every c: Int {
        if laws.is_element(ring, a) and laws.is_element(ring, b) and laws.is_element(ring, c) {
          laws.laws_hold(ring, a, b, c)
        }
      }
    }
  } by {
    products_of_residues(a, b, c, ring.modulus)
  }
}

pub proof fn a_prime_field_obeys_the_laws(ring: PrimeField) {
  claim laws.is_ring(ring) and laws.commutes(ring) and laws.has_true_inverses(ring)

  prove every a: Int {
    every b: Int {
      every c: Int {
        if laws.is_element(ring, a) and laws.is_element(ring, b) and laws.is_element(ring, c) {
          laws.laws_hold(ring, a, b, c)
        }
      }
    }
  } by {
    products_of_residues(a, b, c, ring.modulus())
  }
}

// That PrimeField.new accepts only primes is left to the tests.
pub proof fn a_prime_field_is_a_field(field: PrimeField) {
  require factors.is_prime(field.modulus())
  claim laws.has_no_zero_divisors(field)
    and laws.has_every_inverse(field)
    and laws.has_true_quotients(field)

  prove every a: Int {
    every b: Int {
      if laws.is_element(field, a) and laws.is_nonzero(field, b) {
        field.inverse(b) is some(inverse)
          and field.mul(field.mul(a, inverse), b) == a
          and (a == 0 or field.mul(a, b) != 0)
      }
    }
  } by {
    factors.a_prime_shares_no_factor(field.modulus(), b)
    if field.inverse(b) is some(inverse) {
      products_of_residues(a, inverse, b, field.modulus())
      products_of_residues(a, b, inverse, field.modulus())
    }
  }
}

proof fn products_of_residues(a: Int, b: Int, c: Int, m: Int) {
  require 0 <= a < m, 0 <= b < m, 0 <= c < m
  claim (a * b % m) * c % m == a * (b * c % m) % m
  claim a * ((b + c) % m) % m == (a * b % m + a * c % m) % m
  claim ((a + b) % m) * c % m == (a * c % m + b * c % m) % m
}
