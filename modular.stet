// The integers modulo a number that's chosen at run time, as coefficients.

pub module

part proofs/modular

import big
import ./laws
import ./proofs/factors { greatest_factor }
import ./rings { CommutativeRing, IntegralDomain, Ring, RingWithInverses }

pub type Modulus = Int where it >= 1

// Any Int can be given as a coefficient, and those that come back are in 0..modulus.
pub data Modular { modulus: Modulus }

pub Modular is Ring, CommutativeRing {
  Element = Int

  fn zero(self) -> Int { 0 }
  fn one(self) -> Int { @residue(1) }
  fn add(self, a: Int, b: Int) -> Int { @residue(i128(a) + b) }
  fn neg(self, a: Int) -> Int { @residue(-i128(a)) }
  fn sub(self, a: Int, b: Int) -> Int { @residue(i128(a) - b) }
  fn mul(self, a: Int, b: Int) -> Int { @residue(i128(a) * b) }
  fn reduce(self, a: Int) -> Int { @residue(a) }
}

pub Modular is RingWithInverses {
  // This is Euclid's extended algorithm. Each remainder is its factor times a, modulo the modulus.
  fn inverse(self, a: Int) -> Int? {
    claim if result is some(b) { 0 <= b < @modulus and @mul(b, @reduce(a)) == @one() }
    claim (result is not none) == (greatest_factor(@modulus, @reduce(a)) == 1)

    spec unit = @residue(a)
    var remainder = @modulus, next_remainder = @residue(a), factor = 0, next_factor = @one()
    while next_remainder > 0 {
      invariant remainder >= 0
        and next_remainder >= 0
        and 0 <= factor < @modulus
        and 0 <= next_factor < @modulus
      invariant greatest_factor(remainder, next_remainder) == greatest_factor(@modulus, unit)
      invariant big.is_congruent(factor * unit, remainder, @modulus)
      invariant big.is_congruent(next_factor * unit, next_remainder, @modulus)

      quotient = remainder / next_remainder
      proof euclid_step(self, unit, (remainder, factor), (next_remainder, next_factor))
      (remainder, next_remainder) = (next_remainder, remainder % next_remainder)
      (factor, next_factor) = (next_factor, @sub(factor, @mul(quotient, next_factor)))
    }

    proof big.same_remainder(factor * unit, remainder, @modulus)
    if remainder == 1 { factor } else { none }
  }
}

fn Modular.residue(self, n: i128) -> Int {
  remainder = Int(n % @modulus)
  if remainder < 0 { remainder + @modulus } else { remainder }
}

// The integers modulo a prime. Unlike Modular, this is an integral domain, so it has gcds.
pub type PrimeField { residues: Modular }

PrimeField is Equal

pub data NotPrime { modulus: Int }

NotPrime is Shown {
  fn text(self) -> LogLine { "{@modulus} isn't prime" }
}

pub fn PrimeField.new(modulus: Int) -> PrimeField fails NotPrime {
  if modulus < 2 or not is_prime(modulus) { fail NotPrime { modulus } }
  PrimeField { residues: Modular { modulus } }
}

pub fn PrimeField.modulus(self) -> Modulus { @residues.modulus }

pub PrimeField is Ring, CommutativeRing, RingWithInverses, IntegralDomain {
  Element = Int

  fn zero(self) -> Int { @residues.zero() }
  fn one(self) -> Int { @residues.one() }
  fn add(self, a: Int, b: Int) -> Int { @residues.add(a, b) }
  fn neg(self, a: Int) -> Int { @residues.neg(a) }
  fn sub(self, a: Int, b: Int) -> Int { @residues.sub(a, b) }
  fn mul(self, a: Int, b: Int) -> Int { @residues.mul(a, b) }
  fn reduce(self, a: Int) -> Int { @residues.reduce(a) }
  fn inverse(self, a: Int) -> Int? { @residues.inverse(a) }
  fn exact_quotient(self, a: Int, b: Int) -> Int? { @mul(a, try @inverse(b)) }
}

// No composite number below 3 * 10^23 passes the Miller-Rabin test for all of these bases, so for
// an Int the answer is certain.
const witnesses = [2, 3, 5, 7, 11, 13, 17, 19, 23, 29, 31, 37]

fn is_prime(n: Int) -> Bool {
  require n >= 2

  witnesses.has(n) or witnesses.all(base => passes_miller_rabin(Modular { modulus: n }, base))
}

// Modulo a prime p, base^(p - 1) is 1, and the only square roots of 1 are 1 and -1.
fn passes_miller_rabin(ring: Modular, base: Int) -> Bool {
  var exponent = ring.modulus - 1
  while exponent > 0 and exponent % 2 == 0 {
    exponent /= 2
    if ring.power(base, exponent) == ring.modulus - 1 { return true }
  }

  ring.power(base, exponent) == 1
}

fn Modular.power(self, base: Int, exponent: Int) -> Int {
  var product = @one(), square = base, rest = exponent
  while rest > 0 {
    if rest % 2 == 1 { product = @mul(product, square) }
    square = @mul(square, square)
    rest /= 2
  }

  product
}
