// The integers modulo a number that's chosen at run time, as coefficients.

pub module

import ./rings { CommutativeRing, Ring, RingWithInverses }

pub type Modulus = Int where it >= 1

// Any Int can be given as a coefficient, and those that come back are in 0..modulus.
pub data Modular { modulus: Modulus }

pub Modular is Ring, CommutativeRing {
  Element = Int

  fn zero(self) -> Int { 0 }
  fn one(self) -> Int { @residue(1) }
  fn add(self, a: Int, b: Int) -> Int { @residue(i128(a) + b) }
  fn neg(self, a: Int) -> Int { @residue(-i128(a)) }
  fn sub(self, a: Int, b: Int) -> Int { @residue(i128(a) - b) }
  fn mul(self, a: Int, b: Int) -> Int { @residue(i128(a) * b) }
  fn reduce(self, a: Int) -> Int { @residue(a) }
}

pub Modular is RingWithInverses {
  // This is Euclid's extended algorithm. Each remainder is its factor times a, modulo the modulus.
  fn inverse(self, a: Int) -> Int? {
    var remainder = @modulus, next_remainder = @residue(a), factor = 0, next_factor = @one()
    while next_remainder > 0 {
      quotient = remainder / next_remainder
      (remainder, next_remainder) = (next_remainder, remainder % next_remainder)
      (factor, next_factor) = (next_factor, @sub(factor, @mul(quotient, next_factor)))
    }

    if remainder == 1 { factor } else { none }
  }
}

fn Modular.residue(self, n: i128) -> Int {
  remainder = Int(n % @modulus)
  if remainder < 0 { remainder + @modulus } else { remainder }
}
