// The integers modulo a number that's chosen at run time, as coefficients.

pub module

import ./rings { Ring }

pub type Modulus = Int where it >= 1

// Any Int can be given as a coefficient, and those that come back are in 0..modulus.
pub data Modular { modulus: Modulus }

pub Modular is Ring {
  Element = Int

  fn zero(self) -> Int { 0 }
  fn one(self) -> Int { @residue(1) }
  fn add(self, a: Int, b: Int) -> Int { @residue(i128(a) + b) }
  fn neg(self, a: Int) -> Int { @residue(-i128(a)) }
  fn sub(self, a: Int, b: Int) -> Int { @residue(i128(a) - b) }
  fn mul(self, a: Int, b: Int) -> Int { @residue(i128(a) * b) }
  fn reduce(self, a: Int) -> Int { @residue(a) }
}

fn Modular.residue(self, n: i128) -> Int {
  remainder = Int(n % @modulus)
  if remainder < 0 { remainder + @modulus } else { remainder }
}
