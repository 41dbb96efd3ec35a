// A ring of our own: the field of 256 bytes that QR codes use.
import ../rings { CommutativeRing, IntegralDomain, Ring, RingWithInverses }

pub data Gf256 {}

pub Gf256 is Ring, CommutativeRing, RingWithInverses, IntegralDomain {
  Element = u8

  fn zero(self) -> u8 { 0 }
  fn one(self) -> u8 { 1 }
  fn add(self, a: u8, b: u8) -> u8 { a ^ b }
  fn neg(self, a: u8) -> u8 { a }

  // This is long multiplication without carries, modulo x^8 + x^4 + x^3 + x^2 + 1.
  fn mul(self, a: u8, b: u8) -> u8 {
    var product: u8 = 0, shifted = a
    for bit in 0..8 {
      if (b >> bit) & 1 == 1 { product ^= shifted }
      shifted = (shifted <<% 1) ^ (if shifted >= 0x80 { 0x1d } else { 0 })
    }

    product
  }

  // A real codec would look this up in a table.
  fn inverse(self, a: u8) -> u8? {
    for b in 1..=255 {
      if @mul(a, u8(b)) == 1 { return u8(b) }
    }

    none
  }

  fn exact_quotient(self, a: u8, b: u8) -> u8? { @mul(a, try @inverse(b)) }
}
