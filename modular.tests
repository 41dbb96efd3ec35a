import big { Integer }

fn plain_residue(n: Integer, modulus: Modulus) -> Int? {
  (try n.div_rem_floor(Integer.from_int(modulus))).remainder.to_int()
}

test "arithmetic agrees with big integers, up to the largest modulus" (a: Int, b: Int, m: Modulus) {
  modulus = each(m, Int.max_value())
  ring = Modular { modulus }
  (x, y) = (Integer.from_int(a), Integer.from_int(b))
  expect ring.reduce(a) == plain_residue(x, modulus)
  expect ring.neg(a) == plain_residue(x.neg(), modulus)
  expect ring.add(a, b) == plain_residue(x.add(y), modulus)
  expect ring.sub(a, b) == plain_residue(x.sub(y), modulus)
  expect ring.mul(a, b) == plain_residue(x.mul(y), modulus)
}

test "a number has an inverse exactly when it shares no factor with the modulus" (
  a: Int,
  m: Modulus,
) {
  modulus = each(m, Int.max_value())
  ring = Modular { modulus }
  inverse = ring.inverse(a)
  expect (inverse is not none) == (ring.reduce(a).gcd(modulus) == 1)
  if inverse is some(b) { expect 0 <= b < modulus and ring.mul(a, b) == ring.one() }
}

test "a small modulus makes a field exactly when trial division finds no factor" {
  for n in -3..5000 {
    if n >= 2 and every d in 2..=n.isqrt() { n % d != 0 } {
      expect PrimeField.new(n).modulus() == n
    } else {
      expect PrimeField.new(n) fails NotPrime { modulus: n }
    }
  }
}

test "large primes are accepted, and composites that fool most bases aren't" {
  for prime in [998_244_353, (1 << 61) - 1, 9_223_372_036_854_775_783] {
    expect PrimeField.new(prime).modulus() == prime
  }

  for composite in [
    3_215_031_751,
    341_550_071_728_321,
    3_825_123_056_546_413_051,
    Int.max_value(),
  ] {
    expect PrimeField.new(composite) fails NotPrime { .. }
  }
}
