import big { Integer }

fn plain_residue(n: Integer, modulus: Modulus) -> Int? {
  (try n.div_rem_floor(Integer.from_int(modulus))).remainder.to_int()
}

test "arithmetic agrees with big integers, up to the largest modulus" (a: Int, b: Int, m: Modulus) {
  modulus = each(m, Int.max_value())
  ring = Modular { modulus }
  (x, y) = (Integer.from_int(a), Integer.from_int(b))
  expect ring.reduce(a) == plain_residue(x, modulus)
  expect ring.neg(a) == plain_residue(x.neg(), modulus)
  expect ring.add(a, b) == plain_residue(x.add(y), modulus)
  expect ring.sub(a, b) == plain_residue(x.sub(y), modulus)
  expect ring.mul(a, b) == plain_residue(x.mul(y), modulus)
}

test "a number has an inverse exactly when it shares no factor with the modulus" (
  a: Int,
  m: Modulus,
) {
  modulus = each(m, Int.max_value())
  ring = Modular { modulus }
  inverse = ring.inverse(a)
  expect (inverse is not none) == (ring.reduce(a).gcd(modulus) == 1)
  if inverse is some(b) { expect 0 <= b < modulus and ring.mul(a, b) == ring.one() }
}
