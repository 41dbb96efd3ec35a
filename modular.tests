import big { Integer }

fn plain_residue(n: Integer, modulus: Modulus) -> Int? {
  (try n.div_rem_floor(Integer.from_int(modulus))).remainder.to_int()
}

test "arithmetic agrees with big integers, up to the largest modulus" (a: Int, b: Int, m: Modulus) {
  modulus = each(m, Int.max_value())
  ring = Modular { modulus }
  (x, y) = (Integer.from_int(a), Integer.from_int(b))
  expect ring.reduce(a) == plain_residue(x, modulus)
  expect ring.neg(a) == plain_residue(x.neg(), modulus)
  expect ring.add(a, b) == plain_residue(x.add(y), modulus)
  expect ring.sub(a, b) == plain_residue(x.sub(y), modulus)
  expect ring.mul(a, b) == plain_residue(x.mul(y), modulus)
}
