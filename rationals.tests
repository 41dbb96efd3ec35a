type Nonzero = i16 where it != 0

test "a fraction is kept in its lowest terms, with its sign on top" {
  expect "{Rational(6, -4)} {Rational(-6, -3)} {Rational(0, -5)}" == "-3/2 2 0"
  expect Rational(0, -5) == Rational(0)
  expect "{Rational(Int.min_value(), -1)}" == "9223372036854775808"
}

test "nothing is divided by zero" {
  expect Rational.from_integers(Integer.from_int(1), Integer.from_int(0)) is none
  expect Rational(1).div(Rational(0)) is none and Rationals {}.inverse(Rational(0)) is none
}

test "arithmetic follows the school rules" (top: (i16, i16), bottom: (Nonzero, Nonzero)) {
  (a, b, c, d) = (Int(top.0), Int(bottom.0), Int(top.1), Int(bottom.1))
  (x, y) = (Rational(a, b), Rational(c, d))
  expect x.numerator.mul_int(b) == x.denominator.mul_int(a) and x.denominator.sign() == 1
  expect x.numerator.magnitude.gcd(x.denominator.magnitude).to_u64() == 1
  expect x.add(y) == Rational(a * d + c * b, b * d)
  expect x.sub(y) == Rational(a * d - c * b, b * d)
  expect x.mul(y) == Rational(a * c, b * d)
  expect x.compare(y) == (a * d - c * b).sign() * (b * d).sign()
  if c != 0 { expect x.div(y) == Rational(a * d, b * c) }
}

test "a float is converted exactly" {
  expect Rational.from_float(-0.375) == Rational(-3, 8)
  expect Rational.from_float(0.1) == Rational(3602879701896397, 1 << 55)
  expect Rational.from_float(F64.from_bits(1))?.denominator == Integer.from_int(1).shl(1074)
  expect Rational.from_float(F64.infinity()) is none and Rational.from_float(0.0 / 0.0) is none
  expect Rational.from_integer(Integer.from_int(1).shl(1024)).to_float() is none
}

test "a fraction becomes the nearest float, and a tie goes to the even one" {
  expect Rational((1 << 53) + 1).to_float() == 9007199254740992.0
  expect Rational((1 << 53) + 3).to_float() == 9007199254740996.0
  expect Rational(-(1 << 53) - 1).to_float() == -9007199254740992.0
  expect Rational(1, 10).to_float() == 0.1
}

test "any finite float comes back the same" (bits: u64) {
  x = F64.from_bits(bits)
  if x.is_finite() { expect Rational.from_float(x)?.to_float() == x }
}

// The claims take these two on trust, so this compares them with plain loops, on numbers of several
// words that share a factor.
test "big finds common factors and counts twos" (words: [[u64; 3]; 3], twos: (u8, u8)) {
  shared = Nat.from_limbs(words[0])
  a = Nat.from_limbs(words[1]).mul(shared).shl(Int(twos.0))
  b = Nat.from_limbs(words[2]).mul(shared).shl(Int(twos.1))

  var common = a, rest = b
  while common.div_rem(rest) is some(division) { (common, rest) = (rest, division.remainder) }
  expect a.gcd(b) == common and common_factor(a, b) == common

  var count = 0
  while count < a.bit_length() and not a.has_bit(count) { count += 1 }
  expect a.trailing_zeros() == if a.is_zero() { none } else { count }
}

test "the content leaves whole numbers with no common factor" (
  tops: List<i16>,
  bottoms: [Nonzero; 3],
) {
  fractions = (tops + [12]).map(top => Rational(top, bottoms[Int(top).floor_mod(3)]))
  content = Rationals {}.content(fractions)
  var common = Nat.zero()
  for fraction in fractions {
    left = fraction.div(content) else panic("the content isn't zero")
    expect left.is_whole()
    common = common.gcd(left.numerator.magnitude)
  }

  expect common.to_u64() == 1
}
