// Facts about the common factors of whole numbers. Nothing here is compiled.

import big { Nat }

// Euclid's algorithm, for numbers that aren't negative.
pub spec fn greatest_factor(a: Int, b: Int) -> Int {
  decreases max(b, 0)

  if a < 0 or b <= 0 { a } else { greatest_factor(b, a % b) }
}

pub spec fn are_coprime(a: Int, b: Int) -> Bool {
  opaque

  greatest_factor(max(a, -a), max(b, -b)) == 1
}

// Stet's big package proves its arithmetic, but only tests these two functions.
pub spec fn big_finds_factors() -> Bool {
  opaque

  (every a: Nat {
    every b: Nat {
      if a.gcd(b) returns common { common.value() == greatest_factor(a.value(), b.value()) }
    }
  })
    and every n: Nat {
      if n.trailing_zeros() returns twos { has_twos(n.value(), twos) }
    }
}

pub spec fn has_twos(n: Int, twos: Int?) -> Bool {
  count = twos else return n == 0
  count >= 0 and n % big.power(2, count) == 0 and n / big.power(2, count) % 2 == 1
}

// Returns what to multiply a and b by, so that they add up to their greatest factor.
pub spec fn bezout(a: Int, b: Int) -> (Int, Int) {
  opaque

  require a >= 0, b >= 0
  decreases b
  claim result.0 * a + result.1 * b == greatest_factor(a, b)

  if b == 0 { return (1, 0) }
  (u, v) = bezout(b, a % b)
  prove a % b == a - a / b * b
  (v, u - a / b * v)
}

// Returns what's left of a and b without their greatest factor.
pub spec fn cofactors(a: Int, b: Int) -> (Int, Int) {
  opaque

  require a >= 0, b >= 0
  decreases b
  claim result.0 * greatest_factor(a, b) == a and result.1 * greatest_factor(a, b) == b
  claim result.0 >= 0 and result.1 >= 0 and greatest_factor(a, b) >= 0

  if b == 0 { return (1, 0) }
  (of_b, of_remainder) = cofactors(b, a % b)
  prove a == a / b * b + a % b
  (a / b * of_b + of_remainder, of_b)
}

// Returns what to multiply two coprime numbers by, so that they add up to one.
pub spec fn making_one(a: Int, b: Int) -> (Int, Int) {
  opaque

  require are_coprime(a, b)
  claim result.0 * a + result.1 * b == 1

  unfold are_coprime(a, b)
  (u, v) = bezout(max(a, -a), max(b, -b))
  (if a < 0 { -u } else { u }, if b < 0 { -v } else { v })
}

pub proof fn numbers_that_make_one_are_coprime(a: Int, b: Int, u: Int, v: Int) {
  require u * a + v * b == 1
  claim are_coprime(a, b)

  (common, left) = (greatest_factor(max(a, -a), max(b, -b)), cofactors(max(a, -a), max(b, -b)))
  (of_a, of_b) = (if a < 0 { -left.0 } else { left.0 }, if b < 0 { -left.1 } else { left.1 })
  prove (u * of_a + v * of_b) * common == 1
}

// A number has just one form as a fraction in its lowest terms.
pub proof fn lowest_terms_are_unique(a: Int, b: Int, c: Int, d: Int) {
  require b > 0, d > 0, are_coprime(a, b), are_coprime(c, d), a * d == c * b
  claim a == c and b == d

  lowest_terms_are_lowest(a, b, c, d)
  lowest_terms_are_lowest(c, d, a, b)
}

proof fn lowest_terms_are_lowest(a: Int, b: Int, c: Int, d: Int) {
  require b > 0, d > 0, are_coprime(a, b), a * d == c * b
  claim b <= d

  (u, v) = making_one(a, b)
  big.multiply_both_sides(d, u * a + v * b, 1)
}

// Dividing a and b by common leaves nothing over, and nothing else that they share.
pub spec fn is_greatest_factor(common: Int, a: Int, b: Int) -> Bool {
  opaque

  common > 0
    and a / common * common == a
    and b / common * common == b
    and are_coprime(a / common, b / common)
}

pub proof fn coprime_cofactors(common: Int, a: Int, b: Int, of_a: Int, of_b: Int) {
  require common > 0,
    of_a >= 0,
    of_b >= 0,
    of_a * common == a,
    of_b * common == b,
    are_coprime(of_a, of_b)
  claim is_greatest_factor(common, a, b)
}

proof fn twos_add_no_common_factor(a: Int, odd: Int, count: Int) {
  require are_coprime(a, odd), odd > 0, odd % 2 == 1 or count <= 0
  decreases max(count, 0)
  claim are_coprime(big.power(2, count) * a, odd) and are_coprime(odd, big.power(2, count) * a)

  if count > 0 {
    twos_add_no_common_factor(a, odd, count - 1)
    (half, x) = (odd / 2, big.power(2, count - 1) * a)
    (u, v) = making_one(x, odd)
    numbers_that_make_one_are_coprime(2 * x, odd, -u * half, v + u * x)
  }
}

// The twos that two numbers share can be counted apart from the rest of their common factor.
pub proof fn taking_out_the_twos(a: Int, a_twos: Int, b: Int, b_twos: Int) {
  spec (odd_a, odd_b) = (a / big.power(2, a_twos), b / big.power(2, b_twos))
  spec shared = min(a_twos, b_twos)
  spec odd_common = greatest_factor(odd_a, odd_b)

  require a >= 0, b >= 0, has_twos(a, a_twos), has_twos(b, b_twos)

  claim is_greatest_factor(odd_common * big.power(2, shared), a, b)

  (of_a, of_b) = cofactors(odd_a, odd_b)
  cofactors_are_coprime(odd_a, odd_b)

  // Only one of the two has any twos left, and the other is odd.
  twos_add_no_common_factor(of_a, of_b, a_twos - shared)

  // It may be either of them.
  twos_add_no_common_factor(of_b, of_a, b_twos - shared)
  regrouping_the_twos(a, a_twos, shared, of_a, odd_common)
  regrouping_the_twos(b, b_twos, shared, of_b, odd_common)
  coprime_cofactors(
    odd_common * big.power(2, shared),
    a,
    b,
    big.power(2, a_twos - shared) * of_a,
    big.power(2, b_twos - shared) * of_b,
  )
}

proof fn cofactors_are_coprime(a: Int, b: Int) {
  require a > 0, b >= 0
  claim are_coprime(cofactors(a, b).0, cofactors(a, b).1)

  ((of_a, of_b), (u, v), common) = (cofactors(a, b), bezout(a, b), greatest_factor(a, b))
  numbers_that_make_one_are_coprime(of_a, of_b, u, v)
}

proof fn regrouping_the_twos(n: Int, twos: Int, shared: Int, own: Int, common: Int) {
  require n >= 0, 0 <= shared <= twos, has_twos(n, twos), own * common == n / big.power(2, twos)
  claim (big.power(2, twos - shared) * own) * (common * big.power(2, shared)) == n

  big.exponents_add(2, twos - shared, shared)
}

pub proof fn signs_dont_affect_factors(a: Int, b: Int) {
  claim are_coprime(-a, b) == are_coprime(a, b)
}

pub proof fn order_doesnt_affect_factors(a: Int, b: Int) {
  claim if are_coprime(a, b) { are_coprime(b, a) and are_coprime(-b, -a) }
}

pub proof fn factors_stay_coprime(a: Int, with_a: Int, b: Int, with_b: Int) {
  require are_coprime(a * with_a, b * with_b)
  claim are_coprime(a, b)

  (u, v) = making_one(a * with_a, b * with_b)
  numbers_that_make_one_are_coprime(a, b, u * with_a, v * with_b)
}

pub proof fn products_stay_coprime(a: Int, b: Int, c: Int) {
  require are_coprime(a, b), are_coprime(a, c)
  claim are_coprime(a, b * c) and are_coprime(b * c, a)

  ((u, v), (w, x)) = (making_one(a, b), making_one(a, c))
  numbers_that_make_one_are_coprime(a, b * c, u + v * b * w, v * x)
}

// No factor of the numerator of p / (q * shared) + r / (s * shared) is also one of q.
pub proof fn a_cross_sum_stays_coprime(
  p: Int,
  q: Int,
  shared: Int,
  r: Int,
  s: Int,
  factor: Int,
  other: Int,
) {
  require are_coprime(p, q * shared), are_coprime(q, s), factor * other == p * s + r * q
  claim are_coprime(factor, q)

  factors_stay_coprime(p, 1, q, shared)
  products_stay_coprime(q, p, s)
  (u, v) = making_one(p * s, q)
  numbers_that_make_one_are_coprime(factor, q, u * other, v - u * r)
}

pub proof fn the_factor_of_one(a: Int, b: Int) {
  claim if a >= 0 and b >= 0 and (a == 1 or b == 1) { is_greatest_factor(1, a, b) }
}

pub proof fn the_factor_of_zero(n: Int) {
  claim if n > 0 { is_greatest_factor(n, 0, n) and is_greatest_factor(n, n, 0) }
}

pub proof fn cancelling_the_greatest_factor(common: Int, a: Int, b: Int) {
  claim if is_greatest_factor(common, a, b) {
    common > 0
      and a / common * b == a * (b / common)
      and are_coprime(a / common, b / common)
      and are_coprime(-(a / common), b / common)
  }
}

pub spec fn is_prime(n: Int) -> Bool {
  n >= 2 and every d in 2..n { n % d != 0 }
}

pub proof fn a_prime_shares_no_factor(prime: Int, a: Int) {
  require is_prime(prime), 0 < a < prime
  claim greatest_factor(prime, a) == 1

  (common, (of_prime, of_a)) = (greatest_factor(prime, a), cofactors(prime, a))
  big.division_is_unique(prime, common, of_prime, 0)
}
