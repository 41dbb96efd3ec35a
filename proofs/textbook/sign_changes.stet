// Counting the changes in a list of signs.

part of textbook

// The last of the first n signs that isn't zero, if any is.
internal spec fn last_sign(signs: [Int], n: Int) -> Int {
  if not 0 < n <= signs.size { return 0 }
  if signs[n - 1] != 0 { signs[n - 1] } else { last_sign(signs, n - 1) }
}

// How often the first n signs change, leaving out zeros.
internal spec fn changes(signs: [Int], n: Int) -> Int {
  if not 0 < n <= signs.size { return 0 }
  changes(signs, n - 1) + if signs[n - 1] * last_sign(signs, n - 1) < 0 { 1 } else { 0 }
}

// The signs along a Sturm chain at any point. A zero after the first sign is between opposite ones.
internal spec fn are_sturm_signs(signs: [Int]) -> Bool {
  signs.size > 0 and (signs[0] != 0 or signs.size > 1) and every i in 1..signs.size {
    if signs[i] == 0 {
      i + 1 < signs.size and signs[i - 1] != 0 and signs[i + 1] == -signs[i - 1]
    }
  }
}

// Giving each zero a sign only changes the count if it's the first.
proof fn filling_in_zeros(signs: [Int], filled: [Int], n: Int) {
  require are_sturm_signs(signs), filled.size == signs.size, 0 < n <= signs.size, signs[n - 1] != 0
  require every i, sign in filled {
    (sign == 1 or sign == -1) and (signs[i] == 0 or signs[i] == sign)
  }

  decreases n

  claim changes(filled, n)
    == changes(signs, n) + if signs[0] == 0 and filled[0] != filled[1] { 1 } else { 0 }

  if n > 1 and signs[n - 2] != 0 {
    filling_in_zeros(signs, filled, n - 1)
  } else if n > 2 {
    filling_in_zeros(signs, filled, n - 2)
  }
}
