import ../integers { Integers }

// Any constant multiple would give a right gcd, so this is what shows that the coefficients are as
// small as they should be. The example is Knuth's.
test "the sequence is the one in the textbook" {
  var sequence = Subresultants.new(
    Polynomial.from_ints(Integers {}, [-5, 2, 8, -3, -3, 0, 1, 0, 1]),
    Polynomial.from_ints(Integers {}, [21, -9, -4, 0, 5, 0, 3]),
  )

  members: List<List<Int>> = [[-9, 0, 3, 0, -15], [-245, 125, 65], [12300, -9326], [260708], []]
  for member in members {
    _ = sequence.advance()
    expect sequence.current == Polynomial.from_ints(Integers {}, member)
  }
}
