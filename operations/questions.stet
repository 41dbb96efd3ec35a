// Exact questions about a root. Each is about the real number itself, so the answer doesn't depend
// on how wide its interval is.

part of roots

// Returns how many times this is a root of the polynomial that was given. That changes sign here if
// the number is odd, and only touches zero if it's even.
pub fn Root.multiplicity(self) -> Int {
  claim terminates

  // Each derivative has the root one time fewer, until one doesn't have it at all.
  var count = 1, rest: Polynomial<F> = @repeats
  while rest.coefficients.size > 1 and @sign_of(rest) == 0 {
    decreases rest.coefficients.size

    count += 1
    rest = rest.derivative()
  }

  count
}

// Returns -1, 0 or 1, as q is negative, zero or positive at the root. It costs about as much as a
// gcd of the two polynomials.
pub fn Root.sign_of(self, q: Polynomial<F>) -> Int {
  require q.ring == @crossing.ring

  claim terminates

  if @is_exact() or q.coefficients.size <= 1 { return q.ring.sign(q.evaluate(@low)) }
  sturm.relative_sign(@crossing, q, @low, @high) * @sign_at_high
}

// Returns -1, 0 or 1, as the root is below, equal to or above the number.
pub fn Root.compare_to(self, number: F.Element) -> Int {
  claim terminates

  field = @crossing.ring
  x = field.reduce(number)
  if @is_exact() { return order(field, @low, x) }
  if order(field, x, @low) <= 0 { return 1 }
  if order(field, x, @high) >= 0 { return -1 }

  // Inside the interval, the polynomial has one sign above the root, and the other below it.
  -field.sign(@crossing.evaluate(x)) * @sign_at_high
}

// Returns -1, 0 or 1, as this root is below, equal to or above other, which may be a root of a
// different polynomial. To sort roots, use roots.sort_with((a, b) => a.compare(b) < 0).
pub fn Root.compare(self, other: Root<F>) -> Int {
  require @crossing.ring == other.crossing.ring

  claim terminates

  if other.is_exact() { return @compare_to(other.low) }
  if @compare_to(other.low) <= 0 { return -1 }
  if @compare_to(other.high) >= 0 { return 1 }

  // This root is inside the other's interval, where a sign says which side it's on.
  @sign_of(other.crossing) * other.sign_at_high
}

// Returns -1, 0 or 1, as a is below, equal to or above b.
fn order<F: OrderedField>(field: F, a: F.Element, b: F.Element) -> Int {
  field.sign(field.sub(a, b))
}
