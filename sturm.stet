// Sturm chains, which count a polynomial's real roots between any two points, and find another
// polynomial's sign at one of them.

part proofs/sturm/signed_remainders, proofs/sturm/chains, proofs/sturm/divided_chains
part proofs/sturm/relative_signs

import ./exact_division { without_content }
import ./laws { Extension, is_element, is_nonzero }
import ./polynomial { Polynomial, term_count }
import ./rings { OrderedField }
import ./subresultants { Subresultants }
import ./textbook {
  are_reals_for, derivative, divides, is_factor, is_root, scaled, sign_at, sign_without,
}

pub type SturmChain<F: OrderedField> {
  members: List<Polynomial<F>>,
  // What was divided out of the polynomial. It has each root one time fewer than that did.
  pub readonly repeats: Polynomial<F>,
} where members.size > 0

// Builds the chain of a polynomial that has the same roots as p, but each of them only once.
// Otherwise the whole chain would be zero at a repeated root, and tell us nothing there.
pub fn SturmChain.new(p: Polynomial<F>) -> SturmChain<F> {
  require not p.is_zero()

  members = chain_with_slope(without_content(p))
  repeated = members[members.size - 1]
  if repeated.degree() == 0 { return SturmChain { members, repeats: repeated } }

  // The quotient's own chain usually has shorter coefficients. But if dividing has filled in the
  // gaps between a few terms, it has far more members, so it's better to divide those of p's.
  simple = without_repeats(p, repeated)
  if term_count(simple) > term_count(p) {
    return SturmChain { members: each_without_repeats(members, repeated), repeats: repeated }
  }

  SturmChain { members: chain_with_slope(without_content(simple)), repeats: repeated }
}

fn without_repeats<F: OrderedField>(p: Polynomial<F>, repeated: Polynomial<F>) -> Polynomial<F> {
  division = p.div_rem(repeated.monic()) catch _ { panic("in a field, only zero has no inverse") }
  division.quotient
}

fn each_without_repeats<F: OrderedField>(
  members: [Polynomial<F>],
  repeated: Polynomial<F>,
) -> List<Polynomial<F>> {
  members.map(member => without_repeats(member, repeated))
}

// Returns the polynomial without repeated roots that the chain was built for.
pub fn SturmChain.square_free(self) -> Polynomial<F> { @members[0] }

// Returns how often the sign changes along the chain at x, leaving out zeros. By Sturm's theorem,
// the count at a minus the count at b is the number of roots that are above a and at most b.
pub fn SturmChain.sign_changes(self, x: F.Element) -> Int { changes_along(@members, x) }

fn changes_along<F: OrderedField>(members: [Polynomial<F>], x: F.Element) -> Int {
  var changes = 0, last_sign = 0
  for member in members {
    sign = member.ring.sign(member.evaluate(x))
    if sign * last_sign < 0 { changes += 1 }
    if sign != 0 { last_sign = sign }
  }

  changes
}

// Returns q's sign at p's root, times p's sign at high. p has to have just one root from low to
// high, which is neither repeated nor at an end. This is Sturm's count with q in place of the
// derivative, so it never has to get near the root, and a near tie costs no more than any other.
pub fn relative_sign<F: OrderedField>(
  p: Polynomial<F>,
  q: Polynomial<F>,
  low: F.Element,
  high: F.Element,
) -> Int {
  (field, cleared) = (p.ring, without_content(q))
  members = chain_with(p, cleared)

  // The gcd has the root just if q does, and then it changes sign there.
  common = members[members.size - 1]
  if field.sign(common.evaluate(low)) != field.sign(common.evaluate(high)) { return 0 }

  // A content may be negative.
  fall = changes_along(members, low) - changes_along(members, high)
  if field.sign(cleared.leading()) == field.sign(q.leading()) { fall } else { -fall }
}

fn chain_with_slope<F: OrderedField>(take p: Polynomial<F>) -> List<Polynomial<F>> {
  slope = p.derivative()
  signed_remainders(p, slope)
}

// Returns a chain that starts with p, and whose next member has q's sign at each root of p.
fn chain_with<F: OrderedField>(p: Polynomial<F>, q: Polynomial<F>) -> List<Polynomial<F>> {
  if q.coefficients.size <= p.coefficients.size { return signed_remainders(p, q) }

  // Here the member after p is q's remainder. Starting afresh from that would lose the factors that
  // the subresultants divide out.
  var members = signed_remainders(q.neg(), p)
  members.split_off(1)
}

// Returns p, q, and then a positive multiple of minus the remainder of each two, until that's zero.
// So the last one is a gcd of the first two. They're taken from the subresultants, whose
// coefficients are far shorter than the remainders' own, and only their signs need mending.
fn signed_remainders<F: OrderedField>(
  take p: Polynomial<F>,
  take q: Polynomial<F>,
) -> List<Polynomial<F>> {
  field = p.ring
  var members: List<Polynomial<F>> = [p]
  var sequence = Subresultants.new(p, q), previous_sign = 1, sign = 1
  while not sequence.current.is_zero() {
    decreases sequence.current.coefficients.size

    members.push(if sign > 0 { sequence.current } else { sequence.current.neg() })
    step = sequence.advance()
    step_sign = field.sign(step.numerator) * field.sign(step.denominator)
    (previous_sign, sign) = (sign, -previous_sign * step_sign)
  }

  members
}
