// Finds a root above zero by Descartes' rule of signs: if the coefficients change sign at most
// once, there's at most one such root, and it isn't repeated. That spares a few terms of a high
// degree their Sturm chain, whose members fill up with long coefficients.

part of roots

// Returns a polynomial that has p's roots in the range, and none at zero, if the rule applies.
fn for_descartes_rule<F: OrderedField>(p: Polynomial<F>, range: Range<F>) -> Polynomial<F>? {
  (field, zero) = (p.ring, p.ring.zero())
  if field.is_negative(try range.low.number()) { return none }
  lowest = try p.coefficients.find_where(c => c != zero)
  if lowest > 0 and range.has(field, zero) { return none }

  moved = Polynomial.new(field, p.coefficients[lowest..])
  if may_hide_a_high_power(moved) { return none }
  lowered = without_content(moved)
  if changes_sign_at_most_once(lowered) { lowered } else { none }
}

// A chain would divide out a high power of some factor, which makes narrowing much cheaper. Such a
// power either fills in the gaps, or has many terms whose middle ones dwarf both ends, as binomial
// coefficients do. Only speed depends on this guess.
fn may_hide_a_high_power<F: OrderedField>(p: Polynomial<F>) -> Bool {
  (field, terms) = (p.ring, term_count(p))
  if terms * 10 > p.coefficients.size { return true }
  if terms <= 16 { return false }
  ends = field.add(size_of(field, p.coefficient(0)), size_of(field, p.leading()))
  huge = field.mul(field.from_int(10_000), ends)
  p.coefficients.any(c => order(field, size_of(field, c), huge) > 0)
}

// The constant term can't be zero.
fn changes_sign_at_most_once<F: OrderedField>(p: Polynomial<F>) -> Bool {
  first = p.ring.sign(p.coefficient(0))
  p.coefficients[first_with_sign(p, -first)..].all(c => p.ring.sign(c) != first)
}

// Returns the lowest power whose coefficient has this sign, or else the one above the degree.
fn first_with_sign<F: OrderedField>(p: Polynomial<F>, sign: Int) -> Size {
  p.coefficients.find_where(c => p.ring.sign(c) == sign) else p.coefficients.size
}

// Returns the only root in the range, if there's one, of what for_descartes_rule gave.
fn root_above_zero<F: OrderedField>(p: Polynomial<F>, range: Range<F>) -> Root<F>? {
  (field, bound) = (p.ring, root_bound(p, range))
  if field.sign(p.evaluate(bound)) == field.sign(p.coefficient(0)) { return none }
  rough_root(Frozen.of(p), Frozen.of(Polynomial.one(field)), field.zero(), bound).within(range)
}
