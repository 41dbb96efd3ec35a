// Finds a root above zero by Descartes' rule of signs: if the coefficients change sign at most
// once, there's at most one such root, and it isn't repeated. That spares a few terms of a high
// degree their Sturm chain, whose members fill up with long coefficients.
//
// Nothing here is given the zero polynomial.

part of roots

// Whether the rule settles the question: any root in the range is above zero, and the coefficients
// change sign at most once.
fn descartes_rule_applies<F: OrderedField>(p: Polynomial<F>, range: Range<F>) -> Bool {
  (field, zero) = (p.ring, p.ring.zero())
  low = range.low.number() else return false
  if field.is_negative(low) { return false }
  if p.coefficient(0) == zero and range.has(field, zero) { return false }
  changes_sign_at_most_once(p)
}

fn changes_sign_at_most_once<F: OrderedField>(p: Polynomial<F>) -> Bool {
  first = p.ring.sign(p.coefficient(lowest_power(p)))
  p.coefficients[first_with_sign(p, -first)..].all(c => p.ring.sign(c) != first)
}

// Returns the lowest power whose coefficient has this sign, or else the one above the degree.
fn first_with_sign<F: OrderedField>(p: Polynomial<F>, sign: Int) -> Size {
  p.coefficients.find_where(c => p.ring.sign(c) == sign) else p.coefficients.size
}

// Guesses whether the rule is quicker than a chain. A chain would divide out a high power of some
// factor, which makes narrowing much cheaper. Such a power either fills in the gaps, or has many
// terms whose middle ones dwarf both ends, as binomial coefficients do. The intervals are right
// whatever this guesses, though their ends may differ.
fn descartes_rule_pays<F: OrderedField>(p: Polynomial<F>) -> Bool {
  (field, terms, lowest) = (p.ring, term_count(p), lowest_power(p))
  if terms * 10 > p.coefficients.size - lowest { return false }
  if terms <= 16 { return true }
  ends = field.add(size_of(field, p.coefficient(lowest)), size_of(field, p.leading()))
  huge = field.mul(field.from_int(10_000), ends)
  p.coefficients.all(c => order(field, size_of(field, c), huge) <= 0)
}

// Returns the only root in the range, if there's one. The rule has to apply.
fn root_by_descartes_rule<F: OrderedField>(p: Polynomial<F>, range: Range<F>) -> Root<F>? {
  (field, crossing) = (p.ring, without_content(without_root_at_zero(p)))
  bound = root_bound(crossing, range)
  if field.sign(crossing.evaluate(bound)) == field.sign(crossing.coefficient(0)) { return none }
  no_repeats = Frozen.of(Polynomial.one(field))
  rough_root(Frozen.of(crossing), no_repeats, field.zero(), bound).within(range)
}

// Divides p by x as often as it goes, which leaves its other roots as they are.
fn without_root_at_zero<F: OrderedField>(p: Polynomial<F>) -> Polynomial<F> {
  Polynomial.new(p.ring, p.coefficients[lowest_power(p)..])
}

// Returns the lowest power whose coefficient isn't zero, which is how many zeros are below it.
fn lowest_power<F: OrderedField>(p: Polynomial<F>) -> Size {
  claim result <= p.coefficients.size

  zero = p.ring.zero()
  p.coefficients.find_where(c => c != zero) else p.coefficients.size
}
