// Isolates just the roots that are in a range.

part of roots

// One end of a range. If it's absent, the range goes on forever in that direction.
pub type End<F: OrderedField> = included(F.Element) | excluded(F.Element) | absent

pub data ReversedRange {}

ReversedRange is Shown {
  fn text(self) -> LogLine { "the range's lower end is above its upper end" }
}

// Returns an interval for each distinct real root from low to high, lowest first. No two share a
// point, and each lies wholly within the range, so a root at an included end is a single point.
pub fn isolate_roots_in<F: OrderedField>(
  p: Polynomial<F>,
  low: End<F>,
  high: End<F>,
) -> List<Root<F>> fails ZeroPolynomial | ReversedRange {
  claim if p.is_zero() {
    fails ZeroPolynomial {}
  } else if low.number() is some(a)
      and high.number() is some(b)
      and p.ring.sign(p.ring.sub(p.ring.reduce(a), p.ring.reduce(b))) > 0 {
    fails ReversedRange {}
  } else {
    succeeds
  }

  if p.is_zero() { fail ZeroPolynomial {} }
  range = Range { low: low.reduced(p.ring), high: high.reduced(p.ring) }
  if range.is_reversed(p.ring) { fail ReversedRange {} }
  roots_in(p, range)
}

fn roots_in<F: OrderedField>(p: Polynomial<F>, range: Range<F>) -> List<Root<F>> {
  require not p.is_zero()

  if descartes_rule_applies(p, range) and descartes_rule_pays(p) {
    return if root_by_descartes_rule(p, range) is some(root) { [root] } else { [] }
  }

  search(p, range)
}

// Returns where the end is, whether or not it's included.
pub fn End.number(self) -> F.Element? {
  match self {
    :included(at) | :excluded(at) => at
    :absent => none
  }
}

fn End.reduced(self, field: F) -> End<F> {
  match self {
    :included(at) => :included(field.reduce(at))
    :excluded(at) => :excluded(field.reduce(at))
    :absent => :absent
  }
}

// The ends are reduced elements.
type Range<F: OrderedField> { low: End<F>, high: End<F> }

fn Range.is_reversed(self, field: F) -> Bool {
  @low.number() is some(low) and @high.number() is some(high) and order(field, low, high) > 0
}

fn Range.starts_after(self, field: F, x: F.Element) -> Bool {
  match @low {
    :included(at) => order(field, x, at) < 0
    :excluded(at) => order(field, x, at) <= 0
    :absent => false
  }
}

fn Range.ends_before(self, field: F, x: F.Element) -> Bool {
  match @high {
    :included(at) => order(field, x, at) > 0
    :excluded(at) => order(field, x, at) >= 0
    :absent => false
  }
}

fn Range.has(self, field: F, x: F.Element) -> Bool {
  not @starts_after(field, x) and not @ends_before(field, x)
}

// Whether the whole range is nearer to zero than distance.
fn Range.is_nearer_than(self, field: F, distance: F.Element) -> Bool {
  @ends_before(field, distance) and @starts_after(field, field.neg(distance))
}

// Returns a part of the interval that holds the root and lies within the range, or none if the root
// isn't in the range.
fn Root.within(take self, range: Range<F>) -> Root<F>? {
  field = @crossing.ring
  if range.low.number() is some(low) {
    side = @compare_to(low)
    if side < 0 { return none }
    if side == 0 { return @point_within(range, low) }
  }

  if range.high.number() is some(high) {
    side = @compare_to(high)
    if side > 0 { return none }
    if side == 0 { return @point_within(range, high) }
  }

  // The root is at neither end, so halving leaves both behind.
  var root = self
  while not (range.has(field, root.low) and range.has(field, root.high)) { root.halve() }
  root
}

// The same, once the root is known to be x.
fn Root.point_within(self, range: Range<F>, x: F.Element) -> Root<F>? {
  if range.has(@crossing.ring, x) { Root { ..self, low: x, high: x } } else { none }
}
