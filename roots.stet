// Finds every real root of a polynomial over an exact ordered field, such as the rationals.

pub module

part operations/ranges, operations/descartes, operations/questions, operations/grid
part proofs/roots/isolation, proofs/roots/spans, proofs/roots/root_bound, proofs/roots/ranges
part proofs/roots/descartes, proofs/roots/narrowing, proofs/roots/grid, proofs/roots/floor
part proofs/roots/questions

import ./exact_division { without_content }
import ./laws { Extension, is_at_most, is_below, is_element }
import ./polynomial { Polynomial, term_count }
import ./rings { OrderedField }
import ./sturm { SturmChain }
import ./textbook { are_reals_for, is_root, is_whole }

// An interval from low to high, with both ends included, that holds exactly one distinct real root.
// In any that a caller gets, either low and high are both the root, or neither is a root. Inside
// this module, one that's fresh from rough_root may still have another root at its low end.
pub type Root<F: OrderedField> {
  pub readonly low: F.Element,
  pub readonly high: F.Element,
  // This has the root only once, so its sign changes there, even where the original only touches 0.
  // Above low, it has no other root in the interval. Elsewhere it may have repeated ones.
  crossing: Frozen<Polynomial<F>>,
  sign_at_high: Int,
  // This has the root one time fewer than the original does.
  repeats: Frozen<Polynomial<F>>,
}

pub data ZeroPolynomial {}

ZeroPolynomial is Shown {
  fn text(self) -> LogLine { "every number is a root of the zero polynomial" }
}

pub data WidthNotPositive {}

WidthNotPositive is Shown {
  fn text(self) -> LogLine { "an interval can only be narrowed to a width above zero" }
}

// The numbers above low.at, up to and including high.at. The fall in sign_changes from one to the
// other is how many distinct roots are among them.
type Span<F: OrderedField> { low: Probe<F>, high: Probe<F> }
type Probe<F: OrderedField> { at: F.Element, sign_changes: Int }

// Returns an interval for each distinct real root, from lowest to highest. No two share a point.
pub fn isolate_roots<F: OrderedField>(p: Polynomial<F>) -> List<Root<F>> fails ZeroPolynomial {
  claim fails == p.is_zero()

  if p.is_zero() { fail ZeroPolynomial {} }
  search(p, Range { low: :absent, high: :absent })
}

// Finds the roots in the range by Sturm's theorem, lowest first.
fn search<F: OrderedField>(p: Polynomial<F>, range: Range<F>) -> List<Root<F>> {
  require not p.is_zero()

  chain = SturmChain.new(p)
  (crossing, repeats) = (Frozen.of(chain.square_free()), Frozen.of(chain.repeats))
  var roots = List<Root<F>>()
  for span in spans_with_one_root(p.ring, chain, range, root_bound(crossing, range)) {
    // If a span reaches past an end of the range, its root may be outside, and is left out.
    root = rough_root(crossing, repeats, span.low.at, span.high.at).within(range) else continue
    roots.push(root.apart_from(roots))
  }

  roots
}

// Splits the numbers from -bound to bound, and returns each span that has just one root and meets
// the range, lowest first.
//
// This only splits at multiples of powers of two, wherever the range's ends are. Splitting between
// ends such as 1/3 would make every value along the chain a long fraction that has to be reduced.
fn spans_with_one_root<F: OrderedField>(
  field: F,
  chain: SturmChain<F>,
  range: Range<F>,
  bound: F.Element,
) -> List<Span<F>> {
  var found = List<Span<F>>(), pending = List<Span<F>>()
  pending.push(Span { low: probe(chain, field.neg(bound)), high: probe(chain, bound) })
  while pending.pop() is some(span) {
    if span.is_outside(field, range) { continue }
    count = span.low.sign_changes - span.high.sign_changes
    if count == 1 {
      found.push(span)
    } else if count > 1 {
      // The lower half goes on last, so that the spans come out in order.
      middle = probe(chain, midpoint(field, span.low.at, span.high.at))
      pending.push(Span { low: middle, high: span.high })
      pending.push(Span { low: span.low, high: middle })
    }
  }

  found
}

fn Span.is_outside(self, field: F, range: Range<F>) -> Bool {
  range.starts_after(field, @high.at) or range.ends_before(field, @low.at)
}

// Returns a part of the interval that holds the root, and doesn't touch the lower ones. Neighboring
// spans share an end, but this root is above it, so halving soon leaves it behind.
fn Root.apart_from(take self, lower: [Root<F>]) -> Root<F> {
  previous = lower.last() else return self
  var root = self
  while root.low == previous.high { root.halve() }
  root
}

// Whether the interval is a single point, which is then the root itself. A root can be in the field
// without the search ever landing on it, as 1/3 is in the rationals.
pub fn Root.is_exact(self) -> Bool { @low == @high }

// Returns a part of the interval that holds the same root, in which high - low is at most width.
// Each bit of precision costs one evaluation of the polynomial.
pub fn Root.narrowed(self, width: F.Element) -> Root<F> fails WidthNotPositive {
  spec ring = @crossing.ring

  claim fails == (ring.reduce(width) == ring.zero() or ring.is_negative(ring.reduce(width)))
  claim if succeeds {
    result.is_exact()
      or not ring.is_negative(ring.sub(ring.reduce(width), ring.sub(result.high, result.low)))
  }

  // Unlike narrowing_keeps_the_root, these assume no laws, so they hold over any field as it's
  // written. They only say that a change of sign is kept, and not that it's at the same root.
  claim if succeeds { identical(result.crossing, @crossing) }
  claim if succeeds and @brackets_a_root() { result.brackets_a_root() }

  field = @crossing.ring
  limit = field.reduce(width)
  if field.sign(limit) <= 0 { fail WidthNotPositive {} }
  var root = self
  while not root.is_exact()
      and field.is_negative(field.sub(limit, field.sub(root.high, root.low))) {
    root.halve()
  }

  root
}

// Keeps the half of the interval that has the root, or just the middle if that's the root.
fn Root.halve(edit self) {
  // The same claims on narrowed follow from these, which also assume no laws.
  claim identical(@crossing, old @crossing)
  claim if (old self).brackets_a_root() and old @low != old @high { @brackets_a_root() }

  field = @crossing.ring
  middle = midpoint(field, @low, @high)
  sign = field.sign(@crossing.evaluate(middle))
  if sign == 0 {
    (@low, @high) = (middle, middle)
  } else if sign == @sign_at_high {
    @high = middle
  } else {
    @low = middle
  }
}

// The polynomial is zero at the interval's one point, or has opposite signs at its two ends.
pub spec fn Root.brackets_a_root(self) -> Bool {
  field = @crossing.ring
  (at_low, at_high) = (field.sign(@crossing.evaluate(@low)), field.sign(@crossing.evaluate(@high)))
  (@low == @high and at_low == 0) or (at_low * at_high == -1 and at_high == @sign_at_high)
}

// There has to be just one root that's above start and at most high. start itself may be another
// root, so the result can be halved and compared with a number, but isn't yet fit for a caller.
// within moves it off a root that's outside the range, and apart_from off one that's inside.
fn rough_root<F: OrderedField>(
  crossing: Frozen<Polynomial<F>>,
  repeats: Frozen<Polynomial<F>>,
  start: F.Element,
  high: F.Element,
) -> Root<F> {
  sign_at_high = crossing.ring.sign(crossing.evaluate(high))
  low = if sign_at_high == 0 { high } else { start }
  Root { low, high, crossing, sign_at_high, repeats }
}

fn probe<F: OrderedField>(chain: SturmChain<F>, at: F.Element) -> Probe<F> {
  Probe { at, sign_changes: chain.sign_changes(at) }
}

// Returns a power of two that's farther from zero than every root in the range. Either it's farther
// than the whole range, or the leading term outweighs all the others together there, as it then
// does from there on, in both directions.
fn root_bound<F: OrderedField>(p: Polynomial<F>, range: Range<F>) -> F.Element {
  (field, excess) = (p.ring, leading_excess(p))
  var bound = field.one()
  while not range.is_nearer_than(field, bound) and field.sign(excess.evaluate(bound)) <= 0 {
    bound = field.add(bound, bound)
  }

  bound
}

// At a positive point, this gives the size of p's leading term, less the sizes of all the others.
fn leading_excess<F: OrderedField>(p: Polynomial<F>) -> Polynomial<F> {
  field = p.ring
  Polynomial.new(field, List.filled_by(p.coefficients.size, k => {
    size = size_of(field, p.coefficients[k])
    if k == p.degree() { size } else { field.neg(size) }
  }))
}

fn size_of<F: OrderedField>(field: F, a: F.Element) -> F.Element {
  if field.is_negative(a) { field.neg(a) } else { a }
}

fn midpoint<F: OrderedField>(field: F, a: F.Element, b: F.Element) -> F.Element {
  field.exact_quotient(field.add(a, b), field.from_int(2)) else panic("an ordered field has halves")
}
