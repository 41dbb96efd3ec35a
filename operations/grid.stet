// Narrows a root to a grid, whose lines are the whole multiples of a step.

part of roots

// Returns the single point if the root is on a grid line, and otherwise its cell, from the line
// just below it to the one just above. Like any narrowing, this never leaves the interval, where
// there may be other roots. So if the cell reaches outside, you get just the part that's inside.
pub fn Root.narrowed_to_grid(self, step: F.Element) -> Root<F> fails WidthNotPositive {
  spec ring = @crossing.ring

  claim fails == (ring.reduce(step) == ring.zero() or ring.is_negative(ring.reduce(step)))

  // Halving is much cheaper than a search among the lines, which are usually long fractions.
  close = @narrowed(step)
  field = @crossing.ring
  spacing = field.reduce(step)
  below = close.last_line(spacing)
  above = if close.compare_to(below) == 0 { below } else { field.add(below, spacing) }
  @cut_to(below, above)
}

// Returns the highest grid line that's at most the root. The interval can't be wider than the step,
// so there are just two that it can be.
fn Root.last_line(self, step: F.Element) -> F.Element {
  field = @crossing.ring
  steps = field.exact_quotient(@low, step) else panic("the step isn't zero")
  first = field.mul(floor(field, steps), step)
  second = field.add(first, step)
  if @compare_to(second) < 0 { first } else { second }
}

// Returns the part of the interval that's from low to high. The root has to be in that part.
fn Root.cut_to(self, low: F.Element, high: F.Element) -> Root<F> {
  field = @crossing.ring
  Root {
    ..self,
    low: if order(field, low, @low) > 0 { low } else { @low },
    high: if order(field, high, @high) < 0 { high } else { @high },
  }
}

// Returns the largest whole number that's at most x. A field has no such operation, so this finds
// one bit at a time.
fn floor<F: OrderedField>(field: F, x: F.Element) -> F.Element {
  var gap = field.one(), doublings = 0
  while order(field, x, gap) >= 0 or order(field, x, field.neg(gap)) < 0 {
    gap = field.add(gap, gap)
    doublings += 1
  }

  // From here on, x is at least whole, and below whole + gap.
  var whole = if field.is_negative(x) { field.neg(gap) } else { field.zero() }
  for _ in 0..doublings {
    gap = midpoint(field, field.zero(), gap)
    middle = field.add(whole, gap)
    if order(field, x, middle) >= 0 { whole = middle }
  }

  whole
}
