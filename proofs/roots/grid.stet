// Narrowing to a grid finds the root's line or its cell. In each theorem, reals stands for the real
// numbers, so it covers roots that aren't in the field.

part of roots

// x is a whole multiple of the step.
pub spec fn is_grid_line<F: OrderedField>(field: F, step: F.Element, x: F.Element) -> Bool {
  opaque

  any count: F.Element { is_whole(field, count) and x == field.mul(count, step) }
}

// The result is inside the old interval, isolates the same root, and is no wider than the step.
pub proof fn a_grid_keeps_the_root<F: OrderedField, K: Extension<F> + OrderedField>(
  reals: K,
  p: Polynomial<F>,
  interval: Root<F>,
  root: K.Element,
  step: F.Element,
) {
  spec (field, spacing) = (p.ring, p.ring.reduce(step))

  require interval.isolates(reals, p, root)

  claim if interval.narrowed_to_grid(step) returns cell {
    cell.isolates(reals, p, root)
      and cell.is_inside(field, interval)
      and is_at_most(field, cell.high, field.add(cell.low, spacing))
  }

  about_closing_in(reals, p, interval, root)
  if interval.narrowed_to_grid(step) returns cell {
    below = interval.narrowed(step).last_line(spacing)
    above = if root == reals.embed(below) { below } else { field.add(below, spacing) }
    the_cell_is_found(reals, p, interval, root, step)
    cutting_keeps_the_root(reals, p, interval, root, below, above)
    laws.adding_keeps_order(field, below, cell.low, spacing)
  }
}

// This holds for each line of the grid.
pub proof fn a_grid_places_the_root<F: OrderedField, K: Extension<F> + OrderedField>(
  reals: K,
  p: Polynomial<F>,
  interval: Root<F>,
  root: K.Element,
  step: F.Element,
  line: F.Element,
) {
  spec (field, spacing) = (p.ring, p.ring.reduce(step))
  spec next = field.add(line, spacing)

  require interval.isolates(reals, p, root), is_grid_line(field, spacing, line)

  // The line is never strictly between the ends.
  claim if interval.narrowed_to_grid(step) returns cell {
    not (is_below(field, cell.low, line) and is_below(field, line, cell.high))
  }

  // The result is that single point exactly when the root is on the line.
  claim if interval.narrowed_to_grid(step) returns cell {
    (cell.low == line and cell.high == line) == (root == reals.embed(line))
  }

  // If the root is between this line and the next, the result is all that's in both that cell and
  // the old interval.
  claim if interval.narrowed_to_grid(step) returns cell
      and is_below(reals, reals.embed(line), root)
      and is_below(reals, root, reals.embed(next)) {
    cell.low == (if is_below(field, line, interval.low) { interval.low } else { line })
      and cell.high == if is_below(field, interval.high, next) { interval.high } else { next }
  }

  about_closing_in(reals, p, interval, root)
  if interval.narrowed_to_grid(step) returns _ {
    below = interval.narrowed(step).last_line(spacing)
    above = if root == reals.embed(below) { below } else { field.add(below, spacing) }
    the_cell_is_found(reals, p, interval, root, step)
    cutting_keeps_the_root(reals, p, interval, root, below, above)
    lines_are_a_step_apart(field, spacing, below, line)
    lines_are_a_step_apart(field, spacing, line, below)
    textbook.order_of_images(reals, field, below, line)
    textbook.order_of_images(reals, field, field.add(below, spacing), line)
    textbook.order_of_images(reals, field, next, below)
  }
}

proof fn the_cell_is_found<F: OrderedField, K: Extension<F> + OrderedField>(
  reals: K,
  p: Polynomial<F>,
  interval: Root<F>,
  root: K.Element,
  step: F.Element,
) {
  spec (field, spacing) = (p.ring, p.ring.reduce(step))

  require interval.isolates(reals, p, root)

  claim if interval.narrowed_to_grid(step) returns cell {
    below = interval.narrowed(step).last_line(spacing)
    above = if root == reals.embed(below) { below } else { field.add(below, spacing) }
    is_last_line(reals, field, spacing, below, root) and cell == interval.cut_to(below, above)
  }

  about_closing_in(reals, p, interval, root)
  if interval.narrowed_to_grid(step) returns _ {
    close = interval.narrowed(step)
    narrowing_keeps_the_root(reals, p, interval, root, step)
    the_last_line_is_right(reals, p, close, root, spacing)
    compare_to_is_right(reals, p, close, root, close.last_line(spacing))
  }
}

// The line is at most x, and the next one is above x.
inline spec fn is_last_line<F: OrderedField, K: Extension<F> + OrderedField>(
  reals: K,
  field: F,
  step: F.Element,
  line: F.Element,
  x: K.Element,
) -> Bool {
  is_grid_line(field, step, line)
    and is_element(field, line)
    and is_at_most(reals, reals.embed(line), x)
    and is_below(reals, x, reals.embed(field.add(line, step)))
}

proof fn the_last_line_is_right<F: OrderedField, K: Extension<F> + OrderedField>(
  reals: K,
  p: Polynomial<F>,
  interval: Root<F>,
  root: K.Element,
  step: F.Element,
) {
  spec field = p.ring

  require interval.closes_in_on(reals, p, root), is_element(field, step), field.sign(step) == 1
  require is_at_most(field, field.sub(interval.high, interval.low), step)

  claim if interval.last_line(step) returns line { is_last_line(reals, field, step, line, root) }

  about_closing_in(reals, p, interval, root)
  if interval.last_line(step) returns _
      and field.exact_quotient(interval.low, step) is some(steps) {
    count = floor(field, steps)
    floor_is_right(field, steps)
    two_lines_in_a_row(field, step, count)
    (first, second) = (field.mul(count, step), field.add(field.mul(count, step), step))
    laws.multiplying_keeps_order(field, count, steps, step)
    laws.multiplying_keeps_order(field, steps, field.add(count, field.one()), step)
    prove is_at_most(field, first, interval.low) and is_below(field, interval.low, second)

    // The high end is at most a step above the low one, so it's below the third line.
    laws.adding_undoes_subtracting(field, interval.high, interval.low)
    laws.adding_keeps_order(field, field.sub(interval.high, interval.low), step, interval.low)
    laws.adding_keeps_order(field, interval.low, second, step)
    prove is_below(field, interval.high, field.add(second, step))
    compare_to_is_right(reals, p, interval, root, second)
  }
}

proof fn two_lines_in_a_row<F: OrderedField>(field: F, step: F.Element, count: F.Element) {
  spec line = field.mul(count, step)

  require laws.is_ordered_field(field), is_element(field, step), is_whole(field, count)

  claim field.mul(field.add(count, field.one()), step) == field.add(line, step)
  claim is_grid_line(field, step, line) and is_grid_line(field, step, field.add(line, step))

  textbook.zero_and_one_are_whole(field)
  textbook.sums_stay_whole(field, count, field.one())
  laws.use_laws(field, count, field.one(), step)
}

proof fn lines_are_a_step_apart<F: OrderedField>(
  field: F,
  step: F.Element,
  a: F.Element,
  b: F.Element,
) {
  require laws.is_ordered_field(field), is_element(field, step), field.sign(step) == 1
  require is_grid_line(field, step, a), is_grid_line(field, step, b)

  claim is_element(field, a) and is_element(field, b)
  claim is_at_most(field, b, a) or is_at_most(field, field.add(a, step), b)

  prove every m: F.Element {
    every n: F.Element {
      if is_whole(field, m)
          and is_whole(field, n)
          and a == field.mul(m, step)
          and b == field.mul(n, step) {
        is_at_most(field, b, a) or is_at_most(field, field.add(a, step), b)
      }
    }
  } by {
    textbook.whole_numbers_are_apart(field, m, n)
    two_lines_in_a_row(field, step, m)
    laws.multiplying_keeps_order(field, n, m, step)
    laws.multiplying_keeps_order(field, field.add(m, field.one()), n, step)
  }
}

proof fn cutting_keeps_the_root<F: OrderedField, K: Extension<F> + OrderedField>(
  reals: K,
  p: Polynomial<F>,
  interval: Root<F>,
  root: K.Element,
  low: F.Element,
  high: F.Element,
) {
  spec field = p.ring

  require interval.isolates(reals, p, root), is_element(field, low), is_element(field, high)
  require (low == high and root == reals.embed(low))
    or (is_below(reals, reals.embed(low), root) and is_below(reals, root, reals.embed(high)))

  claim if interval.cut_to(low, high) returns cut {
    cut.isolates(reals, p, root)
      and cut.low == (if is_below(field, low, interval.low) { interval.low } else { low })
      and cut.high == if is_below(field, interval.high, high) { interval.high } else { high }
  }

  if interval.cut_to(low, high) returns cut {
    order_is_right(field, low, interval.low)
    order_is_right(field, high, interval.high)
    prove textbook.crosses_at(
      reals,
      cut.crossing.over(reals),
      reals.embed(cut.low),
      root,
      reals.embed(cut.high),
      cut.sign_at_high,
    )
  }
}
