// Descartes' rule of signs, for coefficients that change sign at most once.

part of textbook

// The constant term isn't zero. Other nonzero terms have its sign just if they're below x^turn.
internal spec fn turns_at<F: OrderedField>(field: F, p: [F.Element], turn: Int) -> Bool {
  opaque

  first = field.sign(at(field, p, 0))
  first != 0 and every k in 0..p.size {
    field.sign(at(field, p, k)) != if k < turn { -first } else { first }
  }
}

internal proof fn constants_dont_move_the_turn<F: OrderedField>(
  field: F,
  factor: F.Element,
  p: [F.Element],
  turn: Int,
) {
  require is_ordered_field(field), is_polynomial(field, p), is_nonzero(field, factor)
  require turns_at(field, p, turn)

  claim turns_at(field, scaled(field, factor, p), turn)
}

proof fn a_term_from_the_other_factor<F: OrderedField>(
  field: F,
  p: [F.Element],
  root: F.Element,
  k: Int,
) {
  spec other = deflated(field, p, root)

  require is_ordered_field(field), is_polynomial(field, p)
  require is_element(field, root), is_root(field, p, root)

  claim other.size == max(p.size - 1, 0)
  claim at(field, p, k)
    == field.add(field.mul(field.neg(root), at(field, other, k)), at(field, other, k - 1))

  a_root_gives_a_factor(field, p, root)
  times_a_line(field, other, root)
}

// Once a positive root is divided out, no term has the sign that the constant term had. That
// follows upward from the bottom as far as the turn, and downward from the top for the rest.
proof fn the_other_factor_never_turns<F: OrderedField>(
  field: F,
  p: [F.Element],
  turn: Int,
  root: F.Element,
  k: Int,
) {
  spec (other, first) = (deflated(field, p, root), field.sign(at(field, p, 0)))

  require is_ordered_field(field), is_polynomial(field, p), turns_at(field, p, turn)
  require is_element(field, root), field.sign(root) == 1, is_root(field, p, root)
  decreases max(if k < turn { k + 1 } else { p.size - k }, 0)

  claim field.sign(at(field, other, k)) != first

  unfold turns_at(field, p, turn)
  if 0 <= k < other.size and k < turn {
    a_term_from_the_other_factor(field, p, root, k)
    the_other_factor_never_turns(field, p, turn, root, k - 1)
  } else if 0 <= k < other.size {
    a_term_from_the_other_factor(field, p, root, k + 1)
    the_other_factor_never_turns(field, p, turn, root, k + 1)
  }
}

proof fn terms_of_one_sign_add_up<F: OrderedField>(
  field: F,
  p: [F.Element],
  sign: Int,
  x: F.Element,
) {
  require is_ordered_field(field), is_polynomial(field, p), p.size > 0, sign == 1 or sign == -1
  require every k in 0..p.size { field.sign(at(field, p, k)) != -sign }
  require is_element(field, x), field.sign(x) == 1
  decreases p.size

  claim sign_at(field, p, x) == sign

  if p.size > 1 { terms_of_one_sign_add_up(field, rest(field, p), sign, x) }
}

// A positive root isn't repeated. From zero up to it the polynomial has its constant term's sign,
// and above it the opposite one.
internal proof fn descartes_rule<F: OrderedField>(
  field: F,
  p: [F.Element],
  turn: Int,
  root: F.Element,
  x: F.Element,
) {
  spec (first, side) = (field.sign(at(field, p, 0)), compare(field, x, root))

  require is_ordered_field(field), is_polynomial(field, p), turns_at(field, p, turn)
  require is_element(field, root), field.sign(root) == 1, is_root(field, p, root)
  require is_element(field, x), field.sign(x) >= 0

  claim not is_root(field, derivative(field, p), root)
  claim sign_at(field, p, x) == if first == 1 { -side } else { side }

  other = deflated(field, p, root)
  prove first != 0
  a_root_gives_a_factor(field, p, root)
  prove every k in 0..other.size { field.sign(at(field, other, k)) != first } by {
    the_other_factor_never_turns(field, p, turn, root, k)
  }

  terms_of_one_sign_add_up(field, other, -first, root)
  if x != field.zero() {
    terms_of_one_sign_add_up(field, other, -first, x)
    value_with_a_line(field, other, root, x)
    unfold compare(field, x, root)
  }
}

// A polynomial that has lost its constant term's sign by some positive point has had a root.
internal proof fn a_root_comes_before_another_sign<F: OrderedField>(
  field: F,
  p: [F.Element],
  end: F.Element,
) {
  require is_real_closed(field), is_polynomial(field, p), at(field, p, 0) != field.zero()
  require is_element(field, end), field.sign(end) == 1
  require sign_at(field, p, end) != field.sign(at(field, p, 0))

  claim any root: F.Element {
    is_in_span(field, field.zero(), root, end) and is_root(field, p, root)
  }

  if has_no_root_between(field, p, field.zero(), end) {
    signs_agree_without_a_root(field, p, field.zero(), end)
  }
}

// If p is lower times x^places, they have the same roots as often, apart from zero.
internal proof fn a_power_of_x_only_affects_zero<F: OrderedField>(
  field: F,
  p: [F.Element],
  lower: [F.Element],
  places: Int,
  x: F.Element,
) {
  require is_ordered_field(field), is_polynomial(field, p), is_polynomial(field, lower)
  require places >= 0, lower.size > 0, p.size == lower.size + places, is_nonzero(field, x)
  require every k in 0..p.size { at(field, p, k) == at(field, lower, k - places) }
  decreases places

  claim multiplicity(field, p, x) == multiplicity(field, lower, x)

  if places == 0 {
    term_by_term(field, p, lower)
  } else {
    (higher, line) = (rest(field, p), linear(field, field.zero()))
    a_power_of_x_only_affects_zero(field, higher, lower, places - 1, x)
    times_a_line(field, higher, field.zero())
    term_by_term(field, p, shifted(field, higher))
    expand_value(field, line, x)
    multiplicities_add(field, higher, line, x)
  }
}
