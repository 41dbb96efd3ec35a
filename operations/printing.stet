// Writes a polynomial for people to read, as in 3x^2 - (1/2)x + 5.

part of polynomial

const digits = ascii_set("0123456789")
const fraction_bytes = ascii_set("0123456789/")

pub Polynomial<R: Ring of Shown> is Shown {
  fn text(self) -> Text {
    if @is_zero() { return "0" }
    var out = ""
    for power, c in reverse @coefficients {
      if c == @ring.zero() { continue }
      written = "{c}"
      is_implied =
        (written == "1" and c == @ring.one()) or (written == "-1" and c == @ring.neg(@ring.one()))
      add_term(edit out, written, power, is_implied)
    }

    out
  }
}

// Before an x, an implied coefficient leaves just its sign.
fn add_term(edit out: Text, coefficient: Str, power: Size, is_implied: Bool) {
  // The minus of a coefficient such as -1 + i isn't the whole term's, so it has to stay inside.
  unsigned = coefficient.trim_prefix("-")
  is_number = unsigned.bytes.all(b => fraction_bytes.has(b))
  is_negative = is_number and coefficient.starts_with("-")
  if out.is_empty() {
    if is_negative { out.add("-") }
  } else {
    out.add(if is_negative { " - " } else { " + " })
  }

  if not is_number {
    out.add("({coefficient})")
  } else if power > 0 and not unsigned.bytes.all(b => digits.has(b)) {
    out.add("({unsigned})")
  } else if power == 0 or not is_implied {
    out.add(unsigned)
  }

  if power > 0 { out.add("x") }
  if power > 1 { out.add("^{power}") }
}
