import sim
import tasks
import ../../modular { PrimeField }
import ../../polynomial { Polynomial }
import ../../roots { Root, isolate_roots }
import ../rings/awkward { Awkward }

type Operation = add | sub | mul | compose | div_rem | pseudo_div_rem | gcd

// A division by zero fails, which isn't the panic that these tests look for.
fn combine(operation: Operation, a: Polynomial<PrimeField>, b: Polynomial<PrimeField>) {
  match operation {
    :add => _ = a.add(b)
    :sub => _ = a.sub(b)
    :mul => _ = a.mul(b)
    :compose => _ = a.compose(b)
    :div_rem => _ = a.div_rem(b) catch _ {}
    :pseudo_div_rem => _ = a.pseudo_div_rem(b) catch _ {}
    :gcd => _ = a.gcd(b)
  }
}

// With a zero or a constant, an operation can finish without calling another that would notice.
fn zero_constant_or_line(prime: Int) -> Polynomial<PrimeField> {
  Polynomial.new(PrimeField.new(prime), List.filled(each(0..3), 1))
}

test "polynomials over different rings aren't equal, and can't be combined" {
  sim.allow_panics(1)
  (a, b, operation) = (zero_constant_or_line(5), zero_constant_or_line(7), each(Operation.all))
  expect a != b
  expect tasks.isolated(() => combine(operation, a, b)) fails
}

test "polynomials over equal rings can be combined, even if the rings were made separately" {
  (a, b, operation) = (zero_constant_or_line(5), zero_constant_or_line(5), each(Operation.all))
  expect tasks.isolated(() => combine(operation, a, b)) succeeds
}

// The middle root is a single point, and the others aren't.
fn any_root(field: Awkward) -> Root<Awkward> {
  isolate_roots(Polynomial.from_ints(field, [0, -2, 0, 1]))[each(0..3)]
}

test "a root can only be asked about a polynomial over its own field" {
  sim.allow_panics(1)
  (root, label) = (any_root(Awkward { label: 0 }), each(0, 1))
  q = Polynomial.from_ints(Awkward { label }, List.filled(each(0..3), 1))
  if label == 0 {
    expect tasks.isolated(() => root.sign_of(q)) succeeds
  } else {
    expect tasks.isolated(() => root.sign_of(q)) fails
  }
}

test "a root can only be compared with a root over its own field" {
  sim.allow_panics(1)
  label = each(0, 1)
  (a, b) = (any_root(Awkward { label: 0 }), any_root(Awkward { label }))
  if label == 0 {
    expect tasks.isolated(() => a.compare(b)) succeeds
  } else {
    expect tasks.isolated(() => a.compare(b)) fails
  }
}
