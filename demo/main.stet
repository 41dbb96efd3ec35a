// Two programs that use the package: an error-correcting code, and a curve that meets a line.
import ../polynomial { Polynomial }
import ../rationals { Rational, Rationals }
import ../roots { isolate_roots }
import ./gf256 { Gf256 }

// Returns a message's Reed-Solomon check bytes. With them at its end, the message is a multiple of
// (x - 1)(x - 2)(x - 4)…, so a reader can tell if it's been damaged.
fn check_bytes(message: [u8], count: Size) -> List<u8> {
  field = Gf256 {}
  var generator = Polynomial.one(field), root: u8 = 1
  for _ in 0..count {
    generator = generator.mul(Polynomial.new(field, [field.neg(root), 1]))
    root = field.mul(root, 2)
  }

  // A message starts with its highest power, and a Polynomial with its lowest.
  shifted = Polynomial.new(field, List.filled(count, u8(0)) + message.reversed())
  remainder = shifted.div_rem(generator).remainder
  List.filled_by(count, i => remainder.coefficient(count - 1 - i))
}

// Prints where the curve (t^2 - 1, t^3 - t) meets the line x = 2y - 1/4.
fn print_crossings() {
  x = Polynomial.from_ints(Rationals {}, [-1, 0, 1])
  y = Polynomial.from_ints(Rationals {}, [0, -1, 0, 1])
  line = Polynomial.new(Rationals {}, [Rational(-1, 4), Rational(2)])
  gap = x.sub(line.compose(y))
  Console.print("The curve meets the line at the roots of {gap}:")
  for root in isolate_roots(gap) {
    t = root.narrowed(Rational(1, 1_000_000_000)).low
    point = "({rounded(x.evaluate(t))}, {rounded(y.evaluate(t))})"
    Console.print("  between {root.low} and {root.high}, near {rounded(t)}, which is {point}")
  }
}

fn rounded(n: Rational) -> Text { n.to_float()?.to_fixed(6) else "{n}" }

fn main() {
  // This is "HELLO WORLD", as the smallest QR code holds it.
  message: List<u8> = [32, 91, 11, 120, 209, 114, 220, 77, 67, 64, 236, 17, 236, 17, 236, 17]
  Console.print("The check bytes are {check_bytes(message, 10).map(b => Int(b))}")
  print_crossings()
}
