import system { FakeLog, FakeStdout }

// The check bytes are the published ones for this QR code, and the points agree with floats.
test "the demo prints the right check bytes and crossings" {
  var stdout = FakeStdout.new()
  code = with Console = edit stdout, Log = FakeLog.new() { main() }
  expect code == 0
  expect stdout.out.utf8_lossy() == """
    The check bytes are [196, 35, 39, 119, 235, 215, 231, 226, 93, 23]
    The curve meets the line at the roots of -2x^3 + x^2 + 2x - 3/4:
      between -2 and 0, near -0.956115, which is (-0.085845, 0.082078)
      between 1/4 and 1/2, near 0.356769, which is (-0.872716, -0.311358)
      between 1 and 2, near 1.099346, which is (0.208561, 0.229280)

    """
}

test "a gcd over the demo's field finds the shared factor" {
  (a, b, c) = (
    Polynomial.new(Gf256 {}, [7, 1]),
    Polynomial.new(Gf256 {}, [200, 3]),
    Polynomial.new(Gf256 {}, [9, 50]),
  )
  expect a.mul(b).gcd(a.mul(c)).monic() == a
}
