// The ends of ranges.
import ../../rationals { Rational, Rationals }
import ../../roots { End }

// Runs the test once for each kind of end at this number.
pub fn any_end(at: Rational, may_be_absent: Bool = true) -> End<Rationals> {
  kinds = [End<Rationals>.included(at), End<Rationals>.excluded(at), End<Rationals>.absent]
  kinds[each(0..if may_be_absent { 3 } else { 2 })]
}

// Whether a number or a root is in the range. compare_to gives -1, 0 or 1, as it's below, equal to
// or above an end.
pub fn is_in(low: End<Rationals>, high: End<Rationals>, compare_to: fn(Rational) -> Int) -> Bool {
  not (low is :included(a) and compare_to(a) < 0)
    and not (low is :excluded(b) and compare_to(b) <= 0)
    and not (high is :included(c) and compare_to(c) > 0)
    and not (high is :excluded(d) and compare_to(d) >= 0)
}
