// Finds where a rising function is zero.

// Halving alone narrows any range to the last bit of an F64 in about 53 tries. This leaves room for
// the secant steps between the halvings.
const max_tries = 200

pub data Search {
  // The root is sought strictly between these two, and the function is never called outside them.
  low: F64,
  high: F64,
  guess: F64,
  // The function rises at least about this steeply, so a small value shows that the root is near.
  least_slope: F64,
  // How far from the root the answer may be, unless rounding keeps it from being that near.
  tolerance: F64,
}

// Uses the secant method, and halves the range whenever that strays or stalls, as it does at a
// kink. Returns none if there's no root in the range, or if `f` isn't finite. The root that it
// returns is always the last number that it gave to `f`.
pub fn find_root(search: Search, f: fn(F64) -> F64) -> F64? {
  var low = search.low, high = search.high
  var x = if low < search.guess < high { search.guess } else { (low + high) / 2.0 }
  var previous: (F64, F64)? = none
  var last_move = high - low, move_before = high - low

  for _ in 0..max_tries {
    y = f(x)
    if not y.is_finite() { return none }
    if y.abs() <= search.least_slope * search.tolerance { return x }

    if y < 0.0 { low = x } else { high = x }
    tolerance = max(search.tolerance, 2.0 * F64.epsilon() * x.abs())
    if high - low <= tolerance {
      // Only a change of sign shows that there's a root, and that moves both ends.
      return if low > search.low and high < search.high { x } else { none }
    }

    slope = if previous is some((x0, y0)) { (y - y0) / (x - x0) } else { search.least_slope }
    previous = (x, y)

    // A move that's at least this long steps over a root that's very near, and so traps it.
    move = max((y / slope).abs(), tolerance / 2.0)
    secant = x - move.copysign(y)
    is_useful = low < secant < high and move < move_before / 2.0
    next = if is_useful { secant } else { (low + high) / 2.0 }
    (move_before, last_move) = (last_move, (next - x).abs())
    x = next
  }

  none
}
