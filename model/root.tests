const search = Search { low: 0.0, high: 1.0, guess: 0.5, least_slope: 1.0, tolerance: 1e-12 }

test "a smooth function takes only a few calls" {
  var calls = 0
  found = find_root(search, x => {
    calls += 1
    x.exp() - 1.5
  })

  expect found is some(x) and x.is_near(1.5.ln(), 1e-12)
  expect calls <= 7
}

test "a root is found from any guess, beside a cliff of any height" (
  root_at: u16,
  cliff_at: u16,
  steepness: u32,
  guess: F64,
) {
  (root, cliff) = ((F64(root_at) + 1.0) / 65_537.0, F64(cliff_at) / 65_535.0)
  var last_tried = 0.0
  found = find_root(Search { ..search, guess }, x => {
    expect 0.0 < x < 1.0
    last_tried = x
    rise = max(x - cliff, 0.0).sqrt() - max(root - cliff, 0.0).sqrt()
    x - root + F64(steepness) * rise
  })

  expect found is some(x) and x.is_near(root, 1e-12) and x == last_tried
}

test "a root outside the range isn't found" {
  expect find_root(search, x => x - 1.001) is none
  expect find_root(search, x => x + 0.001) is none
}

test "a function that isn't finite has no root" {
  expect find_root(search, _ => each(F64.nan(), F64.infinity())) is none
}

test "a tolerance that's finer than rounding finds the root as nearly as it can" {
  found = find_root(Search { ..search, tolerance: 0.0 }, x => x * x - 0.5)
  expect found is some(x) and x.is_near(0.5.sqrt(), 4e-16)
}
