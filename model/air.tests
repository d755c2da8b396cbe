const air = Air {
  content: 0.45,
  saturation_pressure: 5e5,
  release_time: 1.0,
  dissolving_time: 30.0,
}

fn after(seconds: F64, share: F64, first_target: F64, last_target: F64) -> F64 {
  (early, late) = air.paces(seconds)
  late.toward(early.toward(share, first_target), last_target)
}

test "the target is the share by which the pressure is below saturation, less its margin" {
  expect air.target(499_999.9 / 4.0) == 0.75
  expect air.target(each(499_999.9, 5e5, 20e5)) == 0.0
  expect air.target(499_999.9.nextafter(0.0)) > 0.0
}

test "a share rises with the release time and falls with the dissolving time, in any one stage" {
  seconds = each(1e-30, 1e-6, 1e-4, 0.04, 30.0, 600.0, 1e300, F64.infinity())
  expect (after(seconds, 0.0, 0.8, 0.8) / (-0.8 * (-seconds).expm1())).is_near(1.0, 1e-10)
  expect after(seconds, 0.4, 0.0, 0.0).is_near(0.4 * (-seconds / 30.0).exp(), 1e-15)
}

test "a share lags a target that rises steadily, as the law's exact solution does" {
  seconds = each(1e-3, 0.1, 3.0, 500.0)
  expected = 1e-3 * (seconds + (-seconds).expm1())
  expect (after(seconds, 0.0, 0.0, 1e-3 * seconds) / expected).is_near(1.0, 1e-9)
}
