// Oil that comes to rest at its saturation pressure, or just below it. The first two cases are also
// in hosts/c/many_steps.c, in steps of 10 ms.

import /damper { Damper }
import /model/subdivision { default_limits }
import ./variations { aerated, is_within_a_percent, move_in_steps, worn }

fn worn_after_cooling_to(air_celsius: F64) -> Damper {
  var design = worn
  design.cooling.air_temperature = air_celsius
  var damper = Damper.new(design, 0.0, 60.0)
  _ = move_in_steps(edit damper, 0.0, 18_000.0, each(1, 300, 18_000))
  damper
}

test "oil that was saturated as filled doesn't foam as it cools back to 20 °C" {
  damper = worn_after_cooling_to(20.0)
  expect damper.rebound_foaming().size == 0 and damper.compression_foaming().size == 0
}

test "it foams faintly as it cools to 19 °C, in one interval" {
  damper = worn_after_cooling_to(19.0)
  for (intervals, peak) in [
    (damper.rebound_foaming(), 0.01247e-6),
    (damper.compression_foaming(), 0.1205e-6),
  ] {
    [only] = intervals else panic("there should be one interval")
    expect only.start.is_near(1130.0, 5.0) and only.end == 18_000.0
    expect is_within_a_percent(only.peak_volume, peak)
  }
}

test "a pull to full extension foams for a moment, and the rest that follows doesn't" {
  var damper = Damper.new(aerated(2.8, 0.252, 2.8), 0.003, 20.0)
  _ = damper.step(0.0, 0.2, default_limits)
  _ = move_in_steps(edit damper, 0.0, 7000.0, 2000)

  expect damper.rebound_foaming().size == 0
  [only] = damper.compression_foaming() else panic("there should be one interval")
  expect only.start.is_near(0.1994, 3e-4) and only.end.is_near(0.2001, 3e-4)
}
