// Ways to move a damper and to measure it, which the tests share.

import math { pi }
import /damper { Damper, Reading }
import /model/design { Design }
import /model/history { Interval }
import /model/subdivision { Limits, default_limits }

pub const careful = Limits { pressure_tolerance: 10.0, max_substeps: 100_000 }

// Goes steadily to `position` in `seconds`, in equal steps.
pub fn move_in_steps(
  edit damper: Damper,
  position: F64,
  seconds: F64,
  steps: Int,
  limits: Limits = default_limits,
) -> Reading {
  (start, duration) = (damper.reading().position, seconds / F64(steps))
  for i in 1..steps {
    _ = damper.step(start + (position - start) * F64(i) / F64(steps), duration, limits)
  }

  damper.step(position, duration, limits)
}

// How much higher the pressure is in the compression chamber than in the rebound chamber.
pub fn drop_in(reading: Reading) -> F64 { reading.compression.pressure - reading.rebound.pressure }

pub fn intervals_of(damper: Damper) -> List<List<Interval>> {
  [
    damper.rebound_bubbles(),
    damper.compression_bubbles(),
    damper.rebound_foaming(),
    damper.compression_foaming(),
  ]
}

pub fn highest_peak(intervals: [Interval]) -> F64 {
  intervals.map(interval => interval.peak_volume).max() else 0.0
}

pub fn is_within_a_percent(found: F64, expected: F64) -> Bool {
  found.is_near(expected, 0.01 * expected.abs())
}

// Of the example's metal and this damper's oil, in J/K.
pub fn heat_capacity(damper: Damper) -> F64 { 700.0 + 1900.0 * damper.oil_mass() }

// In J, for an insulated damper that was made at 20 °C.
pub fn heat_gained(damper: Damper) -> F64 {
  (damper.reading().temperature - 20.0) * heat_capacity(damper)
}

// Moves a fresh damper 2 cm from the middle of its stroke, in one step.
pub fn after_steady_move(design: Design, speed: F64, temperature: F64 = 20.0) -> Reading {
  var damper = Damper.new(design, 0.08, temperature)
  damper.step(0.08 + 0.02.copysign(speed), 0.02 / speed.abs(), default_limits)
}

// Shakes a damper about the middle of its stroke for one cycle, and returns the work done on it.
pub fn shake(edit damper: Damper, amplitude: F64, hertz: F64, steps: Int) -> F64 {
  var before = damper.reading(), work = 0.0
  for i in 1..=steps {
    position = 0.08 + amplitude * (2.0 * pi * F64(i) / F64(steps)).sin()
    after = damper.step(position, 1.0 / (hertz * F64(steps)), default_limits)
    work += (before.force + after.force) / 2.0 * (after.position - before.position)
    before = after
  }

  work
}
