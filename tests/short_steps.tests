// A slow move or a rest keeps its damping in very short steps. Runs of many millions of steps are
// in hosts/c/many_steps.c.

import math { pi }
import /damper { Damper }
import /model/subdivision { default_limits }
import ./designs { example, low_on_gas, with_gas, with_no_bleed }
import ./draws { geometric }
import ./helpers { drop_in, is_within_a_percent, move_in_steps }

test "a slow pull against a large volume of gas has one force, in one step or in a million" {
  set_time_limit(120s)

  var design = with_no_bleed(example, 20e-6)
  design.gas.volume = 0.25
  var damper = Damper.new(design, 0.08, 20.0)
  expect move_in_steps(edit damper, 0.0797, 1.0, each(1, 1_000_000)).force.is_near(-548.0, 5.0)
}

test "vapor starts behind a sealed piston in steps that each make only a trace" {
  var damper = Damper.new(with_no_bleed(with_gas(1e5), 0.0), 0.08, 20.0)
  ring_area = example.ring_area()
  onset = 0.08 + damper.reading().rebound.reserve / ring_area
  expect not damper.step(onset - 1e-10, 1.0, default_limits).rebound.has_vapor()

  reading = move_in_steps(edit damper, onset + 1e-10, 1e-3, each(1, 2000))
  expect is_within_a_percent(reading.rebound.vapor_volume, 1e-10 * ring_area)
}

test "a step that's too short to move the clock still moves the piston, and reports its vapor" {
  var damper = Damper.new(low_on_gas, 0.08, 20.0)
  _ = damper.step(0.08, 3600.0, default_limits)
  reading = damper.step(0.081, 1e-14, default_limits)
  expect reading.force.is_near(958.0, 5.0) and reading.time == 3600.0

  [vapor] = damper.rebound_bubbles() else panic("there should be one interval")
  expect vapor.start == 3600.0 and vapor.end == 3600.0
  expect is_within_a_percent(vapor.peak_volume, 1.436e-6)
}

// A slow leak is a resistance, and the rebound chamber's oil is a spring.
test "in steps of any shortness, the pressure builds up and leaks away as the hand formula says" (
  gas: u8,
  oil: u8,
  leak: u8,
  duration: u8,
  stride: u8,
) {
  var design = with_no_bleed(example, geometric(leak, 1e-6, 20e-6))
  design.compression_volume = each(290e-6, geometric(oil, 290e-6, 0.25))
  design.gas.volume = geometric(gas, design.compression_volume / 2.0, 0.25)
  design.cooling.conductance = 0.0

  // It's pulled by 10^-15 to 10^-9 m in each step, or else rests after a jolt.
  steps = 500
  (jolt, travel) = each((0.0, -F64(steps) * geometric(stride, 1e-15, 1e-9)), (-1e-6, 0.0))
  seconds = F64(steps) * geometric(duration, 1e-9, 1e-3)
  var damper = Damper.new(design, 0.08, 40.0)
  first = drop_in(damper.step(0.08 + jolt, 1e-6, default_limits))
  last = drop_in(move_in_steps(edit damper, 0.08 + jolt + travel, seconds, steps))

  resistance = 12.0 * 16e-6 * 837.3 * 0.01 / (pi * 0.046 * design.leak.clearance.powi(3))
  stiffness = 1.2e9 / (30e-6 + design.ring_area() * 0.08)
  steady = resistance * design.ring_area() * travel / seconds
  expected = (first - steady) * (-seconds * stiffness / resistance).expm1()

  // This is README.md's limit on the oil that rounding can misplace.
  misplaced = F64(steps) * 3e-15 * (30e-6 + design.compression_volume)
  expect (last - first).is_near(expected, 0.01 * expected.abs() + stiffness * misplaced)
}
