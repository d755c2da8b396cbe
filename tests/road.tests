// Drives dampers over the road of hosts/c/rough_road.c.

import math { tau }
import /damper { Damper }
import /model/design { Design, Gas, example_design }
import /model/subdivision { Limits, default_limits }

const example = example_design()
const low_on_gas = Design { ..example, gas: Gas { ..example.gas, pressure: 5e5 } }

fn road_at(millis: Int) -> F64 {
  turns = tau * (F64(millis) / 1000.0)
  0.08 + 0.035 * (1.3 * turns).sin() + 0.006 * (11.0 * turns).sin() + 0.001 * (23.0 * turns).sin()
}

// Goes in steps of 1 ms, and returns the work done on the damper, in J.
fn drive(edit damper: Damper, seconds: Int, limits: Limits = default_limits) -> F64 {
  var before = damper.reading(), work = 0.0
  for millis in 1..=1000 * seconds {
    after = damper.step(road_at(millis), 1e-3, limits)
    work += (before.force + after.force) / 2.0 * (after.position - before.position)
    before = after
  }

  work
}

test "at 5 bar, the first minute has 363 vapor intervals at a tolerance of 10 Pa" {
  set_time_limit(120s)

  var damper = Damper.new(low_on_gas, 0.08, 20.0)
  _ = drive(edit damper, 60, Limits { ..default_limits, pressure_tolerance: 10.0 })
  expect damper.rebound_bubbles().size == 363 and damper.compression_bubbles().is_empty()
}
