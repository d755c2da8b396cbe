// Tries to fool the solver's estimate of its own error. An estimate can be zero by chance in a
// narrow band of durations, which a random step would miss, so this sweeps through them.

import random
import /damper { Damper }
import /model/subdivision { Limits }
import ./variations { Variation, geometric }

const careful = Limits { pressure_tolerance: 10.0, max_substeps: 100_000 }

// Returns whether the move is accepted without being subdivided.
fn check_move(
  start: Damper,
  position: F64,
  duration: F64,
  pressure_tolerance: F64,
  error_allowed: F64,
) -> Bool {
  var coarse = copy start, fine = copy start
  limits = Limits { pressure_tolerance, max_substeps: 1 }
  found = coarse.step(position, duration, limits) catch :subdivision_limit { return false }

  // Two uneven steps, so that the same chance can't fool this one.
  _ = fine.step(0.7 * start.reading().position + 0.3 * position, 0.3 * duration, careful)
  expected = fine.step(position, 0.7 * duration, careful)
  expect found.rebound.pressure.is_near(expected.rebound.pressure, error_allowed)
  expect found.compression.pressure.is_near(expected.compression.pressure, error_allowed)
  true
}

test "a step that's accepted in one substep ends within the tolerance of the right pressures" {
  set_time_limit(120s)

  var rng = random.new(1), accepted = 0
  for _ in 0..1000 {
    variation = Variation.draw(edit rng)
    var damper = Damper.new(variation.design(), 0.16 * rng.float(), variation.celsius())
    _ = damper.step(0.16 * rng.float(), 0.05, careful)

    (position, pressure_tolerance) = (0.16 * rng.float(), 1000.0 + 9000.0 * rng.float())
    for pick in 0..256 {
      duration = geometric(u8(pick), 0.02, 2.0)
      if check_move(damper, position, duration, pressure_tolerance, pressure_tolerance) {
        accepted += 1
      }
    }
  }

  expect accepted > 1000
}

test "a slight move or a rest ends near the right pressures, when only valves let oil through" {
  set_time_limit(120s)

  var rng = random.new(2), accepted = 0
  for _ in 0..1000 {
    variation = Variation { ..Variation.draw(edit rng), bleed: 0, clearance: 0 }
    var design = variation.design()
    design.cooling.conductance = 10.0 * rng.float()
    var damper = Damper.new(design, 0.08, variation.celsius())
    start = damper.step(0.079 + 0.002 * rng.float(), 0.1, careful).position

    duration = geometric(u8(rng.below(256)), 1e-3, 10.0)
    for microns in -100..=100 by 5 {
      // If a valve shuts early in a substep, the bend shows only about a quarter of the error.
      position = start + 1e-6 * F64(microns)
      if check_move(damper, position, duration, 1000.0, error_allowed: 5000.0) { accepted += 1 }
    }
  }

  expect accepted > 1000
}
