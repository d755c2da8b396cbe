// Tries to fool the estimate of a substep's error, in model/estimate.stet. An estimate can be zero
// by chance in a narrow band of durations, which a random step would miss, so this sweeps through
// them.

import random
import /damper { Damper }
import /model/subdivision { Limits, default_limits }
import ./draws { AirVariation, Variation, draw_geometric, draw_tight_design, geometric }
import ./helpers { careful }

// Returns whether the move is accepted without being subdivided.
fn check_move(
  start: Damper,
  position: F64,
  duration: F64,
  pressure_tolerance: F64,
  error_allowed: F64,
) -> Bool {
  var coarse = copy start, fine = copy start
  limits = Limits { pressure_tolerance, max_substeps: 1 }
  found = coarse.step(position, duration, limits) catch :subdivision_limit { return false }

  // Two uneven steps, so that the same chance can't fool this one.
  _ = fine.step(0.7 * start.reading().position + 0.3 * position, 0.3 * duration, careful)
  expected = fine.step(position, 0.7 * duration, careful)
  expect found.rebound.pressure.is_near(expected.rebound.pressure, error_allowed)
  expect found.compression.pressure.is_near(expected.compression.pressure, error_allowed)
  true
}

test "a step that's accepted in one substep ends within the tolerance of the right pressures" {
  set_time_limit(120s)

  var rng = random.new(1), accepted = 0
  for _ in 0..1000 {
    variation = Variation.draw(edit rng)
    var damper = Damper.new(variation.design(), 0.16 * rng.float(), variation.celsius())
    _ = damper.step(0.16 * rng.float(), 0.05, careful)

    (position, pressure_tolerance) = (0.16 * rng.float(), 1000.0 + 9000.0 * rng.float())
    for pick in 0..256 {
      duration = geometric(u8(pick), 0.02, 2.0)
      if check_move(damper, position, duration, pressure_tolerance, pressure_tolerance) {
        accepted += 1
      }
    }
  }

  expect accepted > 1000
}

test "a slight move or a rest ends near the right pressures, when only valves let oil through" {
  set_time_limit(120s)

  var rng = random.new(2), accepted = 0
  for _ in 0..1000 {
    variation = Variation { ..Variation.draw(edit rng), bleed: 0, clearance: 0 }
    var design = variation.design()
    design.cooling.conductance = 10.0 * rng.float()
    var damper = Damper.new(design, 0.08, variation.celsius())
    start = damper.step(0.079 + 0.002 * rng.float(), 0.1, careful).position

    duration = geometric(u8(rng.below(256)), 1e-3, 10.0)
    for microns in -100..=100 by 5 {
      // If a valve shuts early in a substep, the bend shows only about a quarter of the error.
      position = start + 1e-6 * F64(microns)
      if check_move(damper, position, duration, 1000.0, error_allowed: 5000.0) { accepted += 1 }
    }
  }

  expect accepted > 1000
}

// Two bends can cancel in a narrow band of moves, so this sweeps through those.
test "on any tight piston, a move that's accepted in one substep has the right force" {
  set_time_limit(300s)

  limits = Limits { ..default_limits, max_substeps: 1 }
  var rng = random.new(2), accepted = 0
  for _ in 0..500 {
    var start = Damper.new(draw_tight_design(edit rng), 0.08, -30.0 + 150.0 * rng.float())
    _ = start.step(0.08, 1.0 + 3e3 * rng.float(), careful)

    seconds = draw_geometric(edit rng, 0.1, 2e4)
    for i in -300..=300 {
      travel = 1e-6 * F64(i.sign()) * 1.027.powi(i.abs())
      var coarse = copy start, fine = copy start
      found = coarse.step(0.08 + travel, seconds, limits) catch :subdivision_limit { continue }

      _ = fine.step(0.08 + 0.1 * travel, 0.1 * seconds, careful)
      expect found.force.is_near(fine.step(0.08 + travel, 0.9 * seconds, careful).force, 5.0)
      accepted += 1
    }
  }

  expect accepted > 10_000
}

test "a loose tolerance leaves the right share, though the saturation pressure is low" {
  variation = Variation {
    gas_pressure: 81,
    bulk_modulus: 10,
    bleed: 25,
    clearance: 192,
    preload: 6,
    stiffness: 205,
    temperature: 14,
  }

  air = AirVariation { content: 121, saturation: 0, release: 102, dissolving: 241 }
  [found, expected] = [14_400.0, 10.0].map(pressure_tolerance => {
    limits = Limits { ..careful, pressure_tolerance }
    var damper = Damper.new(variation.design_with(air), 0.08, variation.celsius())
    _ = damper.step(0.0821, 0.01, limits)
    damper.step(0.0821, 39.0, limits).rebound.free_share
  }) else panic("there are two tolerances")

  expect found.is_near(expected, 0.01)
}
