// Tries to fool the solver's estimate of its own error. An estimate can be zero by chance in a
// narrow band of durations, which a random step would miss, so this sweeps through them.

import random { Rng }
import /damper { Damper }
import /model/subdivision { Limits, default_limits }
import ./draws { AirVariation, Variation, geometric }
import ./helpers { careful, move_in_steps }

// Returns whether the move is accepted without being subdivided.
fn check_move(
  start: Damper,
  position: F64,
  duration: F64,
  pressure_tolerance: F64,
  error_allowed: F64,
) -> Bool {
  var coarse = copy start, fine = copy start
  limits = Limits { pressure_tolerance, max_substeps: 1 }
  found = coarse.step(position, duration, limits) catch :subdivision_limit { return false }

  // Two uneven steps, so that the same chance can't fool this one.
  _ = fine.step(0.7 * start.reading().position + 0.3 * position, 0.3 * duration, careful)
  expected = fine.step(position, 0.7 * duration, careful)
  expect found.rebound.pressure.is_near(expected.rebound.pressure, error_allowed)
  expect found.compression.pressure.is_near(expected.compression.pressure, error_allowed)
  true
}

test "a step that's accepted in one substep ends within the tolerance of the right pressures" {
  set_time_limit(120s)

  var rng = random.new(1), accepted = 0
  for _ in 0..1000 {
    variation = Variation.draw(edit rng)
    var damper = Damper.new(variation.design(), 0.16 * rng.float(), variation.celsius())
    _ = damper.step(0.16 * rng.float(), 0.05, careful)

    (position, pressure_tolerance) = (0.16 * rng.float(), 1000.0 + 9000.0 * rng.float())
    for pick in 0..256 {
      duration = geometric(u8(pick), 0.02, 2.0)
      if check_move(damper, position, duration, pressure_tolerance, pressure_tolerance) {
        accepted += 1
      }
    }
  }

  expect accepted > 1000
}

test "a slight move or a rest ends near the right pressures, when only valves let oil through" {
  set_time_limit(120s)

  var rng = random.new(2), accepted = 0
  for _ in 0..1000 {
    variation = Variation { ..Variation.draw(edit rng), bleed: 0, clearance: 0 }
    var design = variation.design()
    design.cooling.conductance = 10.0 * rng.float()
    var damper = Damper.new(design, 0.08, variation.celsius())
    start = damper.step(0.079 + 0.002 * rng.float(), 0.1, careful).position

    duration = geometric(u8(rng.below(256)), 1e-3, 10.0)
    for microns in -100..=100 by 5 {
      // If a valve shuts early in a substep, the bend shows only about a quarter of the error.
      position = start + 1e-6 * F64(microns)
      if check_move(damper, position, duration, 1000.0, error_allowed: 5000.0) { accepted += 1 }
    }
  }

  expect accepted > 1000
}

// The most that a run in long steps differed from one in short, careful steps.
data Gap { newtons: F64 = 0.0, share: F64 = 0.0, milliliters: F64 = 0.0 }

fn Gap.is_within(self, newtons: F64, share: F64, milliliters: F64) -> Bool {
  @newtons <= newtons and @share <= share and @milliliters <= milliliters
}

// Makes four moves of up to 10 cm, or rests, that each take from 30 ms to 1,000 s.
fn gap_on_drawn_road(take coarse: Damper, edit rng: Rng) -> Gap {
  var fine = copy coarse, gap = Gap {}
  for _ in 0..4 {
    start = coarse.reading().position
    travel = F64(rng.below(3) - 1) * geometric(u8(rng.below(256)), 1e-4, 0.1)
    (end, duration) = ((start + travel).clamp(0.0, 0.16), geometric(u8(rng.below(256)), 0.03, 1e3))
    expected = move_in_steps(edit fine, end, duration, 100, careful)
    found = coarse.step(end, duration, default_limits)
    gap.newtons = max(gap.newtons, (found.force - expected.force).abs())
    for (a, b) in [(found.rebound, expected.rebound), (found.compression, expected.compression)] {
      gap.share = max(gap.share, (a.free_share - b.free_share).abs())
      gap.milliliters = max(gap.milliliters, 1e6 * (a.foam_volume - b.foam_volume).abs())
    }
  }

  gap
}

// README.md quotes these figures.
test "with foam, long steps at the default limits agree with short ones" {
  set_time_limit(300s)

  var rng = random.new(3), gaps = List<Gap>()
  for _ in 0..1000 {
    variation = Variation.draw(edit rng)
    var design = variation.design_with(AirVariation.draw(edit rng))
    design.cooling.conductance = 4.0 * F64(rng.below(2))
    gaps.push(gap_on_drawn_road(Damper.new(design, 0.08, variation.celsius()), edit rng))
  }

  expect gaps.count(gap => gap.is_within(1.0, 0.001, 0.02)) >= 990

  // At a saturation pressure of 1 bar, a dip that's within the tolerance moves the target by 0.01.
  for gap in gaps { expect gap.is_within(4.0, 0.005, 0.05) }
}

test "a loose tolerance leaves the right share, though the saturation pressure is low" {
  variation = Variation {
    gas_pressure: 81,
    bulk_modulus: 10,
    bleed: 25,
    clearance: 192,
    preload: 6,
    stiffness: 205,
    temperature: 14,
  }

  air = AirVariation { content: 121, saturation: 0, release: 102, dissolving: 241 }
  [found, expected] = [14_400.0, 10.0].map(pressure_tolerance => {
    limits = Limits { ..careful, pressure_tolerance }
    var damper = Damper.new(variation.design_with(air), 0.08, variation.celsius())
    _ = damper.step(0.0821, 0.01, limits)
    damper.step(0.0821, 39.0, limits).rebound.free_share
  }) else panic("there are two tolerances")

  expect found.is_near(expected, 0.01)
}
