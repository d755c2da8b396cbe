// Oil that comes to rest at its saturation pressure, or just below it. The two cases of cooling are
// also in hosts/c/many_steps.c, in steps of 10 ms.

import math { pi }
import random { Rng }
import /damper { Damper }
import /model/design { Design }
import /model/subdivision { Limits, default_limits }
import ./designs { aerated, with_no_bleed, worn }
import ./draws { AirVariation, draw_geometric }
import ./helpers { is_within_a_percent, move_in_steps }

test "oil that was saturated as filled doesn't foam while it rests at full extension" {
  bar = F64(each(1..=500)) / 10.0
  var damper = Damper.new(aerated(bar * 1e5, 0.09 * bar, bar * 1e5), 0.0, 20.0)
  for seconds in [1e-3, 1.0, 3600.0] {
    expect damper.step(0.0, seconds, default_limits).rebound.foam_volume == 0.0
  }

  expect damper.rebound_foaming() == [] and damper.compression_foaming() == []
}

fn worn_after_cooling_to(air_celsius: F64) -> Damper {
  var design = worn
  design.cooling.air_temperature = air_celsius
  var damper = Damper.new(design, 0.0, 60.0)
  _ = move_in_steps(edit damper, 0.0, 18_000.0, each(1, 300, 18_000))
  damper
}

test "oil that was saturated as filled doesn't foam as it cools back to 20 °C" {
  damper = worn_after_cooling_to(20.0)
  expect damper.rebound_foaming().size == 0 and damper.compression_foaming().size == 0
}

test "it foams faintly as it cools to 19 °C, in one interval" {
  damper = worn_after_cooling_to(19.0)
  for (intervals, peak) in [
    (damper.rebound_foaming(), 0.01247e-6),
    (damper.compression_foaming(), 0.1205e-6),
  ] {
    [only] = intervals else panic("there should be one interval")
    expect only.start.is_near(1130.0, 5.0) and only.end == 18_000.0
    expect is_within_a_percent(only.peak_volume, peak)
  }
}

test "resting oil foams only if it's more than 0.1 Pa below saturation" {
  (saturation_pressure, foams) = each((500_000.05, false), (500_000.2, true))
  var design = worn
  design.air.saturation_pressure = saturation_pressure

  var damper = Damper.new(design, 0.0, 20.0)
  reading = damper.step(0.0, 3600.0, default_limits)
  for (chamber, intervals) in [
    (reading.rebound, damper.rebound_foaming()),
    (reading.compression, damper.compression_foaming()),
  ] {
    if foams {
      expect intervals is [only] and only.start == 0.0 and only.end == 3600.0
    } else {
      expect intervals.is_empty() and chamber.foam_volume == 0.0
    }
  }
}

// README.md quotes these figures.
test "behind a tight piston, a long step can split faint foaming into several intervals" {
  (steps, count) = each((1, 3), (18_000, 1))
  var damper = Damper.new(with_no_bleed(worn, 7.8e-6), 0.0, 40.0)
  _ = move_in_steps(edit damper, 0.0, 18_000.0, steps)
  expect damper.rebound_foaming().size == count
  expect damper.rebound_foaming().all(interval => interval.peak_volume < 0.0003e-6)
}

test "a pull to full extension foams for a moment, and the rest that follows doesn't" {
  var damper = Damper.new(aerated(2.8e5, 0.252, 2.8e5), 0.003, 20.0)
  _ = damper.step(0.0, 0.2, default_limits)
  _ = move_in_steps(edit damper, 0.0, 7000.0, 2000)

  expect damper.rebound_foaming().size == 0
  [only] = damper.compression_foaming() else panic("there should be one interval")
  expect only.start.is_near(0.1994, 3e-4) and only.end.is_near(0.2001, 3e-4)
}

// Its oil was saturated as filled, so it's above saturation for as long as it's above 20 °C.
fn draw_saturated_design(edit rng: Rng) -> Design {
  var design = Design { ..worn, air: AirVariation.draw(edit rng).air() }
  design.gas.pressure = design.air.saturation_pressure
  if rng.below(2) == 0 { design.gas.volume = draw_geometric(edit rng, 1e-4, 0.25) }
  design.oil.bulk_modulus = draw_geometric(edit rng, 1e8, 2e9)
  if rng.below(2) == 0 { return design }

  // Behind too tight a piston, the shrinking oil really would foam. This clearance feeds it with
  // half the pressure that the gas has to spare. Both figures are for each kelvin above 20 °C.
  (shrinkage, spare) = (30e-6 * 7.5e-4 / 304.0, design.gas.pressure / 293.15)
  least = (12.0 * 0.025 * 0.01 * shrinkage / (pi * 0.046 * spare / 2.0)).cbrt()
  with_no_bleed(design, draw_geometric(edit rng, least, 5.0 * least))
}

// Starts it warm at full extension, and rests it for 2 hours to a year, at any tolerance.
fn after_drawn_rest(design: Design, edit rng: Rng) -> Damper {
  limits = Limits { ..default_limits, pressure_tolerance: draw_geometric(edit rng, 100.0, 1e5) }
  seconds = draw_geometric(edit rng, 7200.0, 3e7)
  var damper = Damper.new(design, 0.0, 20.0 + draw_geometric(edit rng, 1e-3, 60.0))
  _ = move_in_steps(edit damper, 0.0, seconds, 1 << rng.below(11), limits)
  damper
}

test "no oil that stays at or above saturation foams, however long it rests, in any steps" {
  var rng = random.new(1)
  for _ in 0..1000 {
    damper = after_drawn_rest(draw_saturated_design(edit rng), edit rng)
    expect damper.rebound_foaming().size == 0 and damper.compression_foaming().size == 0
  }
}

test "any oil that cools to 1 Pa or more below saturation foams in one interval, in any steps" {
  var rng = random.new(2)
  for _ in 0..1000 {
    var design = draw_saturated_design(edit rng)
    design.bleed = worn.bleed
    pascals = draw_geometric(edit rng, 1.0, 1000.0)
    design.cooling.air_temperature -= 293.15 * pascals / design.gas.pressure

    damper = after_drawn_rest(design, edit rng)
    for intervals in [damper.rebound_foaming(), damper.compression_foaming()] {
      expect intervals is [only] and only.end == damper.reading().time
    }
  }
}
