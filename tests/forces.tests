// Pressures and forces at rest and at a steady speed, and how they lag the piston.

import math { pi }
import /damper { Damper }
import /model/design { Design }
import /model/oil { Oil }
import /model/passages { Bleed, Leak }
import /model/subdivision { Limits, default_limits }
import ./designs { example, insulated, ring_area, rod_area, sealed }
import ./helpers { after_steady_move, drop_in }

test "a damper at rest as it was filled has the gas's pressure, which pushes the rod out" {
  reading = Damper.new(example, 0.0, 20.0).reading()
  expect reading.rebound.pressure.is_near(20e5, 0.1)
  expect reading.compression.pressure.is_near(20e5, 0.1)
  expect reading.gas_volume.is_near(130e-6, 1e-12)
  expect reading.force.is_near((20e5 - 101_325.0) * rod_area, 1e-3)
  expect reading.rebound_valve.lift == 0.0 and reading.compression_valve.lift == 0.0
}

test "the rod and the warm oil take their room from the gas" {
  (position, temperature) = (each(0.0, 0.08, 0.16), each(-30.0, 20.0, 120.0))
  rigid = Design { ..example, oil: Oil { ..example.oil, bulk_modulus: 1e14 } }
  reading = Damper.new(rigid, position, temperature).reading()

  swelling = 320e-6 * ((7.5e-4 * (temperature - 20.0)).exp() - 1.0)
  gas_volume = 130e-6 - rod_area * position - swelling
  pressure = 20e5 * (temperature + 273.15) / 293.15 * (130e-6 / gas_volume).pow(1.4)
  expect reading.gas_volume.is_near(gas_volume, 1e-10)
  expect reading.compression.pressure.is_near(pressure, 5.0)
}

test "at a steady speed, a plain hole resists as Bernoulli says" {
  speed = each(0.1, -0.1)
  holed = Design { ..sealed, bleed: Bleed { diameter: 3e-3, length: 0.0 } }
  jet_speed = speed * ring_area / (0.7 * pi * 1.5e-3 * 1.5e-3)
  expected = 850.0 / 2.0 * jet_speed * jet_speed.abs()
  expect (drop_in(after_steady_move(holed, speed)) / expected).is_near(1.0, 0.003)
}

test "the pressure lags the piston by the time that it takes to squeeze the oil" {
  // A slow leak is a resistance, and the rebound chamber's oil is a spring.
  leaky = Design { ..sealed, leak: Leak { clearance: 20e-6, length: 0.01 } }
  resistance = 12.0 * 16e-6 * 837.3 * 0.01 / (pi * 0.046 * 20e-6.powi(3))
  lag = resistance * (30e-6 + ring_area * 0.08) / 1.2e9
  speed = -1e-5

  var damper = Damper.new(leaky, 0.08, 40.0)
  limits = Limits { ..default_limits, pressure_tolerance: 5.0 }
  for lags in [1.0, 2.0, 3.0] {
    drop = drop_in(damper.step(0.08 + speed * lag * lags, lag, limits))
    expect (drop / (resistance * speed * ring_area)).is_near(1.0 - (-lags).exp(), 0.005)
  }
}

test "each valve opens only for its own direction, and neither for a crawl" {
  (bump, droop) = (after_steady_move(example, 0.5), after_steady_move(example, -0.5))
  expect bump.compression_valve.flow > 0.0 and bump.rebound_valve.lift == 0.0
  expect droop.rebound_valve.flow > 0.0 and droop.compression_valve.lift == 0.0
  expect bump.force > 1000.0 and droop.force < -1000.0

  crawl = after_steady_move(example, each(0.01, -0.01))
  expect crawl.rebound_valve.lift == 0.0 and crawl.compression_valve.lift == 0.0
}

test "a rest after a bump pumps no oil uphill, for the valves to trap" {
  only_valves = Design { ..insulated, bleed: sealed.bleed, leak: sealed.leak }
  limits = Limits { ..default_limits, pressure_tolerance: each(1000.0, 1e5, 1e6) }
  var damper = Damper.new(only_valves, 0.08, 20.0)
  bump = damper.step(0.081, 0.01, limits)

  // The solver levels the oil with the gas's earlier pressure, which falls by 0.35% of the drop.
  expect drop_in(damper.step(0.081, each(0.01, 3600.0), limits)) >= -0.004 * drop_in(bump)
}
