// Dampers that can't be made, and steps that can't be taken. Bad settings are in adjusters.tests,
// and each field of a bad design is in model/design.tests.

import /damper { Damper }
import /model/design { BadInput, Cooling, Design, Gas }
import /model/subdivision { Limits, Refusal, default_limits }
import ./designs { aerated, example, insulated, with_gas, worn }
import ./draws { Variation, geometric }
import ./helpers { after_steady_move }

test "a damper can't start outside its stroke, or colder than absolute zero" {
  position = each(-1e-9, 0.1601, F64.nan())
  expect Damper.new(example, position, 20.0) fails BadInput { field: "position", .. }
  temperature = each(-273.15, F64.nan(), F64.infinity())
  expect Damper.new(example, 0.0, temperature) fails BadInput { field: "temperature", .. }
}

test "a damper whose oil has swelled to more than the tube holds is refused" {
  expect Damper.new(example, 0.16, 1e6) fails BadInput { field: "design", .. }
}

test "a damper whose oil has shrunk until the pistons meet is refused" {
  tight = Design { ..example, compression_volume: 242e-6 }
  expect Damper.new(tight, 0.16, 20.0) succeeds
  expect Damper.new(tight, 0.16, -30.0) fails BadInput { field: "design", .. }
}

test "a vast gas volume, standing in for a constant pressure, is refused and not solved wrongly" {
  vast = Design { ..example, gas: Gas { ..example.gas, volume: 1e6 } }
  expect after_steady_move(vast, 0.01) fails BadInput { .. }
}

test "a pressure that was typed in bar is refused by its name" {
  pascals = each(5.0, 20.0, 999.0)
  expect Damper.new(aerated(pascals, 0.0, 5e5), 0.08, 20.0) fails BadInput {
    field: "gas.pressure",
    must_be: "at least 1,000 Pa",
  }

  expect Damper.new(aerated(5e5, 0.45, pascals), 0.08, 20.0) fails BadInput {
    field: "air.saturation_pressure",
    must_be: "at least 1,000 Pa",
  }
}

test "1,000 Pa is accepted, and so is any saturation pressure if there's no air" {
  boiling = Damper.new(aerated(1000.0, 0.0, 5e5), 0.0, 60.0)
  expect boiling.compression_bubbles() is [only] and only.start == 0.0
  expect Damper.new(aerated(5e5, 0.45, 1000.0), 0.08, 20.0) succeeds
  expect Damper.new(aerated(5e5, 0.0, 5.0), 0.08, 20.0) succeeds
}

test "a step with a bad argument is refused" {
  var damper = Damper.new(example, 0.08, 20.0)
  bad = each(-1e-9, F64.nan(), F64.infinity())
  expect damper.step(bad, 0.01, default_limits) fails :outside_stroke
  expect damper.step(0.1601, 0.01, default_limits) fails :outside_stroke
  expect damper.step(0.08, bad, default_limits) fails :bad_duration
  expect damper.step(0.08, 0.0, default_limits) fails :bad_duration
  expect damper.step(0.08, 1.0, Limits {
    ..default_limits,
    pressure_tolerance: bad,
  }) fails :bad_limits

  expect damper.step(0.08, 1.0, Limits { ..default_limits, max_substeps: 0 }) fails :bad_limits
  expect damper == Damper.new(example, 0.08, 20.0)
}

test "a step with several things wrong is refused for its duration, then its limits, then its end" {
  var damper = Damper.new(example, 0.08, 20.0)
  no_tolerance = Limits { ..default_limits, pressure_tolerance: 0.0 }
  expect damper.step(0.2, 0.0, no_tolerance) fails :bad_duration
  expect damper.step(0.2, 0.01, no_tolerance) fails :bad_limits
  expect damper.step(0.2, 0.01, default_limits) fails :outside_stroke
}

test "each refusal has a message of its own" {
  expect Set.of(Refusal.all.map(refusal => "{refusal.message()}")).size == Refusal.all.size
  expect Refusal.subdivision_limit.message().contains("subdivision limit")
}

test "a step is solved with exactly the substeps that it reports, and refused with fewer" {
  start = Damper.new(example, 0.08, 20.0)
  var roomy = copy start, exact = copy start
  reading = roomy.step(0.07, 0.01, default_limits)
  expect reading.substeps > 10 and reading.position == 0.07 and reading.time == 0.01

  for max_substeps in 1..reading.substeps {
    expect exact.step(0.07, 0.01, Limits {
      ..default_limits,
      max_substeps,
    }) fails :subdivision_limit

    expect exact == start
  }

  limits = Limits { ..default_limits, max_substeps: reading.substeps }
  expect exact.step(0.07, 0.01, limits) == reading
}

test "a step that's refused after it has found bubbles records none" {
  start = Damper.new(with_gas(3e5), 0.08, 20.0)
  var solved = copy start, refused = copy start
  needed = solved.step(0.12, 0.04, default_limits).substeps
  expect solved.rebound_bubbles().size == 1

  limits = Limits { ..default_limits, max_substeps: needed - 1 }
  expect refused.step(0.12, 0.04, limits) fails :subdivision_limit
  expect refused == start
}

test "a refused step leaves no foam and no interval, and can be tried again" {
  start = Damper.new(worn, 0.06, 20.0)
  var damper = copy start
  limits = Limits { ..default_limits, max_substeps: each(1, 10) }
  expect damper.step(0.10, 0.04, limits) fails :subdivision_limit
  expect damper == start and damper.reading().rebound.foam_volume == 0.0
  expect damper.rebound_foaming().is_empty()
  expect damper.step(0.10, 0.04, default_limits).force.is_near(1416.0, 5.0)
}

test "a step in which the piston would hit the floating piston has no solution" {
  start = Damper.new(Design { ..insulated, compression_volume: 242e-6 }, 0.08, -30.0)
  var damper = copy start
  expect damper.step(0.16, each(0.1, 1.0, 1000.0), default_limits) fails :no_solution
  expect damper == start
}

test "a rest in which the oil shrinks until the pistons meet has no solution" {
  cooling = Cooling { ..example.cooling, air_temperature: -30.0 }
  var damper = Damper.new(Design { ..example, compression_volume: 242e-6, cooling }, 0.16, 20.0)
  limits = Limits { ..default_limits, max_substeps: each(1_000_000, 1000) }
  expect damper.step(0.16, 3600.0, limits) fails :no_solution
}

test "a step in which a foamy damper runs out of oil has no solution, and changes nothing" {
  var design = aerated(5e5, 0.001, 10e5)
  design.compression_volume = 242e-6
  design.cooling.conductance = 0.0

  start = Damper.new(design, 0.08, -30.0)
  var damper = copy start
  expect start.reading().compression.foam_volume > 0.0
  expect damper.step(0.16, each(10.0, 1000.0), default_limits) fails :no_solution
  expect damper == start
}

// The rest lets any vapor collapse, which takes its share of oil from the compression chamber.
fn crawl_in_and_rest(edit damper: Damper, duration: F64) {
  _ = damper.step(0.16, duration, default_limits)
  _ = damper.step(0.16, 1e7, default_limits)
}

test "running out of oil is refused as no solution, however slowly it comes" (
  variation: Variation,
  gas_volume: u8,
  distance: u8?,
  duration: u8,
) {
  // Fully compressed, this has enough oil at 20 °C, and too little once it has cooled.
  var design = variation.design()
  design.compression_volume = 243e-6
  design.gas.volume = geometric(gas_volume, 1e-3, 0.25)
  design.cooling.conductance = 4.0
  design.cooling.air_temperature = -30.0

  // Without a bleed, vapor might never collapse.
  design.bleed.diameter += 1e-3

  start = 0.16 - (distance.map(pick => geometric(pick, 1e-9, 0.1)) else 0.0)
  var damper = Damper.new(design, start, 20.0)
  expect crawl_in_and_rest(edit damper, geometric(duration, 600.0, 1e7)) fails :no_solution
}
