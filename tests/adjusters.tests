// Turning the adjusters, in cases whose answers are known.

import /damper { Damper, Reading }
import /model/design { BadInput }
import /model/passages { ValveState }
import /model/subdivision { default_limits }
import ./designs { aerated, example, settings }
import ./helpers { is_within_a_percent }

const standard = settings(2e-3, 25.0, 40.0)

fn expect_force(edit damper: Damper, position: F64, duration: F64, newtons: F64) {
  expect damper.step(position, duration, default_limits).force.is_near(newtons, 5.0)
}

// A bump of 1 cm from 0.08 m, and the way back.
fn expect_bump(edit damper: Damper, push: F64, pull: F64) {
  expect_force(edit damper, 0.09, 0.02, push)
  expect_force(edit damper, 0.08, 0.02, pull)
}

test "a bleed that's turned during a slow pull moves the force, with the usual lag" {
  var damper = Damper.new(example, 0.1, 20.0)
  expect_force(edit damper, 0.097, 0.1, 61.0)

  before = damper.reading()
  damper.adjust(settings(1e-3, 25.0, 40.0))
  expect damper.reading() == before
  expect_force(edit damper, 0.09697, 0.001, -256.0)
  expect_force(edit damper, 0.094, 0.099, -713.0)

  damper.adjust(settings(0.0, 25.0, 40.0))
  expect_force(edit damper, 0.091, 0.1, -790.0)

  damper.adjust(standard)
  expect_force(edit damper, 0.088, 0.1, 55.0)
}

test "firmer springs resist the same bump harder" {
  var damper = Damper.new(example, 0.08, 20.0)
  expect_bump(edit damper, 1360.0, -1903.0)

  rested = damper.step(0.08, 1.0, default_limits)
  damper.adjust(settings(2e-3, 60.0, 120.0))
  expect damper.reading() == rested and rested.time == 1.04

  expect_bump(edit damper, 1718.0, -3097.0)
  expect damper.rebound_bubbles() == [] and damper.compression_bubbles() == []
  expect damper.rebound_foaming() == [] and damper.compression_foaming() == []
}

test "a spring that's too firm for the gas makes the oil bubble" {
  var damper = Damper.new(example, 0.08, 20.0)
  _ = damper.step(0.08, 1.0, default_limits)
  damper.adjust(settings(2e-3, 250.0, 40.0))
  expect_bump(edit damper, 4018.0, -1903.0)

  [vapor] = damper.rebound_bubbles() else panic("there should be one interval")
  expect vapor.start.is_near(1.0005, 1e-4) and vapor.end.is_near(1.0220, 1e-4)
  expect is_within_a_percent(vapor.peak_volume, 2.73e-6)
}

test "there's no highest pressure, even when the adjusters lock the piston" {
  var damper = Damper.new(example, 0.08, 20.0)
  damper.adjust(settings(0.0, 10_000.0, 10_000.0))
  expect_force(edit damper, 0.06, 0.02, -191_872.0)
  expect damper.reading().rebound.pressure.is_near(1294e5, 1e5)
}

test "an oversized bleed leaves just the gas's push, whether it's designed so or adjusted to it" {
  oversized = settings(2.0, 25.0, 40.0)
  var adjusted = Damper.new(example, 0.08, 20.0)
  adjusted.adjust(oversized)

  var damper = each(adjusted, Damper.new(example.with_settings(oversized), 0.08, 20.0))
  expect damper.step(0.09, 0.02, default_limits).force.is_near(344.5, 0.1)
  expect damper.step(0.08, 0.02, default_limits).force.is_near(338.0, 0.1)
}

test "the first bad setting is refused by name, and the good ones aren't taken" {
  (bad, field) = each(
    (settings(-1e-3, 60.0, 120.0), "bleed.diameter"),
    (settings(1e-3, F64.nan(), -1.0), "compression_valve.preload"),
    (settings(1e-3, 60.0, F64.infinity()), "rebound_valve.preload"),
    (settings(F64.infinity(), -1.0, F64.nan()), "bleed.diameter"),
  )

  var damper = Damper.new(example, 0.08, 20.0), refused = ""
  damper.adjust(bad) catch e { refused = e.field }
  expect refused == field
  expect damper.settings() == standard and damper == Damper.new(example, 0.08, 20.0)
  expect_bump(edit damper, 1360.0, -1903.0)
}

test "intervals that are going on carry on through an adjustment" {
  var damper = Damper.new(aerated(5e5, 0.001, 101_325.0), 0.06, 20.0)
  _ = damper.step(0.08, 0.02, default_limits)
  damper.adjust(settings(1e-3, 60.0, 120.0))
  _ = damper.step(0.10, 0.02, default_limits)
  expect damper.rebound_bubbles() is [vapor] and vapor.start < 0.001 and vapor.end == 0.04
  expect damper.rebound_foaming() is [foaming] and foaming.start < 0.001 and foaming.end == 0.04
}

test "a firmer spring lowers or shuts an open valve at once, and the rest reads as before" {
  var damper = Damper.new(example, 0.08, 20.0)
  before = damper.step(0.09, 0.02, default_limits)

  // Another 15 N on a spring of 150 N/mm.
  damper.adjust(settings(2e-3, 40.0, 40.0))
  lowered = damper.reading().compression_valve
  expect lowered.lift.is_near(before.compression_valve.lift - 1e-4, 1e-12)
  expect 0.0 < lowered.flow < before.compression_valve.flow
  expect damper.reading() == Reading { ..before, compression_valve: lowered }

  damper.adjust(settings(2e-3, 250.0, 40.0))
  shut = ValveState { lift: 0.0, flow: 0.0 }
  expect damper.reading() == Reading { ..before, compression_valve: shut }

  // Its own spring is all that matters to it.
  damper.adjust(settings(0.0, 25.0, 0.0))
  expect damper.reading() == before
}

test "a softer spring lets a shut valve open at once, and the rest reads as before" {
  var damper = Damper.new(example, 0.1, 20.0)
  before = damper.step(0.097, 0.1, default_limits)
  damper.adjust(settings(2e-3, 0.0, 0.0))
  opened = damper.reading().rebound_valve
  expect before.rebound_valve.lift == 0.0 and opened.lift > 0.0 and opened.flow > 0.0
  expect damper.reading() == Reading { ..before, rebound_valve: opened }
}

test "an adjustment that would give an absurd valve a flow that isn't finite is refused" {
  var design = example
  design.rebound_valve.stiffness = 1e150
  design.rebound_valve.seat_width = 0.0

  var damper = Damper.new(design, 0.1, 20.0)
  _ = damper.step(0.097, 0.1, default_limits)
  before = copy damper
  expect damper.adjust(settings(1e-3, 25.0, 0.0)) fails BadInput { field: "design", .. }
  expect damper == before
}
