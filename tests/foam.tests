// Air in the oil, in cases whose answers are known.

import /damper { Damper, Reading }
import /model/air { Air }
import /model/design { Design }
import /model/subdivision { default_limits }
import ./designs { aerated, low_on_gas, worn }
import ./helpers { intervals_of, is_within_a_percent }

test "a damper starts settled, and stays so through an hour's rest" {
  var damper = Damper.new(aerated(5e5, 0.9, 10e5), 0.0, 20.0)
  for reading in [damper.reading(), damper.step(0.0, 3600.0, default_limits)] {
    for chamber in [reading.rebound, reading.compression] {
      expect chamber.pressure.is_near(616_808.0, 10.0)
      expect is_within_a_percent(chamber.free_share, 0.3832)
    }

    expect is_within_a_percent(reading.rebound.foam_volume, 1.609e-6)
    expect is_within_a_percent(reading.compression.foam_volume, 16.53e-6)
  }

  expect damper.rebound_foaming() is [rebound] and rebound.start == 0.0 and rebound.end == 3600.0
  expect damper.compression_foaming() is [compression]
    and compression.start == 0.0
    and compression.end == 3600.0
}

// A bump of 4 cm from 0.06 m, and the way back in two steps.
fn bump(edit damper: Damper) -> [Reading; 3] {
  [
    damper.step(0.10, 0.04, default_limits),
    damper.step(0.09, 0.01, default_limits),
    damper.step(0.06, 0.03, default_limits),
  ]
}

test "one bump makes foam, which costs damping and then spreads to the other chamber" {
  var damper = Damper.new(worn, 0.06, 20.0)
  expect damper.reading().rebound.foam_volume == 0.0
  expect damper.reading().compression.foam_volume == 0.0

  [top, turned, back] = bump(edit damper)
  expect top.force.is_near(1416.0, 5.0)
  expect is_within_a_percent(top.rebound.free_share, 0.0339)
  expect is_within_a_percent(top.rebound.foam_volume, 27.0e-6)
  expect top.compression.free_share == 0.0 and top.compression.foam_volume == 0.0
  expect turned.force.is_near(884.0, 5.0) and back.force.is_near(-3292.0, 5.0)
  expect is_within_a_percent(back.rebound.free_share, 0.0420)
  expect is_within_a_percent(back.compression.free_share, 0.00880)

  [foaming] = damper.rebound_foaming() else panic("there should be one interval")
  expect foaming.start.is_near(0.0, 1e-4) and foaming.end.is_near(0.0518, 1e-4)
  expect is_within_a_percent(foaming.peak_volume, 27.0e-6)
  expect damper.compression_foaming().is_empty()
  expect damper.rebound_bubbles().is_empty() and damper.compression_bubbles().is_empty()

  var airless = Damper.new(aerated(5e5, 0.0, 5e5), 0.06, 20.0)
  expect bump(edit airless)[1].force.is_near(994.0, 5.0)
}

test "with little air, a bump makes foam and vapor together" {
  var damper = Damper.new(aerated(5e5, 0.001, 101_325.0), 0.06, 20.0)
  [top, turned, back] = bump(edit damper)
  expect top.force.is_near(1420.0, 5.0) and top.rebound.foam_volume > 0.0
  expect turned.force.is_near(994.0, 5.0) and back.force.is_near(-3294.0, 5.0)

  [vapor] = damper.rebound_bubbles() else panic("there should be one interval")
  expect vapor.start.is_near(0.0, 1e-4) and vapor.end.is_near(0.0509, 1e-4)
  expect is_within_a_percent(vapor.peak_volume, 25.8e-6)

  [foaming] = damper.rebound_foaming() else panic("there should be one interval")
  expect foaming.start.is_near(0.0, 1e-4) and foaming.end.is_near(0.0514, 1e-4)
}

test "hot oil with almost no gas boils and foams in both chambers at once" {
  var damper = Damper.new(aerated(1e4, 0.001, 101_325.0), 0.0, 100.0)
  expect intervals_of(damper).map(intervals => intervals.size) == [0, 1, 1, 1]
  expect damper.step(0.01, 0.1, default_limits).force.is_near(-11.0, 5.0)

  for (intervals, peak) in [
    (damper.rebound_bubbles(), 15.08e-6),
    (damper.compression_bubbles(), 38.78e-6),
    (damper.rebound_foaming(), 0.0853e-6),
    (damper.compression_foaming(), 0.884e-6),
  ] {
    [only] = intervals else panic("there should be one interval")
    expect only.start.is_near(0.0, 10e-6) and only.end == 0.1
    expect is_within_a_percent(only.peak_volume, peak)
  }
}

test "with a content of 0, the air's other numbers change nothing" {
  x = each(0.0, -1.0, 1e7, F64.nan(), F64.infinity())
  air = Air { content: 0.0, saturation_pressure: x, release_time: x, dissolving_time: x }
  var usual = Damper.new(low_on_gas, 0.06, 20.0)
  var odd = Damper.new(Design { ..worn, air }, 0.06, 20.0)
  readings = bump(edit odd)
  expect readings == bump(edit usual) and odd.rebound_bubbles() == usual.rebound_bubbles()
  expect readings.all(r => r.rebound.foam_volume == 0.0 and r.rebound.free_share == 0.0)
  expect odd.rebound_foaming().is_empty() and odd.compression_foaming().is_empty()
}

test "a chamber's reserve is the room that its oil, foam and gas would take at the vapor pressure" {
  design = aerated(5e5, 0.9, 10e5)
  reading = Damper.new(design, 0.04, 20.0).reading()
  (rebound, compression) = (reading.rebound, reading.compression)
  growth = rebound.pressure / design.oil.at(20.0).vapor_pressure
  in_gas = reading.gas_volume * (growth.pow(1.0 / 1.4) - 1.0)
  expect (rebound.reserve / (rebound.foam_volume * (growth - 1.0))).is_near(1.0, 1e-4)
  expect (compression.reserve / (compression.foam_volume * (growth - 1.0) + in_gas)).is_near(
    1.0,
    1e-4,
  )
}

test "a stop after a rebound doesn't drain a foamy chamber, even if the other one is boiling" {
  var design = aerated(1e4, each(0.02, 0.05, 0.08), 9e5)
  design.bleed.diameter = each(2e-3, 4e-3)
  design.cooling.conductance = 0.0

  var damper = Damper.new(design, 0.08, 150.0)
  expect damper.step(0.079, 0.1, default_limits).compression.has_vapor()
  _ = damper.step(0.079, each(0.01, 0.1, 1.0), default_limits)
  expect damper.rebound_bubbles() == []
}
