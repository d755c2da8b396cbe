// When the oil bubbles, and when it mustn't.

import /damper { Damper }
import /model/design { Cooling, Design, Gas }
import /model/oil { Oil }
import /model/subdivision { Limits, default_limits }
import ./designs { example, insulated, ring_area, sealed, with_gas }
import ./helpers { heat_capacity, is_within_a_percent, move_in_steps, shake }

test "hot oil boils at rest if the gas has leaked away" {
  reading = Damper.new(with_gas(1e4), 0.0, 100.0).reading()
  expect reading.compression.pressure.is_near(30e3, 1e-6)
  expect reading.compression.vapor_volume > 0.0

  // The gas has its own pressure, in the room that the vapor leaves it.
  expect (1e4 * 373.15 / 293.15 * (130e-6 / reading.gas_volume).pow(1.4)).is_near(30e3, 1e-6)
}

test "enough gas keeps the oil from bubbling, and too little gives an interval in each bump" {
  var healthy = Damper.new(example, 0.08, 20.0), tired = Damper.new(with_gas(3e5), 0.08, 20.0)
  for _ in 0..3 {
    _ = shake(edit healthy, 0.03, 4.0, 100)
    _ = shake(edit tired, 0.03, 4.0, 100)
  }

  expect healthy.rebound_bubbles().is_empty() and healthy.compression_bubbles().is_empty()
  expect tired.compression_bubbles().is_empty()

  // The run starts and ends in the middle of a bump, so there are two halves and two whole ones.
  intervals = tired.rebound_bubbles()
  expect intervals.size == 4
  expect (intervals[2].start - intervals[1].start).is_near(0.25, 1e-3)
  expect intervals[3].end == tired.reading().time and tired.reading().rebound.vapor_volume > 0.0
}

test "a sealed chamber bubbles just while it's too large for its oil, however the steps fall" {
  steps = each(1, 2, 7, 100)
  var damper = Damper.new(Design { ..sealed, gas: Gas { ..example.gas, volume: 0.25 } }, 0.08, 20.0)
  _ = move_in_steps(edit damper, 0.081, 0.01, steps)
  _ = move_in_steps(edit damper, 0.08, 0.01, steps)

  // The oil expands by this much as it loses its 20 bar, and the piston then leaves it behind.
  slack = (30e-6 + ring_area * 0.08) * 20e5 / 1.2e9
  onset = slack / (ring_area * 0.1)
  [interval] = damper.rebound_bubbles() else panic("there should be one interval")
  expect interval.start.is_near(onset, 1e-6) and interval.end.is_near(0.02 - onset, 1e-6)
  expect interval.peak_volume.is_near(ring_area * 1e-3 - slack, 1e-9)
}

test "bubbles that come and go inside one step are reported" {
  // At this speed the gas is too weak only at first, until the rod has squeezed it.
  var design = with_gas(3e5)
  design.gas.volume = 40e-6

  var damper = Damper.new(design, 0.0, 20.0)
  reading = damper.step(0.16, 1.0, default_limits)
  expect reading.rebound.vapor_volume == 0.0
  expect damper.rebound_bubbles() is [interval] and 0.0 < interval.start < interval.end < 0.9
}

test "after bubbling, there's no rebound damping until the vapor has collapsed" {
  var damper = Damper.new(with_gas(3e5), 0.08, 20.0)
  _ = damper.step(0.12, 0.04, default_limits)
  expect damper.step(0.11, 0.01, default_limits).force > 0.0
  expect damper.step(0.08, 0.03, default_limits).force < -3000.0
}

test "oil that boils from the start is reported until it has cooled" {
  var damper = Damper.new(with_gas(1e4), 0.0, 100.0)
  expect damper.compression_bubbles() is [first] and first.start == 0.0 and first.end == 0.0

  reading = damper.step(0.0, 600.0, Limits { ..default_limits, pressure_tolerance: 10.0 })
  expect reading.compression.vapor_volume == 0.0
  expect damper.compression_bubbles() is [only] and only.start == 0.0 and 60.0 < only.end < 200.0
}

test "the compression chamber stops boiling at the moment that it has cooled enough" {
  // Oil that shrank would leave some of the vapor in the other chamber, unlike a damper at rest.
  unswelling = Oil { ..example.oil, expansion: 0.0 }
  flat = Design { ..example, gas: Gas { ..example.gas, pressure: 1e4 }, oil: unswelling }
  var damper = Damper.new(flat, 0.0, 100.0)
  _ = damper.step(0.0, each(600.0, 3600.0), default_limits)

  [interval] = damper.compression_bubbles() else panic("there should be one interval")
  capacity = heat_capacity(damper)
  for offset in [-0.01, 0.01] {
    celsius = 20.0 + 80.0 * (-4.0 * (interval.end + offset) / capacity).exp()
    expect Damper.new(flat, 0.0, celsius).reading().compression.has_vapor() == (offset < 0.0)
  }
}

test "a long rest doesn't drain a full chamber, even if the other one is boiling" {
  flat = Design { ..insulated, gas: Gas { ..example.gas, pressure: 1e4 } }
  var damper = Damper.new(flat, 0.08, 100.0)
  expect damper.step(0.079, 1.0, default_limits).rebound.vapor_volume == 0.0

  // It settles at the very point of bubbling, and rounding mustn't tip it over.
  _ = damper.step(0.079, each(1.0, 10.0, 60.0, 3600.0), default_limits)
  expect damper.rebound_bubbles() == []
}

test "a rebound chamber whose oil is warming and swelling doesn't bubble, though the other boils" {
  cooling = Cooling { ..example.cooling, air_temperature: 110.0 }
  flat = Design { ..example, gas: Gas { ..example.gas, pressure: 1e4 }, cooling }
  var damper = Damper.new(flat, 0.08, 100.0)
  _ = damper.step(0.079, 1.0, default_limits)
  _ = damper.step(0.079, 10.0, default_limits)
  expect damper.rebound_bubbles() == []
}

test "a stop after a rebound makes no bubbles, whatever the tolerance" {
  flat = with_gas(each(5e3, 2e4, 1e5))
  limits = Limits { ..default_limits, pressure_tolerance: each(1000.0, 1e5, 1e7) }
  var damper = Damper.new(flat, 0.08, 20.0)
  _ = damper.step(0.079, each(0.01, 0.1, 1.0), limits)
  _ = damper.step(0.079, each(0.01, 1.0, 3600.0), limits)
  expect damper.rebound_bubbles().is_empty()
}

test "the bump in README.md's C example has one interval of vapor, with the right peak" {
  var design = example
  design.bleed.diameter = 1.5e-3
  design.compression_valve.stiffness = 400e3

  var damper = Damper.new(design, 0.08, 20.0)
  expect damper.step(0.1, 0.01, default_limits).force.is_near(4263.0, 5.0)
  expect damper.rebound_bubbles() is [vapor] and is_within_a_percent(vapor.peak_volume, 5.83e-6)
}
