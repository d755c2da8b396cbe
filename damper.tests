import math { pi }
import ./model/design { Cooling, Gas }
import ./model/oil { Oil }
import ./model/passages { Leak }
import ./model/subdivision { default_limits }
import ./tests/designs { example, insulated, sealed, with_gas }
import ./tests/helpers { after_steady_move, drop_in, heat_capacity, heat_gained, move_in_steps }

const rod_area = pi * 0.007 * 0.007
const ring_area = pi * 0.023 * 0.023 - rod_area

test "a damper at rest as it was filled has the gas's pressure, which pushes the rod out" {
  reading = Damper.new(example, 0.0, 20.0).reading()
  expect reading.rebound.pressure.is_near(20e5, 0.1)
  expect reading.compression.pressure.is_near(20e5, 0.1)
  expect reading.gas_volume.is_near(130e-6, 1e-12)
  expect reading.force.is_near((20e5 - 101_325.0) * rod_area, 1e-3)
  expect reading.rebound_valve.lift == 0.0 and reading.compression_valve.lift == 0.0
}

test "the rod and the warm oil take their room from the gas" {
  (position, temperature) = (each(0.0, 0.08, 0.16), each(-30.0, 20.0, 120.0))
  rigid = Design { ..example, oil: Oil { ..example.oil, bulk_modulus: 1e14 } }
  reading = Damper.new(rigid, position, temperature).reading()

  swelling = 320e-6 * ((7.5e-4 * (temperature - 20.0)).exp() - 1.0)
  gas_volume = 130e-6 - rod_area * position - swelling
  pressure = 20e5 * (temperature + 273.15) / 293.15 * (130e-6 / gas_volume).pow(1.4)
  expect reading.gas_volume.is_near(gas_volume, 1e-10)
  expect reading.compression.pressure.is_near(pressure, 5.0)
}

test "hot oil boils at rest if the gas has leaked away" {
  flat = with_gas(1e4)
  reading = Damper.new(flat, 0.0, 100.0).reading()
  expect reading.compression.pressure.is_near(30e3, 1e-6)
  expect reading.compression.vapor_volume > 0.0

  // The gas has its own pressure, in the room that the vapor leaves it.
  expect (1e4 * 373.15 / 293.15 * (130e-6 / reading.gas_volume).pow(1.4)).is_near(30e3, 1e-6)
}

test "at a steady speed, a plain hole resists as Bernoulli says" {
  speed = each(0.1, -0.1)
  holed = Design { ..sealed, bleed: Bleed { diameter: 3e-3, length: 0.0 } }
  jet_speed = speed * ring_area / (0.7 * pi * 1.5e-3 * 1.5e-3)
  expected = 850.0 / 2.0 * jet_speed * jet_speed.abs()
  expect (drop_in(after_steady_move(holed, speed)) / expected).is_near(1.0, 0.003)
}

test "the pressure lags the piston by the time that it takes to squeeze the oil" {
  // A slow leak is a resistance, and the rebound chamber's oil is a spring.
  leaky = Design { ..sealed, leak: Leak { clearance: 20e-6, length: 0.01 } }
  resistance = 12.0 * 16e-6 * 837.3 * 0.01 / (pi * 0.046 * 20e-6.powi(3))
  lag = resistance * (30e-6 + ring_area * 0.08) / 1.2e9
  speed = -1e-5

  var damper = Damper.new(leaky, 0.08, 40.0)
  limits = Limits { ..default_limits, pressure_tolerance: 5.0 }
  for lags in [1.0, 2.0, 3.0] {
    drop = drop_in(damper.step(0.08 + speed * lag * lags, lag, limits))
    expect (drop / (resistance * speed * ring_area)).is_near(1.0 - (-lags).exp(), 0.005)
  }
}

test "each valve opens only for its own direction, and neither for a crawl" {
  (bump, droop) = (after_steady_move(example, 0.5), after_steady_move(example, -0.5))
  expect bump.compression_valve.flow > 0.0 and bump.rebound_valve.lift == 0.0
  expect droop.rebound_valve.flow > 0.0 and droop.compression_valve.lift == 0.0
  expect bump.force > 1000.0 and droop.force < -1000.0

  crawl = after_steady_move(example, each(0.01, -0.01))
  expect crawl.rebound_valve.lift == 0.0 and crawl.compression_valve.lift == 0.0
}

// Shakes a damper about the middle of its stroke for one cycle, and returns the work done on it.
fn Damper.cycle(edit self, amplitude: F64, hertz: F64, steps: Int) -> F64 {
  var before = @reading(), work = 0.0
  for i in 1..=steps {
    position = 0.08 + amplitude * (2.0 * pi * F64(i) / F64(steps)).sin()
    after = @step(position, 1.0 / (hertz * F64(steps)), default_limits)
    work += (before.force + after.force) / 2.0 * (after.position - before.position)
    before = after
  }

  work
}

test "the work that a damper absorbs becomes heat, whether or not it bubbles" {
  gas = Gas { ..example.gas, pressure: each(20e5, 3e5) }
  var damper = Damper.new(Design { ..insulated, gas }, 0.08, 20.0)

  // The first cycle starts from rest, so it also leaves some energy in the oil's springiness.
  _ = damper.cycle(0.03, 4.0, 100)
  before = damper.reading().temperature
  work = damper.cycle(0.03, 4.0, 1000)
  heat = (damper.reading().temperature - before) * heat_capacity(damper)
  expect work > 100.0 and (heat / work).is_near(1.0, 0.003)
}

test "a long rest after a nudge makes no heat of its own" {
  (diameter, position, pressure_tolerance) = each((2e-3, 0.0799, 1e5), (5e-3, 0.07995, 1000.0))
  limits = Limits { ..default_limits, pressure_tolerance }
  design = Design { ..insulated, bleed: Bleed { ..example.bleed, diameter } }
  var damper = Damper.new(design, 0.08, 20.0)

  // The pressure builds up early in the nudge, so the work is a little less than this.
  most_work = drop_in(damper.step(position, 0.01, limits)) * ring_area * (position - 0.08)
  _ = damper.step(position, each(1.0, 3600.0, 1e12), limits)
  expect 0.95 * most_work < heat_gained(damper) < 1.001 * most_work
}

test "a jolt that only squeezes the oil becomes heat in the rest that follows" {
  limits = Limits { ..default_limits, pressure_tolerance: each(1000.0, 1e5) }
  var damper = Damper.new(insulated, 0.08, 20.0)
  travel = each(1e-6, -1e-6)
  work = drop_in(damper.step(0.08 + travel, 1e-8, limits)) / 2.0 * ring_area * travel
  _ = damper.step(0.08 + travel, 3600.0, limits)
  expect (heat_gained(damper) / work).is_near(1.0, 0.01)
}

test "a crawl whose pressure is within the tolerance makes as much heat as it takes work" {
  limits = Limits { ..default_limits, pressure_tolerance: each(1000.0, 1e5) }
  var damper = Damper.new(insulated, 0.08, 20.0)

  // It starts from rest, or just after a nudge in either direction, which leaves the oil sprung.
  start = damper.step(each(0.08, 0.0799, 0.0801), 0.01, limits)
  sprung = drop_in(start).powi(2) * start.rebound.volume / (2.0 * 1.2e9)
  before = heat_gained(damper)

  work = drop_in(damper.step(0.04, each(10.0, 200.0), limits)) * ring_area * (0.04 - start.position)
  expect ((heat_gained(damper) - before) / (sprung + work)).is_near(1.0, 0.01)
}

test "a rest after a bump pumps no oil uphill, for the valves to trap" {
  only_valves = Design { ..insulated, bleed: sealed.bleed, leak: sealed.leak }
  limits = Limits { ..default_limits, pressure_tolerance: each(1000.0, 1e5, 1e6) }
  var damper = Damper.new(only_valves, 0.08, 20.0)
  bump = damper.step(0.081, 0.01, limits)

  // The solver levels the oil with the gas's earlier pressure, which falls by 0.35% of the drop.
  expect drop_in(damper.step(0.081, each(0.01, 3600.0), limits)) >= -0.004 * drop_in(bump)
}

test "a resting damper cools as Newton says, in one step or in many" {
  var damper = Damper.new(example, 0.08, 120.0)
  _ = move_in_steps(edit damper, 0.08, 600.0, each(1, 60))

  expected = 20.0 + 100.0 * (-4.0 * 600.0 / heat_capacity(damper)).exp()
  expect damper.reading().temperature.is_near(expected, 1e-6)
}

test "a hot damper is softer, in both directions" {
  speed = each(0.05, 0.5, -0.05, -0.5)
  drops =
    [0.0, 40.0, 80.0, 120.0].map(celsius => drop_in(after_steady_move(example, speed, celsius)))
  for i in 1..drops.size { expect 0.0 < drops[i] / drops[i - 1] < 0.98 }
}

test "a damper that's worked hard warms up and fades" {
  // With little metal to heat, seconds do the work of minutes.
  light = Design { ..insulated, cooling: Cooling { ..insulated.cooling, heat_capacity: 0.0 } }
  var damper = Damper.new(light, 0.08, 20.0)
  work = List.filled_by(40, _ => damper.cycle(0.06, 2.0, 40))
  expect damper.reading().temperature > 45.0
  for i in 2..work.size { expect work[i] < work[i - 1] }
}

test "enough gas keeps the oil from bubbling, and too little gives an interval in each bump" {
  var healthy = Damper.new(example, 0.08, 20.0), tired = Damper.new(with_gas(3e5), 0.08, 20.0)
  for _ in 0..3 {
    _ = healthy.cycle(0.03, 4.0, 100)
    _ = tired.cycle(0.03, 4.0, 100)
  }

  expect healthy.rebound_bubbles().is_empty() and healthy.compression_bubbles().is_empty()
  expect tired.compression_bubbles().is_empty()

  // The run starts and ends in the middle of a bump, so there are two halves and two whole ones.
  intervals = tired.rebound_bubbles()
  expect intervals.size == 4
  expect (intervals[2].start - intervals[1].start).is_near(0.25, 1e-3)
  expect intervals[3].end == tired.reading().time and tired.reading().rebound.vapor_volume > 0.0
}

test "a sealed chamber bubbles just while it's too large for its oil, however the steps fall" {
  steps = each(1, 2, 7, 100)
  var damper = Damper.new(Design { ..sealed, gas: Gas { ..example.gas, volume: 0.25 } }, 0.08, 20.0)
  _ = move_in_steps(edit damper, 0.081, 0.01, steps)
  _ = move_in_steps(edit damper, 0.08, 0.01, steps)

  // The oil expands by this much as it loses its 20 bar, and the piston then leaves it behind.
  slack = (30e-6 + ring_area * 0.08) * 20e5 / 1.2e9
  onset = slack / (ring_area * 0.1)
  [interval] = damper.rebound_bubbles() else panic("there should be one interval")
  expect interval.start.is_near(onset, 1e-6) and interval.end.is_near(0.02 - onset, 1e-6)
  expect interval.peak_volume.is_near(ring_area * 1e-3 - slack, 1e-9)
}

test "bubbles that come and go inside one step are reported" {
  // At this speed the gas is too weak only at first, until the rod has squeezed it.
  var design = with_gas(3e5)
  design.gas.volume = 40e-6

  var damper = Damper.new(design, 0.0, 20.0)
  reading = damper.step(0.16, 1.0, default_limits)
  expect reading.rebound.vapor_volume == 0.0
  expect damper.rebound_bubbles() is [interval] and 0.0 < interval.start < interval.end < 0.9
}

test "after bubbling, there's no rebound damping until the vapor has collapsed" {
  var damper = Damper.new(with_gas(3e5), 0.08, 20.0)
  _ = damper.step(0.12, 0.04, default_limits)
  expect damper.step(0.11, 0.01, default_limits).force > 0.0
  expect damper.step(0.08, 0.03, default_limits).force < -3000.0
}

test "oil that boils from the start is reported until it has cooled" {
  var damper = Damper.new(with_gas(1e4), 0.0, 100.0)
  expect damper.compression_bubbles() is [first] and first.start == 0.0 and first.end == 0.0

  reading = damper.step(0.0, 600.0, Limits { ..default_limits, pressure_tolerance: 10.0 })
  expect reading.compression.vapor_volume == 0.0
  expect damper.compression_bubbles() is [only] and only.start == 0.0 and 60.0 < only.end < 200.0
}

test "the compression chamber stops boiling at the moment that it has cooled enough" {
  // Oil that shrank would leave some of the vapor in the other chamber, unlike a damper at rest.
  unswelling = Oil { ..example.oil, expansion: 0.0 }
  flat = Design { ..example, gas: Gas { ..example.gas, pressure: 1e4 }, oil: unswelling }
  var damper = Damper.new(flat, 0.0, 100.0)
  _ = damper.step(0.0, each(600.0, 3600.0), default_limits)

  [interval] = damper.compression_bubbles() else panic("there should be one interval")
  capacity = heat_capacity(damper)
  for offset in [-0.01, 0.01] {
    celsius = 20.0 + 80.0 * (-4.0 * (interval.end + offset) / capacity).exp()
    expect Damper.new(flat, 0.0, celsius).reading().compression.has_vapor() == (offset < 0.0)
  }
}

test "a long rest doesn't drain a full chamber, even if the other one is boiling" {
  flat = Design { ..insulated, gas: Gas { ..example.gas, pressure: 1e4 } }
  var damper = Damper.new(flat, 0.08, 100.0)
  expect damper.step(0.079, 1.0, default_limits).rebound.vapor_volume == 0.0

  // It settles at the very point of bubbling, and rounding mustn't tip it over.
  _ = damper.step(0.079, each(1.0, 10.0, 60.0, 3600.0), default_limits)
  expect damper.rebound_bubbles() == []
}

test "a rebound chamber whose oil is warming and swelling doesn't bubble, though the other boils" {
  cooling = Cooling { ..example.cooling, air_temperature: 110.0 }
  flat = Design { ..example, gas: Gas { ..example.gas, pressure: 1e4 }, cooling }
  var damper = Damper.new(flat, 0.08, 100.0)
  _ = damper.step(0.079, 1.0, default_limits)
  _ = damper.step(0.079, 10.0, default_limits)
  expect damper.rebound_bubbles() == []
}

test "a stop after a rebound makes no bubbles, whatever the tolerance" {
  flat = with_gas(each(5e3, 2e4, 1e5))
  limits = Limits { ..default_limits, pressure_tolerance: each(1000.0, 1e5, 1e7) }
  var damper = Damper.new(flat, 0.08, 20.0)
  _ = damper.step(0.079, each(0.01, 0.1, 1.0), limits)
  _ = damper.step(0.079, each(0.01, 1.0, 3600.0), limits)
  expect damper.rebound_bubbles().is_empty()
}
