// Tries the rules of NOTES.md on generated dampers and roads, using only what a caller can read.

import math { pi }
import /damper { Damper, Reading }
import /model/design { Design, Settings }
import /model/history { Interval }
import /model/passages { Valve, ValveState }
import /model/subdivision { Limits, default_limits }
import ./designs { example, settings, worn }
import ./draws { AirVariation, Turn, Variation, geometric, linear }
import ./helpers { drop_in, intervals_of, move_in_steps }

data Move { turn: Turn?, to: u8, duration: u8, max_substeps: u8? }
type Road = List<Move> where it.size <= 12

// Works out the oil from the pressures, the temperature and the room that the gas, vapor and foam
// leave.
fn oil_in(design: Design, reading: Reading) -> F64 {
  (piston, rod) = (pi / 4.0 * design.bore.powi(2), pi / 4.0 * design.rod_diameter.powi(2))
  rebound_volume = design.rebound_volume + (piston - rod) * reading.position
  compression_volume =
    design.compression_volume + design.gas.volume - piston * reading.position - reading.gas_volume
  warm_density = design.oil.density / (design.oil.expansion * (reading.temperature - 20.0)).exp()
  [(rebound_volume, reading.rebound), (compression_volume, reading.compression)].sum(
    ((volume, chamber)) => {
      squeeze = 1.0 + (chamber.pressure - 101_325.0) / design.oil.bulk_modulus
      warm_density * squeeze * (volume - chamber.vapor_volume - chamber.foam_volume)
    }
  )
}

// The air that's foam, in m³ at 20 °C and one atmosphere.
fn free_air_in(reading: Reading) -> F64 {
  [reading.rebound, reading.compression].sum(chamber => {
    chamber.foam_volume * chamber.pressure / 101_325.0 * 293.15 / (reading.temperature + 273.15)
  })
}

// The free air is worked out from the foam's volume, and the dissolved air from the share.
fn expect_air_kept(design: Design, poured_oil: F64, reading: Reading) {
  chambers = [reading.rebound, reading.compression]
  expect chambers.all(chamber => 0.0 <= chamber.free_share <= 1.0 and chamber.foam_volume >= 0.0)

  per_kilogram = design.air.content / 850.0
  dissolved = chambers.sum(chamber => (1.0 - chamber.free_share) * chamber.oil_mass * per_kilogram)
  filled = poured_oil * per_kilogram
  expect (free_air_in(reading) + dissolved).is_near(filled, 1e-12 * filled)
}

fn has_foamed_since(damper: Damper, time: F64) -> Bool {
  damper.rebound_foaming().any(interval => interval.end >= time)
    or damper.compression_foaming().any(interval => interval.end >= time)
}

fn expect_foaming_reported(design: Design, damper: Damper) {
  reading = damper.reading()
  for (intervals, chamber) in [
    (damper.rebound_foaming(), reading.rebound),
    (damper.compression_foaming(), reading.compression),
  ] {
    is_foaming =
      design.air.content > 0.0 and chamber.pressure < design.air.saturation_pressure - 0.1
    if is_foaming { expect chamber.foam_volume > 0.0 }
    expect_reported(intervals, if is_foaming { chamber.foam_volume } else { 0.0 }, reading.time)
  }
}

fn expect_valve_obeys(valve: Valve, state: ValveState, inlet: F64, outlet: F64) {
  push = (inlet - outlet) * F64(valve.ports) * pi / 4.0 * valve.port_diameter.powi(2)
  expect 0.0 <= state.lift <= valve.max_lift and state.flow >= 0.0
  if state.lift > 0.0 or state.flow > 0.0 { expect inlet > outlet and push > valve.preload - 1e-9 }
  if push > valve.preload + 1e-9 { expect state.lift > 0.0 and state.flow > 0.0 }
}

fn expect_reported(intervals: [Interval], volume: F64, now: F64) {
  for i, interval in intervals {
    expect 0.0 <= interval.start <= interval.end <= now and interval.peak_volume > 0.0
    if i > 0 { expect intervals[i - 1].end < interval.start }
  }

  if volume > 0.0 {
    expect intervals.last() is some(last) and last.end == now and last.peak_volume >= volume
  }
}

fn expect_valves_obey(design: Design, reading: Reading) {
  (rebound_pressure, compression_pressure) =
    (reading.rebound.pressure, reading.compression.pressure)
  expect_valve_obeys(
    design.compression_valve, reading.compression_valve, compression_pressure, rebound_pressure,
  )
  expect_valve_obeys(
    design.rebound_valve, reading.rebound_valve, rebound_pressure, compression_pressure,
  )
}

// Adjusts the damper, and the design that it's judged by.
fn adjust_both(edit damper: Damper, edit design: Design, asked: Settings) {
  before = copy damper
  damper.adjust(asked)
  design.bleed.diameter = asked.bleed_diameter
  design.compression_valve.preload = asked.compression_preload
  design.rebound_valve.preload = asked.rebound_preload

  reading = damper.reading()
  expect damper.settings() == asked and intervals_of(damper) == intervals_of(before)
  expect_valves_obey(design, reading)
  expect reading == Reading {
    ..before.reading(),
    rebound_valve: reading.rebound_valve,
    compression_valve: reading.compression_valve,
  }

  var undone = copy damper
  undone.adjust(before.settings())
  expect undone == before
}

test "the rules hold for any damper on any road" (
  variation: Variation,
  air: AirVariation,
  road: Road,
) {
  is_adjusted = each(false, true)
  var design = each(variation.design(), variation.design_with(air))
  var damper = Damper.new(design, 0.08, variation.celsius())
  poured = 850.0 * 320e-6 * (1.0 + (design.gas.pressure - 101_325.0) / design.oil.bulk_modulus)

  for move in road {
    if is_adjusted and move.turn is some(turn) {
      adjust_both(edit damper, edit design, turn.settings())
    }

    before = copy damper
    (position, duration) = (linear(move.to, 0.0, 0.16), geometric(move.duration, 0.02, 100.0))
    max_substeps = move.max_substeps.map(n => Int(n) + 1) else 100_000
    reading = damper.step(position, duration, Limits { ..default_limits, max_substeps }) catch why {
      expect why == :subdivision_limit and move.max_substeps is not none
      expect damper == before
      continue
    }

    expect reading == damper.reading() and 1 <= reading.substeps <= max_substeps
    expect reading.position == position and reading.time == before.reading().time + duration
    expect oil_in(design, reading).is_near(poured, 1e-12 * poured)

    // Only foam can take heat back.
    has_foamed = has_foamed_since(damper, 0.0)
    if not has_foamed { expect reading.temperature >= before.reading().temperature }

    expect_air_kept(design, poured, reading)
    expect_foaming_reported(design, damper)
    if not has_foamed { expect free_air_in(reading) == 0.0 }
    if not has_foamed_since(damper, before.reading().time) {
      expect free_air_in(reading) <= (1.0 + 1e-12) * free_air_in(before.reading()) + 1e-300
    }

    expect_valves_obey(design, reading)

    least_pressure = min(reading.rebound.pressure, reading.compression.pressure)
    expect least_pressure >= design.oil.at(reading.temperature).vapor_pressure
    expect_reported(damper.rebound_bubbles(), reading.rebound.vapor_volume, reading.time)
    expect_reported(damper.compression_bubbles(), reading.compression.vapor_volume, reading.time)
  }
}

// A rest, or else an extension of 1 nm to 1 cm.
data Pull { turn: Turn?, distance: u8?, duration: u8 }
type Pulls = List<Pull> where it.size <= 6

test "a rebound chamber never bubbles unless it grows or its oil cools" (
  variation: Variation,
  start: u8,
  pulls: Pulls,
  tolerance: u8,
) {
  // At 150 °C, the compression chamber boils in about a third of the variations.
  celsius = each(variation.celsius(), 150.0)

  // The oil never catches up with the air, so it never cools.
  var design = variation.design()
  design.cooling.conductance = each(0.0, 0.1)
  design.cooling.air_temperature = celsius + 100.0
  limits = Limits { pressure_tolerance: geometric(tolerance, 10.0, 1e6), max_substeps: 100_000 }

  is_adjusted = each(false, true)
  var damper = Damper.new(design, linear(start, 0.07, 0.16), celsius)
  for pull in pulls {
    if is_adjusted and pull.turn is some(turn) { damper.adjust(turn.settings()) }
    distance = pull.distance.map(pick => geometric(pick, 1e-9, 0.01)) else 0.0
    duration = geometric(pull.duration, 0.01, 3600.0)
    _ = damper.step(damper.reading().position - distance, duration, limits)
  }

  expect damper.rebound_bubbles() == []
}

fn Reading.is_finite(self) -> Bool {
  chambers = [@rebound, @compression]
  valves = [@rebound_valve, @compression_valve]
  [@time, @position, @force, @temperature, @gas_volume].all(x => x.is_finite())
    and chambers.all(c => [c.pressure, c.volume, c.vapor_volume, c.reserve].all(x => x.is_finite()))
    and chambers.all(c => c.free_share.is_finite() and c.foam_volume.is_finite())
    and valves.all(valve => valve.lift.is_finite() and valve.flow.is_finite())
}

test "absurd numbers are refused, or give finite results that keep the oil" {
  x = each(5e-324, 1e-300, 1e-30, 1e30, 1e300, F64.max_value())
  var design = each(example, worn), temperature = 20.0, duration = 0.01
  match each(0..20) {
    0 => design.rod_diameter = x
    1 => design.rebound_volume = x
    2 => design.compression_volume = x
    3 => design.gas.volume = x
    4 => design.gas.pressure = x
    5 => design.gas.exponent = x
    6 => design.oil.density = x
    7 => design.oil.bulk_modulus = x
    8 => design.oil.expansion = x
    9 => design.oil.viscosity_at_40 = x
    10 => design.oil.vapor_pressure_at_40 = x
    11 => design.bleed.diameter = x
    12 => design.rebound_valve.port_diameter = x
    13 => design.cooling.conductance = x
    14 => design.air.content = x
    15 => design.air.saturation_pressure = x
    16 => design.air.release_time = x
    17 => design.air.dissolving_time = x
    18 => temperature = x
    else => duration = x
  }

  var damper = Damper.new(design, 0.08, temperature) catch _ { return }
  expect damper.reading().is_finite()
  for position in [0.09, 0.07] {
    before = copy damper
    reading = damper.step(position, duration, default_limits) catch _ {
      expect damper == before
      continue
    }

    expect reading.is_finite()
    held = reading.rebound.oil_mass + reading.compression.oil_mass
    expect held.is_near(damper.oil_mass(), 1e-12 * damper.oil_mass())
  }
}

test "absurd settings in mid-stroke leave finite readings, and can be turned back" {
  x = each(0.0, 5e-324, 1e-300, 1e-100, 1e-30, 2.0, 1e30, 1e100, 1e300, F64.max_value())
  absurd = each(settings(x, 25.0, 40.0), settings(2e-3, x, 40.0), settings(2e-3, 25.0, x))
  var damper = Damper.new(each(example, worn), 0.08, 20.0)
  _ = damper.step(each(0.07, 0.08, 0.09), 0.01, default_limits)

  damper.adjust(absurd)
  expect damper.settings() == absurd and damper.reading().is_finite()

  before = copy damper
  reading = damper.step(0.08, 0.01, default_limits) catch _ {
    expect absurd.bleed_diameter >= 1e30 and damper == before
    damper.adjust(settings(2e-3, 25.0, 40.0))
    damper.step(0.08, 0.01, default_limits)
  }

  expect reading.is_finite()
}

// The difference of pressure across the piston, after a crawl of 0.5 mm from full extension.
fn drop_in_crawl(design: Design, steps: Int) -> F64 {
  var damper = Damper.new(design, 0.0, 20.0)
  drop_in(move_in_steps(edit damper, 0.5e-3, 0.05, steps))
}

test "a part that's made ever more ideal leaves the damping right, until it's refused" {
  (power, steps) = (each(0..=15), each(1, 50, 5000))
  var design = example
  match each(0..4) {
    0 => design.gas.volume *= 10.0.powi(power)
    1 => design.compression_volume *= 10.0.powi(power)
    2 => design.oil.bulk_modulus *= 10.0.powi(power)
    else => design.rebound_volume /= 10.0.powi(power)
  }

  drop = drop_in_crawl(design, steps) catch _ {
    expect power > 2
    return
  }

  expect drop.is_near(drop_in_crawl(example, 50), default_limits.pressure_tolerance)
}
