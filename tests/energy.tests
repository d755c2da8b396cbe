// The work that a damper absorbs becomes heat: first in known cases, and then on generated dampers,
// roads and tolerances.

import /damper { Damper, Reading }
import /model/design { Design, Gas }
import /model/passages { Bleed }
import /model/subdivision { Limits, default_limits }
import ./designs { aerated, example, insulated, ring_area }
import ./draws { AirVariation, Turn, Variation, geometric }
import ./helpers { careful, drop_in, heat_capacity, heat_gained, is_within_a_percent, shake }

test "the work that a damper absorbs becomes heat, whether or not it bubbles" {
  gas = Gas { ..example.gas, pressure: each(20e5, 3e5) }
  var damper = Damper.new(Design { ..insulated, gas }, 0.08, 20.0)

  // The first cycle starts from rest, so it also leaves some energy in the oil's springiness.
  _ = shake(edit damper, 0.03, 4.0, 100)
  before = damper.reading().temperature
  work = shake(edit damper, 0.03, 4.0, 1000)
  heat = (damper.reading().temperature - before) * heat_capacity(damper)
  expect work > 100.0 and (heat / work).is_near(1.0, 0.003)
}

test "a long rest after a nudge makes no heat of its own" {
  (diameter, position, pressure_tolerance) = each((2e-3, 0.0799, 1e5), (5e-3, 0.07995, 1000.0))
  limits = Limits { ..default_limits, pressure_tolerance }
  design = Design { ..insulated, bleed: Bleed { ..example.bleed, diameter } }
  var damper = Damper.new(design, 0.08, 20.0)

  // The pressure builds up early in the nudge, so the work is a little less than this.
  most_work = drop_in(damper.step(position, 0.01, limits)) * ring_area * (position - 0.08)
  _ = damper.step(position, each(1.0, 3600.0, 1e12), limits)
  expect 0.95 * most_work < heat_gained(damper) < 1.001 * most_work
}

test "a jolt that only squeezes the oil becomes heat in the rest that follows" {
  limits = Limits { ..default_limits, pressure_tolerance: each(1000.0, 1e5) }
  var damper = Damper.new(insulated, 0.08, 20.0)
  travel = each(1e-6, -1e-6)
  work = drop_in(damper.step(0.08 + travel, 1e-8, limits)) / 2.0 * ring_area * travel
  _ = damper.step(0.08 + travel, 3600.0, limits)
  expect (heat_gained(damper) / work).is_near(1.0, 0.01)
}

test "a crawl whose pressure is within the tolerance makes as much heat as it takes work" {
  limits = Limits { ..default_limits, pressure_tolerance: each(1000.0, 1e5) }
  var damper = Damper.new(insulated, 0.08, 20.0)

  // It starts from rest, or just after a nudge in either direction, which leaves the oil sprung.
  start = damper.step(each(0.08, 0.0799, 0.0801), 0.01, limits)
  sprung = drop_in(start).powi(2) * start.rebound.volume / (2.0 * 1.2e9)
  before = heat_gained(damper)

  work = drop_in(damper.step(0.04, each(10.0, 200.0), limits)) * ring_area * (0.04 - start.position)
  expect ((heat_gained(damper) - before) / (sprung + work)).is_near(1.0, 0.01)
}

test "foam that's squeezed warms the oil, and takes that heat back as it grows" {
  // The air has no time to dissolve, and the bleed loses almost nothing in a crawl.
  var design = aerated(5e5, 0.9, 10e5)
  design.air.release_time = 1e30
  design.air.dissolving_time = 1e30
  design.cooling.conductance = 0.0

  var damper = Damper.new(design, 0.0, 20.0)
  start = damper.reading()
  squeezed = damper.step(0.16, 1e6, default_limits)

  // The work on an ideal gas at one temperature.
  foam_volume = start.rebound.foam_volume + start.compression.foam_volume
  (first, last) = (start.compression.pressure, squeezed.compression.pressure)
  work = first * foam_volume * (last / first).ln()

  capacity = heat_capacity(damper)
  expect is_within_a_percent((squeezed.temperature - 20.0) * capacity, work)
  expect (damper.step(0.0, 1e6, default_limits).temperature - 20.0).abs() * capacity < 0.01 * work
}

// A move of 1 µm to 2 cm, or else a rest, that takes from 10 ms to a day. The adjusters may be
// turned first.
data Move { turn: Turn?, is_bump: Bool, distance: u8?, duration: u8 }
type Road = List<Move> where it.size <= 3

fn Move.travel(self) -> F64 {
  distance = @distance.map(pick => geometric(pick, 1e-6, 0.02)) else 0.0
  if @is_bump { distance } else { -distance }
}

fn Move.seconds(self) -> F64 { geometric(@duration, 0.01, 86_400.0) }

fn with_or_without_turns(road: Road) -> Road {
  each(road, road.map(move => Move { ..move, turn: none }))
}

// The same damper with one pressure in both chambers.
fn relaxed(design: Design, reading: Reading) -> Reading {
  Damper.new(design, reading.position, reading.temperature).reading()
}

// The force without the gas's spring, whose work is given back and not absorbed.
fn damping_force(design: Design, reading: Reading) -> F64 {
  reading.force - relaxed(design, reading).force
}

// How finely to add up work. One stride may change the force by this `share` of it plus these
// `newtons`, and the `longest` is this share of the move.
data Strides { share: F64, newtons: F64, longest: F64 }

// Moves the damper in careful strides, and adds up force times distance.
fn work_along(
  edit damper: Damper,
  travel: F64,
  seconds: F64,
  strides: Strides,
  force_in: fn(Reading) -> F64,
) -> F64 {
  start = damper.reading().position
  var force = force_in(damper.reading()), work = 0.0

  // These are shares of the move.
  var done = 0.0, stride = 1e-4
  while done < 1.0 {
    until = min(done + stride, 1.0)
    var trial = copy damper
    next_force = force_in(trial.step(start + travel * until, seconds * (until - done), careful))
    if not next_force.is_near(force, strides.share * force.abs() + strides.newtons) {
      stride /= 2.0
      continue
    }

    work += (force + next_force) / 2.0 * travel * (until - done)
    (damper, force, done, stride) = (trial, next_force, until, min(1.2 * stride, strides.longest))
  }

  work
}

// The work of the damping force along the whole road.
fn absorbed_work(design: Design, celsius: F64, road: Road) -> F64 {
  strides = Strides { share: 0.1, newtons: 0.01, longest: 0.02 }
  var damper = Damper.new(design, 0.08, celsius), work = 0.0
  for move in road {
    if move.turn is some(turn) { damper.adjust(turn.settings()) }
    work += work_along(edit damper, move.travel(), move.seconds(), strides, reading => {
      damping_force(design, reading)
    })
  }

  work
}

// The work that the gas, the vapor and the squeezed oil would give back at this temperature.
fn spring_energy(design: Design, reading: Reading) -> F64 {
  modulus = design.oil.bulk_modulus
  in_gas = reading.compression.pressure * reading.gas_volume / (design.gas.exponent - 1.0)
  in_gas + [reading.rebound, reading.compression].sum(chamber => {
    squeeze = 1.0 + (chamber.pressure - 101_325.0) / modulus
    per_volume = modulus * squeeze * squeeze.ln() - (modulus - 101_325.0) * (squeeze - 1.0)
    per_volume * (chamber.volume - chamber.vapor_volume) - chamber.pressure * chamber.vapor_volume
  })
}

// With no bleed and no leak, the valves trap a difference of pressure, and so some energy.
fn trapped_energy(design: Design, reading: Reading) -> F64 {
  spring_energy(design, reading) - spring_energy(design, relaxed(design, reading))
}

// Takes each move in one step, and then a long rest. Returns the heat, and any trapped energy.
fn energy_gained(design: Design, celsius: F64, road: Road, pressure_tolerance: F64) -> F64 {
  limits = Limits { pressure_tolerance, max_substeps: 100_000 }
  var damper = Damper.new(design, 0.08, celsius)
  for move in road {
    if move.turn is some(turn) { damper.adjust(turn.settings()) }
    _ = damper.step(damper.reading().position + move.travel(), move.seconds(), limits)
  }

  rested = damper.step(damper.reading().position, 1e12, limits)
  (rested.temperature - celsius) * heat_capacity(damper) + trapped_energy(design, rested)
}

test "work becomes heat in any damper, for any length of step and any tolerance" (
  variation: Variation,
  drawn_road: Road,
  tolerance: u8,
) {
  road = with_or_without_turns(drawn_road)
  pressure_tolerance = geometric(tolerance, 10.0, 1e6)
  (design, celsius) = (variation.design(), variation.celsius())
  work = absorbed_work(design, celsius, road)
  gained = energy_gained(design, celsius, road, pressure_tolerance)

  // The last term is for the rounding of a temperature.
  swept = design.ring_area() * road.sum(move => move.travel().abs())
  expect gained.is_near(work, 0.02 * work.abs() + 3.0 * pressure_tolerance * swept + 1e-9)

  // The damper never drives the car, by more than the careful steps' own error.
  expect work >= -careful.pressure_tolerance * swept
}

// The work of the whole force in one move. It starts from a copy of the damper under test, so that
// it squeezes the same foam.
fn work_to_move(take damper: Damper, position: F64, seconds: F64) -> F64 {
  strides = Strides { share: 0.02, newtons: 0.1, longest: 0.01 }
  travel = position - damper.reading().position
  work_along(edit damper, travel, seconds, strides, reading => reading.force)
}

// Foam has no one relaxed state to compare with, so this goes out and back to where it started.
test "with foam, the work of a round trip becomes heat, for any length of step and any tolerance" (
  variation: Variation,
  air: AirVariation,
  road: Road,
  tolerance: u8,
) {
  limits = Limits { pressure_tolerance: geometric(tolerance, 10.0, 1e6), max_substeps: 100_000 }
  var design = variation.design_with(air)

  // The bleed lets it settle again, and the metal keeps the warmth from changing how it settles.
  design.bleed.diameter += 0.5e-3
  design.cooling.heat_capacity = 1e6

  var coarse = Damper.new(design, 0.08, variation.celsius()), work = 0.0, travel = 0.0
  for move in with_or_without_turns(road) {
    if move.turn is some(turn) { coarse.adjust(turn.settings()) }
    position = coarse.reading().position + move.travel()
    work += work_to_move(coarse, position, move.seconds())
    _ = coarse.step(position, move.seconds(), limits)
    travel += 2.0 * move.travel().abs()
  }

  // A turn may have shut the bleed.
  coarse.adjust(design.settings())
  work += work_to_move(coarse, 0.08, 0.1)
  _ = coarse.step(0.08, 0.1, limits)
  warming = coarse.step(0.08, 1e12, limits).temperature - variation.celsius()
  heat = warming * (1e6 + 1900.0 * coarse.oil_mass())

  // The last term is for the rounding of a temperature.
  swept = design.ring_area() * travel
  expect heat.is_near(work, 0.02 * work.abs() + 3.0 * limits.pressure_tolerance * swept + 1e-5)
  expect work >= -careful.pressure_tolerance * swept
}
