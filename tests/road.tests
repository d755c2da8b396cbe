// Drives dampers over the road of hosts/c/rough_road.c.

import math { tau }
import /damper { Damper }
import /model/subdivision { Limits, default_limits }
import ./designs { aerated, example, low_on_gas, settings, with_gas, worn }
import ./helpers { heat_capacity, intervals_of, is_within_a_percent }

fn road_at(millis: Int) -> F64 {
  turns = tau * (F64(millis) / 1000.0)
  0.08 + 0.035 * (1.3 * turns).sin() + 0.006 * (11.0 * turns).sin() + 0.001 * (23.0 * turns).sin()
}

// Goes in steps of 1 ms, and returns the work done on the damper, in J.
fn drive(edit damper: Damper, seconds: Int, limits: Limits = default_limits) -> F64 {
  var before = damper.reading(), work = 0.0
  for millis in 1..=1000 * seconds {
    after = damper.step(road_at(millis), 1e-3, limits)
    work += (before.force + after.force) / 2.0 * (after.position - before.position)
    before = after
  }

  work
}

test "at 5 bar, the first minute has 363 vapor intervals at a tolerance of 10 Pa" {
  set_time_limit(120s)

  var damper = Damper.new(low_on_gas, 0.08, 20.0)
  _ = drive(edit damper, 60, Limits { ..default_limits, pressure_tolerance: 10.0 })
  expect damper.rebound_bubbles().size == 363 and damper.compression_bubbles().is_empty()
}

test "a healthy damper never foams, and its air changes nothing" {
  set_time_limit(120s)

  var damper = Damper.new(aerated(20e5, 0.09, 101_325.0), 0.08, 20.0)
  var airless = Damper.new(with_gas(20e5), 0.08, 20.0)
  for millis in 1..=60_000 {
    reading = damper.step(road_at(millis), 1e-3, default_limits)
    expect reading.force.is_near(airless.step(road_at(millis), 1e-3, default_limits).force, 0.01)
    expect reading.rebound.free_share == 0.0 and reading.rebound.foam_volume == 0.0
    expect reading.compression.free_share == 0.0 and reading.compression.foam_volume == 0.0
  }

  expect damper.rebound_bubbles().is_empty() and damper.compression_bubbles().is_empty()
  expect damper.rebound_foaming().is_empty() and damper.compression_foaming().is_empty()
}

test "a worn damper goes soft in a minute, and clears as it rests" {
  set_time_limit(120s)

  var damper = Damper.new(worn, 0.08, 20.0), airless = Damper.new(low_on_gas, 0.08, 20.0)
  expect is_within_a_percent(drive(edit damper, 60) / 60.0, 349.0)
  expect is_within_a_percent(drive(edit airless, 60) / 60.0, 448.0)

  soft = damper.reading()
  expect soft.temperature.is_near(35.6, 0.2)
  expect is_within_a_percent(soft.rebound.free_share, 0.433)
  expect is_within_a_percent(soft.compression.free_share, 0.416)
  foamings = damper.rebound_foaming().size
  expect (foamings - 587).abs() <= 5

  for (seconds, share) in [(1.0, 0.403), (30.0, 0.148)] {
    reading = damper.step(soft.position, seconds, default_limits)
    expect is_within_a_percent(reading.compression.free_share, share)
  }

  clear = damper.step(soft.position, 600.0, default_limits)
  expect 0.0 <= clear.rebound.free_share < 1e-6 and 0.0 <= clear.compression.free_share < 1e-6
  expect damper.rebound_bubbles().is_empty() and damper.compression_bubbles().is_empty()
  expect damper.rebound_foaming().size == foamings and damper.compression_foaming().is_empty()
}

test "the work that a foaming damper absorbs becomes heat, whether its air is slow or quick" {
  set_time_limit(120s)

  (release_time, dissolving_time, joules, kelvin) =
    each((1.0, 30.0, 3545.0, 2.913), (0.01, 0.01, 3333.0, 2.739))

  var design = worn
  design.cooling.conductance = 0.0
  design.air.release_time = release_time
  design.air.dissolving_time = dissolving_time

  var damper = Damper.new(design, 0.08, 20.0)
  work = drive(edit damper, 10)
  warming = damper.step(damper.reading().position, 300.0, default_limits).temperature - 20.0
  expect is_within_a_percent(work, joules) and is_within_a_percent(warming, kelvin)
  expect (warming * heat_capacity(damper) / work).is_near(1.0, 0.002)
}

test "a damper that's adjusted before its first step runs like one that was designed so" {
  var damper = Damper.new(example, 0.08, 20.0)
  expect damper.settings() == settings(2e-3, 25.0, 40.0)
  damper.adjust(settings(1e-3, 60.0, 120.0))
  expect damper.settings() == settings(1e-3, 60.0, 120.0)

  var design = example
  design.bleed.diameter = 1e-3
  design.compression_valve.preload = 60.0
  design.rebound_valve.preload = 120.0

  var designed = Damper.new(design, 0.08, 20.0)
  for millis in 1..=1000 {
    force = damper.step(road_at(millis), 1e-3, default_limits).force
    expect force.is_near(designed.step(road_at(millis), 1e-3, default_limits).force, 0.01)
  }
}

test "a warm, foamy damper keeps its foam when it's softened, and then makes less" {
  set_time_limit(120s)

  var alone = Damper.new(worn, 0.08, 20.0)
  _ = drive(edit alone, 10)
  rested = alone.step(alone.reading().position, 1.0, default_limits)
  expect rested.temperature.is_near(22.85, 0.1)
  expect is_within_a_percent(rested.rebound.free_share, 0.416)
  expect (alone.rebound_foaming().size - 99).abs() <= 2

  var softened = copy alone
  softened.adjust(settings(3e-3, 5.0, 40.0))
  expect softened.reading() == rested and intervals_of(softened) == intervals_of(alone)

  expect is_within_a_percent(drive(edit softened, 10) / 10.0, 330.0)
  expect is_within_a_percent(softened.reading().rebound.free_share, 0.383)
  expect is_within_a_percent(drive(edit alone, 10) / 10.0, 342.5)
  expect is_within_a_percent(alone.reading().rebound.free_share, 0.455)
}

test "adjusting to the same settings changes no answer, even by way of others" {
  is_turned_away = each(false, true)
  var damper = Damper.new(worn, 0.08, 20.0), alone = Damper.new(worn, 0.08, 20.0)
  for millis in 1..=1000 {
    if is_turned_away { damper.adjust(settings(0.0, 250.0, 0.0)) }
    damper.adjust(settings(2e-3, 25.0, 40.0))
    expect damper.reading() == alone.reading()

    reading = damper.step(road_at(millis), 1e-3, default_limits)
    expect reading == alone.step(road_at(millis), 1e-3, default_limits)
    expect intervals_of(damper) == intervals_of(alone)
  }
}
