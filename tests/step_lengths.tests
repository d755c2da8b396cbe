// A move or a rest gives the same answer in one long step as in many short ones. Runs of many
// millions of steps are in hosts/c/many_steps.c.

import math { pi }
import random { Rng }
import /damper { Damper }
import /model/design { Design, Gas }
import /model/subdivision { Limits, default_limits }
import ./designs { example, insulated, low_on_gas, sealed, with_gas, with_no_bleed }
import ./draws { AirVariation, Variation, draw_geometric, draw_tight_design, geometric }
import ./helpers {
  careful, drop_in, heat_gained, highest_peak, intervals_of, is_within_a_percent, move_in_steps,
}

test "a valve that's open when the piston turns back still passes its last oil" {
  only_valves = Design { ..insulated, bleed: sealed.bleed, leak: sealed.leak }
  var coarse = Damper.new(only_valves, 0.08, 20.0)
  expect coarse.step(0.081, 0.1, default_limits).compression_valve.flow > 0.0

  var fine = copy coarse
  expected = move_in_steps(edit fine, 0.081 - 65e-6, 0.01, 1000).force
  expect coarse.step(0.081 - 65e-6, 0.01, default_limits).force.is_near(expected, 2.0)
}

test "a hard bump on bubbling oil has the same force in one step as in many" {
  var coarse = Damper.new(with_gas(10e5), 0.0, 20.0)
  expect coarse.step(0.04, 0.02, default_limits).rebound.has_vapor()

  var fine = copy coarse
  expected = move_in_steps(edit fine, 0.15, 27.06e-3, 1000).force
  expect coarse.step(0.15, 27.06e-3, default_limits).force.is_near(expected, 2.0)
}

test "vapor that collapses early in a long rest ends its interval then, and gives up its heat" {
  flat = Design { ..insulated, gas: Gas { ..example.gas, pressure: 5e4 } }
  var coarse = Damper.new(flat, 0.08, 20.0)
  _ = coarse.step(0.1, 0.02, default_limits)
  var fine = copy coarse
  _ = move_in_steps(edit fine, 0.1, 2.0, 2000)

  // The looser tolerance is more than the gas's pressure, so it can't time the last trace of vapor.
  (pressure_tolerance, seconds_allowed) = each((1000.0, 1e-3), (1e5, 0.05))
  _ = coarse.step(0.1, 3600.0, Limits { ..default_limits, pressure_tolerance })

  [expected] = fine.rebound_bubbles() else panic("there should be one interval")
  expect coarse.rebound_bubbles() is [found] and found.end.is_near(expected.end, seconds_allowed)
  expect (heat_gained(coarse) / heat_gained(fine)).is_near(1.0, 0.01)
}

test "a nudge on a tight piston that's warming or cooling has one force, in one step or in many" {
  (gas_pressure, clearance, celsius, rest, position, seconds, force) = each(
    (2e5, 0.0, -4.0, 1020.0, 0.080029, 1313.0, -602.0),
    (5e5, 0.0, 80.0, 1500.0, 0.079982, 1200.0, 314.0),
    (20e5, 2e-6, 6.0, 840.0, 0.080018, 180.0, -251.0),
  )

  var damper = Damper.new(with_no_bleed(with_gas(gas_pressure), clearance), 0.08, celsius)
  _ = damper.step(0.08, rest, default_limits)
  expect move_in_steps(edit damper, position, seconds, each(1, 1200)).force.is_near(force, 5.0)
}

// Only the bend in the oil's swelling shows that this move is too long for one substep.
test "oil that shrinks behind a tight piston gives one force, in one step or in many" {
  var damper = Damper.new(with_no_bleed(with_gas(2e5), 2e-6), 0.08, 70.0)
  _ = damper.step(0.08, 1680.0, default_limits)
  expect move_in_steps(edit damper, 0.080069, 2100.0, each(1, 1200)).force.is_near(212.0, 5.0)
}

// A far larger sweep found this move, in which the pressure and the slack are both straight.
test "a long nudge that ends just short of vapor isn't taken to have made some" {
  design = with_no_bleed(with_gas(185_460.9), 0.7358415e-6)
  var damper = Damper.new(design, 0.08, 5.014028)
  _ = damper.step(0.080005389291, 1318.712, careful)
  reading = move_in_steps(edit damper, 0.080070647664, 452.9702, each(1, 1000))
  expect reading.force.is_near(242.0, 5.0) and damper.rebound_bubbles().is_empty()
}

// Takes 100 careful steps that grow ever longer, so that nothing early in the move is missed.
fn move_carefully(edit damper: Damper, position: F64, seconds: F64) {
  start = damper.reading().position
  var done = 0.0
  for left in reverse 0..100 {
    until = 0.88.powi(left)
    _ = damper.step(start + (position - start) * until, seconds * (until - done), careful)
    done = until
  }
}

// README.md quotes these figures.
test "on any tight piston, a rest or a move of up to 10 days agrees with many careful steps" {
  set_time_limit(300s)

  var rng = random.new(1), close = 0
  for _ in 0..1000 {
    celsius = 20.0 + (1.5 * rng.float() - 0.5) * draw_geometric(edit rng, 1.0, 100.0)
    var coarse = Damper.new(draw_tight_design(edit rng), 0.08, celsius)
    var fine = copy coarse, newtons = 0.0
    for travel in [0.0, F64(rng.below(3) - 1) * draw_geometric(edit rng, 1e-6, 2e-3)] {
      seconds = if rng.below(2) == 0 {
        1.0 + 3e3 * rng.float()
      } else {
        draw_geometric(edit rng, 1.0, 864e3)
      }

      move_carefully(edit fine, 0.08 + travel, seconds)
      found = coarse.step(0.08 + travel, seconds, default_limits)
      newtons = max(newtons, (found.force - fine.reading().force).abs())
    }

    expect newtons <= 5.0
    if newtons <= 2.0 { close += 1 }

    // No vapor or foam of any size is stepped over.
    for i, expected in intervals_of(fine) {
      if highest_peak(expected) > 0.01e-6 { expect not intervals_of(coarse)[i].is_empty() }
    }
  }

  expect close >= 980
}

// The most that a run in long steps differed from one in short, careful steps.
data Gap { newtons: F64 = 0.0, share: F64 = 0.0, milliliters: F64 = 0.0 }

fn Gap.is_within(self, newtons: F64, share: F64, milliliters: F64) -> Bool {
  @newtons <= newtons and @share <= share and @milliliters <= milliliters
}

// Makes four moves of up to 10 cm, or rests, that each take from 30 ms to 1,000 s.
fn gap_on_drawn_road(take coarse: Damper, edit rng: Rng) -> Gap {
  var fine = copy coarse, gap = Gap {}
  for _ in 0..4 {
    start = coarse.reading().position
    travel = F64(rng.below(3) - 1) * geometric(u8(rng.below(256)), 1e-4, 0.1)
    (end, duration) = ((start + travel).clamp(0.0, 0.16), geometric(u8(rng.below(256)), 0.03, 1e3))
    expected = move_in_steps(edit fine, end, duration, 100, careful)
    found = coarse.step(end, duration, default_limits)
    gap.newtons = max(gap.newtons, (found.force - expected.force).abs())
    for (a, b) in [(found.rebound, expected.rebound), (found.compression, expected.compression)] {
      gap.share = max(gap.share, (a.free_share - b.free_share).abs())
      gap.milliliters = max(gap.milliliters, 1e6 * (a.foam_volume - b.foam_volume).abs())
    }
  }

  gap
}

// README.md quotes these figures.
test "with foam, long steps at the default limits agree with short ones" {
  set_time_limit(300s)

  var rng = random.new(3), gaps = List<Gap>()
  for _ in 0..1000 {
    variation = Variation.draw(edit rng)
    var design = variation.design_with(AirVariation.draw(edit rng))
    design.cooling.conductance = 4.0 * F64(rng.below(2))
    gaps.push(gap_on_drawn_road(Damper.new(design, 0.08, variation.celsius()), edit rng))
  }

  expect gaps.count(gap => gap.is_within(1.0, 0.001, 0.02)) >= 990

  // At a saturation pressure of 1 bar, a dip that's within the tolerance moves the target by 0.01.
  for gap in gaps { expect gap.is_within(4.0, 0.005, 0.05) }
}

test "a slow pull against a large volume of gas has one force, in one step or in a million" {
  set_time_limit(120s)

  var design = with_no_bleed(example, 20e-6)
  design.gas.volume = 0.25
  var damper = Damper.new(design, 0.08, 20.0)
  expect move_in_steps(edit damper, 0.0797, 1.0, each(1, 1_000_000)).force.is_near(-548.0, 5.0)
}

test "vapor starts behind a sealed piston in steps that each make only a trace" {
  var damper = Damper.new(with_no_bleed(with_gas(1e5), 0.0), 0.08, 20.0)
  ring_area = example.ring_area()
  onset = 0.08 + damper.reading().rebound.reserve / ring_area
  expect not damper.step(onset - 1e-10, 1.0, default_limits).rebound.has_vapor()

  reading = move_in_steps(edit damper, onset + 1e-10, 1e-3, each(1, 2000))
  expect is_within_a_percent(reading.rebound.vapor_volume, 1e-10 * ring_area)
}

test "a step that's too short to move the clock still moves the piston, and reports its vapor" {
  var damper = Damper.new(low_on_gas, 0.08, 20.0)
  _ = damper.step(0.08, 3600.0, default_limits)
  reading = damper.step(0.081, 1e-14, default_limits)
  expect reading.force.is_near(958.0, 5.0) and reading.time == 3600.0

  [vapor] = damper.rebound_bubbles() else panic("there should be one interval")
  expect vapor.start == 3600.0 and vapor.end == 3600.0
  expect is_within_a_percent(vapor.peak_volume, 1.436e-6)
}

// A slow leak is a resistance, and the rebound chamber's oil is a spring.
test "in steps of any shortness, the pressure builds up and leaks away as the hand formula says" (
  gas: u8,
  oil: u8,
  leak: u8,
  duration: u8,
  stride: u8,
) {
  var design = with_no_bleed(example, geometric(leak, 1e-6, 20e-6))
  design.compression_volume = each(290e-6, geometric(oil, 290e-6, 0.25))
  design.gas.volume = geometric(gas, design.compression_volume / 2.0, 0.25)
  design.cooling.conductance = 0.0

  // It's pulled by 10^-15 to 10^-9 m in each step, or else rests after a jolt.
  steps = 500
  (jolt, travel) = each((0.0, -F64(steps) * geometric(stride, 1e-15, 1e-9)), (-1e-6, 0.0))
  seconds = F64(steps) * geometric(duration, 1e-9, 1e-3)
  var damper = Damper.new(design, 0.08, 40.0)
  first = drop_in(damper.step(0.08 + jolt, 1e-6, default_limits))
  last = drop_in(move_in_steps(edit damper, 0.08 + jolt + travel, seconds, steps))

  resistance = 12.0 * 16e-6 * 837.3 * 0.01 / (pi * 0.046 * design.leak.clearance.powi(3))
  stiffness = 1.2e9 / (30e-6 + design.ring_area() * 0.08)
  steady = resistance * design.ring_area() * travel / seconds
  expected = (first - steady) * (-seconds * stiffness / resistance).expm1()

  // This is README.md's limit on the oil that rounding can misplace.
  misplaced = F64(steps) * 3e-15 * (30e-6 + design.compression_volume)
  expect (last - first).is_near(expected, 0.01 * expected.abs() + stiffness * misplaced)
}
