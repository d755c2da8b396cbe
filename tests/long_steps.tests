// A move or a rest gives the same answer in one long step as in many, even behind a tight piston.

import random { Rng }
import /damper { Damper }
import /model/design { Design }
import /model/subdivision { Limits, default_limits }
import ./designs { with_gas, with_no_bleed }
import ./draws { AirVariation, Variation, draw_geometric }
import ./helpers { careful, highest_peak, intervals_of, move_in_steps }

test "a nudge on a tight piston that's warming or cooling has one force, in one step or in many" {
  (gas_pressure, clearance, celsius, rest, position, seconds, force) = each(
    (2e5, 0.0, -4.0, 1020.0, 0.080029, 1313.0, -602.0),
    (5e5, 0.0, 80.0, 1500.0, 0.079982, 1200.0, 314.0),
    (20e5, 2e-6, 6.0, 840.0, 0.080018, 180.0, -251.0),
  )

  var damper = Damper.new(with_no_bleed(with_gas(gas_pressure), clearance), 0.08, celsius)
  _ = damper.step(0.08, rest, default_limits)
  expect move_in_steps(edit damper, position, seconds, each(1, 1200)).force.is_near(force, 5.0)
}

// Only the bend in the oil's swelling shows that this move is too long for one substep.
test "oil that shrinks behind a tight piston gives one force, in one step or in many" {
  var damper = Damper.new(with_no_bleed(with_gas(2e5), 2e-6), 0.08, 70.0)
  _ = damper.step(0.08, 1680.0, default_limits)
  expect move_in_steps(edit damper, 0.080069, 2100.0, each(1, 1200)).force.is_near(212.0, 5.0)
}

// A far larger sweep found this move, in which the pressure and the slack are both straight.
test "a long nudge that ends just short of vapor isn't taken to have made some" {
  design = with_no_bleed(with_gas(185_460.9), 0.7358415e-6)
  var damper = Damper.new(design, 0.08, 5.014028)
  _ = damper.step(0.080005389291, 1318.712, careful)
  reading = move_in_steps(edit damper, 0.080070647664, 452.9702, each(1, 1000))
  expect reading.force.is_near(242.0, 5.0) and damper.rebound_bubbles().is_empty()
}

// It has no bleed and little or no leak, and the air outside warms or cools it.
fn draw_tight_design(edit rng: Rng) -> Design {
  air = if rng.below(2) == 0 { none } else { AirVariation.draw(edit rng) }
  clearance = F64(rng.below(2)) * draw_geometric(edit rng, 0.3e-6, 20e-6)
  var design = with_no_bleed(Variation.draw(edit rng).design_with(air), clearance)
  design.cooling.conductance = 4.0
  if rng.below(4) == 0 { design.gas.volume = draw_geometric(edit rng, 1e-4, 0.25) }
  design
}

// Takes 100 careful steps that grow ever longer, so that nothing early in the move is missed.
fn move_carefully(edit damper: Damper, position: F64, seconds: F64) {
  start = damper.reading().position
  var done = 0.0
  for left in reverse 0..100 {
    until = 0.88.powi(left)
    _ = damper.step(start + (position - start) * until, seconds * (until - done), careful)
    done = until
  }
}

// README.md quotes these figures.
test "on any tight piston, a rest or a move of up to 10 days agrees with many careful steps" {
  set_time_limit(300s)

  var rng = random.new(1), close = 0
  for _ in 0..1000 {
    celsius = 20.0 + (1.5 * rng.float() - 0.5) * draw_geometric(edit rng, 1.0, 100.0)
    var coarse = Damper.new(draw_tight_design(edit rng), 0.08, celsius)
    var fine = copy coarse, newtons = 0.0
    for travel in [0.0, F64(rng.below(3) - 1) * draw_geometric(edit rng, 1e-6, 2e-3)] {
      seconds = if rng.below(2) == 0 {
        1.0 + 3e3 * rng.float()
      } else {
        draw_geometric(edit rng, 1.0, 864e3)
      }

      move_carefully(edit fine, 0.08 + travel, seconds)
      found = coarse.step(0.08 + travel, seconds, default_limits)
      newtons = max(newtons, (found.force - fine.reading().force).abs())
    }

    expect newtons <= 5.0
    if newtons <= 2.0 { close += 1 }

    // No vapor or foam of any size is stepped over.
    for i, expected in intervals_of(fine) {
      if highest_peak(expected) > 0.01e-6 { expect not intervals_of(coarse)[i].is_empty() }
    }
  }

  expect close >= 980
}

// Two bends can cancel in a narrow band of moves, which a drawn one would miss.
test "on any tight piston, a move that's accepted in one substep has the right force" {
  set_time_limit(300s)

  limits = Limits { ..default_limits, max_substeps: 1 }
  var rng = random.new(2), accepted = 0
  for _ in 0..500 {
    var start = Damper.new(draw_tight_design(edit rng), 0.08, -30.0 + 150.0 * rng.float())
    _ = start.step(0.08, 1.0 + 3e3 * rng.float(), careful)

    seconds = draw_geometric(edit rng, 0.1, 2e4)
    for i in -300..=300 {
      travel = 1e-6 * F64(i.sign()) * 1.027.powi(i.abs())
      var coarse = copy start, fine = copy start
      found = coarse.step(0.08 + travel, seconds, limits) catch :subdivision_limit { continue }

      _ = fine.step(0.08 + 0.1 * travel, 0.1 * seconds, careful)
      expect found.force.is_near(fine.step(0.08 + travel, 0.9 * seconds, careful).force, 5.0)
      accepted += 1
    }
  }

  expect accepted > 10_000
}
