// An interval's peak doesn't depend on how a bump is cut into steps.

import random { Rng }
import /damper { Damper }
import /model/design { Design }
import ./designs { aerated }
import ./draws { AirVariation, Variation, draw_geometric }
import ./helpers { careful, highest_peak, intervals_of, is_within_a_percent, move_in_steps }

test "a sharp bump's foam peaks just as its vapor collapses, however the steps fall" {
  (steps_in, steps_out) = each((1, 1), (3, 5), (300, 500))
  var damper = Damper.new(aerated(2e5, 0.01, 101_325.0), 0.06, 20.0)
  _ = move_in_steps(edit damper, 0.065, 2.5e-3, steps_in)
  _ = move_in_steps(edit damper, 0.06, 5e-3, steps_out)

  expect damper.rebound_foaming() is [foam] and is_within_a_percent(foam.peak_volume, 1.231e-6)
  expect damper.rebound_bubbles() is [vapor] and is_within_a_percent(vapor.peak_volume, 6.91e-6)
}

// A chamber's most vapor or most foam, in ml, from a few steps and from many careful ones.
data Peak { found: F64, expected: F64 }

fn Peak.is_within(self, percent: F64, milliliters: F64) -> Bool {
  @found.is_near(@expected, max(percent / 100.0 * @expected, milliliters))
}

// Goes in by 0.5 mm to 5 cm, and back.
fn peaks_in_drawn_bump(take coarse: Damper, speed: F64, edit rng: Rng) -> List<Peak> {
  travel = draw_geometric(edit rng, 0.5e-3, 0.05)
  seconds_out = travel / speed * draw_geometric(edit rng, 0.5, 5.0)
  var fine = copy coarse
  for (position, seconds) in [(0.06 + travel, travel / speed), (0.06, seconds_out)] {
    _ = move_in_steps(edit coarse, position, seconds, 1 + rng.below(5))
    _ = move_in_steps(edit fine, position, seconds, 300, careful)
  }

  var peaks = List<Peak>()
  for i, intervals in intervals_of(fine) {
    (found, expected) = (1e6 * highest_peak(intervals_of(coarse)[i]), 1e6 * highest_peak(intervals))
    if found > 0.0 or expected > 0.0 { peaks.push(Peak { found, expected }) }
  }

  peaks
}

// Half are the example with little gas and little air, in which vapor and foam come together.
fn draw_design(edit rng: Rng) -> Design {
  match rng.below(4) {
    0 => Variation.draw(edit rng).design()
    1 => Variation.draw(edit rng).design_with(AirVariation.draw(edit rng))
    else => {
      gas_bar = draw_geometric(edit rng, 0.5, 5.0)
      aerated(gas_bar * 1e5, draw_geometric(edit rng, 1e-3, 0.1), 1e5)
    }
  }
}

// README.md quotes these figures.
test "each peak of vapor or foam in any bump agrees with that of many careful steps" {
  set_time_limit(300s)

  var rng = random.new(1), peaks = List<Peak>()
  for _ in 0..1000 {
    damper = Damper.new(draw_design(edit rng), 0.06, -40.0 + 190.0 * rng.float())
    peaks += peaks_in_drawn_bump(damper, draw_geometric(edit rng, 0.05, 4.0), edit rng)
  }

  expect peaks.size > 1000
  for peak in peaks { expect peak.is_within(1.0, 0.001) }
}
