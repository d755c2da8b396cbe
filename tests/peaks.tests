// An interval's peak doesn't depend on how a bump is cut into steps.

import /damper { Damper }
import ./variations { aerated, is_within_a_percent, move_in_steps }

test "a sharp bump's foam peaks just as its vapor collapses, however the steps fall" {
  (steps_in, steps_out) = each((1, 1), (3, 5), (300, 500))
  var damper = Damper.new(aerated(2.0, 0.01, 1.01325), 0.06, 20.0)
  _ = move_in_steps(edit damper, 0.065, 2.5e-3, steps_in)
  _ = move_in_steps(edit damper, 0.06, 5e-3, steps_out)

  expect damper.rebound_foaming() is [foam] and is_within_a_percent(foam.peak_volume, 1.231e-6)
  expect damper.rebound_bubbles() is [vapor] and is_within_a_percent(vapor.peak_volume, 6.91e-6)
}
