// A move or a rest gives the same answer in one long step as in many, even behind a tight piston.

import /damper { Damper }
import /model/subdivision { default_limits }
import ./variations { aerated, move_in_steps, with_no_bleed }

test "a nudge on a tight piston that's warming or cooling has one force, in one step or in many" {
  (gas_bar, clearance, celsius, rest, position, seconds, force) = each(
    (2.0, 0.0, -4.0, 1020.0, 0.080029, 1313.0, -602.0),
    (5.0, 0.0, 80.0, 1500.0, 0.079982, 1200.0, 314.0),
    (20.0, 2e-6, 6.0, 840.0, 0.080018, 180.0, -251.0),
  )

  var damper = Damper.new(with_no_bleed(aerated(gas_bar, 0.0, 1.0), clearance), 0.08, celsius)
  _ = damper.step(0.08, rest, default_limits)
  expect move_in_steps(edit damper, position, seconds, each(1, 1200)).force.is_near(force, 5.0)
}
