// How a damper cools, and how it fades with heat. Where the heat comes from is in energy.tests.

import /damper { Damper }
import /model/design { Cooling, Design }
import ./designs { example, insulated }
import ./helpers { after_steady_move, drop_in, heat_capacity, move_in_steps, shake }

test "a resting damper cools as Newton says, in one step or in many" {
  var damper = Damper.new(example, 0.08, 120.0)
  _ = move_in_steps(edit damper, 0.08, 600.0, each(1, 60))

  expected = 20.0 + 100.0 * (-4.0 * 600.0 / heat_capacity(damper)).exp()
  expect damper.reading().temperature.is_near(expected, 1e-6)
}

test "a hot damper is softer, in both directions" {
  speed = each(0.05, 0.5, -0.05, -0.5)
  drops =
    [0.0, 40.0, 80.0, 120.0].map(celsius => drop_in(after_steady_move(example, speed, celsius)))
  for i in 1..drops.size { expect 0.0 < drops[i] / drops[i - 1] < 0.98 }
}

test "a damper that's worked hard warms up and fades" {
  // With little metal to heat, seconds do the work of minutes.
  light = Design { ..insulated, cooling: Cooling { ..insulated.cooling, heat_capacity: 0.0 } }
  var damper = Damper.new(light, 0.08, 20.0)
  work = List.filled_by(40, _ => shake(edit damper, 0.06, 2.0, 40))
  expect damper.reading().temperature > 45.0
  for i in 2..work.size { expect work[i] < work[i - 1] }
}
