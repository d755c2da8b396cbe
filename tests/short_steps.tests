// A slow move or a rest keeps its damping in very short steps. Runs of many millions of steps are
// in hosts/c/many_steps.c.

import /damper { Damper }
import /model/design { example_design }
import ./variations { move_in_steps, with_no_bleed }

test "a slow pull against a large volume of gas has one force, in one step or in a million" {
  set_time_limit(120s)

  var design = with_no_bleed(example_design(), 20e-6)
  design.gas.volume = 0.25
  var damper = Damper.new(design, 0.08, 20.0)
  expect move_in_steps(edit damper, 0.0797, 1.0, each(1, 1_000_000)).force.is_near(-548.0, 5.0)
}
