// Moves the damper through one substep, and estimates the error of doing so.

import ./chambers { Stage, State }
import ./design { Design }
import ./heat

pub data Substep { middle: State, end: State }

// Moves the piston steadily to `position`. Returns none if either half has no solution.
//
// Pressures settle in well under a millisecond, so an explicit method would need tiny steps even
// on a smooth road. This is TR-BDF2, with the trapezoid rule up to the middle and a backward
// difference from there. It's of second order, and stable for any duration. The temperature
// changes slowly, so the midpoint rule does for that.
pub fn attempt(design: Design, fill: F64, start: State, position: F64, duration: F64) -> Substep? {
  first_half = Stage {
    position: (start.position + position) / 2.0,
    temperature: heat.warmed(design, fill, start.temperature, start.heating, duration / 2.0),
    known_mass: start.rebound.oil_mass + duration / 4.0 * start.mass_flow,
    seconds: duration / 4.0,
  }

  middle = try chambers.after_flow(design, fill, start, first_half)
  second_half = Stage {
    position,
    temperature: heat.warmed(design, fill, start.temperature, middle.heating, duration),
    known_mass: (4.0 * middle.rebound.oil_mass - start.rebound.oil_mass) / 3.0,
    seconds: duration / 3.0,
  }

  Substep { middle, end: try chambers.after_flow(design, fill, middle, second_half) }
}

// How far, in Pa, a pressure in the middle is from the straight line between its two ends.
//
// That asks more than a right answer at the end does. It makes the substeps follow each swing of
// pressure, so that a brief dip to the vapor pressure isn't stepped over.
pub fn Substep.error(self, start: State) -> F64 {
  max(
    bend(start.rebound.pressure, @middle.rebound.pressure, @end.rebound.pressure),
    bend(start.compression.pressure, @middle.compression.pressure, @end.compression.pressure),
  )
}

fn bend(start: F64, middle: F64, end: F64) -> F64 { (middle - (start + end) / 2.0).abs() }
