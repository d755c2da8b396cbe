// Moves the damper through one substep. estimate.stet judges whether that was short enough.

import ./chambers { Chamber, State }
import ./design { Design }
import ./estimate
import ./heat
import ./stage { Stage, after_flow }

pub data Substep { duration: F64, start: State, middle: State, end: State }

// A guess at a substep's heat is kept if it's within this share of what the oil turns out to lose.
const heat_tolerance = 0.01

// Moves the piston steadily to `position`. Returns the substep and its `estimate.headroom`, or none
// if either half has no solution.
//
// Pressures settle in well under a millisecond, so an explicit method would need tiny steps even
// on a smooth road. This is TR-BDF2, with the trapezoid rule up to the middle and a backward
// difference from there. It's of second order, and stable for any duration. The temperature
// changes slowly, so each half is solved with a guess at the heat, which is checked at the end.
pub fn attempt(
  design: Design,
  fill: F64,
  start: State,
  position: F64,
  duration: F64,
  pressure_tolerance: F64,
) -> (Substep, F64)? {
  claim if result is some((piece, _)) {
    piece.middle.is_sound(design, fill)
      and piece.end.is_sound(design, fill)
      and piece.end.obeys_laws(design)
      and identical(piece.end.position, position)
      and piece.middle.has_cause_for_foam(design, start.is_calm(design))
      and piece.end.has_cause_for_foam(design, piece.middle.is_calm(design))
  }

  claim if result is some((piece, _)) and design.is_valid() { piece.end.has_working_valves(design) }

  swept = design.ring_area() * (position - start.position)
  early_heat = guess_heat(start, swept / 2.0, duration / 2.0)
  first_half = Stage {
    position: (start.position + position) / 2.0,
    temperature: heat.warmed(design, fill, start.temperature, early_heat, duration / 2.0),
    known_mass: start.rebound.oil_mass + duration / 4.0 * start.mass_flow(),
    seconds: duration / 4.0,
    duration: duration / 2.0,
  }

  middle = try after_flow(design, fill, start, first_half)
  guessed = guess_heat(middle, swept, duration)
  second_half = Stage {
    position,
    temperature: heat.warmed(design, fill, start.temperature, guessed, duration),
    known_mass: (4.0 * middle.rebound.oil_mass - start.rebound.oil_mass) / 3.0,
    seconds: duration / 3.0,
    duration: duration / 2.0,
  }

  draft = Substep {
    duration,
    start,
    middle,
    end: try after_flow(design, fill, middle, second_half),
  }

  // One that's too long will be thrown away, so its heat isn't worth correcting.
  headroom = estimate.headroom(design, draft, pressure_tolerance)
  if headroom < 1.0 { return (draft, headroom) }

  // Work on foam is never left out, since it can add up to far more than the passages lose.
  lost = draft.loss(design)
  on_foam = work_on_foam(start, middle) + work_on_foam(middle, draft.end)
  if on_foam == 0.0 and (guessed - lost).abs() <= heat_tolerance * lost { return (draft, headroom) }

  temperature = heat.warmed(design, fill, start.temperature, lost + on_foam, duration)
  if temperature == second_half.temperature { return (draft, headroom) }

  end = try after_flow(design, fill, middle, Stage { ..second_half, temperature })
  corrected = Substep { ..draft, end }
  (corrected, estimate.headroom(design, corrected, pressure_tolerance))
}

// The heat, in J, if the flow in `state` went on for `seconds`. A flow that's far more than the
// piston sweeps soon dies away, so it mustn't be counted for the whole of a long rest.
fn guess_heat(state: State, swept: F64, seconds: F64) -> F64 {
  state.drop().abs() * min(state.flow.abs() * seconds, 2.0 * swept.abs())
}

// What the oil that really crossed the piston lost on the way, in J.
fn Substep.loss(self, design: Design) -> F64 {
  (first, last) = (@start.drop(), @end.drop())
  crossed = (@end.rebound.oil_mass - @start.rebound.oil_mass) / @middle.flow_density

  // If the pressure settles early in a long substep, the trapezoid rule overshoots at the middle.
  typical = @middle.drop().clamp(min(first, last), max(first, last))

  // Some of the oil sprang across while the pressure changed, however short a time that took.
  sprung = (first - last) * @start.rebound.volume / design.oil.bulk_modulus
  max(typical * (crossed - sprung) + (first + last) / 2.0 * sprung, 0.0)
}

// Pressure times the volume that the foam lost, in J. Crossing the piston doesn't count, but
// needn't be taken out: the foam has the same pressure times volume on both sides, so it cancels.
fn work_on_foam(before: State, after: State) -> F64 {
  work_in(before.rebound, after.rebound) + work_in(before.compression, after.compression)
}

fn work_in(before: Chamber, after: Chamber) -> F64 {
  (before.pressure + after.pressure) / 2.0 * (before.foam_volume - after.foam_volume)
}
