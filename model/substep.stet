// Moves the damper through one substep, and estimates the error of doing so.

import ./chambers { Chamber, Stage, State }
import ./design { Design }
import ./heat

pub data Substep { duration: F64, middle: State, end: State }

// A guess at a substep's heat is kept if it's within this share of what the oil turns out to lose.
const heat_tolerance = 0.01

// Moves the piston steadily to `position`. Returns none if either half has no solution.
//
// Pressures settle in well under a millisecond, so an explicit method would need tiny steps even
// on a smooth road. This is TR-BDF2, with the trapezoid rule up to the middle and a backward
// difference from there. It's of second order, and stable for any duration. The temperature
// changes slowly, so each half is solved with a guess at the heat, which is checked at the end.
pub fn attempt(
  design: Design,
  fill: F64,
  start: State,
  position: F64,
  duration: F64,
  pressure_tolerance: F64,
) -> Substep? {
  claim if result is some(piece) {
    piece.middle.is_sound(design, fill)
      and piece.end.is_sound(design, fill)
      and piece.end.obeys_laws(design)
      and identical(piece.end.position, position)
  }

  claim if result is some(piece) and design.is_valid() { piece.end.has_working_valves(design) }

  swept = design.ring_area() * (position - start.position)
  early_heat = guess_heat(start, swept / 2.0, duration / 2.0)
  first_half = Stage {
    position: (start.position + position) / 2.0,
    temperature: heat.warmed(design, fill, start.temperature, early_heat, duration / 2.0),
    known_mass: start.rebound.oil_mass + duration / 4.0 * start.mass_flow(),
    seconds: duration / 4.0,
    duration: duration / 2.0,
  }

  middle = try chambers.after_flow(design, fill, start, first_half)
  guessed = guess_heat(middle, swept, duration)
  second_half = Stage {
    position,
    temperature: heat.warmed(design, fill, start.temperature, guessed, duration),
    known_mass: (4.0 * middle.rebound.oil_mass - start.rebound.oil_mass) / 3.0,
    seconds: duration / 3.0,
    duration: duration / 2.0,
  }

  draft = Substep {
    duration,
    middle,
    end: try chambers.after_flow(design, fill, middle, second_half),
  }

  // One that's too long will be thrown away, so its heat isn't worth correcting.
  if draft.error(design, start) > pressure_tolerance { return draft }

  // Work on foam is never left out, since it can add up to far more than the passages lose.
  lost = draft.loss(design, start)
  on_foam = work_on_foam(start, middle) + work_on_foam(middle, draft.end)
  if on_foam == 0.0 and (guessed - lost).abs() <= heat_tolerance * lost { return draft }

  temperature = heat.warmed(design, fill, start.temperature, lost + on_foam, duration)
  if temperature == second_half.temperature { return draft }

  corrected = Stage { ..second_half, temperature }
  Substep { duration, middle, end: try chambers.after_flow(design, fill, middle, corrected) }
}

// The heat, in J, if the flow in `state` went on for `seconds`. A flow that's far more than the
// piston sweeps soon dies away, so it mustn't be counted for the whole of a long rest.
fn guess_heat(state: State, swept: F64, seconds: F64) -> F64 {
  state.drop().abs() * min(state.flow.abs() * seconds, 2.0 * swept.abs())
}

// What the oil that really crossed the piston lost on the way, in J.
fn Substep.loss(self, design: Design, start: State) -> F64 {
  (first, last) = (start.drop(), @end.drop())
  crossed = (@end.rebound.oil_mass - start.rebound.oil_mass) / @middle.flow_density

  // If the pressure settles early in a long substep, the trapezoid rule overshoots at the middle.
  typical = @middle.drop().clamp(min(first, last), max(first, last))

  // Some of the oil sprang across while the pressure changed, however short a time that took.
  sprung = (first - last) * start.rebound.volume / design.oil.bulk_modulus
  max(typical * (crossed - sprung) + (first + last) / 2.0 * sprung, 0.0)
}

// Pressure times the volume that the foam lost, in J. Crossing the piston doesn't count, but
// needn't be taken out: the foam has the same pressure times volume on both sides, so it cancels.
fn work_on_foam(before: State, after: State) -> F64 {
  work_in(before.rebound, after.rebound) + work_in(before.compression, after.compression)
}

fn work_in(before: Chamber, after: Chamber) -> F64 {
  (before.pressure + after.pressure) / 2.0 * (before.foam_volume - after.foam_volume)
}

// How far, in Pa, a pressure in the middle is from the straight line between its two ends.
//
// That asks more than a right answer at the end does. It makes the substeps follow each swing of
// pressure, so that a brief dip to the vapor pressure isn't stepped over.
pub fn Substep.error(self, design: Design, start: State) -> F64 {
  in_chambers = max(
    chamber_error(design, start.rebound, @middle.rebound, @end.rebound),
    chamber_error(design, start.compression, @middle.compression, @end.compression),
  )

  max(in_chambers, max(@gas_error(design, start), @vapor_error(design, start)))
}

// The gas stiffens as it's squeezed, which can cancel a bend in its volume and leave its pressure
// looking straight. So the volume's own bend counts, as the pressure that would squeeze it as much.
fn Substep.gas_error(self, design: Design, start: State) -> F64 {
  stiffness = design.gas.exponent * @middle.compression.pressure / @middle.gas_volume
  stiffness * bend(start.gas_volume, @middle.gas_volume, @end.gas_volume)
}

// While the rebound chamber bubbles, its pressure hides any error in the oil that flowed in, until
// the vapor collapses. So the bend in that flow counts now, as the pressure that it would make
// then.
fn Substep.vapor_error(self, design: Design, start: State) -> F64 {
  if not (start.rebound.has_vapor() and @end.rebound.has_vapor()) { return 0.0 }

  stray_volume = bend(start.flow, @middle.flow, @end.flow) * @duration / 3.0
  stray_volume / @middle.rebound.volume * design.oil.bulk_modulus
}

fn chamber_error(design: Design, start: Chamber, middle: Chamber, end: Chamber) -> F64 {
  in_pressure = bend(start.pressure, middle.pressure, end.pressure)
  is_steady = start.has_vapor() == middle.has_vapor() and middle.has_vapor() == end.has_vapor()
  if is_steady { return in_pressure }

  // The pressure is the same for any amount of vapor, so it can't show when the vapor came or went.
  // The slack can, and it counts as the pressure that would squeeze the oil by as much.
  in_slack = bend(start.slack(), middle.slack(), end.slack())
  max(in_pressure, in_slack / middle.volume * design.oil.bulk_modulus)
}

fn bend(start: F64, middle: F64, end: F64) -> F64 { (middle - (start + end) / 2.0).abs() }
