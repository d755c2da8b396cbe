// Moves the damper through one substep, and estimates the error of doing so.

import ./air { Air, saturation_margin }
import ./chambers { Chamber, Stage, State }
import ./design { Design }
import ./heat

pub data Substep { duration: F64, middle: State, end: State }

// A guess at a substep's heat is kept if it's within this share of what the oil turns out to lose.
const heat_tolerance = 0.01

// Foam is squeezed gradually, so an error under it is less harmful than one under vapor. On drawn
// dampers, this weight made forces about as accurate as with no air, in about as many substeps.
const hidden_oil_weight = 0.1

// A free share is never held more loosely than it would be at this saturation pressure, in Pa. At a
// low one, a tolerance that suits the pressures would allow a large error in the foam.
const least_share_weight = 10e5

// What missing the whole of a peak counts as, in Pa. The default tolerance is then 0.25% of one.
const peak_weight = 4e5

// Moves the piston steadily to `position`. Returns none if either half has no solution.
//
// Pressures settle in well under a millisecond, so an explicit method would need tiny steps even
// on a smooth road. This is TR-BDF2, with the trapezoid rule up to the middle and a backward
// difference from there. It's of second order, and stable for any duration. The temperature
// changes slowly, so each half is solved with a guess at the heat, which is checked at the end.
pub fn attempt(
  design: Design,
  fill: F64,
  start: State,
  position: F64,
  duration: F64,
  pressure_tolerance: F64,
) -> Substep? {
  claim if result is some(piece) {
    piece.middle.is_sound(design, fill)
      and piece.end.is_sound(design, fill)
      and piece.end.obeys_laws(design)
      and identical(piece.end.position, position)
      and piece.middle.has_cause_for_foam(design, start.is_calm(design))
      and piece.end.has_cause_for_foam(design, piece.middle.is_calm(design))
  }

  claim if result is some(piece) and design.is_valid() { piece.end.has_working_valves(design) }

  swept = design.ring_area() * (position - start.position)
  early_heat = guess_heat(start, swept / 2.0, duration / 2.0)
  first_half = Stage {
    position: (start.position + position) / 2.0,
    temperature: heat.warmed(design, fill, start.temperature, early_heat, duration / 2.0),
    known_mass: start.rebound.oil_mass + duration / 4.0 * start.mass_flow(),
    seconds: duration / 4.0,
    duration: duration / 2.0,
  }

  middle = try chambers.after_flow(design, fill, start, first_half)
  guessed = guess_heat(middle, swept, duration)
  second_half = Stage {
    position,
    temperature: heat.warmed(design, fill, start.temperature, guessed, duration),
    known_mass: (4.0 * middle.rebound.oil_mass - start.rebound.oil_mass) / 3.0,
    seconds: duration / 3.0,
    duration: duration / 2.0,
  }

  draft = Substep {
    duration,
    middle,
    end: try chambers.after_flow(design, fill, middle, second_half),
  }

  // One that's too long will be thrown away, so its heat isn't worth correcting.
  if draft.error(design, start, pressure_tolerance) > pressure_tolerance { return draft }

  // Work on foam is never left out, since it can add up to far more than the passages lose.
  lost = draft.loss(design, start)
  on_foam = work_on_foam(start, middle) + work_on_foam(middle, draft.end)
  if on_foam == 0.0 and (guessed - lost).abs() <= heat_tolerance * lost { return draft }

  temperature = heat.warmed(design, fill, start.temperature, lost + on_foam, duration)
  if temperature == second_half.temperature { return draft }

  corrected = Stage { ..second_half, temperature }
  Substep { duration, middle, end: try chambers.after_flow(design, fill, middle, corrected) }
}

// The heat, in J, if the flow in `state` went on for `seconds`. A flow that's far more than the
// piston sweeps soon dies away, so it mustn't be counted for the whole of a long rest.
fn guess_heat(state: State, swept: F64, seconds: F64) -> F64 {
  state.drop().abs() * min(state.flow.abs() * seconds, 2.0 * swept.abs())
}

// What the oil that really crossed the piston lost on the way, in J.
fn Substep.loss(self, design: Design, start: State) -> F64 {
  (first, last) = (start.drop(), @end.drop())
  crossed = (@end.rebound.oil_mass - start.rebound.oil_mass) / @middle.flow_density

  // If the pressure settles early in a long substep, the trapezoid rule overshoots at the middle.
  typical = @middle.drop().clamp(min(first, last), max(first, last))

  // Some of the oil sprang across while the pressure changed, however short a time that took.
  sprung = (first - last) * start.rebound.volume / design.oil.bulk_modulus
  max(typical * (crossed - sprung) + (first + last) / 2.0 * sprung, 0.0)
}

// Pressure times the volume that the foam lost, in J. Crossing the piston doesn't count, but
// needn't be taken out: the foam has the same pressure times volume on both sides, so it cancels.
fn work_on_foam(before: State, after: State) -> F64 {
  work_in(before.rebound, after.rebound) + work_in(before.compression, after.compression)
}

fn work_in(before: Chamber, after: Chamber) -> F64 {
  (before.pressure + after.pressure) / 2.0 * (before.foam_volume - after.foam_volume)
}

// How far, in Pa, a pressure in the middle is from the straight line between its two ends.
//
// That asks more than a right answer at the end does. It makes the substeps follow each swing of
// pressure, so that a brief dip to the vapor pressure isn't stepped over.
pub fn Substep.error(self, design: Design, start: State, pressure_tolerance: F64) -> F64 {
  in_chambers = max(
    chamber_error(design, start.rebound, @middle.rebound, @end.rebound),
    chamber_error(design, start.compression, @middle.compression, @end.compression),
  )

  in_volumes = max(@gas_error(design, start), @vapor_error(design, start))
  in_oil = max(@flow_error(design, start), @swelling_error(design, start))
  without_foam = max(in_chambers, max(in_volumes, in_oil))
  if design.air.content == 0.0 { return without_foam }

  in_foam = max(
    release_error(design, start.rebound, @middle.rebound, @end.rebound),
    release_error(design, start.compression, @middle.compression, @end.compression),
  )

  in_crossing = pressure_tolerance * max(
    crossing_doubt(design.air, start.rebound, @middle.rebound, @end.rebound),
    crossing_doubt(design.air, start.compression, @middle.compression, @end.compression),
  )

  max(max(without_foam, in_crossing), max(in_foam, @hidden_oil_error(design, start)))
}

// The gas stiffens as it's squeezed, which can cancel a bend in its volume and leave its pressure
// looking straight. So the volume's own bend counts, as the pressure that would squeeze it as much.
fn Substep.gas_error(self, design: Design, start: State) -> F64 {
  stiffness = design.gas.exponent * @middle.compression.pressure / @middle.gas_volume
  stiffness * bend(start.gas_volume, @middle.gas_volume, @end.gas_volume)
}

// The pressures can lie near a straight line and still be wrong, as when a valve shuts early in a
// long substep and traps the wrong oil. So the oil that the flow could have misplaced counts too.
fn Substep.flow_error(self, design: Design, start: State) -> F64 {
  // A valve that stays open traps nothing, and in a crawl a soft one's flow bends from rounding.
  if start.has_open_valve() and @middle.has_open_valve() and @end.has_open_valve() { return 0.0 }

  @pressure_to_take_up(design, start, @stray_flow(start), @duration / 3.0)
}

// The oil swells or shrinks as it nears the air's temperature. Behind a tight piston that makes a
// swing of pressure, which can cancel another bend, or be over before a long substep's middle. So
// the bend in the swelling counts by itself.
fn Substep.swelling_error(self, design: Design, start: State) -> F64 {
  if design.cooling.conductance == 0.0 { return 0.0 }

  in_kelvin = bend(start.temperature, @middle.temperature, @end.temperature)
  seconds = heat.settling_time(design, start.rebound.oil_mass + start.compression.oil_mass)
  in_volume = in_kelvin * design.oil.expansion * @middle.rebound.volume
  @pressure_to_take_up(design, start, in_volume, seconds)
}

// The pressure that would take up a stray `volume` of oil in the rebound chamber, by squeezing
// what's there and by driving oil through the passages for `seconds`. Vapor takes it up with none.
fn Substep.pressure_to_take_up(
  self,
  design: Design,
  start: State,
  volume: F64,
  seconds: F64,
) -> F64 {
  drops = @middle.drop().abs() + @end.drop().abs()
  if drops == 0.0 or (start.rebound.has_vapor() and @end.rebound.has_vapor()) { return 0.0 }

  flow_per_pascal = (@middle.flow.abs() + @end.flow.abs()) / drops
  volume / (softness(design, @end.rebound) + flow_per_pascal * seconds)
}

// The room that a chamber's oil and foam give up for each Pa, in m³.
fn softness(design: Design, chamber: Chamber) -> F64 {
  chamber.volume / design.oil.bulk_modulus + chamber.foam_volume / chamber.pressure
}

// While the rebound chamber bubbles, its pressure hides any error in the oil that flowed in, until
// the vapor collapses. So the bend in that flow counts now, as the pressure that it would make
// then.
fn Substep.vapor_error(self, design: Design, start: State) -> F64 {
  if not (start.rebound.has_vapor() and @end.rebound.has_vapor()) { return 0.0 }

  @stray_flow(start) / @middle.rebound.volume * design.oil.bulk_modulus
}

// Foam softens the rebound chamber, and so hides an error in its oil as vapor does. The bend in the
// flow overstates that error in a long substep, where the bend in the oil itself is the smaller.
fn Substep.hidden_oil_error(self, design: Design, start: State) -> F64 {
  if start.rebound.foam_volume == 0.0 { return 0.0 }

  in_mass = bend(start.rebound.oil_mass, @middle.rebound.oil_mass, @end.rebound.oil_mass)
  stray_volume = min(@stray_flow(start), in_mass / @middle.flow_density)
  hidden_oil_weight * stray_volume / @middle.rebound.volume * design.oil.bulk_modulus
}

// The oil that the bend in the flow could have misplaced, in m³.
fn Substep.stray_flow(self, start: State) -> F64 {
  bend(start.flow, @middle.flow, @end.flow) * @duration / 3.0
}

// While a chamber is foaming, a bend in its foam counts as the pressure that would squeeze the
// chamber by as much, and a bend in its share as the pressure that would move the target as much.
// At other times the air only dissolves, which is solved exactly.
fn release_error(design: Design, start: Chamber, middle: Chamber, end: Chamber) -> F64 {
  saturation = design.air.saturation_pressure
  if min(start.pressure, min(middle.pressure, end.pressure)) >= saturation { return 0.0 }

  in_foam = bend(start.foam_volume, middle.foam_volume, end.foam_volume)
  in_volume = in_foam / softness(design, middle)
  in_share = bend(start.free_share, middle.free_share, end.free_share)
  in_peak = peak_error(design, middle, start.foam_volume, middle.foam_volume, end.foam_volume)
  max(max(in_volume, in_peak), in_share * max(saturation, least_share_weight))
}

// An error that's well within the tolerance could still begin or end a foaming interval. So a
// crossing is believed only if the pressure goes past by twice its bend, and then this is at
// most 1.
fn crossing_doubt(air: Air, start: Chamber, middle: Chamber, end: Chamber) -> F64 {
  brink = air.foaming_pressure()
  past = if start.pressure < brink {
    max(middle.pressure, end.pressure) - brink
  } else {
    brink - min(middle.pressure, end.pressure)
  }

  if past < 0.0 { return 0.0 }
  2.0 * bend(start.pressure, middle.pressure, end.pressure) / (past + saturation_margin)
}

fn chamber_error(design: Design, start: Chamber, middle: Chamber, end: Chamber) -> F64 {
  in_pressure = bend(start.pressure, middle.pressure, end.pressure)
  is_steady = start.has_vapor() == middle.has_vapor() and middle.has_vapor() == end.has_vapor()
  if is_steady {
    in_peak = peak_error(design, middle, start.vapor_volume, middle.vapor_volume, end.vapor_volume)
    return max(in_pressure, in_peak)
  }

  // The pressure is the same for any amount of vapor, so it can't show when the vapor came or went.
  // The slack can, and it counts as the pressure that would squeeze the oil by as much.
  in_slack = bend(start.slack(), middle.slack(), end.slack())
  max(in_pressure, in_slack / middle.volume * design.oil.bulk_modulus)
}

// An interval's peak is the most that any state had. A volume that bulges above its straight line
// can peak between states, by up to twice the bulge, as foam does just as the vapor beside it
// collapses. The pressure hardly shows that, so the bulge counts as a share of the volume. For a
// mere trace, it counts as the pressure that would squeeze the oil by as much.
fn peak_error(design: Design, chamber: Chamber, start: F64, middle: F64, end: F64) -> F64 {
  bulge = middle - (start + end) / 2.0
  if bulge <= 0.0 { return 0.0 }

  bulge / (middle / peak_weight + chamber.volume / design.oil.bulk_modulus)
}

fn bend(start: F64, middle: F64, end: F64) -> F64 { (middle - (start + end) / 2.0).abs() }
