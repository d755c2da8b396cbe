// Estimates a substep's error, to decide whether it was short enough.
//
// A substep has three states. Each measure here starts from a *bend*: how far some quantity in the
// middle state is from the straight line between the other two. The bend in a pressure is the main
// one. The others cover errors that the pressures hide, and each is turned into the pressure that
// it would make, so that one tolerance serves for all. Only `crossing_doubt` isn't in Pa.

import ./air { Air, saturation_margin }
import ./chambers { Chamber }
import ./design { Design }
import ./heat
import ./substep { Substep }

// Foam is squeezed gradually, so an error under it is less harmful than one under vapor. On drawn
// dampers, this weight made forces about as accurate as with no air, in about as many substeps.
const under_foam_weight = 0.1

// A free share is never held more loosely than it would be at this saturation pressure, in Pa. At a
// low one, a tolerance that suits the pressures would allow a large error in the foam.
const least_share_weight = 10e5

// What missing the whole of a peak counts as, in Pa. The default tolerance is then 0.25% of one.
const peak_weight = 4e5

// A substep has two tests to pass: its largest error may be up to the tolerance, and its doubt of a
// crossing may be up to 1. This returns how many times larger both could be, so a substep that gets
// less than 1 was too long.
pub fn headroom(design: Design, piece: Substep, pressure_tolerance: F64) -> F64 {
  (start, middle, end) = (piece.start, piece.middle, piece.end)
  by_error = pressure_tolerance / largest_error(design, piece)
  if design.air.content == 0.0 { return by_error }

  doubt = max(
    crossing_doubt(design.air, start.rebound, middle.rebound, end.rebound),
    crossing_doubt(design.air, start.compression, middle.compression, end.compression),
  )

  // The second is 1 / doubt. Canceling the tolerance would round it differently, which would change
  // the lengths of substeps, and so the last digits of answers.
  min(by_error, pressure_tolerance / (pressure_tolerance * doubt))
}

// In Pa.
fn largest_error(design: Design, piece: Substep) -> F64 {
  (start, middle, end) = (piece.start, piece.middle, piece.end)
  in_chambers = max(
    chamber_error(design, start.rebound, middle.rebound, end.rebound),
    chamber_error(design, start.compression, middle.compression, end.compression),
  )

  in_oil = max(flow_error(design, piece), swelling_error(design, piece))
  without_release = max(in_chambers, max(gas_error(design, piece), in_oil))
  if design.air.content == 0.0 { return without_release }

  in_release = max(
    release_error(design, start.rebound, middle.rebound, end.rebound),
    release_error(design, start.compression, middle.compression, end.compression),
  )

  max(without_release, in_release)
}

// The bend in a chamber's pressure, and in its vapor. That asks more than a right answer at the end
// does. It makes the substeps follow each swing of pressure, so that a brief dip to the vapor
// pressure isn't stepped over.
fn chamber_error(design: Design, start: Chamber, middle: Chamber, end: Chamber) -> F64 {
  in_pressure = bend(start.pressure, middle.pressure, end.pressure)
  is_steady = start.has_vapor() == middle.has_vapor() and middle.has_vapor() == end.has_vapor()
  if is_steady {
    in_peak = peak_error(design, middle, start.vapor_volume, middle.vapor_volume, end.vapor_volume)
    return max(in_pressure, in_peak)
  }

  // The pressure is the same for any amount of vapor, so it can't show when the vapor came or went.
  // The slack can.
  in_slack = bend(start.slack(), middle.slack(), end.slack())
  max(in_pressure, pressure_to_squeeze_oil(design, middle, in_slack))
}

// The gas stiffens as it's squeezed, which can cancel a bend in its volume and leave its pressure
// looking straight. So the volume's own bend counts, as the pressure that would squeeze it as much.
fn gas_error(design: Design, piece: Substep) -> F64 {
  stiffness = design.gas.exponent * piece.middle.compression.pressure / piece.middle.gas_volume
  stiffness * bend(piece.start.gas_volume, piece.middle.gas_volume, piece.end.gas_volume)
}

// A bend in the flow can leave stray oil in the rebound chamber, while the pressures lie near a
// straight line. What that oil counts as depends on what else is there.
fn flow_error(design: Design, piece: Substep) -> F64 {
  (start, middle, end) = (piece.start, piece.middle, piece.end)
  stray = bend(start.flow, middle.flow, end.flow) * piece.duration / 3.0
  without_foam = if stays_bubbling(piece) {
    // Vapor hides it until the vapor collapses, so it counts now as what it would do then.
    pressure_to_squeeze_oil(design, middle.rebound, stray)
  } else if start.has_open_valve() and middle.has_open_valve() and end.has_open_valve() {
    // A valve that stays open traps nothing, and in a crawl a soft one's flow bends from rounding.
    0.0
  } else {
    // It's trapped, as when a valve shuts early in a long substep, except for what leaks away.
    pressure_to_take_up(design, piece, stray, piece.duration / 3.0)
  }

  if start.rebound.foam_volume == 0.0 { return without_foam }

  // Foam hides it too, whichever of those applies. The bend in the flow overstates it in a long
  // substep, where the bend in the oil itself is the smaller.
  in_mass = bend(start.rebound.oil_mass, middle.rebound.oil_mass, end.rebound.oil_mass)
  hidden = under_foam_weight * min(stray, in_mass / middle.flow_density)
  max(without_foam, pressure_to_squeeze_oil(design, middle.rebound, hidden))
}

// The oil swells or shrinks as it nears the air's temperature. Behind a tight piston that makes a
// swing of pressure, which can cancel another bend, or be over before a long substep's middle. So
// the bend in the swelling counts by itself, unless there's vapor to take it up.
fn swelling_error(design: Design, piece: Substep) -> F64 {
  if design.cooling.conductance == 0.0 or stays_bubbling(piece) { return 0.0 }

  (start, middle, end) = (piece.start, piece.middle, piece.end)
  in_kelvin = bend(start.temperature, middle.temperature, end.temperature)
  seconds = heat.settling_time(design, start.rebound.oil_mass + start.compression.oil_mass)
  in_volume = in_kelvin * design.oil.expansion * middle.rebound.volume
  pressure_to_take_up(design, piece, in_volume, seconds)
}

// Whether the rebound chamber has vapor at both ends of the substep.
fn stays_bubbling(piece: Substep) -> Bool {
  piece.start.rebound.has_vapor() and piece.end.rebound.has_vapor()
}

// While air may be coming out, the bends in the foam count, and a bend in the free share counts as
// the pressure that would move its target as much. Dissolving is solved exactly.
fn release_error(design: Design, start: Chamber, middle: Chamber, end: Chamber) -> F64 {
  // This decides where to take care, and not whether the oil foams, so it needs no margin. It
  // covers all that the foaming pressure would, and the 0.1 Pa above that as well.
  saturation_pressure = design.air.saturation_pressure
  if min(start.pressure, min(middle.pressure, end.pressure)) >= saturation_pressure { return 0.0 }

  in_foam = bend(start.foam_volume, middle.foam_volume, end.foam_volume)
  in_volume = in_foam / softness(design, middle)
  in_share = bend(start.free_share, middle.free_share, end.free_share)
  in_peak = peak_error(design, middle, start.foam_volume, middle.foam_volume, end.foam_volume)
  max(max(in_volume, in_peak), in_share * max(saturation_pressure, least_share_weight))
}

// An interval's peak is the most that any state had. A volume that bulges above its straight line
// can peak between states, by up to twice the bulge, as foam does just as the vapor beside it
// collapses. The pressure hardly shows that, so the bulge counts as a share of the volume. For a
// mere trace, the oil's softness takes over.
fn peak_error(design: Design, chamber: Chamber, start: F64, middle: F64, end: F64) -> F64 {
  excess = bulge(start, middle, end)
  if excess <= 0.0 { return 0.0 }

  excess / (middle / peak_weight + oil_softness(design, chamber))
}

// An error that's well within the tolerance could still begin or end a foaming interval. So a
// crossing is believed only if the pressure goes past by twice its bend. This is the ratio of the
// two, or 0 if there's no crossing.
fn crossing_doubt(air: Air, start: Chamber, middle: Chamber, end: Chamber) -> F64 {
  foaming_pressure = air.foaming_pressure()
  past = if start.pressure < foaming_pressure {
    max(middle.pressure, end.pressure) - foaming_pressure
  } else {
    foaming_pressure - min(middle.pressure, end.pressure)
  }

  if past < 0.0 { return 0.0 }
  2.0 * bend(start.pressure, middle.pressure, end.pressure) / (past + saturation_margin)
}

// The pressure that would squeeze a chamber by `volume`, if it held only oil.
fn pressure_to_squeeze_oil(design: Design, chamber: Chamber, volume: F64) -> F64 {
  volume / chamber.volume * design.oil.bulk_modulus
}

// The pressure that would take up a stray `volume` of oil in the rebound chamber, by squeezing
// what's there and by driving oil through the passages for `seconds`.
fn pressure_to_take_up(design: Design, piece: Substep, volume: F64, seconds: F64) -> F64 {
  drops = piece.middle.drop().abs() + piece.end.drop().abs()
  if drops == 0.0 { return 0.0 }

  flow_per_pascal = (piece.middle.flow.abs() + piece.end.flow.abs()) / drops
  volume / (softness(design, piece.end.rebound) + flow_per_pascal * seconds)
}

// The room that a chamber's oil and foam give up for each Pa, in m³.
fn softness(design: Design, chamber: Chamber) -> F64 {
  oil_softness(design, chamber) + chamber.foam_volume / chamber.pressure
}

fn oil_softness(design: Design, chamber: Chamber) -> F64 {
  chamber.volume / design.oil.bulk_modulus
}

// How far the middle is above the straight line between the ends.
fn bulge(start: F64, middle: F64, end: F64) -> F64 { middle - (start + end) / 2.0 }

fn bend(start: F64, middle: F64, end: F64) -> F64 { bulge(start, middle, end).abs() }
