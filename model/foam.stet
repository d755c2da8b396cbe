// How oil and foam share a chamber at the end of a stage.
//
// All the oil has the same air for each kilogram, free or dissolved, since it takes its air along.
// So only the free share is tracked, and no error in it can lose air.

import ./air { Air, Pace }
import ./oil { Contents, Fluid, atmosphere }

// A chamber's oil during a stage, before its final mass and pressure are known.
pub data Mixture {
  air: Air,
  fluid: Fluid,
  // Pressure times volume for the air of 1 kg of oil, if all of it were free, in J/kg.
  air_energy: F64,
  // What the chamber began with, in kg. Any more than this came from the other chamber.
  oil_mass: F64,
  // The free shares of the chamber's own oil and of the other's, after the stage's early pace.
  own_share: F64,
  other_share: F64,
  late_pace: Pace,
}

// Overflow can turn a zero into NaN, which the solver then discards.
pub spec fn is_nothing(amount: F64) -> Bool { amount == 0.0 or amount.is_nan() }

pub spec fn has_no_foam(contents: Contents) -> Bool {
  is_nothing(contents.free_share) and is_nothing(contents.foam_volume)
}

pub spec fn Mixture.is_clear(self) -> Bool { is_nothing(@own_share) and is_nothing(@other_share) }

// Clear oil stays clear, unless it's below the foaming pressure.
pub spec fn Mixture.explains(self, contents: Contents) -> Bool {
  not @is_clear() or contents.pressure < @air.foaming_pressure() or has_no_foam(contents)
}

// The free share once the chamber has `mass` of oil. Oil that leaves doesn't change it.
fn Mixture.mixed_share(self, mass: F64) -> F64 {
  if mass <= @oil_mass { return @own_share }

  @own_share + (@other_share - @own_share) * ((mass - @oil_mass) / mass)
}

fn Mixture.final_share(self, mass: F64, pressure: F64) -> F64 {
  @late_pace.toward(@mixed_share(mass), @air.target(pressure))
}

// The room that 1 kg of oil takes with its foam, in m³.
fn Mixture.bulk(self, share: F64, pressure: F64) -> F64 {
  1.0 / @fluid.density(pressure) + @air_energy * share / pressure
}

// The room that `mass` of oil takes with its foam, if the stage ends at `pressure`.
fn Mixture.room(self, mass: F64, pressure: F64) -> F64 {
  mass * @bulk(@final_share(mass, pressure), pressure)
}

// The most foam that there can be for each volume of oil.
pub fn Mixture.most_foam(self) -> F64 {
  @air_energy * @fluid.resting_density / @fluid.vapor_pressure
}

// The oil that fills `volume` with its foam, if the stage ends at `pressure`.
pub fn Mixture.mass_in(self, volume: F64, pressure: F64) -> F64 {
  own_bulk = @bulk(@final_share(@oil_mass, pressure), pressure)
  if volume <= @oil_mass * own_bulk { return volume / own_bulk }

  // What comes in can carry the share past its target, so either time may be the one that applies.
  releasing = @topped_up(volume, pressure, @late_pace.release)
  if @mixed_share(releasing) < @air.target(pressure) { return releasing }

  @topped_up(volume, pressure, @late_pace.dissolving)
}

// The same for oil that flows in, if the share then goes this `portion` of the way to its target.
fn Mixture.topped_up(self, volume: F64, pressure: F64, portion: F64) -> F64 {
  (pace, target) = (Pace { release: portion, dissolving: portion }, @air.target(pressure))
  own_room = @oil_mass * @bulk(pace.toward(@own_share, target), pressure)
  @oil_mass + (volume - own_room) / @bulk(pace.toward(@other_share, target), pressure)
}

// Puts `mass` of oil in a sealed `volume`, with its foam.
pub fn Mixture.confine(self, mass: F64, volume: F64) -> Contents {
  claim @fluid.allows(result) and @explains(result)

  vapor_pressure = @fluid.vapor_pressure
  has_vapor = @room(mass, vapor_pressure) < volume
  pressure = if has_vapor { vapor_pressure } else { @pressure_in(mass, volume) }
  share = @final_share(mass, pressure)
  @with_foam(@fluid.settle(pressure, volume - mass * @bulk(share, vapor_pressure)), mass)
}

// Fills `volume` with oil and foam at the pressure of `cushion`, which is a gas and any vapor.
pub fn Mixture.behind(self, cushion: Contents, volume: F64) -> Contents {
  claim @fluid.allows(result) and @explains(result)

  pressure = cushion.pressure
  mass = @mass_in(volume, pressure)

  // The foam would have to swell too, before there was room for vapor.
  share = @final_share(mass, pressure)
  swelling = mass * @air_energy * share * (1.0 / @fluid.vapor_pressure - 1.0 / pressure)
  @with_foam(@fluid.settle(pressure, cushion.slack - swelling), mass)
}

fn Mixture.with_foam(self, contents: Contents, mass: F64) -> Contents {
  claim @explains(result)
  claim identical(result.pressure, contents.pressure) and identical(result.slack, contents.slack)

  free_share = @final_share(mass, contents.pressure)
  foam_volume = mass * @air_energy * free_share / contents.pressure
  Contents { ..contents, free_share, foam_volume }
}

// The pressure at which `mass` of oil and its foam just fill `volume`. The final share is a
// straight line in the pressure on each of three stretches, and the room shows which one it's on.
fn Mixture.pressure_in(self, mass: F64, volume: F64) -> F64 {
  (share, foaming_pressure) = (@mixed_share(mass), @air.foaming_pressure())
  if @room(mass, foaming_pressure) > volume {
    return @pressure_on_line(mass, volume, share * (1.0 - @late_pace.dissolving), 0.0)
  }

  is_releasing = @room(mass, foaming_pressure * (1.0 - share)) < volume
  portion = if is_releasing { @late_pace.release } else { @late_pace.dissolving }
  @pressure_on_line(mass, volume, share + (1.0 - share) * portion, portion / foaming_pressure)
}

// The same if the free share is `intercept` - `slope` × pressure, which makes it a quadratic.
fn Mixture.pressure_on_line(self, mass: F64, volume: F64, intercept: F64, slope: F64) -> F64 {
  // It solves oil / (pressure + offset) + foam / pressure = 1.
  room = volume + mass * @air_energy * slope
  oil = mass * @fluid.bulk_modulus / (@fluid.resting_density * room)
  foam = mass * @air_energy * intercept / room
  offset = @fluid.bulk_modulus - atmosphere

  // Each form of the formula keeps its digits where the other loses them.
  linear = offset - oil - foam
  radical = (linear * linear + 4.0 * foam * offset).sqrt()
  if linear > 0.0 { 2.0 * foam * offset / (linear + radical) } else { (radical - linear) / 2.0 }
}
