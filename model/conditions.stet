// Builds a state from one number.
//
// Once the piston's position and the temperature are known, one more number settles everything: the
// *room* that the compression chamber's oil and foam take. The rest of the space on that side
// is the *cushion*, of gas and any vapor. That gives the chamber's pressure and so its oil, and the
// rest of the oil is in the rebound chamber. So a solver has one unknown, and no error of its can
// lose oil. That's so with foam too, since the free shares follow from the state before, the oil
// that has crossed, and the pressures.
//
// The cushion would serve as the unknown too, but a large one has too few digits to place the oil.

import ./air { Pace, at_once }
import ./chambers { Chamber, State, flows_between }
import ./design { Design }
import ./foam { Mixture, has_no_foam }
import ./oil { Contents, Fluid, atmosphere, fill_temperature, kelvin }

// All that doesn't depend on the room, worked out once for each search.
pub type Conditions {
  position: F64,
  temperature: F64,
  pub readonly fluid: Fluid,
  // What the compression chamber and the gas share.
  pub readonly space: F64,
  pub readonly rebound_volume: F64,
  // The gas's pressure at this temperature if it had the volume that it was filled to.
  warm_gas_pressure: F64,
  // The gas's volume if it were down to the vapor pressure.
  largest_gas_volume: F64,
  // None if the search leaves all the air dissolved.
  mixtures: Mixtures? = none,
}

type Mixtures { rebound: Mixture, compression: Mixture }

// They were worked out from this design.
pub spec fn Conditions.suit(self, design: Design) -> Bool {
  identical(@fluid, design.oil.at(@temperature))
    and if @mixtures is some(both) {
      design.air.content != 0.0
        and identical(both.rebound.fluid, @fluid)
        and identical(both.rebound.air, design.air)
        and identical(both.compression.fluid, @fluid)
        and identical(both.compression.air, design.air)
    } else {
      true
    }
}

spec fn Conditions.are_clear(self) -> Bool {
  if @mixtures is some(both) {
    both.rebound.is_clear() and both.compression.is_clear()
  } else {
    true
  }
}

// What's true of each state that a search tries, if it's sound.
pub spec fn Conditions.admit(self, design: Design, state: State) -> Bool {
  identical(state.position, @position)
    and identical(state.temperature, @temperature)
    and state.obeys_laws(design)
    and (state.has_working_valves(design) or not design.is_valid())
    and state.has_cause_for_foam(design, @are_clear())
}

pub fn Conditions.new(design: Design, position: F64, temperature: F64) -> Conditions {
  (gas, fluid) = (design.gas, design.oil.at(temperature))
  warm_gas_pressure = gas.pressure * kelvin(temperature) / kelvin(fill_temperature)
  Conditions {
    position,
    temperature,
    fluid,
    space: design.compression_volume + gas.volume - design.piston_area() * position,
    rebound_volume: design.rebound_volume + design.ring_area() * position,
    warm_gas_pressure,
    largest_gas_volume: gas.volume
      * (warm_gas_pressure / fluid.vapor_pressure).pow(1.0 / gas.exponent),
  }
}

// The same conditions, for oil whose air comes and goes for `duration` after the state `near`. As
// a call, this would make each step about 2% slower, even with no air.
pub inline fn Conditions.with_air_after(
  self,
  design: Design,
  near: State,
  duration: F64,
) -> Conditions {
  (rebound, compression) = (near.rebound, near.compression)
  (early_pace, late_pace) = design.air.paces(duration)
  shares = (
    early_pace.toward(rebound.free_share, design.air.target(rebound.pressure)),
    early_pace.toward(compression.free_share, design.air.target(compression.pressure)),
  )

  @with_air(design, (rebound.oil_mass, compression.oil_mass), shares, late_pace)
}

// The same conditions, for oil whose air has had all the time that it needs.
pub fn Conditions.with_settled_air(self, design: Design, fill: F64) -> Conditions {
  // Each share goes all the way to its target, so it doesn't matter what a chamber began with. One
  // that began with all the oil gains none from the other, which leaves nothing to mix.
  @with_air(design, (fill, fill), (0.0, 0.0), at_once)
}

// Each chamber begins with a mass of oil and a free share, and the rebound chamber's are first.
fn Conditions.with_air(
  self,
  design: Design,
  masses: (F64, F64),
  shares: (F64, F64),
  late_pace: Pace,
) -> Conditions {
  warm_atmosphere = atmosphere * kelvin(@temperature) / kelvin(fill_temperature)
  rebound = Mixture {
    air: design.air,
    fluid: @fluid,
    air_energy: warm_atmosphere * design.air.content / design.oil.density,
    oil_mass: masses.0,
    own_share: shares.0,
    other_share: shares.1,
    late_pace,
  }

  compression = Mixture {
    ..rebound,
    oil_mass: masses.1,
    own_share: shares.1,
    other_share: shares.0,
  }

  Conditions { ..self, mixtures: Mixtures { rebound, compression } }
}

// The oil that would fill the rebound chamber at this pressure, in kg.
pub fn Conditions.level(self, pressure: F64) -> F64 {
  mixtures = @mixtures else return @fluid.density(pressure) * @rebound_volume
  mixtures.rebound.mass_in(@rebound_volume, pressure)
}

// The most foam that there can be for each volume of oil.
pub fn Conditions.most_foam(self) -> F64 { @mixtures?.rebound.most_foam() else 0.0 }

// The gas sets the compression chamber's pressure, unless that would be below the vapor pressure.
// Then the gas stops expanding, and the rest of the cushion is vapor.
fn compression_contents(design: Design, at: Conditions, room: F64) -> Contents {
  claim if at.suit(design) { at.fluid.allows(result) }
  claim if at.mixtures is some(both) {
    both.compression.explains(result)
  } else {
    has_no_foam(result)
  }

  (gas, cushion) = (design.gas, at.space - room)
  pressure = at.warm_gas_pressure * (gas.volume / cushion).pow(gas.exponent)
  contents = at.fluid.settle(pressure, cushion - at.largest_gas_volume)
  mixtures = at.mixtures else return contents
  mixtures.compression.behind(contents, room)
}

fn rebound_contents(at: Conditions, oil_mass: F64) -> Contents {
  claim if at.mixtures is some(both) {
    both.rebound.fluid.allows(result) and both.rebound.explains(result)
  } else {
    at.fluid.allows(result) and has_no_foam(result)
  }

  mixtures = at.mixtures else return at.fluid.confine(oil_mass, at.rebound_volume)
  mixtures.rebound.confine(oil_mass, at.rebound_volume)
}

// The oil and its foam take `room`, and vapor takes the rest of the `volume`.
fn chamber(fluid: Fluid, contents: Contents, volume: F64, room: F64) -> Chamber {
  Chamber {
    pressure: contents.pressure,
    volume,
    vapor_volume: contents.vapor_volume(),
    reserve: max(-contents.slack, 0.0),
    oil_mass: fluid.weigh(contents, room),
    free_share: contents.free_share,
    foam_volume: contents.foam_volume,
  }
}

pub fn state_for(design: Design, fill: F64, at: Conditions, room: F64) -> State {
  // The flow that the solver uses never runs from the lower pressure to the higher.
  claim if result.flow > 0.0 { result.compression.pressure > result.rebound.pressure }
  claim if result.flow < 0.0 { result.compression.pressure < result.rebound.pressure }

  claim if at.suit(design) and result.is_sound(design, fill) { at.admit(design, result) }

  fluid = at.fluid
  in_compression = compression_contents(design, at, room)
  compression = chamber(fluid, in_compression, room + in_compression.vapor_volume(), room)
  in_rebound = rebound_contents(at, fill - compression.oil_mass)
  rebound =
    chamber(fluid, in_rebound, at.rebound_volume, at.rebound_volume - in_rebound.vapor_volume())
  flows = flows_between(design, fluid, rebound, compression)

  State {
    position: at.position,
    temperature: at.temperature,
    room,
    gas_volume: at.space - compression.volume,
    rebound,
    compression,
    rebound_valve: flows.rebound_valve,
    compression_valve: flows.compression_valve,
    flow: flows.total,
    flow_density: fluid.density((compression.pressure + rebound.pressure) / 2.0),
  }
}
