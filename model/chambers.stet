// The inside of the damper at one instant, and the laws that it has to obey.

import ./design { Design }
import ./oil { Fluid, atmosphere, fill_temperature }
import ./passages { ValveState }

// The oil in the two chambers differs from what was poured in by at most this share of it.
export const mass_tolerance = 1e-12

// A chamber with less than this share of the oil has run dry. It's well above the solver's
// tolerance, so that a substep can end below it. Otherwise they'd shrink until rounding hid their
// progress, and then go on forever.
const least_oil = 1e-6

// The oil that was poured in, in kg.
pub fn filled_mass(design: Design) -> F64 {
  density = design.oil.at(fill_temperature).density(design.gas.pressure)
  density * (design.rebound_volume + design.compression_volume)
}

// One of the two oil chambers.
pub data Chamber {
  // Absolute, in Pa.
  pressure: F64,
  // Of liquid, foam and vapor together, in m³.
  volume: F64,
  // In m³. It's above zero while the oil bubbles.
  vapor_volume: F64,
  // How much more room it would take to make vapor, in m³. It's zero while there is some.
  reserve: F64,
  // The liquid's volume times its density, in kg.
  oil_mass: F64,
  // The share of the oil's air that's foam, from 0 to 1. The rest is dissolved.
  free_share: F64,
  // In m³.
  foam_volume: F64,
}

pub fn Chamber.has_vapor(self) -> Bool { @vapor_volume > 0.0 }

// It passes smoothly through zero as the oil begins to bubble.
pub fn Chamber.slack(self) -> F64 { @vapor_volume - @reserve }

pub data State {
  position: F64,
  temperature: F64,
  // What the compression chamber's oil and foam take, in m³. All else follows from it.
  room: F64,
  gas_volume: F64,
  rebound: Chamber,
  compression: Chamber,
  rebound_valve: ValveState,
  compression_valve: ValveState,
  // From the compression chamber to the rebound chamber by all passages, in m³/s.
  flow: F64,
  // Of the oil in the passages, in kg/m³.
  flow_density: F64,
}

// How much higher the pressure is in the compression chamber than in the rebound chamber.
pub fn State.drop(self) -> F64 { @compression.pressure - @rebound.pressure }

pub fn State.mass_flow(self) -> F64 { @flow * @flow_density }

// How hard the damper pushes its ends apart, in N.
pub fn State.force(self, design: Design) -> F64 {
  @drop() * design.ring_area() + (@compression.pressure - atmosphere) * design.rod_area()
}

pub fn State.has_open_valve(self) -> Bool {
  @rebound_valve.lift > 0.0 or @compression_valve.lift > 0.0
}

// Whether each chamber that's below this pressure has some foam.
pub fn State.has_foam_below(self, pressure: F64) -> Bool {
  (@rebound.foam_volume > 0.0 or not @rebound.pressure < pressure)
    and (@compression.foam_volume > 0.0 or not @compression.pressure < pressure)
}

// Whether all the air is dissolved.
pub fn State.is_clear(self) -> Bool {
  @rebound.free_share == 0.0
    and @rebound.foam_volume == 0.0
    and @compression.free_share == 0.0
    and @compression.foam_volume == 0.0
}

pub spec fn State.is_below(self, pressure: F64) -> Bool {
  @rebound.pressure < pressure or @compression.pressure < pressure
}

pub spec fn State.is_foaming(self, design: Design) -> Bool {
  @is_below(design.air.foaming_pressure())
}

// It has no foam, and isn't about to make any.
pub spec fn State.is_calm(self, design: Design) -> Bool { @is_clear() and not @is_foaming(design) }

// There's foam only if there's air, and then only if the oil is foaming, or wasn't calm before.
pub spec fn State.has_cause_for_foam(self, design: Design, was_calm: Bool) -> Bool {
  @is_clear() or (design.air.content != 0.0 and (@is_foaming(design) or not was_calm))
}

// Neither valve is open without the pressure for it, and no oil is below its vapor pressure, or
// bubbles above it.
pub spec fn State.obeys_laws(self, design: Design) -> Bool {
  (rebound_pressure, compression_pressure) = (@rebound.pressure, @compression.pressure)
  vapor_pressure = design.oil.at(@temperature).vapor_pressure
  design.compression_valve.permits(@compression_valve, compression_pressure - rebound_pressure)
    and design.rebound_valve.permits(@rebound_valve, rebound_pressure - compression_pressure)
    and rebound_pressure >= vapor_pressure
    and compression_pressure >= vapor_pressure
    and (rebound_pressure == vapor_pressure or not @rebound.has_vapor())
    and (compression_pressure == vapor_pressure or not @compression.has_vapor())
}

// Each valve opens when it has the pressure for it, but not past its stop, and oil goes through it
// only forward.
pub spec fn State.has_working_valves(self, design: Design) -> Bool {
  (rebound_pressure, compression_pressure) = (@rebound.pressure, @compression.pressure)
  design.compression_valve.yields(@compression_valve, compression_pressure - rebound_pressure)
    and design.rebound_valve.yields(@rebound_valve, rebound_pressure - compression_pressure)
    and design.compression_valve.is_safe(@compression_valve)
    and design.rebound_valve.is_safe(@rebound_valve)
}

// A state is no solution if a chamber has no oil, or if absurdly large or small numbers have
// overflowed, or rounded the oil away. Nor is it if a chamber is foaming and has no foam.
pub fn State.is_sound(self, design: Design, fill: F64) -> Bool {
  @force(design).is_finite()
    and @temperature.is_finite()
    and @gas_volume.is_finite()
    and @rebound.is_sound()
    and @compression.is_sound()
    and @has_foam_below(design.air.foaming_pressure())
    and @rebound_valve.is_finite()
    and @compression_valve.is_finite()
    and (@rebound.oil_mass + @compression.oil_mass - fill).abs() <= mass_tolerance * fill
}

fn Chamber.is_sound(self) -> Bool {
  @pressure.is_finite()
    and @volume.is_finite()
    and @vapor_volume.is_finite()
    and @reserve.is_finite()
    and @oil_mass.is_finite()
    and @oil_mass > 0.0
    and 0.0 <= @free_share <= 1.0
    and @foam_volume.is_finite()
    and @foam_volume >= 0.0
}

pub fn State.has_run_dry(self, fill: F64) -> Bool {
  @rebound.oil_mass <= least_oil * fill or @compression.oil_mass <= least_oil * fill
}

// What passes the piston. The total is as in `State.flow`.
pub data Flows { rebound_valve: ValveState, compression_valve: ValveState, total: F64 }

// As a call, this would make each step about 2% slower.
pub inline fn flows_between(
  design: Design,
  fluid: Fluid,
  rebound: Chamber,
  compression: Chamber,
) -> Flows {
  claim if result.total > 0.0 { compression.pressure > rebound.pressure }
  claim if result.total < 0.0 { compression.pressure < rebound.pressure }

  drop = compression.pressure - rebound.pressure
  compression_valve = design.compression_valve.respond(drop, fluid)
  rebound_valve = design.rebound_valve.respond(rebound.pressure - compression.pressure, fluid)
  open_flow = design.bleed.flow(drop, fluid) + design.leak.flow(design.bore, drop, fluid)
  total = open_flow + compression_valve.flow - rebound_valve.flow
  Flows { rebound_valve, compression_valve, total }
}

// The same instant with the passages of `design`. No oil has moved, but the plates and the jets
// have no mass, so the lifts and flows change at once. The next substep starts from that flow.
pub fn State.with_passages(self, design: Design) -> State {
  flows = flows_between(design, design.oil.at(@temperature), @rebound, @compression)
  State {
    ..self,
    rebound_valve: flows.rebound_valve,
    compression_valve: flows.compression_valve,
    flow: flows.total,
  }
}
