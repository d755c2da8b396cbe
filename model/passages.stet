// The ways that oil gets past the piston: a bleed hole, the gap around its edge, and two valves.

import math { pi }
import ./oil { Fluid }

// The share of an opening that the jet through it fills, as is usual for a short hole.
const discharge_coefficient = 0.7

// A hole through the piston that's always open. Both sizes are in m.
pub data Bleed {
  // Zero means that there's no hole.
  diameter: F64,
  length: F64,
}

// The gap between the piston and the tube. Hot, thin oil slips through it, which is most of why a
// damper fades. Both sizes are in m.
pub data Leak {
  // On each side of the piston. Zero means a perfect seal.
  clearance: F64,
  length: F64,
}

// A one-way valve: a plate that a spring holds down on some round ports.
pub data Valve {
  // Zero means that there's no valve.
  ports: u8,
  // In m.
  port_diameter: F64,
  // The width of the rim around each port that the plate rests on, in m.
  seat_width: F64,
  // The spring's force on the shut plate, in N.
  preload: F64,
  // In N/m.
  stiffness: F64,
  // Where the plate meets its stop, in m.
  max_lift: F64,
}

// What a valve is doing.
pub data ValveState {
  // How far the plate is off its seat, in m. It's zero when the valve is shut.
  lift: F64,
  // In the permitted direction, in m³/s.
  flow: F64,
}

pub fn ValveState.is_finite(self) -> Bool { @lift.is_finite() and @flow.is_finite() }

pub fn circle_area(diameter: F64) -> F64 { pi / 4.0 * diameter * diameter }

// An opening across which a flow Q loses `drag` × viscosity × Q of pressure to friction, and also
// all the kinetic energy of its jet.
type Opening { area: F64, drag: F64 }

// A slit that's `width` across, `gap` thin and `length` long in the direction of the flow.
fn slit(width: F64, gap: F64, length: F64) -> Opening {
  Opening { area: width * gap, drag: 12.0 * length / (width * gap * gap * gap) }
}

// Far outside these ranges, a flow could be rounded to nothing.
spec fn is_realistic(drop: F64, fluid: Fluid) -> Bool {
  1e-6 <= drop <= 1e9 and 0.0 <= fluid.viscosity <= 1e3 and 1.0 <= fluid.resting_density <= 1e5
}

// The flow in m³/s, which has the sign of the pressure `drop`.
fn Opening.flow(self, drop: F64, fluid: Fluid) -> F64 {
  claim if result > 0.0 { drop > 0.0 }
  claim if result < 0.0 { drop < 0.0 }
  claim if 1e-22 <= @area <= 1e3 and 0.0 <= @drag <= 1e25 and is_realistic(drop, fluid) {
    result > 0.0
  }

  if @area == 0.0 or drop == 0.0 { return 0.0 }

  jet_area = discharge_coefficient * @area

  // Neither factor is negative, but no proof sees that through the viscosity's `exp` and `pow`.
  linear = (@drag * fluid.viscosity).abs()
  quadratic = fluid.resting_density / (2.0 * jet_area * jet_area)

  // This form of the quadratic formula keeps its digits when friction dominates.
  2.0 * drop / (linear + (linear * linear + 4.0 * quadratic * drop.abs()).sqrt())
}

pub fn Bleed.flow(self, drop: F64, fluid: Fluid) -> F64 {
  area = circle_area(@diameter)
  Opening { area, drag: 8.0 * pi * @length / (area * area) }.flow(drop, fluid)
}

pub fn Leak.flow(self, bore: F64, drop: F64, fluid: Fluid) -> F64 {
  slit(pi * bore, @clearance, @length).flow(drop, fluid)
}

// The area of the plate that the pressure pushes on.
pub fn Valve.port_area(self) -> F64 { F64(@ports) * circle_area(@port_diameter) }

// The rule for a one-way valve: it's shut and passes nothing, unless the pressure is higher at its
// inlet, and pushes on its ports harder than its spring does.
pub spec fn Valve.permits(self, state: ValveState, drop: F64) -> Bool {
  area = F64(@ports) * (pi / 4.0 * @port_diameter * @port_diameter)
  (state.lift == 0.0 and state.flow == 0.0) or (drop > 0.0 and drop * area > @preload)
}

// What `Design.check` ensures, and the laws below rely on.
pub spec fn Valve.is_valid(self) -> Bool {
  @preload >= 0.0
    and @preload.is_finite()
    and @stiffness > 0.0
    and @stiffness.is_finite()
    and @max_lift > 0.0
}

// The other half of the rule: once the spring is overcome, the plate lifts by Hooke's law, up to
// its stop. Only an absurdly stiff spring or slight push could round that to nothing.
pub spec fn Valve.yields(self, state: ValveState, drop: F64) -> Bool {
  push = drop * (F64(@ports) * (pi / 4.0 * @port_diameter * @port_diameter))
  if not (drop > 0.0 and push > @preload) { return true }

  identical(state.lift, min((push - @preload) / @stiffness, @max_lift))
    and (state.lift > 0.0 or @stiffness > 1e20 or push - @preload < 1e-20)
}

// The harm that must never happen: a plate beyond its seat or its stop, or oil going backward.
pub spec fn Valve.is_safe(self, state: ValveState) -> Bool {
  0.0 <= state.lift <= @max_lift and state.flow >= 0.0
}

// `drop` is how much higher the pressure is at the valve's inlet than at its outlet.
pub fn Valve.respond(self, drop: F64, fluid: Fluid) -> ValveState {
  claim @permits(result, drop)
  claim if @is_valid() { @yields(result, drop) }
  claim if @is_valid() and result.is_finite() { @is_safe(result) }

  // An open valve passes some oil, if the sizes are those of any real one.
  claim if @is_valid()
      and 1e-7 <= result.lift <= 0.1
      and 1e-4 <= @port_diameter <= 0.1
      and 0.0 <= @seat_width <= 0.1
      and is_realistic(drop, fluid) {
    result.flow > 0.0
  }

  push = drop * @port_area()
  if not (drop > 0.0 and push > @preload) { return ValveState { lift: 0.0, flow: 0.0 } }

  lift = min((push - @preload) / @stiffness, @max_lift)
  rim = slit(F64(@ports) * pi * @port_diameter, lift, @seat_width)

  // The oil makes one jet in the ports and another under the plate, and their losses add up.
  squeeze = rim.area / @port_area()
  opening = Opening { ..rim, area: rim.area / (1.0 + squeeze * squeeze).sqrt() }
  spec is_sized = @is_valid()
    and 1e-7 <= lift <= 0.1
    and 1e-4 <= @port_diameter <= 0.1
    and 0.0 <= @seat_width <= 0.1
  prove if is_sized { @ports >= 1 }
  prove if is_sized { 1.0 <= F64(@ports) <= 255.0 }
  prove if is_sized { 7e-9 <= @port_area() <= 3.0 }
  prove if is_sized { 3e-11 <= rim.area <= 10.0 }
  prove if is_sized { 0.0 <= rim.drag <= 1e25 }
  prove if is_sized { 0.0 <= squeeze <= 2e9 }
  prove if is_sized { 1e-22 <= opening.area <= 1e3 }
  ValveState { lift, flow: opening.flow(drop, fluid) }
}
