// The inside of the damper at one instant.
//
// Once the piston's position and the temperature are known, one more number settles everything: the
// *room* that the compression chamber's oil and foam take. The rest of the space below the piston
// is the *cushion*, of gas and any vapor. That gives the chamber's pressure and so its oil, and the
// rest of the oil is in the rebound chamber. So a solver has one unknown, and no error of its can
// lose oil. That's so with foam too, since the free shares follow from the state before, the oil
// that has crossed, and the pressures.
//
// The cushion would serve as the unknown too, but a large one has too few digits to place the oil.

import ./air { Pace, at_once }
import ./design { Design }
import ./foam { Mixture, has_no_foam }
import ./oil { Contents, Fluid, atmosphere, fill_temperature, kelvin }
import ./passages { ValveState }
import ./root

// The oil in the two chambers differs from what was poured in by at most this share of it.
export const mass_tolerance = 1e-12

// The oil that a search misplaces changes the rebound chamber's pressure by at most this, in Pa.
const search_tolerance = 0.002

// What it misplaces adds up from stage to stage. So that's also held to this share of what the
// piston sweeps in the stage, and then it doesn't matter how many stages a move is cut into.
const sweep_tolerance = 1e-7

// But it can't be held to less than this share of all the oil.
const rounding = 4.0 * F64.epsilon()

// Rounding can leave up to this share of all the oil's volume as vapor.
const vapor_trace = 2e-12

// A chamber with less than this share of the oil has run dry. It's well above the solver's
// tolerance, so that a substep can end below it. Otherwise they'd shrink until rounding hid their
// progress, and then go on forever.
const least_oil = 1e-6

// One of the two oil chambers.
pub data Chamber {
  // Absolute, in Pa.
  pressure: F64,
  // Of liquid, foam and vapor together, in m³.
  volume: F64,
  // In m³. It's above zero while the oil bubbles.
  vapor_volume: F64,
  // How much more room it would take to make vapor, in m³. It's zero while there is some.
  reserve: F64,
  // The liquid's volume times its density, in kg.
  oil_mass: F64,
  // The share of the oil's air that's foam, from 0 to 1. The rest is dissolved.
  free_share: F64,
  // In m³.
  foam_volume: F64,
}

pub fn Chamber.has_vapor(self) -> Bool { @vapor_volume > 0.0 }

// It passes smoothly through zero as the oil begins to bubble.
pub fn Chamber.slack(self) -> F64 { @vapor_volume - @reserve }

pub data State {
  position: F64,
  temperature: F64,
  room: F64,
  gas_volume: F64,
  rebound: Chamber,
  compression: Chamber,
  rebound_valve: ValveState,
  compression_valve: ValveState,
  // From the compression chamber to the rebound chamber by all passages, in m³/s.
  flow: F64,
  // Of the oil in the passages, in kg/m³.
  flow_density: F64,
}

// How much higher the pressure is in the compression chamber than in the rebound chamber.
pub fn State.drop(self) -> F64 { @compression.pressure - @rebound.pressure }

pub fn State.mass_flow(self) -> F64 { @flow * @flow_density }

pub fn State.has_open_valve(self) -> Bool {
  @rebound_valve.lift > 0.0 or @compression_valve.lift > 0.0
}

// Whether each chamber that's below this pressure has some foam.
pub fn State.has_foam_below(self, pressure: F64) -> Bool {
  (@rebound.foam_volume > 0.0 or not @rebound.pressure < pressure)
    and (@compression.foam_volume > 0.0 or not @compression.pressure < pressure)
}

// Whether all the air is dissolved.
pub fn State.is_clear(self) -> Bool {
  @rebound.free_share == 0.0
    and @rebound.foam_volume == 0.0
    and @compression.free_share == 0.0
    and @compression.foam_volume == 0.0
}

pub spec fn State.is_below(self, pressure: F64) -> Bool {
  @rebound.pressure < pressure or @compression.pressure < pressure
}

pub spec fn State.is_foaming(self, design: Design) -> Bool {
  @is_below(design.air.foaming_pressure())
}

// It has no foam, and isn't about to make any.
pub spec fn State.is_calm(self, design: Design) -> Bool { @is_clear() and not @is_foaming(design) }

// There's foam only if there's air, and then only if the oil is foaming, or wasn't calm before.
pub spec fn State.has_cause_for_foam(self, design: Design, was_calm: Bool) -> Bool {
  @is_clear() or (design.air.content != 0.0 and (@is_foaming(design) or not was_calm))
}

// Neither valve is open without the pressure for it, and no oil is below its vapor pressure, or
// bubbles above it.
pub spec fn State.obeys_laws(self, design: Design) -> Bool {
  (upper, lower) = (@rebound.pressure, @compression.pressure)
  vapor_pressure = design.oil.at(@temperature).vapor_pressure
  design.compression_valve.permits(@compression_valve, lower - upper)
    and design.rebound_valve.permits(@rebound_valve, upper - lower)
    and upper >= vapor_pressure
    and lower >= vapor_pressure
    and (upper == vapor_pressure or not @rebound.has_vapor())
    and (lower == vapor_pressure or not @compression.has_vapor())
}

// Each valve opens when it has the pressure for it, but not past its stop, and oil goes through it
// only forward.
pub spec fn State.has_working_valves(self, design: Design) -> Bool {
  (upper, lower) = (@rebound.pressure, @compression.pressure)
  design.compression_valve.yields(@compression_valve, lower - upper)
    and design.rebound_valve.yields(@rebound_valve, upper - lower)
    and design.compression_valve.is_safe(@compression_valve)
    and design.rebound_valve.is_safe(@rebound_valve)
}

// All that doesn't depend on the room, worked out once for each search.
type Conditions {
  position: F64,
  temperature: F64,
  fluid: Fluid,
  // What the compression chamber and the gas share.
  space: F64,
  rebound_volume: F64,
  // The gas's pressure at this temperature if it had the volume that it was filled to.
  warm_gas_pressure: F64,
  // The gas's volume if it were down to the vapor pressure.
  largest_gas_volume: F64,
  // None if the search leaves all the air dissolved.
  mixtures: Mixtures? = none,
}

type Mixtures { rebound: Mixture, compression: Mixture }

// They were worked out from this design.
spec fn Conditions.suit(self, design: Design) -> Bool {
  identical(@fluid, design.oil.at(@temperature))
    and if @mixtures is some(both) {
      design.air.content != 0.0
        and identical(both.rebound.fluid, @fluid)
        and identical(both.rebound.air, design.air)
        and identical(both.compression.fluid, @fluid)
        and identical(both.compression.air, design.air)
    } else {
      true
    }
}

spec fn Conditions.are_clear(self) -> Bool {
  if @mixtures is some(both) {
    both.rebound.is_clear() and both.compression.is_clear()
  } else {
    true
  }
}

// What's true of each state that a search tries, if it's sound.
spec fn Conditions.admit(self, design: Design, state: State) -> Bool {
  identical(state.position, @position)
    and identical(state.temperature, @temperature)
    and state.obeys_laws(design)
    and (state.has_working_valves(design) or not design.is_valid())
    and state.has_cause_for_foam(design, @are_clear())
}

// The oil that was poured in, in kg.
pub fn filled_mass(design: Design) -> F64 {
  density = design.oil.at(fill_temperature).density(design.gas.pressure)
  density * (design.rebound_volume + design.compression_volume)
}

fn conditions(design: Design, position: F64, temperature: F64) -> Conditions {
  (gas, fluid) = (design.gas, design.oil.at(temperature))
  warm_gas_pressure = gas.pressure * kelvin(temperature) / kelvin(fill_temperature)
  Conditions {
    position,
    temperature,
    fluid,
    space: design.compression_volume + gas.volume - design.piston_area() * position,
    rebound_volume: design.rebound_volume + design.ring_area() * position,
    warm_gas_pressure,
    largest_gas_volume: gas.volume
      * (warm_gas_pressure / fluid.vapor_pressure).pow(1.0 / gas.exponent),
  }
}

// The same conditions, for oil in which air comes and goes. Each chamber begins with a mass of oil
// and a free share, and the rebound chamber's are first.
fn Conditions.with_air(
  self,
  design: Design,
  masses: (F64, F64),
  shares: (F64, F64),
  late_pace: Pace,
) -> Conditions {
  warm_atmosphere = atmosphere * kelvin(@temperature) / kelvin(fill_temperature)
  rebound = Mixture {
    air: design.air,
    fluid: @fluid,
    air_energy: warm_atmosphere * design.air.content / design.oil.density,
    oil_mass: masses.0,
    own_share: shares.0,
    other_share: shares.1,
    late_pace,
  }

  compression = Mixture {
    ..rebound,
    oil_mass: masses.1,
    own_share: shares.1,
    other_share: shares.0,
  }

  Conditions { ..self, mixtures: Mixtures { rebound, compression } }
}

// The oil that would fill the rebound chamber at this pressure, in kg.
fn Conditions.level(self, pressure: F64) -> F64 {
  mixtures = @mixtures else return @fluid.density(pressure) * @rebound_volume
  mixtures.rebound.mass_in(@rebound_volume, pressure)
}

// The gas sets the compression chamber's pressure, unless that would be below the vapor pressure.
// Then the gas stops expanding, and the rest of the cushion is vapor.
fn compression_contents(design: Design, at: Conditions, room: F64) -> Contents {
  claim if at.suit(design) { at.fluid.allows(result) }
  claim if at.mixtures is some(both) {
    both.compression.explains(result)
  } else {
    has_no_foam(result)
  }

  (gas, cushion) = (design.gas, at.space - room)
  pressure = at.warm_gas_pressure * (gas.volume / cushion).pow(gas.exponent)
  contents = at.fluid.settle(pressure, cushion - at.largest_gas_volume)
  mixtures = at.mixtures else return contents
  mixtures.compression.behind(contents, room)
}

fn rebound_contents(at: Conditions, oil_mass: F64) -> Contents {
  claim if at.mixtures is some(both) {
    both.rebound.fluid.allows(result) and both.rebound.explains(result)
  } else {
    at.fluid.allows(result) and has_no_foam(result)
  }

  mixtures = at.mixtures else return at.fluid.confine(oil_mass, at.rebound_volume)
  mixtures.rebound.confine(oil_mass, at.rebound_volume)
}

// The oil and its foam take `room`, and vapor takes the rest of the `volume`.
fn chamber(fluid: Fluid, contents: Contents, volume: F64, room: F64) -> Chamber {
  Chamber {
    pressure: contents.pressure,
    volume,
    vapor_volume: contents.vapor_volume(),
    reserve: max(-contents.slack, 0.0),
    oil_mass: fluid.weigh(contents, room),
    free_share: contents.free_share,
    foam_volume: contents.foam_volume,
  }
}

// What passes the piston. The total is as in `State.flow`.
type Flows { rebound_valve: ValveState, compression_valve: ValveState, total: F64 }

// As a call, this would make each step about 2% slower.
inline fn flows_between(
  design: Design,
  fluid: Fluid,
  rebound: Chamber,
  compression: Chamber,
) -> Flows {
  claim if result.total > 0.0 { compression.pressure > rebound.pressure }
  claim if result.total < 0.0 { compression.pressure < rebound.pressure }

  drop = compression.pressure - rebound.pressure
  compression_valve = design.compression_valve.respond(drop, fluid)
  rebound_valve = design.rebound_valve.respond(rebound.pressure - compression.pressure, fluid)
  open_flow = design.bleed.flow(drop, fluid) + design.leak.flow(design.bore, drop, fluid)
  total = open_flow + compression_valve.flow - rebound_valve.flow
  Flows { rebound_valve, compression_valve, total }
}

fn state_for(design: Design, fill: F64, at: Conditions, room: F64) -> State {
  // The flow that the solver uses never runs from the lower pressure to the higher.
  claim if result.flow > 0.0 { result.compression.pressure > result.rebound.pressure }
  claim if result.flow < 0.0 { result.compression.pressure < result.rebound.pressure }

  claim if at.suit(design) and result.is_sound(design, fill) { at.admit(design, result) }

  fluid = at.fluid
  below = compression_contents(design, at, room)
  compression = chamber(fluid, below, room + below.vapor_volume(), room)
  above = rebound_contents(at, fill - compression.oil_mass)
  rebound = chamber(fluid, above, at.rebound_volume, at.rebound_volume - above.vapor_volume())
  flows = flows_between(design, fluid, rebound, compression)

  State {
    position: at.position,
    temperature: at.temperature,
    room,
    gas_volume: at.space - compression.volume,
    rebound,
    compression,
    rebound_valve: flows.rebound_valve,
    compression_valve: flows.compression_valve,
    flow: flows.total,
    flow_density: fluid.density((compression.pressure + rebound.pressure) / 2.0),
  }
}

// The same instant with the passages of `design`. No oil has moved, but the plates and the jets
// have no mass, so the lifts and flows change at once. The next substep starts from that flow.
pub fn State.with_passages(self, design: Design) -> State {
  flows = flows_between(design, design.oil.at(@temperature), @rebound, @compression)
  State {
    ..self,
    rebound_valve: flows.rebound_valve,
    compression_valve: flows.compression_valve,
    flow: flows.total,
  }
}

// Finds the state in which `surplus` is zero. That's how much more oil the rebound chamber has than
// it should, in kg, and it has to fall as the room grows. The piston has `swept` this volume since
// the state before. Returns none if there's no such state.
fn solve(
  design: Design,
  fill: F64,
  at: Conditions,
  guess: F64,
  swept: F64,
  surplus: fn(State) -> F64,
) -> State? {
  proved require at.suit(design)
  claim if result is some(state) { state.is_sound(design, fill) and at.admit(design, state) }

  // Foam takes up some of the room, so less oil moves.
  most_foam = at.mixtures?.rebound.most_foam() else 0.0
  all_oil = design.rebound_volume + design.compression_volume
  softness = at.rebound_volume / at.fluid.bulk_modulus
  tolerance = min(search_tolerance * softness, sweep_tolerance * swept.abs())
  search = root.Search {
    low: 0.0,
    high: at.space,
    guess,
    least_slope: at.fluid.resting_density / (1.0 + most_foam),
    tolerance: max(tolerance, rounding * all_oil),
  }

  // The root is the last room that was tried, so its state needn't be worked out again.
  var latest: State? = none
  room = try root.find_root(search, trial => {
    tried = state_for(design, fill, at, trial)
    latest = tried
    -surplus(tried)
  })

  var state = try latest

  // While the compression chamber boils, a full rebound chamber rests on the brink of bubbling.
  // The search's tolerance and rounding can tip it over, so that trace of vapor is filled with oil.
  vapor = state.rebound.vapor_volume
  if state.compression.has_vapor()
      and 0.0 < vapor <= 2.0 * search.tolerance + vapor_trace * all_oil {
    state = state_for(design, fill, at, room - vapor - search.tolerance)
  }

  if state.is_sound(design, fill) { state } else { none }
}

// A state is no solution if a chamber has no oil, or if absurdly large or small numbers have
// overflowed, or rounded the oil away. Nor is it if a chamber is foaming and has no foam.
pub fn State.is_sound(self, design: Design, fill: F64) -> Bool {
  @force(design).is_finite()
    and @temperature.is_finite()
    and @gas_volume.is_finite()
    and @rebound.is_sound()
    and @compression.is_sound()
    and @has_foam_below(design.air.foaming_pressure())
    and @rebound_valve.is_finite()
    and @compression_valve.is_finite()
    and (@rebound.oil_mass + @compression.oil_mass - fill).abs() <= mass_tolerance * fill
}

fn Chamber.is_sound(self) -> Bool {
  @pressure.is_finite()
    and @volume.is_finite()
    and @vapor_volume.is_finite()
    and @reserve.is_finite()
    and @oil_mass.is_finite()
    and @oil_mass > 0.0
    and 0.0 <= @free_share <= 1.0
    and @foam_volume.is_finite()
    and @foam_volume >= 0.0
}

pub fn State.has_run_dry(self, fill: F64) -> Bool {
  @rebound.oil_mass <= least_oil * fill or @compression.oil_mass <= least_oil * fill
}

// The state in which the damper has been held still, so that both chambers have one pressure, and
// both free shares are at their target.
pub fn at_rest(design: Design, fill: F64, position: F64, temperature: F64) -> State? {
  claim if result is some(state) {
    state.is_sound(design, fill)
      and not state.has_run_dry(fill)
      and state.obeys_laws(design)
      and state.has_cause_for_foam(design, true)
      and identical(state.position, position)
      and identical(state.temperature, temperature)
  }

  claim if result is some(state) and design.is_valid() { state.has_working_valves(design) }

  at = conditions(design, position, temperature)
  var found = solve_level(design, fill, at)
  if found is none and design.air.content != 0.0 {
    found = solve_level(design, fill, at.with_air(design, (fill, fill), (0.0, 0.0), at_once))
  }

  resting = try found
  if resting.has_run_dry(fill) { none } else { resting }
}

fn solve_level(design: Design, fill: F64, at: Conditions) -> State? {
  proved require at.suit(design)
  claim if result is some(state) { state.is_sound(design, fill) and at.admit(design, state) }

  solve(design, fill, at, at.space - design.gas.volume, 0.0, state => {
    state.rebound.oil_mass - at.level(state.compression.pressure)
  })
}

// How hard the damper pushes its ends apart, in N.
pub fn State.force(self, design: Design) -> F64 {
  @drop() * design.ring_area() + (@compression.pressure - atmosphere) * design.rod_area()
}

// The stage of an implicit method: the state in which the rebound chamber has `known_mass` of oil,
// plus what that same state's flow brings it in `seconds`. It comes `duration` after the last one.
pub data Stage { position: F64, temperature: F64, known_mass: F64, seconds: F64, duration: F64 }

// `near` is the state from the stage before.
pub fn after_flow(design: Design, fill: F64, near: State, stage: Stage) -> State? {
  claim if result is some(state) {
    state.is_sound(design, fill)
      and state.obeys_laws(design)
      and state.has_cause_for_foam(design, near.is_calm(design))
      and identical(state.position, stage.position)
  }

  claim if result is some(state) and design.is_valid() { state.has_working_valves(design) }

  // Clear oil is first solved as if it had no air, so that air changes nothing until it comes out.
  // That finds nothing if a chamber goes below saturation, since such a state isn't sound.
  at = conditions(design, stage.position, stage.temperature)
  if design.air.content == 0.0 or near.is_clear() {
    clear = solve_stage(design, fill, near, stage, at)
    if design.air.content == 0.0 or clear is not none { return clear }
  }

  (above, below) = (near.rebound, near.compression)
  (early_pace, late_pace) = design.air.paces(stage.duration)
  shares = (
    early_pace.toward(above.free_share, design.air.target(above.pressure)),
    early_pace.toward(below.free_share, design.air.target(below.pressure)),
  )

  foamy = at.with_air(design, (above.oil_mass, below.oil_mass), shares, late_pace)
  solve_stage(design, fill, near, stage, foamy)
}

fn solve_stage(design: Design, fill: F64, near: State, stage: Stage, at: Conditions) -> State? {
  proved require at.suit(design)
  claim if result is some(state) { state.is_sound(design, fill) and at.admit(design, state) }

  // Oil hardly compresses, so about as much crosses as the piston sweeps.
  swept = design.ring_area() * (stage.position - near.position)
  known_mass = stop_at_level(stage.known_mass, near, at)
  solve(design, fill, at, near.room - swept, swept, state => {
    state.rebound.oil_mass - known_mass - stage.seconds * state.mass_flow()
  })
}

// The `known_mass` carries the flow in `near` on, but no flow goes on once the pressures are level.
// A long substep would otherwise pump oil uphill, and make pressure or vapor from nothing.
fn stop_at_level(known_mass: F64, near: State, at: Conditions) -> F64 {
  // The piston and the heat move the level, and the flow may reach it at any time in the stage.
  (below, above) = (near.compression, near.rebound)
  density = below.oil_mass / (near.room - below.foam_volume)
  foam_per_kilogram = above.foam_volume * above.pressure / (below.pressure * above.oil_mass)
  first_level = density * above.volume / (1.0 + density * foam_per_kilogram)
  last_level = at.level(max(below.pressure, at.fluid.vapor_pressure))

  least = min(above.oil_mass, min(first_level, last_level))
  most = max(above.oil_mass, max(first_level, last_level))
  known_mass.clamp(least, most)
}
