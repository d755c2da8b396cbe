// Takes one stage of the implicit method, which is half of a substep.

import ./chambers { State }
import ./conditions { Conditions }
import ./design { Design }
import ./search

// The stage of an implicit method: the state in which the rebound chamber has `known_mass` of oil,
// plus what that same state's flow brings it in `seconds`. It comes `duration` after the last one.
pub data Stage { position: F64, temperature: F64, known_mass: F64, seconds: F64, duration: F64 }

// `near` is the state from the stage before.
pub fn after_flow(design: Design, fill: F64, near: State, stage: Stage) -> State? {
  claim if result is some(state) {
    state.is_sound(design, fill)
      and state.obeys_laws(design)
      and state.has_cause_for_foam(design, near.is_calm(design))
      and identical(state.position, stage.position)
  }

  claim if result is some(state) and design.is_valid() { state.has_working_valves(design) }

  // Clear oil is first solved as if it had no air, so that air changes nothing until it comes out.
  // That finds nothing if a chamber starts foaming, since such a state isn't sound.
  at = Conditions.new(design, stage.position, stage.temperature)
  if design.air.content == 0.0 or near.is_clear() {
    clear = solve_stage(design, fill, near, stage, at)
    if design.air.content == 0.0 or clear is not none { return clear }
  }

  solve_stage(design, fill, near, stage, at.with_air_after(design, near, stage.duration))
}

fn solve_stage(design: Design, fill: F64, near: State, stage: Stage, at: Conditions) -> State? {
  proved require at.suit(design)
  claim if result is some(state) { state.is_sound(design, fill) and at.admit(design, state) }

  // Oil hardly compresses, so about as much crosses as the piston sweeps.
  swept = design.ring_area() * (stage.position - near.position)
  known_mass = stop_at_level(stage.known_mass, near, at)
  tolerance = search.stage_tolerance(design, at, swept)
  search.solve(design, fill, at, near.room - swept, tolerance, state => {
    state.rebound.oil_mass - known_mass - stage.seconds * state.mass_flow()
  })
}

// The `known_mass` carries the flow in `near` on, but no flow goes on once the pressures are level.
// A long substep would otherwise pump oil uphill, and make pressure or vapor from nothing.
fn stop_at_level(known_mass: F64, near: State, at: Conditions) -> F64 {
  // The piston and the heat move the level, and the flow may reach it at any time in the stage.
  (rebound, compression) = (near.rebound, near.compression)
  density = compression.oil_mass / (near.room - compression.foam_volume)
  foam_per_kilogram =
    rebound.foam_volume * rebound.pressure / (compression.pressure * rebound.oil_mass)
  first_level = density * rebound.volume / (1.0 + density * foam_per_kilogram)
  last_level = at.level(max(compression.pressure, at.fluid.vapor_pressure))

  least = min(rebound.oil_mass, min(first_level, last_level))
  most = max(rebound.oil_mass, max(first_level, last_level))
  known_mass.clamp(least, most)
}
