// The state that a new damper starts in.

import ./chambers { State }
import ./conditions { Conditions }
import ./design { Design }
import ./search

// The state in which the damper has been held still, so that both chambers have one pressure, and
// both free shares are at their target.
pub fn at_rest(design: Design, fill: F64, position: F64, temperature: F64) -> State? {
  claim if result is some(state) {
    state.is_sound(design, fill)
      and not state.has_run_dry(fill)
      and state.obeys_laws(design)
      and state.has_cause_for_foam(design, true)
      and identical(state.position, position)
      and identical(state.temperature, temperature)
  }

  claim if result is some(state) and design.is_valid() { state.has_working_valves(design) }

  // As in a stage, the oil is first taken to be clear, which finds nothing if it would be foaming.
  at = Conditions.new(design, position, temperature)
  var found = solve_level(design, fill, at)
  if found is none and design.air.content != 0.0 {
    found = solve_level(design, fill, at.with_settled_air(design, fill))
  }

  resting = try found
  if resting.has_run_dry(fill) { none } else { resting }
}

// Finds the state in which the rebound chamber is full at the compression chamber's pressure.
fn solve_level(design: Design, fill: F64, at: Conditions) -> State? {
  proved require at.suit(design)
  claim if result is some(state) { state.is_sound(design, fill) and at.admit(design, state) }

  // It's done only once, so it can be as fine as rounding allows.
  tolerance = search.finest_tolerance(design)
  search.solve(design, fill, at, at.space - design.gas.volume, tolerance, state => {
    state.rebound.oil_mass - at.level(state.compression.pressure)
  })
}
