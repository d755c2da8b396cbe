// The state that a new damper starts in.

import ./air { at_once }
import ./chambers { State }
import ./conditions { Conditions }
import ./design { Design }
import ./search

// The state in which the damper has been held still, so that both chambers have one pressure, and
// both free shares are at their target.
pub fn at_rest(design: Design, fill: F64, position: F64, temperature: F64) -> State? {
  claim if result is some(state) {
    state.is_sound(design, fill)
      and not state.has_run_dry(fill)
      and state.obeys_laws(design)
      and state.has_cause_for_foam(design, true)
      and identical(state.position, position)
      and identical(state.temperature, temperature)
  }

  claim if result is some(state) and design.is_valid() { state.has_working_valves(design) }

  at = Conditions.new(design, position, temperature)
  var found = solve_level(design, fill, at)
  if found is none and design.air.content != 0.0 {
    found = solve_level(design, fill, at.with_air(design, (fill, fill), (0.0, 0.0), at_once))
  }

  resting = try found
  if resting.has_run_dry(fill) { none } else { resting }
}

fn solve_level(design: Design, fill: F64, at: Conditions) -> State? {
  proved require at.suit(design)
  claim if result is some(state) { state.is_sound(design, fill) and at.admit(design, state) }

  search.solve(design, fill, at, at.space - design.gas.volume, 0.0, state => {
    state.rebound.oil_mass - at.level(state.compression.pressure)
  })
}
