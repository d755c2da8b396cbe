// Searches for the room at which a state has the right oil in each chamber.

import ./chambers { State }
import ./conditions { Conditions, state_for }
import ./design { Design }
import ./root

// The oil that a search misplaces changes the rebound chamber's pressure by at most this, in Pa.
const search_tolerance = 0.002

// What it misplaces adds up from stage to stage. So that's also held to this share of what the
// piston sweeps in the stage, and then it doesn't matter how many stages a move is cut into.
const sweep_tolerance = 1e-7

// But it can't be held to less than this share of all the oil.
const rounding = 4.0 * F64.epsilon()

// Rounding can leave up to this share of all the oil's volume as vapor.
const vapor_trace = 2e-12

// Finds the state in which `surplus` is zero. That's how much more oil the rebound chamber has than
// it should, in kg, and it has to fall as the room grows. The piston has `swept` this volume since
// the state before. Returns none if there's no such state.
pub fn solve(
  design: Design,
  fill: F64,
  at: Conditions,
  guess: F64,
  swept: F64,
  surplus: fn(State) -> F64,
) -> State? {
  proved require at.suit(design)
  claim if result is some(state) { state.is_sound(design, fill) and at.admit(design, state) }

  // Foam takes up some of the room, so less oil moves.
  most_foam = at.most_foam()
  all_oil = design.rebound_volume + design.compression_volume
  softness = at.rebound_volume / at.fluid.bulk_modulus
  tolerance = min(search_tolerance * softness, sweep_tolerance * swept.abs())
  search = root.Search {
    low: 0.0,
    high: at.space,
    guess,
    least_slope: at.fluid.resting_density / (1.0 + most_foam),
    tolerance: max(tolerance, rounding * all_oil),
  }

  // The root is the last room that was tried, so its state needn't be worked out again.
  var latest: State? = none
  room = try root.find_root(search, trial => {
    tried = state_for(design, fill, at, trial)
    latest = tried
    -surplus(tried)
  })

  var state = try latest

  // While the compression chamber boils, a full rebound chamber rests on the brink of bubbling.
  // The search's tolerance and rounding can tip it over, so that trace of vapor is filled with oil.
  vapor = state.rebound.vapor_volume
  if state.compression.has_vapor()
      and 0.0 < vapor <= 2.0 * search.tolerance + vapor_trace * all_oil {
    state = state_for(design, fill, at, room - vapor - search.tolerance)
  }

  if state.is_sound(design, fill) { state } else { none }
}
