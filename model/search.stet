// Searches for the room at which a state has the right oil in each chamber.

import ./chambers { State }
import ./conditions { Conditions, state_for }
import ./design { Design }
import ./root

// The oil that a search misplaces changes the rebound chamber's pressure by at most this, in Pa.
const misplaced_pressure = 0.002

// What it misplaces adds up from stage to stage. So that's also held to this share of what the
// piston sweeps in the stage, and then it doesn't matter how many stages a move is cut into.
const misplaced_share = 1e-7

// But it can't be held to less than this share of all the oil.
const rounding = 4.0 * F64.epsilon()

// Rounding can leave up to this share of all the oil's volume as vapor.
const vapor_trace = 2e-12

// The finest that a room can be found, in m³.
pub fn finest_tolerance(design: Design) -> F64 { rounding * all_oil(design) }

// How finely to find the room, in m³, in a stage in which the piston sweeps this volume.
pub fn stage_tolerance(design: Design, at: Conditions, swept: F64) -> F64 {
  softness = at.rebound_volume / at.fluid.bulk_modulus
  wanted = min(misplaced_pressure * softness, misplaced_share * swept.abs())
  max(wanted, finest_tolerance(design))
}

fn all_oil(design: Design) -> F64 { design.rebound_volume + design.compression_volume }

// Finds the state in which `surplus` is zero, starting from a `guess` at its room. The surplus is
// how much more oil the rebound chamber has than it should, in kg, and it has to fall as the room
// grows. Returns none if there's no such state.
pub fn solve(
  design: Design,
  fill: F64,
  at: Conditions,
  guess: F64,
  tolerance: F64,
  surplus: fn(State) -> F64,
) -> State? {
  proved require at.suit(design)
  claim if result is some(state) { state.is_sound(design, fill) and at.admit(design, state) }

  // Foam takes up some of the room, so less oil moves.
  least_slope = at.fluid.resting_density / (1.0 + at.most_foam())
  search = root.Search { low: 0.0, high: at.space, guess, least_slope, tolerance }

  // The root is the last room that was tried, so its state needn't be worked out again.
  var latest: State? = none
  _ = try root.find_root(search, room => {
    tried = state_for(design, fill, at, room)
    latest = tried
    -surplus(tried)
  })

  found = try latest
  state = if refilled_room(design, found, tolerance) is some(room) {
    state_for(design, fill, at, room)
  } else {
    found
  }

  if state.is_sound(design, fill) { state } else { none }
}

// While the compression chamber boils, a full rebound chamber rests at the very point of bubbling,
// and a search's tolerance and rounding can tip it over. If they could explain all of its vapor,
// this returns a smaller room, which sends enough oil across to fill that trace.
fn refilled_room(design: Design, found: State, tolerance: F64) -> F64? {
  vapor = found.rebound.vapor_volume
  is_trace = 0.0 < vapor <= 2.0 * tolerance + vapor_trace * all_oil(design)
  if found.compression.has_vapor() and is_trace { found.room - vapor - tolerance } else { none }
}
