// Splits a caller's step into substeps that are short enough to be accurate.

import ./history { partway }
import ./chambers { State }
import ./design { Design }
import ./substep
import ./trail { Trail, joins }

// How carefully to solve a step, and when to give up.
pub data Limits {
  // A substep is tried again, shorter, if a pressure bends from a straight line by more than this,
  // in Pa. The volumes of gas, vapor and foam count too, as the pressure that would squeeze them
  // or the oil by as much, and so does a free share, at 1,000 Pa or more for each 0.001.
  // Missing 0.25% of a peak of vapor or foam counts as about 1,000 Pa.
  pressure_tolerance: F64,
  // The subdivision limit: how many substeps may be tried, counting those that are thrown away.
  max_substeps: Int,
}

// A tolerance of 0.01 bar. A car damper's force is then usually within 2 N, though errors add up
// over substeps, and can reach tens of newtons. They shrink with the tolerance.
export const default_limits = Limits { pressure_tolerance: 1000.0, max_substeps: 1000 }

// Why a step wasn't taken.
pub type Refusal = bad_duration | bad_limits | outside_stroke | subdivision_limit | no_solution

// The reason in words, with no zero byte after it.
export table Refusal.message(self) -> Str {
  :bad_duration      => "the duration has to be positive and finite"
  :bad_limits        => "the tolerance has to be positive and finite, and max_substeps at least 1"
  :outside_stroke    => "the position is outside the stroke"
  :subdivision_limit => "the step can't be solved within the subdivision limit"
  :no_solution       => "no substep is short enough, as when a chamber runs out of oil"
}

pub fn Limits.are_valid(self) -> Bool {
  @pressure_tolerance > 0.0 and @pressure_tolerance.is_finite() and @max_substeps >= 1
}

// The piston goes at a steady speed from where it is to `position`.
pub data Motion { position: F64, start_time: F64, duration: F64 }

pub data Solution { state: State, substeps: Int, trail: Trail }

// The most that one substep's length may differ from the one before, as a factor.
const most_shrinkage = 0.1
const most_growth = 4.0

pub fn solve(design: Design, fill: F64, start: State, motion: Motion, limits: Limits) -> Solution {
  spec end_time = motion.start_time + motion.duration
  spec foaming_pressure = design.air.foaming_pressure()
  proved require motion.start_time >= 0.0 and start.has_foam_below(foaming_pressure)

  claim if succeeds {
    result.state.is_sound(design, fill)
      and not result.state.has_run_dry(fill)
      and result.state.obeys_laws(design)
      and identical(result.state.position, motion.position)
      and identical(result.trail.foaming_pressure, foaming_pressure)
      and result.trail.histories.shows(result.state, foaming_pressure, end_time)
      and result.trail.histories.are_between(motion.start_time, end_time)
      and joins(result.trail.spans, motion.start_time, start, end_time, result.state)
      and 1 <= result.substeps <= limits.max_substeps
  }

  claim if succeeds and design.is_valid() { result.state.has_working_valves(design) }

  // Foam has to have been there, or to come with a foaming interval, and neither comes without air.
  claim if succeeds and start.is_clear() {
    result.state.is_clear() or result.trail.histories.has_foamed()
  }

  claim if succeeds and design.air.content == 0.0 { not result.trail.histories.has_foamed() }

  claim terminates

  tolerance = limits.pressure_tolerance
  var state = start, elapsed = 0.0, length = motion.duration
  var trail = Trail.new(design.air.foaming_pressure())
  for tried in 0..limits.max_substeps {
    invariant trail.histories.are_between(motion.start_time, motion.start_time + elapsed)
    invariant joins(trail.spans, motion.start_time, start, motion.start_time + elapsed, state)
    invariant state.has_foam_below(foaming_pressure)
    invariant if start.is_clear() { state.is_clear() or trail.histories.has_foamed() }

    until = min(elapsed + length, motion.duration)
    if not until > elapsed { fail Refusal.no_solution }

    is_last = until == motion.duration
    position = if is_last { motion.position } else { motion.position_at(start.position, until) }
    length = min(length, motion.duration - elapsed)
    attempt = substep.attempt(design, fill, state, position, until - elapsed, tolerance)
    (piece, headroom) = attempt else {
      length *= most_shrinkage
      continue
    }

    if headroom >= 1.0 {
      if piece.end.has_run_dry(fill) { fail Refusal.no_solution }

      (began, halfway, ended) = motion.times(elapsed, until)
      trail.add(began, state, halfway, piece.middle)
      prove trail.histories.are_between(motion.start_time, halfway)
      trail.add(halfway, piece.middle, ended, piece.end)
      prove joins(trail.spans, motion.start_time, start, ended, piece.end)
      prove trail.histories.are_between(motion.start_time, ended)

      if is_last {
        return Solution { state: piece.end, substeps: tried + 1, trail }
      }

      (state, elapsed) = (piece.end, until)
    }

    // The error goes as the square of the length. Aiming low saves on substeps that are thrown
    // away.
    length *= (0.8 * headroom.sqrt()).clamp(most_shrinkage, most_growth)
  }

  fail Refusal.subdivision_limit
}

// The damper's time at the start, middle and end of a substep.
fn Motion.times(self, elapsed: F64, until: F64) -> (F64, F64, F64) {
  proved require @start_time >= 0.0 and 0.0 <= elapsed <= until
  claim @start_time <= result.0 <= result.1 <= result.2
  claim identical(result.0, @start_time + elapsed) and identical(result.2, @start_time + until)

  (began, ended) = (@start_time + elapsed, @start_time + until)
  (began, partway(began, ended, 0.5), ended)
}

fn Motion.position_at(self, start: F64, elapsed: F64) -> F64 {
  start + (@position - start) * (elapsed / @duration)
}
