// The record of when the oil bubbled.

import ./chambers { Chamber, State }

// A stretch of time during which there was vapor in one chamber.
pub data Interval {
  // When the oil began to bubble, in s since the damper was made.
  start: F64,
  // When the last bubble collapsed. While there's still vapor, it's the damper's present time.
  end: F64,
  // The most vapor that there was, in m³.
  peak_volume: F64,
}

// One chamber's intervals, oldest first, with time between each and the next.
pub type History { pub readonly intervals: List<Interval> = [] }

// If the chamber has vapor, then the latest interval runs up to `now`.
pub spec fn History.shows(self, chamber: Chamber, now: F64) -> Bool {
  if chamber.vapor_volume > 0.0 { @ends_at(now) } else { true }
}

spec fn History.ends_at(self, time: F64) -> Bool {
  @intervals.last() is some(latest) and identical(latest.end, time)
}

// Joins `interval` to the latest one if they touch.
fn History.add(edit self, interval: Interval) {
  claim @ends_at(interval.end)

  if edit @intervals.last() is some(latest) and interval.start <= latest.end {
    latest.end = interval.end
    latest.peak_volume = max(latest.peak_volume, interval.peak_volume)
  } else {
    @intervals.push(interval)
  }
}

fn History.append(edit self, later: History) {
  claim if later.intervals.last() is some(last) { @ends_at(last.end) }

  for interval in later.intervals { @add(interval) }
}

// If there's vapor at only one end of the span, the moment of the change is interpolated.
fn History.observe(edit self, start: F64, before: Chamber, end: F64, after: Chamber) {
  match (before.vapor_volume > 0.0, after.vapor_volume > 0.0) {
    (false, false) => {}
    (true, true) => {
      @add(Interval { start, end, peak_volume: max(before.vapor_volume, after.vapor_volume) })
    }
    (false, true) => {
      onset = crossing(start, before.reserve, end, after.vapor_volume)
      @add(Interval { start: onset, end, peak_volume: after.vapor_volume })
    }
    (true, false) => {
      collapse = crossing(start, before.vapor_volume, end, after.reserve)
      @add(Interval { start, end: collapse, peak_volume: before.vapor_volume })
    }
  }
}

// When a straight line is at zero, if it's `before` from zero at `start`, and `after` beyond it at
// `end`. The clamp only undoes rounding.
fn crossing(start: F64, before: F64, end: F64, after: F64) -> F64 {
  (start + (end - start) * (before / (before + after))).clamp(start, end)
}

pub data Bubbles { rebound: History = History {}, compression: History = History {} }

pub spec fn Bubbles.shows(self, state: State, now: F64) -> Bool {
  @rebound.shows(state.rebound, now) and @compression.shows(state.compression, now)
}

// Records the span between two states that the solver found one after the other.
pub fn Bubbles.observe(edit self, start: F64, before: State, end: F64, after: State) {
  claim @shows(after, end)

  @rebound.observe(start, before.rebound, end, after.rebound)
  @compression.observe(start, before.compression, end, after.compression)
}

pub fn Bubbles.append(edit self, later: Bubbles) {
  @rebound.append(later.rebound)
  @compression.append(later.compression)
}
