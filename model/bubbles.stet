// The record of when the oil bubbled.

import ./chambers { Chamber, State }

// A stretch of time during which there was vapor in one chamber.
pub data Interval {
  // When the oil began to bubble, in s since the damper was made.
  start: F64,
  // When the last bubble collapsed. While there's still vapor, it's the damper's present time.
  end: F64,
  // The most vapor that there was, in m³.
  peak_volume: F64,
}

// One chamber's intervals, oldest first, with time between each and the next.
pub type History { pub readonly intervals: List<Interval> = [] }
  claim are_in_order(@intervals)

pub spec fn are_in_order(intervals: [Interval]) -> Bool {
  (every interval in intervals {
    interval.start <= interval.end and interval.peak_volume > 0.0
  }) and (every i in 1..intervals.size { intervals[i - 1].end < intervals[i].start })
}

pub spec fn lie_within(intervals: [Interval], start: F64, end: F64) -> Bool {
  every interval in intervals { start <= interval.start and interval.end <= end }
}

spec fn History.is_over_by(self, time: F64) -> Bool {
  every interval in @intervals { interval.end <= time }
}

pub spec fn covers(intervals: [Interval], time: F64) -> Bool {
  any interval in intervals { interval.start <= time <= interval.end }
}

// Each of the `earlier` intervals is still in its place. Only one that ran up to `then` may have
// changed, and only by going on longer or peaking higher.
pub spec fn keeps(intervals: [Interval], earlier: [Interval], then: F64) -> Bool {
  earlier.size <= intervals.size and every i, was in earlier {
    identical(intervals[i], was)
      or (was.end >= then
        and identical(intervals[i].start, was.start)
        and intervals[i].end >= was.end
        and intervals[i].peak_volume >= was.peak_volume)
  }
}

// If the chamber has vapor, then the latest interval runs up to `now`.
pub spec fn History.shows(self, chamber: Chamber, now: F64) -> Bool {
  if chamber.vapor_volume > 0.0 { @ends_at(now) } else { true }
}

spec fn History.ends_at(self, time: F64) -> Bool {
  @intervals.last() is some(latest) and identical(latest.end, time)
}

// Joins `interval` to the latest one if they touch.
fn History.add(edit self, interval: Interval) {
  proved require interval.start <= interval.end and interval.peak_volume > 0.0
  proved require @is_over_by(interval.start)
  claim @ends_at(interval.end) and @is_over_by(interval.end)
  claim keeps(@intervals, old @intervals, interval.start)
  claim every time: F64 {
    covers(@intervals, time)
      == (covers(old @intervals, time) or interval.start <= time <= interval.end)
  }

  if edit @intervals.last() is some(latest) and interval.start <= latest.end {
    latest.end = interval.end
    latest.peak_volume = max(latest.peak_volume, interval.peak_volume)
  } else {
    @intervals.push(interval)
  }
}

spec fn History.unites(self, earlier: History, later: History) -> Bool {
  every time: F64 {
    covers(@intervals, time) == (covers(earlier.intervals, time) or covers(later.intervals, time))
  }
}

fn History.append(edit self, later: History, then: ProofOnly<F64>, now: ProofOnly<F64>) {
  proved require 0.0 <= then <= now
  proved require lie_within(@intervals, 0.0, then) and lie_within(later.intervals, then, now)
  claim if later.intervals.last() is some(last) { @ends_at(last.end) }
  claim lie_within(@intervals, 0.0, now)
  claim keeps(@intervals, old @intervals, then)
  claim @unites(old self, later)

  for interval in later.intervals { @add(interval) }
}

// If there's vapor at only one end of the span, the moment of the change is interpolated.
fn History.observe(edit self, start: F64, before: Chamber, end: F64, after: Chamber) {
  proved require start <= end and @is_over_by(start)
  claim @shows(after, end)
  claim every since: F64 {
    if since <= start and lie_within(old @intervals, since, start) {
      lie_within(@intervals, since, end)
    }
  }

  claim every time: F64 {
    if covers(old @intervals, time) { covers(@intervals, time) }
  }

  claim every time: F64 {
    if covers(@intervals, time) and not covers(old @intervals, time) {
      start <= time <= end and (before.vapor_volume > 0.0 or after.vapor_volume > 0.0)
    }
  }

  claim every time: F64 {
    if after.vapor_volume > 0.0
        and (time == end or (before.vapor_volume > 0.0 and start <= time <= end)) {
      covers(@intervals, time)
    }
  }

  match (before.has_vapor(), after.has_vapor()) {
    (false, false) => {}
    (true, true) => {
      @add(Interval { start, end, peak_volume: max(before.vapor_volume, after.vapor_volume) })
    }
    (false, true) => {
      onset = crossing(start, before.reserve, end, after.vapor_volume)
      @add(Interval { start: onset, end, peak_volume: after.vapor_volume })
    }
    (true, false) => {
      collapse = crossing(start, before.vapor_volume, end, after.reserve)
      @add(Interval { start, end: collapse, peak_volume: before.vapor_volume })
    }
  }
}

// When a straight line is at zero, if it's `before` from zero at `start`, and `after` beyond it at
// `end`.
fn crossing(start: F64, before: F64, end: F64, after: F64) -> F64 {
  partway(start, end, before / (before + after))
}

// The time that's `share` of the way from `start` to `end`. The limits only undo rounding.
pub fn partway(start: F64, end: F64, share: F64) -> F64 {
  claim if start <= end { start <= result <= end }

  (start + (end - start) * share).max_ignoring_nan(start).min_ignoring_nan(end)
}

pub data Bubbles { rebound: History = History {}, compression: History = History {} }

pub spec fn Bubbles.shows(self, state: State, now: F64) -> Bool {
  @rebound.shows(state.rebound, now) and @compression.shows(state.compression, now)
}

pub spec fn Bubbles.are_between(self, start: F64, end: F64) -> Bool {
  lie_within(@rebound.intervals, start, end) and lie_within(@compression.intervals, start, end)
}

// Records the span between two states that the solver found one after the other.
pub fn Bubbles.observe(edit self, start: F64, before: State, end: F64, after: State) {
  proved require start <= end and @rebound.is_over_by(start) and @compression.is_over_by(start)
  claim @shows(after, end)
  claim every since: F64 {
    if since <= start and (old self).are_between(since, start) { @are_between(since, end) }
  }

  @rebound.observe(start, before.rebound, end, after.rebound)
  @compression.observe(start, before.compression, end, after.compression)
}

// Adds what one step found, between `then` and `now`.
pub fn Bubbles.append(edit self, later: Bubbles, then: ProofOnly<F64>, now: ProofOnly<F64>) {
  proved require 0.0 <= then <= now and @are_between(0.0, then) and later.are_between(then, now)
  claim @are_between(0.0, now)
  claim @rebound.unites(old @rebound, later.rebound)
  claim @compression.unites(old @compression, later.compression)

  @rebound.append(later.rebound, then, now)
  @compression.append(later.compression, then, now)
}
