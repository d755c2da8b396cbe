// The record of when the oil bubbled, and when it foamed.

import ./chambers { Chamber, State }

// A stretch of time during which one chamber had vapor, or else during which it was foaming, which
// is to be over 0.1 Pa below the saturation pressure.
pub data Interval {
  // When it began, in s since the damper was made.
  start: F64,
  // When it ended. While it's still going on, that's the damper's present time.
  end: F64,
  // The most vapor, or the most foam, that there was in that time, in m³.
  peak_volume: F64,
}

// One chamber's intervals, oldest first, with time between each and the next.
pub type History { pub readonly intervals: List<Interval> = [] }
  claim are_in_order(@intervals)

pub spec fn are_in_order(intervals: [Interval]) -> Bool {
  (every interval in intervals {
    interval.start <= interval.end and interval.peak_volume > 0.0
  }) and (every i in 1..intervals.size { intervals[i - 1].end < intervals[i].start })
}

pub spec fn lie_within(intervals: [Interval], start: F64, end: F64) -> Bool {
  every interval in intervals { start <= interval.start and interval.end <= end }
}

spec fn History.is_over_by(self, time: F64) -> Bool {
  every interval in @intervals { interval.end <= time }
}

pub spec fn covers(intervals: [Interval], time: F64) -> Bool {
  any interval in intervals { interval.start <= time <= interval.end }
}

// Each of the `earlier` intervals is still in its place. Only one that ran up to `then` may have
// changed, and only by going on longer or peaking higher.
pub spec fn keeps(intervals: [Interval], earlier: [Interval], then: F64) -> Bool {
  earlier.size <= intervals.size and every i, was in earlier {
    identical(intervals[i], was)
      or (was.end >= then
        and identical(intervals[i].start, was.start)
        and intervals[i].end >= was.end
        and intervals[i].peak_volume >= was.peak_volume)
  }
}

// What a chamber shows of vapor, or of foaming, at one instant.
type Sign {
  is_present: Bool,
  // How far the chamber is from a change, by a measure that passes smoothly through it.
  distance: F64,
  volume: F64,
}

fn Sign.of_vapor(chamber: Chamber) -> Sign {
  Sign {
    is_present: chamber.has_vapor(),
    distance: chamber.slack().abs(),
    volume: chamber.vapor_volume,
  }
}

fn Sign.of_foaming(chamber: Chamber, foaming_pressure: F64) -> Sign {
  Sign {
    is_present: chamber.pressure < foaming_pressure,
    distance: (chamber.pressure - foaming_pressure).abs(),
    volume: chamber.foam_volume,
  }
}

// If what it records is present, then the latest interval runs up to `now`.
spec fn History.shows(self, is_present: Bool, now: F64) -> Bool {
  if is_present { @ends_at(now) } else { true }
}

spec fn History.ends_at(self, time: F64) -> Bool {
  @intervals.last() is some(latest) and identical(latest.end, time)
}

// Joins `interval` to the latest one if they touch.
fn History.add(edit self, interval: Interval) {
  proved require interval.start <= interval.end and interval.peak_volume > 0.0
  proved require @is_over_by(interval.start)
  claim @ends_at(interval.end) and @is_over_by(interval.end)
  claim keeps(@intervals, old @intervals, interval.start)
  claim every time: F64 {
    covers(@intervals, time)
      == (covers(old @intervals, time) or interval.start <= time <= interval.end)
  }

  if edit @intervals.last() is some(latest) and interval.start <= latest.end {
    latest.end = interval.end
    latest.peak_volume = max(latest.peak_volume, interval.peak_volume)
  } else {
    @intervals.push(interval)
  }
}

spec fn History.unites(self, earlier: History, later: History) -> Bool {
  every time: F64 {
    covers(@intervals, time) == (covers(earlier.intervals, time) or covers(later.intervals, time))
  }
}

fn History.append(edit self, later: History, then: ProofOnly<F64>, now: ProofOnly<F64>) {
  proved require 0.0 <= then <= now
  proved require lie_within(@intervals, 0.0, then) and lie_within(later.intervals, then, now)
  claim if later.intervals.last() is some(last) { @ends_at(last.end) }
  claim lie_within(@intervals, 0.0, now)
  claim keeps(@intervals, old @intervals, then)
  claim @unites(old self, later)
  claim @intervals.is_empty() == ((old @intervals).is_empty() and later.intervals.is_empty())

  for interval in later.intervals { @add(interval) }
}

// If the sign is present at only one end of the span, the moment of the change is interpolated.
fn History.observe(edit self, start: F64, before: Sign, end: F64, after: Sign) {
  proved require start <= end and @is_over_by(start)
  proved require if before.is_present { before.volume > 0.0 }
  proved require if after.is_present { after.volume > 0.0 }
  claim @shows(after.is_present, end)
  claim @intervals.is_empty()
    == ((old @intervals).is_empty() and not before.is_present and not after.is_present)
  claim every since: F64 {
    if since <= start and lie_within(old @intervals, since, start) {
      lie_within(@intervals, since, end)
    }
  }

  claim every time: F64 {
    if covers(old @intervals, time) { covers(@intervals, time) }
  }

  claim every time: F64 {
    if covers(@intervals, time) and not covers(old @intervals, time) {
      start <= time <= end and (before.is_present or after.is_present)
    }
  }

  claim every time: F64 {
    if after.is_present and (time == end or (before.is_present and start <= time <= end)) {
      covers(@intervals, time)
    }
  }

  match (before.is_present, after.is_present) {
    (false, false) => {}
    (true, true) => @add(Interval { start, end, peak_volume: max(before.volume, after.volume) })
    (false, true) => {
      (onset, volume) = crossing(start, before, end, after)
      @add(Interval { start: onset, end, peak_volume: after.volume.max_ignoring_nan(volume) })
    }
    (true, false) => {
      (finish, volume) = crossing(start, before, end, after)
      @add(Interval { start, end: finish, peak_volume: before.volume.max_ignoring_nan(volume) })
    }
  }
}

// The time at which the distance is zero, and the volume then, if both follow straight lines. The
// volume matters for foam, which outlasts its interval, and can be largest at either end of it.
fn crossing(start: F64, before: Sign, end: F64, after: Sign) -> (F64, F64) {
  share = before.distance / (before.distance + after.distance)
  (partway(start, end, share), before.volume + (after.volume - before.volume) * share)
}

// The time that's `share` of the way from `start` to `end`. The limits only undo rounding.
pub fn partway(start: F64, end: F64, share: F64) -> F64 {
  claim if start <= end { start <= result <= end }

  (start + (end - start) * share).max_ignoring_nan(start).min_ignoring_nan(end)
}

// The vapor intervals of each chamber, and its foaming intervals.
pub data Histories {
  rebound_vapor: History = History {},
  compression_vapor: History = History {},
  rebound_foaming: History = History {},
  compression_foaming: History = History {},
}

pub spec fn Histories.shows(self, state: State, foaming_pressure: F64, now: F64) -> Bool {
  @rebound_vapor.shows(state.rebound.vapor_volume > 0.0, now)
    and @compression_vapor.shows(state.compression.vapor_volume > 0.0, now)
    and @rebound_foaming.shows(state.rebound.pressure < foaming_pressure, now)
    and @compression_foaming.shows(state.compression.pressure < foaming_pressure, now)
}

pub spec fn Histories.are_between(self, start: F64, end: F64) -> Bool {
  lie_within(@rebound_vapor.intervals, start, end)
    and lie_within(@compression_vapor.intervals, start, end)
    and lie_within(@rebound_foaming.intervals, start, end)
    and lie_within(@compression_foaming.intervals, start, end)
}

pub spec fn Histories.has_foamed(self) -> Bool {
  not (@rebound_foaming.intervals.is_empty() and @compression_foaming.intervals.is_empty())
}

// Records the span between two states that the solver found one after the other.
pub fn Histories.observe(
  edit self,
  foaming_pressure: F64,
  start: F64,
  before: State,
  end: F64,
  after: State,
) {
  proved require start <= end and @are_between(0.0, start)
  proved require before.has_foam_below(foaming_pressure) and after.has_foam_below(foaming_pressure)
  claim @shows(after, foaming_pressure, end)
  claim @has_foamed()
    == ((old self).has_foamed()
      or before.is_below(foaming_pressure)
      or after.is_below(foaming_pressure))
  claim every since: F64 {
    if since <= start and (old self).are_between(since, start) { @are_between(since, end) }
  }

  @rebound_vapor.observe(start, Sign.of_vapor(before.rebound), end, Sign.of_vapor(after.rebound))
  @compression_vapor.observe(
    start,
    Sign.of_vapor(before.compression),
    end,
    Sign.of_vapor(after.compression),
  )

  @rebound_foaming.observe(
    start,
    Sign.of_foaming(before.rebound, foaming_pressure),
    end,
    Sign.of_foaming(after.rebound, foaming_pressure),
  )

  @compression_foaming.observe(
    start,
    Sign.of_foaming(before.compression, foaming_pressure),
    end,
    Sign.of_foaming(after.compression, foaming_pressure),
  )
}

// Adds what one step found, between `then` and `now`.
pub fn Histories.append(edit self, later: Histories, then: ProofOnly<F64>, now: ProofOnly<F64>) {
  proved require 0.0 <= then <= now and @are_between(0.0, then) and later.are_between(then, now)
  claim @are_between(0.0, now)
  claim @has_foamed() == ((old self).has_foamed() or later.has_foamed())
  claim @rebound_vapor.unites(old @rebound_vapor, later.rebound_vapor)
  claim @compression_vapor.unites(old @compression_vapor, later.compression_vapor)
  claim @rebound_foaming.unites(old @rebound_foaming, later.rebound_foaming)
  claim @compression_foaming.unites(old @compression_foaming, later.compression_foaming)

  @rebound_vapor.append(later.rebound_vapor, then, now)
  @compression_vapor.append(later.compression_vapor, then, now)
  @rebound_foaming.append(later.rebound_foaming, then, now)
  @compression_foaming.append(later.compression_foaming, then, now)
}
