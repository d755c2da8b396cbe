// The states that the solver went through in a step, and what it means for intervals to be true to
// them. Only proofs keep the states.

import ./bubbles { Bubbles, Interval, covers }
import ./chambers { State }

// Two states that the solver found one after the other, and their times.
pub data Span { start: F64, before: State, end: F64, after: State }

pub type Trail {
  pub readonly bubbles: Bubbles = Bubbles {},
  pub readonly spans: ProofOnly<List<Span>> = proof_only([]),
}
  claim reports(@bubbles.rebound.intervals, [], @spans, :rebound)
  claim reports(@bubbles.compression.intervals, [], @spans, :compression)

pub fn Trail.new() -> Trail { Trail {} }

pub fn Trail.add(edit self, start: F64, before: State, end: F64, after: State) {
  spec span = Span { start, before, end, after }
  proved require start <= end and @bubbles.are_between(0.0, start)
  claim identical(@spans, old @spans + [span])
  claim @bubbles.shows(after, end)
  claim every since: F64 {
    if since <= start and (old @bubbles).are_between(since, start) {
      @bubbles.are_between(since, end)
    }
  }

  proof one_more_span(@spans, span, :rebound)
  proof one_more_span(@spans, span, :compression)
  @bubbles.observe(start, before, end, after)
  @spans = proof_only(@spans + [span])
}

// The spans run from `first` to `last` with no gap.
pub spec fn joins(spans: [Span], start: F64, first: State, end: F64, last: State) -> Bool {
  if spans.is_empty() { return start == end and identical(first, last) }

  spans[0].start == start
    and identical(spans[0].before, first)
    and spans[spans.size - 1].end == end
    and identical(spans[spans.size - 1].after, last)
    and every i in 1..spans.size {
      spans[i].start == spans[i - 1].end and identical(spans[i].before, spans[i - 1].after)
    }
}

pub type Side = rebound | compression

spec fn has_vapor(state: State, side: Side) -> Bool {
  match side {
    :rebound => state.rebound.vapor_volume > 0.0
    :compression => state.compression.vapor_volume > 0.0
  }
}

// There was vapor in the state just before `time`, or in the one just after it.
spec fn Span.may_bubble(self, side: Side, time: F64) -> Bool {
  @start <= time <= @end and (has_vapor(@before, side) or has_vapor(@after, side))
}

// There was vapor in a state at `time`, or in those on both sides of it.
spec fn Span.must_bubble(self, side: Side, time: F64) -> Bool {
  has_vapor(@after, side)
    and (time == @end or (has_vapor(@before, side) and @start <= time <= @end))
}

spec fn may_bubble(spans: [Span], side: Side, time: F64) -> Bool {
  any span in spans { span.may_bubble(side, time) }
}

spec fn must_bubble(spans: [Span], side: Side, time: F64) -> Bool {
  any span in spans { span.must_bubble(side, time) }
}

// Beyond the `earlier` intervals, bubbling is reported wherever the spans have vapor, and nowhere
// else.
pub spec fn reports(intervals: [Interval], earlier: [Interval], spans: [Span], side: Side) -> Bool {
  (every time: F64 {
    if must_bubble(spans, side, time) { covers(intervals, time) }
  })
    and (every time: F64 {
      if covers(intervals, time) { covers(earlier, time) or may_bubble(spans, side, time) }
    })
}

proof fn one_more_span(spans: [Span], span: Span, side: Side) {
  claim every time: F64 {
    may_bubble(spans + [span], side, time)
      == (may_bubble(spans, side, time) or span.may_bubble(side, time))
  }

  claim every time: F64 {
    must_bubble(spans + [span], side, time)
      == (must_bubble(spans, side, time) or span.must_bubble(side, time))
  }
}
