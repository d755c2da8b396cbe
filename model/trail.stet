// The states that the solver went through in a step, and what it means for intervals to be true to
// them. Only proofs keep the states.

import ./history { Histories, Interval, covers }
import ./chambers { State }

// Two states that the solver found one after the other, and their times.
pub data Span { start: F64, before: State, end: F64, after: State }

pub type Trail {
  pub readonly foaming_pressure: F64,
  pub readonly histories: Histories = Histories {},
  pub readonly spans: ProofOnly<List<Span>> = proof_only([]),
}
  claim reports(@histories.rebound_vapor.intervals, [], @spans, :rebound_vapor)
  claim reports(@histories.compression_vapor.intervals, [], @spans, :compression_vapor)
  claim reports(
    @histories.rebound_foaming.intervals,
    [],
    @spans,
    :rebound_foaming(@foaming_pressure),
  )
  claim reports(
    @histories.compression_foaming.intervals,
    [],
    @spans,
    :compression_foaming(@foaming_pressure),
  )

pub fn Trail.new(foaming_pressure: F64) -> Trail { Trail { foaming_pressure } }

pub fn Trail.add(edit self, start: F64, before: State, end: F64, after: State) {
  spec span = Span { start, before, end, after }
  proved require start <= end and @histories.are_between(0.0, start)
  proved require before.has_foam_below(@foaming_pressure)
    and after.has_foam_below(@foaming_pressure)
  claim identical(@spans, old @spans + [span])
  claim @histories.shows(after, @foaming_pressure, end)
  claim @histories.has_foamed()
    == ((old @histories).has_foamed()
      or before.is_below(@foaming_pressure)
      or after.is_below(@foaming_pressure))
  claim every since: F64 {
    if since <= start and (old @histories).are_between(since, start) {
      @histories.are_between(since, end)
    }
  }

  proof one_more_span(@spans, span, :rebound_vapor)
  proof one_more_span(@spans, span, :compression_vapor)
  proof one_more_span(@spans, span, :rebound_foaming(@foaming_pressure))
  proof one_more_span(@spans, span, :compression_foaming(@foaming_pressure))
  @histories.observe(@foaming_pressure, start, before, end, after)
  @spans = proof_only(@spans + [span])
}

// The spans run from `first` to `last` with no gap.
pub spec fn joins(spans: [Span], start: F64, first: State, end: F64, last: State) -> Bool {
  if spans.is_empty() { return start == end and identical(first, last) }

  spans[0].start == start
    and identical(spans[0].before, first)
    and spans[spans.size - 1].end == end
    and identical(spans[spans.size - 1].after, last)
    and every i in 1..spans.size {
      spans[i].start == spans[i - 1].end and identical(spans[i].before, spans[i - 1].after)
    }
}

// What one list of intervals watches for: vapor in a chamber, or its being below this foaming
// pressure.
pub type Watch = rebound_vapor | compression_vapor | rebound_foaming(F64) | compression_foaming(F64)

spec fn is_present(state: State, watch: Watch) -> Bool {
  match watch {
    :rebound_vapor => state.rebound.vapor_volume > 0.0
    :compression_vapor => state.compression.vapor_volume > 0.0
    :rebound_foaming(foaming_pressure) => state.rebound.pressure < foaming_pressure
    :compression_foaming(foaming_pressure) => state.compression.pressure < foaming_pressure
  }
}

// What's watched for was present in the state just before `time`, or in the one just after it.
spec fn Span.may_report(self, watch: Watch, time: F64) -> Bool {
  @start <= time <= @end and (is_present(@before, watch) or is_present(@after, watch))
}

// What's watched for was present in a state at `time`, or in those on both sides of it.
spec fn Span.must_report(self, watch: Watch, time: F64) -> Bool {
  is_present(@after, watch)
    and (time == @end or (is_present(@before, watch) and @start <= time <= @end))
}

spec fn may_report(spans: [Span], watch: Watch, time: F64) -> Bool {
  any span in spans { span.may_report(watch, time) }
}

spec fn must_report(spans: [Span], watch: Watch, time: F64) -> Bool {
  any span in spans { span.must_report(watch, time) }
}

// Beyond the `earlier` intervals, what's watched for is reported wherever the spans have it, and
// nowhere else.
pub spec fn reports(
  intervals: [Interval],
  earlier: [Interval],
  spans: [Span],
  watch: Watch,
) -> Bool {
  (every time: F64 {
    if must_report(spans, watch, time) { covers(intervals, time) }
  })
    and (every time: F64 {
      if covers(intervals, time) { covers(earlier, time) or may_report(spans, watch, time) }
    })
}

proof fn one_more_span(spans: [Span], span: Span, watch: Watch) {
  claim every time: F64 {
    may_report(spans + [span], watch, time)
      == (may_report(spans, watch, time) or span.may_report(watch, time))
  }

  claim every time: F64 {
    must_report(spans + [span], watch, time)
      == (must_report(spans, watch, time) or span.must_report(watch, time))
  }
}
