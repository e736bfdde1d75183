// What one task did on each day, with a run of identical days kept as one span.

import ./dispatch { Activity }

pub data Span { activity: Activity, day_count: Int } where day_count >= 1

pub type Timeline { pub readonly spans: List<Span> }

pub fn Timeline.new() -> Timeline { Timeline { spans: [] } }

pub fn Timeline.add_day(edit self, activity: Activity) {
  if @spans.last() is some(span) and span.activity == activity {
    @spans[@spans.size - 1].day_count += 1
  } else {
    @spans.push(Span { activity, day_count: 1 })
  }
}
