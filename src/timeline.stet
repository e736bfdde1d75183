// What one task did on each day, with a run of identical days kept as one span.

import ./dispatch { Activity }

pub data Span { activity: Activity, day_count: Int } where day_count >= 1

pub type Timeline { pub readonly spans: List<Span> }

// One activity for each day that the spans cover.
pub spec fn days_of(spans: [Span]) -> [Activity] {
  last = spans.last() else return []
  days_of(spans[..spans.size - 1]) + range_list(0, last.day_count).map(_ => last.activity)
}

pub fn Timeline.new() -> Timeline { Timeline { spans: [] } }

pub fn Timeline.add_day(edit self, activity: Activity) {
  claim days_of(@spans) == days_of(old @spans) + [activity]

  if @spans.last() is some(span) and span.activity == activity {
    @spans[@spans.size - 1].day_count += 1
  } else {
    @spans.push(Span { activity, day_count: 1 })
  }
}
