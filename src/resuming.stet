// Proves that a run can be stopped on any evening, and another started from where it stood.

part of simulation

// Plays a plan without a break, and again with one after `stop`. The two parts make up the whole.
pub proof fn a_break_changes_nothing(
  plan: Plan,
  defects: Defects,
  start: [Progress],
  first_day: Date,
  stop: Date,
  next_day: Date,
  last_day: Date,
) {
  require defects.covers(plan), fits(plan, start)
  require first_day <= stop < next_day <= last_day, time.days_between(stop, next_day) == 1
  claim if play(plan, defects, start, first_day, last_day) returns whole {
    if play(plan, defects, start, first_day, stop) returns first {
      if play(plan, defects, first.board, next_day, last_day) returns second {
        is_all_accepted(first.board) or whole.joins(first, second)
      }
    }
  }

  if play(plan, defects, start, first_day, last_day) returns whole {
    if play(plan, defects, start, first_day, stop) returns first {
      if play(plan, defects, first.board, next_day, last_day) returns second {
        if not is_all_accepted(first.board) {
          diaries_join(plan, defects, whole, first, second, last_day)
          histories_join(plan, defects, whole, first, second)
        }
      }
    }
  }
}

// Its days, inspections and curves are the first's and then the second's, and it ends as that does.
pub spec fn History.joins(self, first: History, second: History) -> Bool {
  @board == second.board
    and @inspections == first.inspections + second.inspections
    and @timelines.size == first.timelines.size == second.timelines.size
    and (every i, timeline in @timelines {
      days_of(timeline.spans)
        == days_of(first.timelines[i].spans) + days_of(second.timelines[i].spans)
    })
    and @curves.size == first.curves.size == second.curves.size
    and every i, curve in @curves {
      curve.reported_hours == first.curves[i].reported_hours + second.curves[i].reported_hours
        and curve.true_hours == first.curves[i].true_hours + second.curves[i].true_hours
    }
}

proof fn histories_join(
  plan: Plan,
  defects: Defects,
  whole: History,
  first: History,
  second: History,
) {
  require whole.is_run_with(plan, defects), are_curves_of(plan, defects, whole.curves, whole.diary)
  require first.is_run_of(plan), are_curves_of(plan, defects, first.curves, first.diary)
  require second.is_run_of(plan), are_curves_of(plan, defects, second.curves, second.diary)
  require whole.diary == first.diary + second.diary
  claim whole.joins(first, second)
}

proof fn diaries_join(
  plan: Plan,
  defects: Defects,
  whole: History,
  first: History,
  second: History,
  last_day: Date,
) {
  require whole.is_run_with(plan, defects), whole.ends_on_time(last_day)
  require first.is_run_with(plan, defects), first.ends_on_time(first.last_day)
  require second.is_run_with(plan, defects), second.ends_on_time(last_day)
  require first.start == whole.start, first.first_day == whole.first_day
  require second.start == first.board, time.days_between(first.last_day, second.first_day) == 1
  require not is_all_accepted(first.board)
  claim whole.diary == first.diary + second.diary

  prove every n, entry in first.diary { n < whole.diary.size and whole.diary[n] == entry } by {
    keeps_step(plan, defects, whole, first, last_day, 0, n)
  }

  skipped = first.diary.size
  prove every n, entry in second.diary {
    skipped + n < whole.diary.size and whole.diary[skipped + n] == entry
  } by {
    keeps_step(plan, defects, whole, second, last_day, skipped, n)
  }
}

// A run that starts from one of another's mornings has the same days as it from then on.
proof fn keeps_step(
  plan: Plan,
  defects: Defects,
  whole: History,
  piece: History,
  last_day: Date,
  skipped: Int,
  n: Int,
) {
  require whole.is_run_with(plan, defects), whole.ends_on_time(last_day)
  require piece.is_run_with(plan, defects), piece.ends_on_time(piece.last_day)
  require 0 <= skipped < whole.diary.size, whole.diary[skipped].morning == piece.start
  require time.days_between(whole.first_day, piece.first_day) == skipped
  require time.days_between(piece.last_day, last_day) >= 0, 0 <= n < piece.diary.size
  claim skipped + n < whole.diary.size and whole.diary[skipped + n] == piece.diary[n]
  decreases n

  if n > 0 {
    keeps_step(plan, defects, whole, piece, last_day, skipped, n - 1)
  }

  morning_decides_the_day(plan, defects, whole.diary[skipped + n], piece.diary[n])
}

proof fn morning_decides_the_day(plan: Plan, defects: Defects, one: Entry, other: Entry) {
  require one.is_lawful(plan), one.is_fair(plan, defects), one.day.is_as_planned(plan)
  require other.is_lawful(plan), other.is_fair(plan, defects), other.day.is_as_planned(plan)
  require one.day.date == other.day.date, one.morning == other.morning
  claim one == other

  mornings_agree(plan, one, other)
}
