// The boards that a run passes through. Only proofs keep them, so that claims about one day can be
// joined into claims about a whole run.

part of simulation

// Crews work between the morning and the afternoon, and inspectors between that and the evening.
pub data Entry {
  day: Day,
  morning: List<Progress>,
  activities: List<Activity>,
  afternoon: List<Progress>,
  verdicts: List<Verdict>,
  inspections: List<Inspection>,
  evening: List<Progress>,
}

// The day went by the rules. This isn't given the defects, so they can only act through verdicts.
pub spec fn Entry.is_lawful(self, plan: Plan) -> Bool {
  opaque

  claim if result {
    @morning.size == @afternoon.size == @evening.size == plan.tasks.size
  }

  belong_to(plan, @morning, @day)
    and dispatch.assign(plan, @morning, @day) returns _
    and dispatch.assign(plan, @morning, @day) == @activities
    and is_worked(plan, @morning, @activities, @day.date, @afternoon)
    and fits(plan, @afternoon)
    and is_agenda(@afternoon, @verdicts)
    and is_settled(plan, @afternoon, @day.date, @verdicts, @evening)
    and announces(@inspections, @day.date, @verdicts)
    and shows_the_losses(plan, @afternoon, @evening, @inspections)
    and inspection.outcomes(plan, @afternoon, @day.date, @verdicts) returns _
    and inspection.outcomes(plan, @afternoon, @day.date, @verdicts) == @inspections
    and fits(plan, @evening)
}

// Just the work that was due was inspected, and just the faulty work failed.
pub spec fn Entry.is_fair(self, plan: Plan, defects: Defects) -> Bool {
  opaque

  belong_to(plan, @afternoon, @day)
    and defects.covers(plan)
    and is_agenda(@afternoon, @verdicts)
    and inspection.is_fair(plan, @afternoon, @day, defects, @verdicts)
    and inspection.verdicts(plan, @afternoon, @day, defects) returns _
    and inspection.verdicts(plan, @afternoon, @day, defects) == @verdicts
}

// The days follow each other and go by the rules. The first begins with `start`, and nothing
// changes the board overnight.
pub spec fn is_diary(plan: Plan, start: [Progress], first_day: Date, diary: [Entry]) -> Bool {
  every n, entry in diary {
    entry.is_lawful(plan)
      and entry.day.is_as_planned(plan)
      and time.days_between(first_day, entry.day.date) == n
      and if n == 0 { entry.morning == start } else { entry.morning == diary[n - 1].evening }
  }
}

pub spec fn is_all_accepted(board: [Progress]) -> Bool {
  every progress in board { progress.stage is :accepted(_, _) }
}

// Each task's timeline says what the diary does.
pub spec fn are_timelines_of(timelines: [Timeline], diary: [Entry]) -> Bool {
  every i, timeline in timelines {
    days_of(timeline.spans).size == diary.size and every n, entry in diary {
      i < entry.activities.size and days_of(timeline.spans)[n] == entry.activities[i]
    }
  }
}

// The history is the record of a run of this plan, whatever defects there were.
pub spec fn History.is_run_of(self, plan: Plan) -> Bool {
  @diary.size == time.days_between(@first_day, @last_day) + 1
    and @diary.size > 0
    and @start.size == plan.tasks.size
    and is_diary(plan, @start, @first_day, @diary)
    and @board == @diary[@diary.size - 1].evening
    and @timelines.size == plan.tasks.size
    and are_timelines_of(@timelines, @diary)
    and @inspections == @diary.flat_map(entry => entry.inspections)
}

// The history is a run of this plan, and its inspectors found these defects.
pub spec fn History.is_run_with(self, plan: Plan, defects: Defects) -> Bool {
  defects.covers(plan) and @is_run_of(plan) and every entry in @diary {
    entry.evening.size == plan.tasks.size and entry.is_fair(plan, defects)
  }
}

// Play ended on the first evening that everything stood accepted, or else on `last_day`.
pub spec fn History.ends_on_time(self, last_day: Date) -> Bool {
  time.days_between(@last_day, last_day) >= 0
    and (@last_day == last_day or is_all_accepted(@board))
    and every n in 0..@diary.size - 1 { not is_all_accepted(@diary[n].evening) }
}
