// What a run has to satisfy. Only proofs use these.

part of simulation

// Every task has exactly one activity on each of the days, and no two have a crew on the same day.
pub spec fn is_accounted_for(timelines: [Timeline], day_count: Int) -> Bool {
  (every timeline in timelines { days_of(timeline.spans).size == day_count })
    and every i in 0..timelines.size {
      every j in 0..i {
        every day in 0..day_count {
          not share_a_crew(days_of(timelines[i].spans)[day], days_of(timelines[j].spans)[day])
        }
      }
    }
}

// A task with a crew gains its shift's hours and remembers the crew. The rest stay as they were.
pub spec fn is_worked(
  plan: Plan,
  morning: [Progress],
  activities: [Activity],
  date: Date,
  afternoon: [Progress],
) -> Bool {
  morning.size == activities.size == afternoon.size == plan.tasks.size
    and every i, task in plan.tasks {
      if activities[i] is :worked(shift) {
        shift.crew < plan.crews.size
          and is_advanced(
            task,
            morning[i],
            plan.crews[shift.crew].id,
            shift.hours,
            date,
            afternoon[i],
          )
      } else {
        afternoon[i] == morning[i]
      }
    }
}
