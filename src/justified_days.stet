// Proves of whole runs that every shift was allowed, and that every cause of waiting was true.

part of simulation

// Whatever a task's timeline shows for a day was allowed, or was true, on that morning.
pub proof fn every_day_is_justified(plan: Plan, run: History, task: Size, day: Int) {
  require run.is_run_of(plan), task < plan.tasks.size, 0 <= day < run.diary.size

  spec entry = run.diary[day]
  spec activity = days_of(run.timelines[task].spans)[day]
  claim dispatch.is_justified(plan, entry.morning, entry.day, task, activity)
  claim dispatch.has_best_free_crew(plan, entry.morning, entry.day, entry.activities, task)
  claim if activity is :waited(:crews_busy) {
    every crew in plan.trades[plan.tasks[task].trade] {
      entry.day.calendar_hours[plan.crews[crew].calendar] == 0
        or dispatch.is_taken_before(entry.activities, task, crew)
    }
  }
}
