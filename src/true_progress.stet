// Proves that a task's true progress is just the work that no inspection ever sends back.

part of simulation

// From one evening to a later one, true progress doesn't fall, and no inspection takes any of it.
pub proof fn true_progress_is_kept(
  plan: Plan,
  defects: Defects,
  run: History,
  task: Size,
  day: Int,
  later: Int,
) {
  require run.is_run_with(plan, defects), task < plan.tasks.size, 0 <= day <= later < run.diary.size
  claim defects.lasting_hours(plan, run.diary[day].evening, task)
    <= defects.lasting_hours(plan, run.diary[later].evening, task)
    <= run.diary[later].evening[task].hours_done
  decreases later

  if day < later {
    true_progress_is_kept(plan, defects, run, task, day, later - 1)
    day_keeps_true_progress(plan, defects, run.diary[later], task)
  }
}

// Nor is it too low. If the run is played to its end, then whatever a task has beyond its true
// progress is in fact sent back.
pub proof fn the_rest_is_sent_back(
  plan: Plan,
  defects: Defects,
  run: History,
  task: Size,
  day: Int,
) {
  require run.is_run_with(plan, defects), task < plan.tasks.size, 0 <= day < run.diary.size
  require is_all_accepted(run.board)
  claim any later in day..run.diary.size {
    run.diary[later].evening[task].hours_done
      == defects.lasting_hours(plan, run.diary[day].evening, task)
  }

  decreases run.diary.size - day

  if day + 1 < run.diary.size {
    the_rest_is_sent_back(plan, defects, run, task, day + 1)
    day_keeps_true_progress(plan, defects, run.diary[day + 1], task)
  } else {
    nothing_dooms_accepted_work(plan, defects, run.board, task)
  }
}

proof fn day_keeps_true_progress(plan: Plan, defects: Defects, entry: Entry, task: Size) {
  require entry.is_lawful(plan), entry.is_fair(plan, defects)
  require task < plan.tasks.size

  spec before = defects.lasting_hours(plan, entry.morning, task)
  spec after = defects.lasting_hours(plan, entry.evening, task)
  claim before <= after
  claim if before < entry.morning[task].hours_done { before == after }

  work_keeps_doom(plan, defects, entry, task)
  inspections_find_doom(plan, defects, entry, task)
}

proof fn work_keeps_doom(plan: Plan, defects: Defects, entry: Entry, task: Size) {
  require entry.is_lawful(plan), defects.covers(plan)
  require task < plan.tasks.size
  claim defects.dooms(plan, entry.afternoon, task) == defects.dooms(plan, entry.morning, task)
  decreases task

  prove every below in plan.tasks[task].prerequisites {
    defects.dooms(plan, entry.afternoon, below) == defects.dooms(plan, entry.morning, below)
  } by {
    work_keeps_doom(plan, defects, entry, below)
  }
}

// Only doomed work is cut back, and the inspections make no difference to whether the rest is.
proof fn inspections_find_doom(plan: Plan, defects: Defects, entry: Entry, task: Size) {
  require entry.is_lawful(plan), entry.is_fair(plan, defects), task < plan.tasks.size
  claim defects.dooms(plan, entry.afternoon, task)
    == (is_undermined(plan, entry.verdicts, task) or defects.dooms(plan, entry.evening, task))
  decreases task

  prove every below in plan.tasks[task].prerequisites {
    defects.dooms(plan, entry.afternoon, below)
      == (is_undermined(plan, entry.verdicts, below) or defects.dooms(plan, entry.evening, below))
  } by {
    inspections_find_doom(plan, defects, entry, below)
  }

  failures_spread(plan, entry.verdicts, task)

  // A failure only shows up a defect that was already there.
  prove if has_failed(entry.verdicts, task) { defects.lurks_in(plan, entry.afternoon, task) }
  prove if not is_undermined(plan, entry.verdicts, task) {
    defects.lurks_in(plan, entry.afternoon, task) == defects.lurks_in(plan, entry.evening, task)
  }
}

spec fn has_failed(found: [Verdict], task: Size) -> Bool {
  any verdict in found { verdict.task == task and not verdict.is_passed }
}

proof fn failures_spread(plan: Plan, found: [Verdict], task: Size) {
  require task < plan.tasks.size
  claim is_undermined(plan, found, task)
    == (has_failed(found, task)
      or any below in plan.tasks[task].prerequisites { is_undermined(plan, found, below) })
}

proof fn nothing_dooms_accepted_work(plan: Plan, defects: Defects, board: [Progress], task: Size) {
  require defects.covers(plan), task < plan.tasks.size == board.size, is_all_accepted(board)
  claim not defects.dooms(plan, board, task)
  decreases task

  prove every below in plan.tasks[task].prerequisites { not defects.dooms(plan, board, below) } by {
    nothing_dooms_accepted_work(plan, defects, board, below)
  }
}
