// What a report has to say about a run. Only proofs use these.

part of report

// All of the report is as the run went.
pub spec fn Report.tells(self, plan: Plan, history: History) -> Bool {
  @is_complete == is_all_accepted(history.board)
    and @tells_tasks(plan, history)
    and @projects.size == history.curves.size == plan.projects.size
    and history.start.size == history.board.size == plan.tasks.size
    and (every index, project in @projects { project.tells(plan, history, index) })
    and @inspections.size == history.inspections.size
    and every index, held in @inspections { held.tells(plan, history.inspections[index]) }
}

// Each day that was played is in exactly one period, which says what the task did on that day.
pub spec fn are_periods_of(
  plan: Plan,
  first_day: Date,
  periods: [Period],
  days: [Activity],
) -> Bool {
  (every n in 0..days.size { periods.count(period => period.includes(first_day, n)) == 1 })
    and every period in periods {
      first = time.days_between(first_day, period.first)
      last = time.days_between(first_day, period.last)
      0 <= first <= last < days.size and every n in first..=last { period.shows(plan, days[n]) }
    }
}

// The period includes the day that's `n` days after `first_day`.
pub spec fn Period.includes(self, first_day: Date, n: Int) -> Bool {
  time.days_between(first_day, @first) <= n <= time.days_between(first_day, @last)
}

// So a period has a cause just when it's one of waiting.
pub spec fn Period.shows(self, plan: Plan, activity: Activity) -> Bool {
  @cause == cause_of(activity) and @names_blocker(plan, activity) and match activity {
    :worked(shift) => @state == :working
      and shift.crew < plan.crews.size
      and @crew == plan.crews[shift.crew].id
      and @hours_per_day == shift.hours
      and @heat_loss_per_day == shift.hours_lost_to_heat
    :waited(_) => @state == :waiting and @has_no_shift()
    :done => @state == :done and @has_no_shift()
  }
}

pub spec fn Period.has_no_shift(self) -> Bool {
  @crew is none and @hours_per_day is none and @heat_loss_per_day is none
}

pub spec fn Period.names_blocker(self, plan: Plan, activity: Activity) -> Bool {
  match activity {
    :waited(:rework(blocker)) | :waited(:prerequisite(blocker)) =>
      blocker < plan.tasks.size and @blocker == plan.tasks[blocker].id
    else => @blocker is none
  }
}

pub spec fn cause_of(activity: Activity) -> Cause? {
  match activity {
    :waited(:inspection) => :inspection
    :waited(:earliest_start) => :earliest_start
    :waited(:rework(_)) => :rework
    :waited(:prerequisite(_)) => :prerequisite
    :waited(:site_closed) => :site_closed
    :waited(:heat) => :heat
    :waited(:crews_off) => :crews_off
    :waited(:crews_busy) => :crews_busy
    :worked(_) | :done => none
  }
}

// Each cause has the days that were charged to it, and together they have every waiting day once.
pub spec fn are_waits_of(waiting_days: Map<Text, Int>, days: [Activity]) -> Bool {
  (every cause: Cause {
    (waiting_days.get(cause.name) else 0) == days.count(activity => cause_of(activity) == cause)
  })
    and waiting_days.values().sum() == days.count(activity => activity is :waited(_))
    and every _, day_count in waiting_days { day_count > 0 }
}

pub spec fn hours_of(activity: Activity) -> Int {
  if activity is :worked(shift) { shift.hours } else { 0 }
}

pub spec fn heat_loss_of(activity: Activity) -> Int {
  if activity is :worked(shift) { shift.hours_lost_to_heat } else { 0 }
}

// The periods, the totals and the status are those of the task with this index.
pub spec fn TaskReport.tells(self, plan: Plan, history: History, index: Int) -> Bool {
  opaque

  require 0 <= index < history.timelines.size == plan.tasks.size

  days = days_of(history.timelines[index].spans)
  @id == plan.tasks[index].id
    and are_periods_of(plan, history.first_day, @periods, days)
    and are_waits_of(@waiting_days, days)
    and @hours_worked == days.sum(hours_of)
    and @hours_lost_to_heat == days.sum(heat_loss_of)
    and index < history.board.size
    and history.board[index].is_told_by(@status)
}

// Every task is reported, and nothing else is.
pub spec fn Report.tells_tasks(self, plan: Plan, history: History) -> Bool {
  @first_day == history.first_day
    and @last_day == history.last_day
    and @tasks.size == history.timelines.size == plan.tasks.size
    and (every index in 0..plan.tasks.size {
      any task in @tasks { task.tells(plan, history, index) }
    })
    and every task in @tasks {
      any index in 0..plan.tasks.size { task.tells(plan, history, index) }
    }
}

pub spec fn ProjectReport.tells(self, plan: Plan, history: History, project: Int) -> Bool {
  require 0 <= project < history.curves.size == plan.projects.size
  require history.start.size == history.board.size == plan.tasks.size

  @id == plan.projects[project].id
    and @total_hours == plan.tasks.filter(task => task.project == project).sum(task => task.hours)
    and @reported_hours == history.curves[project].reported_hours
    and @true_hours == history.curves[project].true_hours
    and (if is_all_finished(plan, history.start, project) {
      is_latest_finish(@reported_finish, plan, history.start, project)
    } else {
      is_finish(@reported_finish, history.first_day, @reported_hours, @total_hours)
    })
    and (if is_all_finished(plan, history.start, project) and @true_hours.first() == @total_hours {
      is_latest_finish(@true_finish, plan, history.start, project)
    } else {
      is_finish(@true_finish, history.first_day, @true_hours, @total_hours)
    })
    and is_acceptance(plan, history, project, @accepted)
}

spec fn are_tasks_of(plan: Plan, project: Int, tasks: [Size]) -> Bool {
  (every i in tasks { i < plan.tasks.size and plan.tasks[i].project == project })
    and every i, task in plan.tasks {
      if task.project == project { tasks.has(i) }
    }
}

pub spec fn has_tasks(plan: Plan, project: Int) -> Bool {
  any task in plan.tasks { task.project == project }
}

// The project has tasks, and each is finished or accepted.
pub spec fn is_all_finished(plan: Plan, board: [Progress], project: Int) -> Bool {
  require board.size == plan.tasks.size

  has_tasks(plan, project) and every i, task in plan.tasks {
    if task.project == project { board[i].stage is not :unfinished }
  }
}

// It's the day on which the last of the project's tasks got all of its hours.
pub spec fn is_latest_finish(finish: Date?, plan: Plan, board: [Progress], project: Int) -> Bool {
  require board.size == plan.tasks.size

  date = finish else return false
  (every i, task in plan.tasks {
    if task.project == project { board[i].finished_on() is some(on) and on <= date }
  }) and any i, task in plan.tasks { task.project == project and board[i].finished_on() == date }
}

// It's the first day on which the curve reaches the total, or none if it never does.
pub spec fn is_finish(finish: Date?, first_day: Date, curve: [Int], total: Int) -> Bool {
  date = finish else return not curve.has(total)
  day = time.days_between(first_day, date)
  0 <= day < curve.size and curve[day] == total and not curve[..day].has(total)
}

// It's the day on which the last of the project's tasks was accepted, or none if one of them isn't.
pub spec fn is_acceptance(plan: Plan, history: History, project: Int, accepted: Date?) -> Bool {
  require history.board.size == plan.tasks.size

  date = accepted else return any i, task in plan.tasks {
    task.project == project and history.board[i].stage is not :accepted(_, _)
  }

  (every i, task in plan.tasks {
    if task.project == project { history.board[i].accepted_on() is some(on) and on <= date }
  })
    and ((date == history.first_day and not has_tasks(plan, project)) or any i, task in plan.tasks {
      task.project == project and history.board[i].accepted_on() == date
    })
}

pub spec fn InspectionReport.tells(self, plan: Plan, held: Inspection) -> Bool {
  @date == held.date
    and held.verdict.task < plan.tasks.size
    and @task == plan.tasks[held.verdict.task].id
    and @is_passed == held.verdict.is_passed
    and @reopened.size == held.losses.size
    and every i, loss in held.losses {
      loss.task < plan.tasks.size
        and @reopened[i].task == plan.tasks[loss.task].id
        and @reopened[i].hours_lost == loss.hours
    }
}

// No crew's name is on two tasks on the same date.
pub spec fn Report.has_no_double_booking(self) -> Bool {
  every i, task in @tasks {
    every j in 0..i { not task.shares_a_crew_with(@tasks[j]) }
  }
}

pub spec fn TaskReport.shares_a_crew_with(self, other: TaskReport) -> Bool {
  any a in @periods {
    any b in other.periods {
      a.crew is not none
        and a.crew == b.crew
        and time.days_between(a.first, b.last) >= 0
        and time.days_between(b.first, a.last) >= 0
    }
  }
}

proof fn tasks_share_no_crew(
  plan: Plan,
  history: History,
  i: Int,
  one: TaskReport,
  j: Int,
  other: TaskReport,
) {
  require history.timelines.size == plan.tasks.size,
    0 <= i < plan.tasks.size,
    0 <= j < plan.tasks.size,
    i != j
  require is_accounted_for(history.timelines, history.diary.size), plan.names_crews_apart()
  require one.tells(plan, history, i), other.tells(plan, history, j)
  claim not one.shares_a_crew_with(other)

  prove every a in one.periods {
    every b in other.periods {
      if a.crew is not none
          and time.days_between(a.first, b.last) >= 0
          and time.days_between(b.first, a.last) >= 0 {
        a.crew != b.crew
      }
    }
  } by {
    day = max(
      time.days_between(history.first_day, a.first),
      time.days_between(history.first_day, b.first),
    )
    prove a.shows(plan, days_of(history.timelines[i].spans)[day])
    prove b.shows(plan, days_of(history.timelines[j].spans)[day])
  }
}

// True progress is never taken back, and the true finish is never the earlier of the two.
pub spec fn ProjectReport.is_cautious(self) -> Bool {
  simulation.is_never_taken_back(@true_hours, @reported_hours)
    and (every hours in @reported_hours { hours <= @total_hours })
    and if @true_finish is some(truly) {
      @reported_finish is some(reported) and time.days_between(reported, truly) >= 0
    }
}

pub proof fn projects_are_cautious(plan: Plan, defects: Defects, history: History, report: Report) {
  require history.is_run_with(plan, defects), report.tells(plan, history)
  require is_earlier_than(history.start, history.first_day)
  require simulation.are_curves_of(plan, defects, history.curves, history.diary)
  require every curve in history.curves {
    simulation.is_never_taken_back(curve.true_hours, curve.reported_hours)
  }

  claim every project in report.projects { project.is_cautious() }

  prove every index, project in report.projects {
    every day, hours in project.reported_hours { hours <= project.total_hours }
  } by {
    simulation.reported_is_within_total(plan, history, index, day)
  }
}
