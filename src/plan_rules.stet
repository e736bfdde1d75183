// What a plan has to keep of the portfolio that it was made from. Only proofs use these.

part of plan

// The plan has the caller's tasks, crews, sites and calendars, with every id looked up rightly.
pub spec fn Plan.stands_for(self, input: Portfolio) -> Bool {
  @hot_season == input.hot_season
    and @calendars == input.calendars
    and @crews.size == input.crews.size
    and (every i, crew in @crews {
      crew.id == input.crews[i].id and @calendars[crew.calendar].id == input.crews[i].calendar
    })
    and @projects.size == input.projects.size
    and (every i, project in @projects {
      project.id == input.projects[i].id
        and @calendars[project.calendar].id == input.projects[i].calendar
    })
    and @tasks.size == input.tasks.size
    and (every task in @tasks {
      task.position < input.tasks.size and @keeps_task(input, task, input.tasks[task.position])
    })
    and every position in 0..input.tasks.size {
      any task in @tasks { task.position == position }
    }
}

pub spec fn Plan.keeps_task(self, input: Portfolio, task: Task, listed: portfolio.Task) -> Bool {
  task.has_terms_of(listed)
    and task.project < @projects.size
    and @projects[task.project].id == listed.project
    and task.trade < @trades.size
    and (every i, crew in input.crews {
      @trades[task.trade].has(i) == (crew.trade == listed.trade)
    })
    and names_match(task.prerequisites, @tasks, listed.prerequisites)
}

pub spec fn Task.has_terms_of(self, listed: portfolio.Task) -> Bool {
  @id == listed.id
    and @hours == listed.hours
    and @hours - @safe_hours == (listed.rework_hours else listed.hours)
    and @is_outdoor == listed.is_outdoor
    and @earliest_start == listed.earliest_start
    and @inspection_delay_days == listed.inspection_delay_days
}

// The indexes are those of the tasks with these ids.
pub spec fn names_match(indexes: [Size], tasks: [Task], ids: [Id]) -> Bool {
  indexes.size == ids.size
    and every k, index in indexes { index < tasks.size and tasks[index].id == ids[k] }
}

// The secrets are the seed and each task's odds of a defect.
pub spec fn differ_only_in_secrets(one: Portfolio, other: Portfolio) -> Bool {
  identical(other, Portfolio { ..one, seed: other.seed, tasks: other.tasks })
    and other.tasks.size == one.tasks.size
    and every i, task in other.tasks {
      identical(task, portfolio.Task { ..one.tasks[i], defect_chance: task.defect_chance })
    }
}

pub spec fn Plan.names_crews_apart(self) -> Bool {
  every i, crew in @crews {
    every j in 0..i { @crews[j].id != crew.id }
  }
}

// A task whose trade has no crew starts out accepted, and so does all that it's built on.
pub spec fn Plan.has_crews_for(self, input: Portfolio) -> Bool {
  every upper, task in @tasks {
    every lower, under in @tasks {
      if @trades[task.trade].is_empty() and @is_built_on(upper, lower) {
        input.tasks.get(under.position)?.status?.accepted_on is not none
      }
    }
  }
}

proof fn only_open_tasks_need_crews(plan: Plan, input: Portfolio, open_tasks: Set<Id>) {
  require plan.stands_for(input), has_no_open_task_outside(input, open_tasks)
  require every task in plan.tasks {
    if open_tasks.has(task.id) { not plan.trades[task.trade].is_empty() }
  }

  claim plan.has_crews_for(input)

  spec is_open = plan.tasks.map(task => open_tasks.has(task.id))
  marks_are_built_on(plan, is_open, is_open, plan.tasks.size)
}

// Marks that spread from some tasks one prerequisite at a time reach just what's built on those.
// To show that a set of tasks has all that's built on them, pass it as both lists.
pub proof fn marks_are_built_on(plan: Plan, is_source: [Bool], is_marked: [Bool], count: Size) {
  require is_source.size == is_marked.size == plan.tasks.size, count <= plan.tasks.size
  require every i, task in plan.tasks {
    is_marked[i] == (is_source[i] or any earlier in task.prerequisites { is_marked[earlier] })
  }

  claim every upper in 0..count {
    is_marked[upper]
      == any lower in 0..plan.tasks.size { is_source[lower] and plan.is_built_on(upper, lower) }
  }

  if count > 0 { marks_are_built_on(plan, is_source, is_marked, count - 1) }
}

pub spec fn Plan.has_no_date_before(self, year: Int) -> Bool {
  (every task in @tasks {
    if task.earliest_start is some(start) { start.year >= year }
  })
    and every calendar in @calendars {
      every limit in calendar.limits { limit.first.year >= year and limit.last.year >= year }
    }
}

// They're the first of the caller's tasks, still in that order, with every id looked up rightly.
spec fn are_resolved(tasks: [Task], input: Portfolio, trades: Trades) -> Bool {
  tasks.size <= input.tasks.size and every i, task in tasks {
    task.position == i
      and task.has_terms_of(input.tasks[i])
      and input.projects.get(task.project)?.id == input.tasks[i].project
      and trades.indexes.get(input.tasks[i].trade) == task.trade
      and task.prerequisites.size == input.tasks[i].prerequisites.size
      and every k, prerequisite in task.prerequisites {
        input.tasks.get(prerequisite)?.id == input.tasks[i].prerequisites[k]
      }
  }
}

// Each of the tasks that's open has a crew of its trade.
spec fn are_staffed(tasks: [Task], trades: Trades, open_tasks: Set<Id>) -> Bool {
  every task in tasks {
    task.trade < trades.crews.size
      and if open_tasks.has(task.id) { not trades.crews[task.trade].is_empty() }
  }
}

// It's the same task, and its prerequisites are still the same tasks in their new places.
spec fn is_moved(task: Task, now: [Task], before: [Task]) -> Bool {
  task.position < before.size
    and task == Task { ..before[task.position], prerequisites: task.prerequisites }
    and task.prerequisites.size == before[task.position].prerequisites.size
    and every k, prerequisite in task.prerequisites {
      prerequisite < now.size
        and now[prerequisite].position == before[task.position].prerequisites[k]
    }
}
