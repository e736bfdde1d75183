// A portfolio that has been checked, with its ids turned into indexes and its tasks ranked.
// It must never hold the seed or the odds of a defect, since crews are assigned from it.

part plan_rules

import graph { Graph }
import time { Date }
import ./calendar { Calendar, HotSeason }
import ./checks { check_dates, check_statuses }
import ./portfolio { Days, Hours, Id, Portfolio }
import ./problem { Kind, Problem }
import ./staffing { Trades, find_open_tasks, has_no_open_task_outside }

pub data Plan {
  hot_season: HotSeason,
  calendars: List<Calendar>,
  crews: List<Crew>,
  // Finds a task's last crew, so that picking one compares no text.
  crew_indexes: Map<Text, Size>,
  // The crews of each trade, in the caller's order. A trade whose work is over may have none.
  trades: List<List<Size>>,
  projects: List<Project>,
  // In the order in which they get crews, which also puts each after its prerequisites.
  tasks: List<Task>,
}
  where every crew in crews { crew.calendar < calendars.size },
    every i, crew in crews { crew_indexes.get(crew.id) == i },
    every id, i in crew_indexes { i < crews.size and crews[i].id == id },
    every trade in trades {
      trade.is_sorted() and every crew in trade { crew < crews.size }
    },
    every project in projects { project.calendar < calendars.size },
    every task in tasks { task.project < projects.size and task.trade < trades.size },
    every i, task in tasks {
      every prerequisite in task.prerequisites { prerequisite < i }
    }

pub data Crew { id: Id, calendar: Size }
pub data Project { id: Text, calendar: Size }

pub data Task {
  id: Text,
  // Where the caller listed it.
  position: Size,
  project: Size,
  trade: Size,
  hours: Hours,
  // The first so many of its hours survive when it's reopened.
  safe_hours: Int,
  is_outdoor: Bool,
  prerequisites: List<Size>,
  earliest_start: Date?,
  inspection_delay_days: Days,
} where 0 <= safe_hours < hours

// A user hears only of the first fault. So the order of the statements that can fail, here and in
// `resolve` and its helpers, is part of the library's behavior. NOTES.md gives it.
pub fn Plan.new(input: Portfolio) -> Plan {
  claim if succeeds { result.stands_for(input) and result.names_crews_apart() }
  claim if succeeds { result.has_crews_for(input) }
  claim if succeeds { input.has_playable_dates() and input.has_possible_statuses() }

  check_dates(input)
  check_statuses(input)
  resolve(without_secrets(input))
}

fn without_secrets(input: Portfolio) -> Portfolio {
  claim differ_only_in_secrets(input, result)

  tasks = input.tasks.map(task => portfolio.Task { ..task, defect_chance: 0.0 })
  Portfolio { ..input, seed: 0, tasks }
}

// Whatever the seed and the odds of a defect, a portfolio gets the same plan.
pub proof fn secrets_are_left_out(one: Portfolio, other: Portfolio) {
  require differ_only_in_secrets(one, other)
  claim if Plan(one) returns one_plan {
    if Plan(other) returns other_plan { one_plan == other_plan }
  }
}

// Turns every id into an index, and ranks the tasks.
fn resolve(input: Portfolio) -> Plan {
  claim if succeeds { result.stands_for(input) and result.names_crews_apart() }
  claim if succeeds { result.has_crews_for(input) }

  // Repeated ids are reported first.
  calendar_ids = Ids(:calendar, input.calendars.map(calendar => calendar.id))
  project_ids = Ids(:project, input.projects.map(project => project.id))
  task_ids = Ids(:task, input.tasks.map(task => task.id))
  crew_ids = Ids(:crew, input.crews.map(crew => crew.id))

  // Then unknown calendars.
  crews = input.crews.map(crew => Crew {
    id: crew.id,
    calendar: calendar_ids.find(crew.calendar, :crew, crew.id),
  })

  projects = input.projects.map(project => Project {
    id: project.id,
    calendar: calendar_ids.find(project.calendar, :project, project.id),
  })

  // Then the faults of each task in turn, and last a circle, which ranking finds.
  var trades = Trades(input.crews)
  open_tasks = find_open_tasks(input)
  tasks = resolve_tasks(input, project_ids, task_ids, open_tasks, edit trades)
  planned = Plan {
    hot_season: input.hot_season,
    calendars: input.calendars,
    crews,
    crew_indexes: crew_ids.positions,
    trades: take trades.crews,
    projects,
    tasks: ranked(tasks, input.projects.map(project => project.priority)),
  }

  proof only_open_tasks_need_crews(planned, input, open_tasks)
  planned
}

// Returns the tasks in the caller's order, and adds any trade of theirs that no crew has. This is
// one loop, so that any fault of a task is reported ahead of those of the tasks after it.
fn resolve_tasks(
  input: Portfolio,
  project_ids: Ids,
  task_ids: Ids,
  open_tasks: Set<Id>,
  edit trades: Trades,
) -> List<Task> {
  proved require every id, position in project_ids.positions {
    input.projects.get(position)?.id == id
  }

  proved require every id, position in task_ids.positions { input.tasks.get(position)?.id == id }
  proved require trades.are_of(input.crews)
  claim if succeeds {
    trades.are_of(input.crews) and are_staffed(result, trades, open_tasks)
  }

  claim if succeeds {
    result.size == input.tasks.size and are_resolved(result, input, trades)
  }

  var tasks = List<Task>(), total_hours = 0
  for position, task in input.tasks {
    invariant trades.are_of(input.crews) and are_staffed(tasks, trades, open_tasks)
    invariant tasks.size == position and are_resolved(tasks, input, trades)

    // Every later sum of hours is at most this one, or at most the hours that were worked.
    total_hours = total_hours.checked_add(task.hours) else fail Problem.too_many_hours
    trade = trades.find_or_add(task.trade)
    if trades.crews[trade].is_empty() and open_tasks.has(task.id) {
      fail Problem.no_crew(task.trade, task.id)
    }

    tasks.push(resolve_task(task, position, trade, project_ids, task_ids))
  }

  tasks
}

// Until the tasks are ranked, its prerequisites are positions in the caller's list.
fn resolve_task(
  task: portfolio.Task,
  position: Size,
  trade: Size,
  project_ids: Ids,
  task_ids: Ids,
) -> Task {
  project = project_ids.find(task.project, :task, task.id)
  prerequisites = task.prerequisites.map(id => task_ids.find(id, :task, task.id))
  Task {
    id: task.id,
    position,
    project,
    trade,
    hours: task.hours,
    safe_hours: task.hours - (task.rework_hours else task.hours),
    is_outdoor: task.is_outdoor,
    prerequisites,
    earliest_start: task.earliest_start,
    inspection_delay_days: task.inspection_delay_days,
  }
}

// Task `upper` is `lower`, or has it as a prerequisite, directly or through others.
pub spec fn Plan.is_built_on(self, upper: Size, lower: Size) -> Bool {
  require upper < @tasks.size
  claim if result { lower <= upper }
  decreases upper

  upper == lower
    or any prerequisite in @tasks[upper].prerequisites { @is_built_on(prerequisite, lower) }
}

// Marks the tasks that pass `is_source`, and every task that's built on one of them.
pub fn Plan.downstream(self, is_source: fn(Size) -> Bool) -> List<Bool> {
  claim result.size == @tasks.size
  claim every index, task in @tasks {
    result[index] == (is_source(index) or any earlier in task.prerequisites { result[earlier] })
  }

  var is_marked = List<Bool>()
  for index, task in @tasks {
    is_marked.push(is_source(index) or task.prerequisites.any(earlier => is_marked[earlier]))
  }

  is_marked
}

// Finds where each id of one kind was listed.
type Ids { kind: Kind, positions: Map<Text, Size> }

fn Ids.new(kind: Kind, ids: [Text]) -> Ids {
  claim if succeeds {
    every id, position in result.positions { ids.get(position) == id }
  }

  claim if succeeds {
    every i, id in ids {
      every j in 0..i { ids[j] != id }
    }
  }

  var positions = Map<Text, Size>()
  for position, id in ids {
    if positions.has(id) { fail Problem.duplicate(kind, id) }
    positions[id] = position
  }

  Ids { kind, positions }
}

fn Ids.find(self, id: Str, user_kind: Kind, user: Str) -> Size {
  @positions.get(id) else fail Problem.unknown(@kind, id, user_kind, user)
}

// Sorts tasks by priority, then by the longest chain of hours that starts with each, and then by
// position. A task takes the highest priority of any that's built on it, or a minor project could
// hold up a major one. So a prerequisite always outranks the tasks that need it.
fn ranked(take tasks: List<Task>, project_priorities: [Int]) -> List<Task> {
  proved require every i, task in tasks { task.position == i }
  claim if succeeds {
    result.size == (old tasks).size
      and (every task in result { is_moved(task, result, old tasks) })
      and every position in 0..result.size {
        any task in result { task.position == position }
      }
  }

  needs = Graph.of(tasks, (edit edges, task) => {
    for prerequisite in task.prerequisites { edges.add(prerequisite) }
  })

  prerequisites_first = needs.reverse_toposort() catch cycle {
    fail Problem.cycle(cycle.nodes.map(node => tasks[node].id))
  }

  var priorities = tasks.map(task => project_priorities[task.project])
  var chains: List<Int> = tasks.map(task => Int(task.hours))
  for node in reverse prerequisites_first {
    for prerequisite in tasks[node].prerequisites {
      priorities[prerequisite] = max(priorities[prerequisite], priorities[node])
      chains[prerequisite] = max(chains[prerequisite], tasks[prerequisite].hours + chains[node])
    }
  }

  tasks.sort_by(task => (-i128(priorities[task.position]), -chains[task.position]))

  spec sorted = tasks
  prove every task in sorted { (old tasks).get(task.position) == task }

  var ranks = List<Size>.filled(tasks.size, 0)
  for rank, task in tasks {
    invariant ranks.size == sorted.size and every done in 0..rank {
      sorted.get(ranks[sorted[done].position])?.position == sorted[done].position
    }

    ranks[task.position] = rank
  }

  prove every position, rank in ranks { sorted.get(rank)?.position == position }
  for edit task in tasks {
    task.prerequisites = task.prerequisites.map(position => ranks[position])
  }

  tasks
}
