import ./samples { crew, date, in_clinic, portfolio_of, task }

fn ranking(input: Portfolio) -> List<Text> { Plan(input).tasks.map(ranked_task => ranked_task.id) }

test "tasks rank by priority, then by the work that follows them, then as listed" {
  input = portfolio_of([
    task("paint", 20),
    task("fence", 20),
    task("walls", 16, ["slab"]),
    task("slab", 8),
    in_clinic(task("sign", 1)),
  ])

  expect ranking(input) == ["sign", "slab", "paint", "fence", "walls"]
  expect Plan(input).tasks[4].prerequisites == [1]
}

test "a task inherits the priority of a project that needs it, however indirectly" {
  expect ranking(portfolio_of([
    task("hall", 900),
    in_clinic(task("ward", 8, ["road"])),
    task("road", 8, ["survey"]),
    task("survey", 8),
  ])) == ["survey", "road", "ward", "hall"]
}

test "any priority can be ranked" {
  var input = portfolio_of([task("a", 1), in_clinic(task("b", 1))])
  input.projects[0].priority = Int.min_value()
  input.projects[1].priority = Int.max_value()
  expect ranking(input) == ["b", "a"]
}

test "crews are grouped by trade" {
  crews = [crew("a"), crew("b", "welder"), crew("c")]
  expect Plan(Portfolio { ..portfolio_of([]), crews }).trades == [[0, 2], [1]]
}

test "an id can't be used twice" {
  good = portfolio_of([task("a", 1)])
  expect Plan(Portfolio { ..good, tasks: good.tasks + good.tasks }) fails :duplicate(:task, "a")
  expect Plan(Portfolio { ..good, crews: good.crews + good.crews }) fails :duplicate(
    :crew,
    "masons",
  )
  expect Plan(Portfolio { ..good, projects: good.projects + good.projects }) fails :duplicate(
    :project,
    "school",
  )
  expect Plan(Portfolio { ..good, calendars: good.calendars + good.calendars }) fails :duplicate(
    :calendar,
    "standard",
  )
}

test "whatever is named has to exist" {
  good = portfolio_of([task("a", 1)])
  expect Plan(portfolio_of([task("a", 1, ["b"])])) fails :unknown(:task, "b", :task, "a")
  expect Plan(Portfolio { ..good, projects: [] }) fails :unknown(:project, "school", :task, "a")
  expect Plan(Portfolio { ..good, calendars: [] }) fails :unknown(
    :calendar,
    "standard",
    :crew,
    "masons",
  )
  expect Plan(Portfolio { ..good, calendars: [], crews: [] }) fails :unknown(
    :calendar,
    "standard",
    :project,
    "school",
  )
  expect Plan(Portfolio { ..good, crews: [] }) fails :no_crew("mason", "a")
}

test "prerequisites can't go in a circle" {
  expect Plan(portfolio_of([task("a", 1, ["a"])])) fails :cycle(["a"])
  expect Plan(portfolio_of([
    task("c", 1, ["a"]),
    task("a", 1, ["b"]),
    task("b", 1, ["a"]),
  ])) fails :cycle(["a", "b"])
}

test "the hours have to fit in an Int" {
  huge = task("a", Int.max_value() - 1)
  expect ranking(portfolio_of([huge, task("b", 1, ["a"])])) == ["a", "b"]
  expect Plan(portfolio_of([huge, task("b", 2)])) fails :too_many_hours
}

fn accepted_dig(id: Str, after: List<portfolio.Id> = []) -> portfolio.Task {
  done = date("2027-01-02")
  status = portfolio.Status { hours_done: 8, finished_on: done, accepted_on: done }
  portfolio.Task { ..task(id, 8, after), trade: "earthworks", status }
}

test "work that could be reopened from another project needs a crew, even with no odds of it" {
  input = portfolio_of([accepted_dig("a"), accepted_dig("b", ["c"]), in_clinic(task("c", 8))])
  expect Plan(input) fails :no_crew("earthworks", "b")
}

test "a missing crew is reported ahead of a later task's fault, and of a circle" {
  later = each(task("b", 8, ["nothing"]), task("b", 8, ["a"]), task("b", Int.max_value()))
  expect Plan(portfolio_of([accepted_dig("a", ["b"]), later])) fails :no_crew("earthworks", "a")
}

test "accepted work with no crew still needs prerequisites that exist, and no circle" {
  expect Plan(portfolio_of([accepted_dig("a", ["b"])])) fails :unknown(:task, "b", :task, "a")
  expect Plan(portfolio_of([accepted_dig("a", ["a"])])) fails :cycle(["a"])
}
