import ./samples { date, in_clinic, portfolio_of, task }

fn all_finished(plan: Plan) -> List<Progress> {
  plan.tasks.map(planned => Progress {
    stage: :finished(date("2027-01-03").day_number()),
    hours_done: planned.hours,
  })
}

test "the faulty task and what stands on it are reopened, in any project, and nothing else" {
  plan = Plan(portfolio_of([
    task("survey", 80),
    task("slab", 70, ["survey"]),
    task("walls", 60, ["slab"]),
    in_clinic(task("bridge", 50, ["walls", "slab"])),
    task("fence", 40, ["survey"]),
    task("sign", 30),
  ]))

  before = all_finished(plan)
  var board = copy before
  losses = reopen(plan, edit board, 1)
  expect losses.map(loss => (plan.tasks[loss.task].id, loss.hours))
    == [("slab", 70), ("walls", 60), ("bridge", 50)]
  expect board[1] == Progress { stage: :unfinished, hours_done: 0, hours_to_redo: 70 }
  expect board[0] == before[0] and board[4..] == before[4..]
}

test "a task loses only what it has done of its rework hours" {
  var input = portfolio_of([task("slab", 20), task("walls", 20, ["slab"])])
  for edit listed in input.tasks { listed.rework_hours = 5 }
  plan = Plan(input)
  (done, lost) = each((0, 0), (15, 0), (16, 1), (19, 4))
  var board = all_finished(plan)
  board[1] = Progress { hours_done: done }
  losses = reopen(plan, edit board, 0)
  expect board.map(progress => progress.hours_done) == [15, done - lost]
  expect losses.size == if lost > 0 { 2 } else { 1 }
}
