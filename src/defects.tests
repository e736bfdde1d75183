import ./portfolio { Task }
import ./samples { portfolio_of, task }

fn risky(id: Str, defect_chance: Chance) -> Task { Task { ..task(id, 8), defect_chance } }

fn planted(input: Portfolio) -> Defects { Defects.plant(input, Plan(input)) }

fn verdicts(defects: Defects, index: Size) -> List<Bool> {
  List.filled_by(64, inspections => defects.is_faulty(index, inspections))
}

test "a chance of 0 is never, and 1 is always" (seed: u64) {
  defects = planted(Portfolio { ..portfolio_of([risky("a", 0.0), risky("b", 1.0)]), seed })
  expect not verdicts(defects, 0).has(true) and not verdicts(defects, 1).has(false)
}

test "defects come at the given rate, over tasks, inspections and seeds" {
  many = planted(portfolio_of(List.filled_by(2_000, index => risky("task {index}", 0.25))))
  over_tasks = List.filled_by(2_000, index => many.is_faulty(index, 0))
  over_inspections = List.filled_by(2_000, inspections => many.is_faulty(0, inspections))
  over_seeds = List.filled_by(2_000, seed => {
    planted(Portfolio { ..portfolio_of([risky("a", 0.25)]), seed: u64(seed) }).is_faulty(0, 0)
  })

  // That's three standard deviations on each side of 500.
  for draws in [over_tasks, over_inspections, over_seeds] {
    expect 442 <= draws.count(is_faulty => is_faulty) <= 558
  }
}

test "a task's defects don't depend on the rest of the portfolio" (seed: u64) {
  alone = Portfolio { ..portfolio_of([risky("roof", 0.5)]), seed }
  crowded = Portfolio { ..alone, tasks: [risky("gate", 0.5), risky("roof", 0.5), task("hall", 99)] }
  expect Plan(crowded).tasks.map(planned => planned.id) == ["hall", "gate", "roof"]
  expect verdicts(planted(alone), 0) == verdicts(planted(crowded), 2)
  expect verdicts(planted(alone), 0) != verdicts(planted(crowded), 1)
}

// These are FNV's published values.
expect fnv1a("") == 0xcbf2_9ce4_8422_2325
expect fnv1a("foobar") == 0x8594_4171_f739_67e8
