// How crews have to be grouped, and which tasks may go without one. Only proofs use these.

part of staffing

// Each trade has an index of its own, and the list there has just the crews of that trade.
pub spec fn Trades.are_of(self, listed: [Crew]) -> Bool {
  (every crew in listed { @indexes.has(crew.trade) }) and every name, index in @indexes {
    index < @crews.size
      and (every other, other_index in @indexes { other == name or other_index != index })
      and (every crew in @crews[index] { crew < listed.size and listed[crew].trade == name })
      and every i, crew in listed {
        if crew.trade == name { @crews[index].has(i) }
      }
  }
}

// Any task that isn't among the ids starts out accepted, and its prerequisites aren't among them.
pub spec fn has_no_open_task_outside(input: Portfolio, ids: Set<Id>) -> Bool {
  every task in input.tasks {
    if not ids.has(task.id) {
      task.status?.accepted_on is not none and every id in task.prerequisites { not ids.has(id) }
    }
  }
}
