// Which crews a report has to point out. Only proofs use these.

part of crew_lists

// They're the ids of just the crews whose trade no task has, in the order listed.
pub spec fn are_unneeded_crews(input: Portfolio, ids: [Id]) -> Bool {
  ids == input.crews
    .filter(crew => input.tasks.all(task => task.trade != crew.trade))
    .map(crew => crew.id)
}

// They're just the last crews that aren't among the crews, once each, in the order first named.
pub spec fn are_unknown_crews(input: Portfolio, ids: [Id]) -> Bool {
  (every id in ids {
    first_to_name(input, id) < input.tasks.size and not has_crew(input, id)
  })
    and (every task in input.tasks {
      if task.status?.last_crew is some(id) { has_crew(input, id) or ids.has(id) }
    })
    and every i, id in ids {
      every j in 0..i { first_to_name(input, ids[j]) < first_to_name(input, id) }
    }
}

pub spec fn has_crew(input: Portfolio, id: Id) -> Bool {
  any crew in input.crews { crew.id == id }
}

// Where the first task with this last crew is listed, or the number of tasks if there's none.
pub spec fn first_to_name(input: Portfolio, id: Id) -> Int {
  input.tasks.find_where(task => task.status?.last_crew == id) else input.tasks.size
}
