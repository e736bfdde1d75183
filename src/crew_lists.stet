// The report's two lists of crews, which point out names that may be misspelled.

part crew_lists_rules

import ./portfolio { Id, Portfolio }

// The crews whose trade no task has. They aren't refused, since a crew may just be spare.
pub fn unneeded_crews(input: Portfolio) -> List<Id> {
  claim are_unneeded_crews(input, result)

  needed = Set.of(input.tasks.map(task => task.trade))
  input.crews.filter(crew => not needed.has(crew.trade)).map(crew => crew.id)
}

// The last crews that aren't in the portfolio. They aren't refused, since a crew may have left.
pub fn unknown_crews(input: Portfolio) -> List<Id> {
  claim are_unknown_crews(input, result)

  var seen = Set.of(input.crews.map(crew => crew.id)), unknown = List<Id>()
  for position, task in input.tasks {
    invariant every id in seen { has_crew(input, id) or unknown.has(id) }
    invariant every crew in input.crews { seen.has(crew.id) }
    invariant every i in 0..position {
      if input.tasks[i].status?.last_crew is some(id) { seen.has(id) }
    }

    invariant every id in unknown {
      first_to_name(input, id) < position and not has_crew(input, id)
    }

    invariant every i, id in unknown {
      every j in 0..i { first_to_name(input, unknown[j]) < first_to_name(input, id) }
    }

    if task.status?.last_crew is some(id) and seen.add(id) { unknown.push(id) }
  }

  unknown
}
