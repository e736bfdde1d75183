// Which crews each trade has, and which tasks need one.

part staffing_rules

import graph
import ./portfolio { Crew, Id, Portfolio }

pub data Trades {
  // Where each trade is in `crews`.
  indexes: Map<Text, Size> = Map(),
  // The positions of each trade's crews, in the caller's order.
  crews: List<List<Size>> = [],
}

pub fn Trades.new(listed: [Crew]) -> Trades {
  claim result.are_of(listed)

  var trades = Trades {}
  for position, crew in listed {
    invariant trades.are_of(listed[..position])

    trade = trades.find_or_add(crew.trade)
    trades.crews[trade].push(position)
  }

  trades
}

// Returns the trade's index. A trade that's new starts with no crews.
pub fn Trades.find_or_add(edit self, name: Str) -> Size {
  index = @indexes.get_or_insert(name, @crews.size)
  if index == @crews.size { @crews.push([]) }
  index
}

// The tasks that don't start out accepted, and all that's built on them. No other can be reopened.
// This comes before prerequisites are checked, so it has to allow for unknown ones, and a circle.
pub fn find_open_tasks(input: Portfolio) -> Set<Id> {
  claim has_no_open_task_outside(input, result)

  var unaccepted = List<Id>(), accepted_above = Map<Id, List<Id>>()
  for position, task in input.tasks {
    invariant every known in input.tasks[..position] {
      if known.status?.accepted_on is none {
        unaccepted.has(known.id)
      } else {
        every id in known.prerequisites {
          accepted_above.get(id) is some(above) and above.has(known.id)
        }
      }
    }

    if task.status?.accepted_on is none {
      unaccepted.push(task.id)
    } else {
      for id in task.prerequisites { accepted_above.get_or_insert(id, []).push(task.id) }
    }
  }

  graph.reachable(unaccepted, id => accepted_above.get(id) else [])
}
