// Plays a portfolio of construction projects forward day by day.

import json
import time
import ./src/board { starting_board }
import ./src/crew_lists { are_unknown_crews, are_unneeded_crews }
import ./src/defects { Defects }
import ./src/plan { Plan }
import ./src/portfolio { Portfolio }
import ./src/problem { Problem }
import ./src/report { Report }
import ./src/simulation

pub fn simulate(input: Portfolio) -> Report fails Problem uses nothing {
  // A portfolio is played unless it can't be made into a plan, and the report is that of its run.
  claim succeeds == (Plan(input) succeeds)
  claim if Plan(input) returns planned {
    succeeds
      and result.tells(
        planned,
        simulation.play(
          planned,
          Defects.plant(input, planned),
          starting_board(input, planned),
          input.first_day,
          input.last_day,
        ),
      )
  }

  // It begins where the caller said that each task stood.
  claim before simulation.play(planned, _, start, _, _) {
    board.has_the_statuses(input, planned, start)
  }

  // A task whose trade has no crew begins where nothing can reopen it.
  claim before simulation.play(planned, _, start, _, _) {
    every index, task in planned.tasks {
      if planned.trades[task.trade].is_empty() { simulation.is_over(planned, start, index) }
    }
  }

  // A run that could take more than 11,001 days is never begun.
  claim before simulation.play(_, _, _, first_day, last_day) {
    time.days_between(first_day, last_day) + 1 <= 11_001
  }

  claim if succeeds {
    time.days_between(result.first_day, result.last_day) + 1 <= 11_001
  }

  // Nor is one that has a date before 1900 anywhere in it.
  claim before simulation.play(planned, _, start, first_day, last_day) {
    first_day.year >= 1900
      and last_day.year >= 1900
      and planned.has_no_date_before(1900)
      and board.has_no_date_before(start, 1900)
  }

  claim if succeeds { are_unneeded_crews(input, result.unneeded_crews) }
  claim if succeeds { are_unknown_crews(input, result.unknown_crews) }
  claim if succeeds { result.has_no_double_booking() }
  claim if succeeds {
    every project in result.projects { project.is_cautious() }
  }

  checked = Plan(input)
  hidden = Defects.plant(input, checked)
  opening = starting_board(input, checked)
  history = simulation.play(checked, hidden, opening, input.first_day, input.last_day)
  played = Report(input, checked, history)
  proof report.projects_are_cautious(checked, hidden, history, played)
  played
}

// Why a request can't be played, in words for whoever supplied it.
pub data Refusal { message: Text }

// Takes a Portfolio and returns its Report, both as JSON. A field that Portfolio doesn't have is
// refused, since a misspelled one would silently change the dates.
export fn simulate_json(request: [u8]) -> Text fails Refusal uses nothing {
  input = json.decode_strict<Portfolio>(request) catch e { fail Refusal { message: "{e}" } }
  played = simulate(input) catch problem { fail Refusal { message: "{problem}" } }
  json.encode(played)
}
