// Plays a portfolio of construction projects forward day by day.

import ./src/plan { Plan }
import ./src/portfolio { Portfolio, Problem }
import ./src/report { Report }
import ./src/simulation

pub fn simulate(input: Portfolio) -> Report fails Problem {
  checked = Plan(input)
  Report(checked, simulation.play(checked, input.first_day, input.last_day))
}
