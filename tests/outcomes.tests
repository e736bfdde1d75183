// Puts what came of a portfolio into words that a test can compare.

import /crewsim { simulate }
import /src/portfolio { Portfolio }

// Returns none if the portfolio is played.
pub fn refusal(input: Portfolio) -> Text? {
  _ = simulate(input) catch problem { return "{problem}" }
  none
}
