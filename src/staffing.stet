// Which crews each trade has.

part staffing_rules

import ./portfolio { Crew }

pub data Trades {
  // Where each trade is in `crews`.
  indexes: Map<Text, Size> = Map(),
  // The positions of each trade's crews, in the caller's order.
  crews: List<List<Size>> = [],
}

pub fn Trades.new(listed: [Crew]) -> Trades {
  claim result.are_of(listed)

  var trades = Trades {}
  for position, crew in listed {
    invariant trades.are_of(listed[..position])

    trade = trades.find_or_add(crew.trade)
    trades.crews[trade].push(position)
  }

  trades
}

// Returns the trade's index. A trade that's new starts with no crews.
pub fn Trades.find_or_add(edit self, name: Str) -> Size {
  index = @indexes.get_or_insert(name, @crews.size)
  if index == @crews.size { @crews.push([]) }
  index
}
