// The hidden defects. Only this module knows the seed and the odds, which is what keeps them from
// the plan, the board and the code that assigns crews.

part defects_rules

import random
import ./board { Progress }
import ./plan { Plan }
import ./portfolio { Chance, Portfolio }

// One lottery for each task, in the plan's order.
pub type Defects { lotteries: List<Lottery> }

// The key comes from the seed and the task's id alone. So if the office adds a crew or moves a
// task to see what would happen, each task's nth inspection still comes out the same.
data Lottery { key: u64, chance: Chance }

pub spec fn Defects.covers(self, plan: Plan) -> Bool { @lotteries.size == plan.tasks.size }

pub fn Defects.plant(input: Portfolio, plan: Plan) -> Defects {
  claim result.covers(plan)

  // Each task draws at its own odds, however the plan has ranked it.
  claim every i, task in plan.tasks {
    identical(result.lotteries[i].chance, input.tasks[task.position].defect_chance)
  }

  var rng = random.new(input.seed)
  seed_key = rng.next()
  Defects {
    lotteries: plan.tasks.map(task => Lottery {
      key: seed_key ^ fnv1a(task.id),
      chance: input.tasks[task.position].defect_chance,
    }),
  }
}

// Says whether the work that a task does for its next inspection is faulty. A mistake is only put
// right once an inspector has pointed it out, so work that's torn out before that repeats it.
pub fn Defects.is_faulty(self, task: Size, inspections_so_far: Int) -> Bool {
  // Work with no chance of a defect never fails, and work with every chance never passes.
  claim if @lotteries[task].chance == 0.0 { not result }
  claim if @lotteries[task].chance == 1.0 { result }

  lottery = @lotteries[task]
  var rng = random.stream(lottery.key, inspections_so_far)
  rng.float() < lottery.chance
}

// Returns the hours of each task that no inspection will ever send back. The caller keeps each
// task's next draw in `would_fail`, since making them all every day would slow a run by a fifth.
pub fn Defects.true_hours(self, plan: Plan, board: [Progress], would_fail: [Bool]) -> List<Int> {
  proved require board.size == plan.tasks.size, @covers(plan), @are_next_draws(board, would_fail)
  claim result.size == board.size
  claim every task, hours in result { hours <= board[task].hours_done }
  claim every task, hours in result { hours == @lasting_hours(plan, board, task) }

  // This includes work that hasn't begun, since a status can put other work on top of it.
  is_doomed = plan.downstream(task => would_fail[task] and not board[task].is_accepted())
  proof marks_are_doomed(plan, self, board, is_doomed, plan.tasks.size)
  List.filled_by(plan.tasks.size, task => {
    hours_done = board[task].hours_done
    if is_doomed[task] { min(hours_done, plan.tasks[task].safe_hours) } else { hours_done }
  })
}

// A fixed hash, so that a seed means the same in every build.
fn fnv1a(bytes: [u8]) -> u64 {
  var hash: u64 = 0xcbf2_9ce4_8422_2325
  for byte in bytes { hash = (hash ^ u64(byte)) *% 0x100_0000_01b3 }
  hash
}
