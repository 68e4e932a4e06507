// Which of the player's runs are kept. In a list of them, the newest is last.
import json { Json }
import ./ghost { Ghost }
import ./shift { Seed }

const shifts_remembered = 200

pub data BestRun { seed: Int, total: Int, tape: Text }
BestRun is Json

fn BestRun.ghost(self) -> Ghost? { Ghost.summon(try Seed.of(@seed), @tape) }

pub fn saved_ghost(runs: [BestRun], seed: Int) -> Ghost? {
  (try runs.first_where(run => run.seed == seed)).ghost()
}

// Even a ghost who takes $0 is better than none.
spec fn worth(found: Ghost?) -> Int { found?.total else -1 }

// Keeps a run, unless there's already one of that shift which is as good.
pub fn keep_if_best(edit runs: List<BestRun>, latest: BestRun) {
  spec is_best = every run in old runs { run.seed != latest.seed or run.total < latest.total }
  spec others = (old runs).filter(run => run.seed != latest.seed)
  claim if not is_best { runs == old runs }

  // Another shift is forgotten only to make room, and then it's the oldest.
  claim if is_best and others.size < 200 { runs == others + [latest] }
  claim if is_best and others.size >= 200 { runs == others[1..] + [latest] }

  // The player always has a ghost that's as good as the run they've just made, and the list doesn't
  // grow past its limit.
  claim any run in runs { run.seed == latest.seed and run.total >= latest.total }
  claim runs.size <= max((old runs).size, 200)

  // The ghost that they'll race is the better of the one they had and the one they've just made.
  claim worth(saved_ghost(runs, latest.seed))
    == max(worth(saved_ghost(old runs, latest.seed)), worth(latest.ghost()))

  if runs.any(run => run.seed == latest.seed and run.total >= latest.total) { return }
  runs.retain(run => run.seed != latest.seed)
  runs.push(latest)
  if runs.size > shifts_remembered { _ = runs.remove(0) }
}
