// Which of the player's runs are kept. In a list of them, the newest is last.
import json { Json }
import ./ghost { Ghost }
import ./shift { Seed }

const shifts_remembered = 200

// A run is judged by playing its tape, so one from another edition of the rules counts for nothing.
// Only older builds of the page read `total`, and they can't load a list that's without it.
pub data BestRun { seed: Int, total: Int, tape: Text }
BestRun is Json

fn BestRun.ghost(self) -> Ghost? { Ghost.summon(try Seed.of(@seed), @tape) }

pub fn saved_ghost(runs: [BestRun], seed: Int) -> Ghost? {
  (try runs.first_where(run => run.seed == seed)).ghost()
}

// Even a ghost who takes $0 is better than none.
spec fn worth(found: Ghost?) -> Int { found?.total else -1 }

// Keeps a run, unless the saved ghost of that shift is as good.
pub fn keep_if_best(edit runs: List<BestRun>, latest: BestRun) {
  spec to_beat = worth(saved_ghost(old runs, latest.seed))
  spec is_best = worth(latest.ghost()) > to_beat
  spec others = (old runs).filter(run => run.seed != latest.seed)

  // Best runs: nothing changes unless this one takes more.
  claim if not is_best { runs == old runs }

  // Another shift is forgotten only to make room, and then it's the oldest.
  claim if is_best and others.size < 200 { runs == others + [latest] }
  claim if is_best and others.size >= 200 { runs == others[1..] + [latest] }

  // Those cover this one, which stays so that no new way of making room can let the list grow.
  claim runs.size <= max((old runs).size, 200)

  // The ghost that they'll race is the better of the one they had and the one they've just made.
  claim worth(saved_ghost(runs, latest.seed)) == max(to_beat, worth(latest.ghost()))

  made = latest.ghost() else panic("only a finished shift is handed in")
  if saved_ghost(runs, latest.seed) is some(saved) and saved.total >= made.total { return }
  runs.retain(run => run.seed != latest.seed)
  runs.push(latest)
  if runs.size > shifts_remembered { _ = runs.remove(0) }
}
