// The ghosts that there are to race: the player's best on each shift, and one that came in a link.
import json { Json }
import storage
import ./address
import ./rules/ghost { Ghost }

const shifts_remembered = 200

data BestRun { seed: Int, total: Int, tape: Text }
BestRun is Json

pub data Rival { ghost: Ghost, is_friend: Bool }

pub fn Rival.name(self) -> Text {
  if @is_friend { "your friend's ghost" } else { "your ghost" }
}

// The newest is last.
live best_runs = storage.slot("best-runs", List<BestRun>())

live own_ghost = summon(@best_runs.value.first_where(run => run.seed == address.seed)?.tape)
live friends_ghost = summon(address.tape)

pub live is_link_broken = address.tape is not none and @friends_ghost is none

// Who the player will race if they clock in now.
pub live next = @friends_ghost.map(found => Rival { ghost: found, is_friend: true })
  else @own_ghost.map(found => Rival { ghost: found, is_friend: false })

fn summon(tape: Text?) -> Ghost? { Ghost.summon(address.seed, try tape) }

// Keeps a run, unless there's already one of that shift which is as good.
pub fn remember(seed: Int, total: Int, tape: Str) {
  @best_runs.change(runs => {
    if runs.any(run => run.seed == seed and run.total >= total) { return }
    runs.retain(run => run.seed != seed)
    runs.push(BestRun { seed, total, tape })
    if runs.size > shifts_remembered { _ = runs.remove(0) }
  })
}
