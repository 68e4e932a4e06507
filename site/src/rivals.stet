// The ghosts that there are to race: the player's best on each shift, and one that came in a link.
import storage
import ./address
import ./rules/best_runs { BestRun, keep_if_best, saved_ghost }
import ./rules/ghost { Ghost }
import ./rules/shift { Seed, closing_tick }
import ./rules/tape { is_from_other_rules }

pub data Rival { ghost: Ghost, is_friend: Bool }

pub fn Rival.name(self) -> Text {
  if @is_friend { "your friend's ghost" } else { "your ghost" }
}

// The newest is last. Stet's notice of a failed save would cover the buttons, so the receipt tells.
live best_runs = storage.slot("best-runs", List<BestRun>(), shows_notice: false)
pub live is_unsaved = @best_runs.has_failed

live own_ghost = saved_ghost(@best_runs.value, address.seed)
live friends_ghost = summon(address.linked_seed, address.tape)

pub live is_link_from_other_rules = address.linked_seed is not none
  and address.tape is some(text)
  and is_from_other_rules(text, closing_tick)

pub live is_link_broken =
  address.tape is not none and @friends_ghost is none and not @is_link_from_other_rules

// Who the player will race if they clock in now.
pub live next = @friends_ghost.map(found => Rival { ghost: found, is_friend: true })
  else @own_ghost.map(found => Rival { ghost: found, is_friend: false })

// A tape means nothing without the number of the shift that it was recorded on.
fn summon(seed: Seed?, tape: Text?) -> Ghost? { Ghost.summon(try seed, try tape) }

pub fn remember(seed: Int, total: Int, tape: Str) {
  latest = BestRun { seed, total, tape }
  @best_runs.change(runs => keep_if_best(edit runs, latest))
}
