// The page's address says which shift is on, so that a reload or a link gets the same one.
// One that names no shift gets the day's.
import browser
import locale
import router
import ./rules/shift { Seed }

// An address that names no shift keeps this one, so that midnight doesn't end a run.
var seed_at_load = seed_of_today()

pub live linked_seed = named_seed()
pub live seed = @linked_seed else @seed_at_load

// A friend's tape is in the fragment, which isn't sent to the server, since it can be long.
pub live tape: Text? = router.fragment().strip_prefix("ghost=").map(text => Text(text))

// The shift of the day is numbered by its date, as in 20270301.
pub fn seed_of_today() -> Seed {
  date = locale.local_date(Clock.now()) else return 1
  Seed.of(date.year * 10_000 + date.month * 100 + date.day) else 1
}

fn named_seed() -> Seed? { Seed.of(try router.query("shift")?.to_int()) }

pub fn choose(chosen: Seed) {
  if chosen != @seed { router.push("?shift={chosen}") }
}

pub fn dismiss_ghost() { router.push("?shift={@seed}") }

pub fn challenge_link(own_tape: Str) -> Text {
  "{window.location.origin}{window.location.pathname}?shift={@seed}#ghost={own_tape}"
}
