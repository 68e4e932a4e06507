// The page's address says which shift is on, so that a reload or a link gets the same one.
import locale
import router
import ./rules/shift { Seed }

// The shift of the day is numbered by its date, as in 20270301.
pub var todays_seed = seed_of_today()

pub live seed = named_seed() else @todays_seed

fn seed_of_today() -> Seed {
  date = locale.local_date(Clock.now()) else return 1
  Seed.of(date.year * 10_000 + date.month * 100 + date.day) else 1
}

fn named_seed() -> Seed? { Seed.of(try router.query("shift")?.to_int()) }

pub fn choose(chosen: Seed) {
  if chosen != @seed { router.push("?shift={chosen}") }
}
