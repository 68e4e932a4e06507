// The shift that's being played, and the clock that drives it.
import router
import ./address
import ./input { Button }
import ./news { News }
import ./rivals { Rival }
import ./rules/autopilot
import ./rules/controls { Controls, ticks_per_second }
import ./rules/receipt { Receipt }
import ./rules/shift { Seed, Shift }
import ./rules/tape { Tape }
import ./sound

const tick_ms = 1000.0 / F64(ticks_per_second)
const news_ticks = ticks_per_second * 3 / 2

// After a stall, the shift picks up where it was and doesn't rush to catch up.
const longest_frame_ms = 250.0

// The autopilot plays during the `welcome`. When a shift is `ready`, the player can read the first
// orders, and the clock waits for their first move.
pub type Phase = welcome | ready | playing | paused | closed

pub var phase = Phase.welcome
pub var current = Shift(address.seed)
pub var recording = Tape()
var racing: Rival? = none
pub var recent = List<News>()
var news_count = 0

// Who's raced is settled only when the clock starts, since a link may be opened until then.
pub live rival = if @phase != :welcome and @current.tick == 0 { rivals.next } else { @racing }
pub live ghost_shift = @rival.map(raced => raced.ghost.shift)
pub live is_at_work = @phase is :ready | :playing

var prefers_stillness = Window.matches_media("(prefers-reduced-motion: reduce)")
live is_clock_running = @phase == :playing or (@phase == :welcome and not @prefers_stillness)

fn open_shop(seed: Seed, next: Phase) {
  @current = Shift(seed)
  @recording = Tape()
  @racing = none
  @recent = []
  @phase = next
  input.release_all()
}

pub fn clock_in(seed: Seed) {
  sound.wake()
  address.choose(seed)
  open_shop(seed, :ready)
}

pub fn start_over() { open_shop(address.seed, :ready) }

pub fn leave() { open_shop(address.seed, :welcome) }

pub fn press(holder: Str, button: Button) {
  if @phase == :ready { @phase = :playing }
  if @phase == :playing { input.press(holder, button) }
}

// A key that's let go during a pause isn't reported, so they're all let go now.
pub fn pause() {
  if @is_at_work { @phase = :paused }
  input.release_all()
}

pub fn resume() {
  if @phase == :paused {
    @phase = if @current.tick == 0 { :ready } else { :playing }
  }
}

task follow_address {
  restart on address.seed

  if address.seed != @current.shop.seed { leave() }
}

task pause_when_away {
  run while @phase == :playing

  await Window.wait_for(["blur", "visibilitychange"])
  pause()
}

task guard_the_run {
  run while @phase is :playing | :paused and @current.tick > 0

  await router.ask_before_leaving("Leave this shift? A run is kept only if you finish it.")
}

task keep_time {
  run while @is_clock_running

  var last_frame = await Window.next_frame()
  var owed_ms = 0.0
  loop {
    now = await Window.next_frame()
    owed_ms += min(now - last_frame, longest_frame_ms)
    last_frame = now

    // Rounding to the nearest tick gives each frame the same number, even if frame times jitter.
    while owed_ms > tick_ms / 2.0 and @is_clock_running {
      owed_ms -= tick_ms
      if @phase == :welcome { demonstrate() } else { play_tick() }
    }
  }
}

fn play_tick() {
  if @current.tick == 0 { @racing = rivals.next }
  asked = input.take_controls()
  @recording.record(asked)
  advance(asked)
  if edit @racing is some(raced) { raced.ghost.advance() }
  if @current.is_over() { close_shop() }
}

fn close_shop() {
  @phase = :closed
  input.release_all()
  sound.ring_closing_bell()
  rivals.remember(@current.shop.seed, Receipt(@current.shop).total(), @recording.to_text())
}

fn demonstrate() {
  advance(autopilot.steer(@current))
  if @current.is_over() { leave() }
}

fn advance(asked: Controls) {
  happenings = @current.advance(asked)
  tick = @current.tick
  if @recent.first() is some(oldest) and tick - oldest.tick > news_ticks { _ = @recent.remove(0) }
  if @phase == :playing { sound.announce(happenings) }
  for happening in happenings {
    @news_count += 1
    @recent.push(News { id: @news_count, happening, tick, hand: @current.ladder.hand() })
  }
}
