// The shift that's being played, and the clock that drives it.
import ./input { Button }
import ./rules/controls { ticks_per_second }
import ./rules/shift { Shift }

const tick_ms = 1000.0 / F64(ticks_per_second)

// After a stall, the shift picks up where it was and doesn't rush to catch up.
const longest_frame_ms = 250.0

// While it's `ready`, the player can read the first orders, and the clock waits for their first
// move.
pub type Phase = ready | playing | closed

pub var phase = Phase.ready
pub var current = Shift(2)

pub fn press(holder: Str, button: Button) {
  if @phase == :ready { @phase = :playing }
  if @phase == :playing { input.press(holder, button) }
}

task keep_time {
  run while @phase == :playing

  var last_frame = await Window.next_frame()
  var owed_ms = 0.0
  loop {
    now = await Window.next_frame()
    owed_ms += min(now - last_frame, longest_frame_ms)
    last_frame = now

    // Rounding to the nearest tick gives each frame the same number, even if frame times jitter.
    while owed_ms > tick_ms / 2.0 and @phase == :playing {
      owed_ms -= tick_ms
      play_tick()
    }
  }
}

fn play_tick() {
  _ = @current.advance(input.take_controls())
  if @current.is_over() { @phase = :closed }
}
