import test_tabs { BrowserTab, css, wait }
import ../helpers { armload, climb, clock_in, grab, hold, position }
import ../performer { perform }
import ../rules/recordings { idle_after }

with test_tabs

test "the clock waits for the first move" {
  tab = clock_in()
  wait(5s)
  expect tab.texts(css(".clock")) == ["2:00"]
  tab.press("right")
  wait(3500ms)
  expect tab.texts(css(".clock")) == ["1:57"]
}

test "the clock runs as fast on any screen, but doesn't rush to make up for a stall" {
  (frame_rate, clock) = each((144, "1:56"), (30, "1:56"), (1, "1:59"))
  tab = clock_in()
  tab.set_frame_rate(frame_rate)
  tab.press("down")
  wait(4100ms)
  expect tab.texts(css(".clock")) == [clock]
}

test "the clock turns red for the last ten seconds" {
  set_time_limit(120s)
  (tick, clock, is_red) = each((13_199, "0:11", false), (13_200, "0:10", true))
  tab = perform(idle_after(2, "i1"), last_tick: tick)
  expect tab.texts(css(".clock")) == [clock] and tab.count(css(".urgent .clock")) == Int(is_red)
}

// She rolls off the rug, loads up at a standstill, and then gives one kick to the right.
fn kick_with(tab: BrowserTab, boxes: Int) {
  tab.press("right")
  climb(tab, 4)
  wait(2s)
  for taken in 0..boxes {
    if taken == 3 { climb(tab, 3) }
    grab(tab)
  }

  hold(tab, "down", 2s)
  tab.press("right")
  wait(230ms)
}

// The kick rocks her by about 11,450 units, which is 11.45% of a spill for each box and one more.
test "the same kick swings the needle and the pile further with more boxes" {
  set_time_limit(120s)
  (boxes, percent) = each((0, 0), (1, 22), (3, 45), (6, 80))
  tab = clock_in()
  kick_with(tab, boxes)
  expect armload(tab).size == boxes
  expect tab.name_of(css(".scoreboard svg")) == "{percent}% of the way to a spill"
  expect tab.attribute(css(".needle"), "transform") == "rotate({-percent * 2 / 3})"
  if boxes > 0 {
    (x, _) = position(tab, ".armload > g:first-child")
    expect (x - (-46.0 - 0.08 * F64(percent))).abs() < 0.08
  }
}
