import test_tabs { BrowserTab, css, wait }
import ./helpers { armload, climb, clock_in, grab, hold, ladder_x, open_muted, position, rung }

with test_tabs

test "the wall has six bays of thirty boxes, each under its price" {
  tab = clock_in()
  expect tab.count(css(".shelved .carton")) == 180
  expect tab.count(css(".shelved .carton.style-boots")) == 30
  expect tab.texts(css(".style-boots .sign-words")) == ["Boots $60"]
}

test "she kicks off, climbs while she coasts, and slides down to stop" {
  tab = clock_in()
  hold(tab, "right", 700ms)
  kicked_to = ladder_x(tab)
  climb(tab, 5)
  expect rung(tab) == 5.0 and ladder_x(tab) > kicked_to + 250.0
  hold(tab, "down", 1s)
  stopped_at = ladder_x(tab)
  wait(1s)
  expect rung(tab) == 0.0 and ladder_x(tab) == stopped_at
}

test "kicking from one rung up gets her nowhere" {
  tab = clock_in()
  climb(tab, 1)
  hold(tab, "right", 1s)
  expect ladder_x(tab) == 380.0
}

test "a grab moves the marked box from the wall to her arms, once for each press" {
  tab = clock_in()
  expect tab.count(css(".reach")) == 0
  climb(tab, 4)
  expect position(tab, ".reach") == (420.0, 426.0)
  tab.key_down("space")
  wait(300ms)
  tab.key_repeat("space")
  wait(300ms)
  expect armload(tab) == ["6½"] and tab.count(css(".shelved .carton")) == 179
  expect position(tab, ".reach") == (420.0, 474.0)
}

test "her glove and the boxes are drawn where a grab measures them" {
  tab = clock_in()
  climb(tab, 4)

  // From the floor at 690, box 12 is 264 up. So is her hand, which is 6 to the right of it.
  expect position(tab, ".shelved > g:nth-child(13)") == (420.0, 426.0)
  expect tab.texts(css(".shelved > g:nth-child(13) text")) == ["6½"]
  expect (ladder_x(tab), position(tab, ".clerk").1) == (380.0, 482.0)
  expect tab.count(css(".glove[cx='46'][cy='-56']")) == 1
}

test "she can grab while she's holding a key to climb, slide or kick" {
  tab = clock_in()
  climb(tab, 8)
  tab.key_down(each("up", "down", "left", "right"))
  wait(50ms)
  grab(tab)
  expect armload(tab).size == 1
}

test "a crash puts her box on the floor" {
  tab = clock_in()
  hold(tab, "right", 2s)
  hold(tab, "up", 300ms)
  grab(tab)
  expect armload(tab).size == 1
  wait(1s)
  expect armload(tab).is_empty() and tab.count(css(".shelved .carton")) == 179
  expect position(tab, ".fallen > g") == (1406.0, 672.0)
}

test "with two keys down for one move, letting go of one doesn't stop it" {
  tab = clock_in()
  tab.key_down("w")
  hold(tab, "up", 100ms)
  wait(3s)
  expect rung(tab) == 11.0
}

// These three each have their own part of the window, so any other words would lie over them.
fn expect_only_the_game(tab: BrowserTab) {
  expect tab.texts(css("body")) == [tab.texts(css("main > :is(header, .stage, footer)")).join(" ")]
}

// After whatever brought her here, she changes the sound and begins.
fn start_work(tab: BrowserTab) {
  expect_only_the_game(tab)
  tab.tap("Mute")
  expect_only_the_game(tab)
  tab.tap("Slide, brake")
  wait(1s)
  expect_only_the_game(tab)
}

test "however she comes to be at work, and whatever she was told before, nothing else shows" {
  set_time_limit(300s)
  tab = open_muted("/?shift=2#ghost=3.a144")
  tab.set_frame_rate(4)
  tab.set_storage_full(each(false, true))
  tab.tap("Mute")
  tab.tap("Clock in")
  start_work(tab)
  for way_back in ["Back to work", "Start over"] {
    tab.tap("Pause")
    tab.tap(way_back)
    start_work(tab)
  }

  for way_back in [["Race your ghost"][..], ["Pick another shift", "Clock in"][..]] {
    wait(122s)
    tab.tap("Challenge a friend")
    for button in way_back { tab.tap(button) }
    start_work(tab)
  }
}

test "clicking and typing at random breaks nothing" {
  set_time_limit(300s)
  tab = clock_in()
  tab.set_frame_rate(5)
  tab.run_random_steps(40)
}
