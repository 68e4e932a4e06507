import test_tabs { BrowserTab, css, wait }
import ../helpers { armload, climb, clock_in, grab, hold, ladder_x, rung }

with test_tabs

fn advice(tab: BrowserTab) -> Text { tab.texts(css(".advice")).join("") }

test "doing as the advice says makes a sale" {
  tab = clock_in()
  expect advice(tab) == "The clock starts with your first move."
  climb(tab, 3)
  expect advice(tab) == "Stalled. Slide down for another kick."
  tab.key_down("left")
  expect advice(tab) == "Too high to kick! Slide down to the bottom rung."
  tab.key_up("left")
  climb(tab, 1)
  expect advice(tab) == "That's the one. Snatch it!"
  grab(tab)
  expect advice(tab) == "Slide down and brake on the rug to sell."
  hold(tab, "down", 600ms)
  expect advice(tab) == "Kick toward a lit box." and tab.texts(css(".till")) == ["$30"]
}

test "a wrong box and a spill each get their advice" {
  tab = clock_in()
  hold(tab, "right", 2s)
  expect advice(tab) == "Climb while you coast."
  hold(tab, "up", 300ms)
  grab(tab)
  expect advice(tab) == "Nobody's waiting for that. Stop on the rug to send it back."
  wait(1s)
  expect advice(tab) == "Grab fallen boxes from the bottom rung, or they're $10 each at closing."
}

test "two thumbs can kick, climb and snatch, and an interrupted touch lets go" {
  set_time_limit(120s)
  tab = clock_in()
  tab.finger_down("Kick right", 10.0, 10.0)
  wait(300ms)
  tab.finger_down("Climb", 10.0, 10.0, finger: 2)
  expect tab.count(css(".held")) == 2
  wait(500ms)
  tab.cancel_touch()
  wait(1s)
  expect tab.count(css(".held")) == 0 and rung(tab) == 3.0 and ladder_x(tab) > 600.0
  tab.tap("Snatch")
  wait(100ms)
  expect armload(tab).size == 1
}

test "a press that slips off its button still ends" {
  set_time_limit(120s)
  tab = clock_in()
  tab.hover("Climb")
  tab.pointer_down()
  tab.point_at(css("h1"), 5.0, 5.0)
  expect tab.count(css(".held")) == 1
  tab.pointer_up()
  expect tab.count(css(".held")) == 0
}
