import test_tabs { css, wait }
import ../helpers {
  armload, climb, clock_in, grab, hold, ladder_x, open_muted, rung, sell_one_pair,
}

with test_tabs

test "a break stops the clock and the ladder, which then rolls on" {
  tab = clock_in()
  hold(tab, "right", 500ms)
  key = each("p", "escape")
  tab.press(key)
  x = ladder_x(tab)
  wait(5s)
  expect tab.is_visible("Back to work") and ladder_x(tab) == x
  tab.press(key)
  wait(1s)
  expect tab.texts(css(".clock")) == ["1:59"] and ladder_x(tab) > x
}

test "leaving the tab takes a break, and a key that was down doesn't stick" {
  tab = clock_in()
  tab.key_down("up")
  wait(300ms)
  tab.hide()
  tab.show()
  tab.click("Back to work")
  wait(2s)
  expect rung(tab) == 2.0
}

test "starting over puts everything back, and waits for a move even after another break" {
  tab = clock_in()
  climb(tab, 6)
  grab(tab)
  tab.click("Pause")
  tab.click("Start over")
  tab.click("Pause")
  tab.click("Back to work")
  wait(2s)
  expect rung(tab) == 0.0 and armload(tab).is_empty() and tab.texts(css(".clock")) == ["2:00"]
}

test "leaving a shift goes back to its welcome, and saves no run" {
  tab = clock_in()
  sell_one_pair(tab)
  expect tab.texts(css(".till")) == ["$30"]
  tab.click("Pause")
  tab.click("Leave the shift")
  expect tab.is_visible("Clock in") and tab.value("Shift no.") == "2"
  expect tab.texts(css(".rival")) == ["Finish this shift, and you can race its ghost."]
  expect tab.stored(:local, "best-runs") is none
}

test "Space grabs, and doesn't press the Pause button that has the focus" {
  tab = clock_in()
  climb(tab, 4)
  tab.click("Pause")
  tab.click("Back to work")
  grab(tab)
  expect armload(tab) == ["6½"] and not tab.is_visible("Back to work")
}

test "holding Escape takes one break" {
  tab = clock_in()
  hold(tab, "right", 500ms)
  tab.key_down("escape")
  tab.key_repeat("escape")
  expect tab.is_visible("Back to work")
}

test "P, Escape and M act once for each press, at work or on a break, and other keys do neither" {
  set_time_limit(300s)
  key = each("p", "escape", "m", "w")
  (was_on_break, repeats) = (each(false, true), each(0, 1, 2))
  tab = clock_in()
  if was_on_break { tab.click("Pause") }
  tab.key_down(key)
  for _ in 0..repeats { tab.key_repeat(key) }
  tab.key_up(key)
  expect tab.is_visible("Back to work") == (was_on_break != (key is "p" | "escape"))
  expect tab.stored(:local, "muted") == "{key != "m"}"
}

test "a shortcut of the browser's neither starts a break nor ends one" {
  set_time_limit(120s)
  (keys, is_on_break) = (each("ctrl+p", "meta+p", "alt+p"), each(false, true))
  tab = clock_in()
  if is_on_break { tab.click("Pause") }
  tab.press(keys)
  expect tab.is_visible("Back to work") == is_on_break
}

test "Back and reload ask before they throw away a run, but not before its first move" {
  set_time_limit(120s)
  (has_begun, is_on_break, goes_back) = (each(true, false), each(false, true), each(true, false))
  tab = open_muted("/")
  tab.type("Shift no.", "2")
  tab.click("Clock in")
  if has_begun { climb(tab, 1) }
  if is_on_break { tab.press("p") }
  if goes_back { tab.back() } else { tab.reload() }
  expect tab.browser_messages().size == Int(has_begun)

  // A test's browser says no to going back, and yes to reloading.
  expect tab.is_visible("Clock in") == not (has_begun and goes_back)
}
