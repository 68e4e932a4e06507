import test_tabs { BrowserTab, css, wait }
import ../helpers { is_muted, open_on_phone, rung, tap_middle }

with test_tabs

test "with a thumb on Kick, a second finger mutes and pauses, and lifting them leaves the break alone" {
  set_time_limit(120s)
  tab = open_on_phone(390, 800)
  tab.tap("Clock in")
  tab.finger_down("Kick right", 40.0, 40.0)
  wait(200ms)
  tap_middle(tab, "Mute", finger: 2)
  expect is_muted(tab) and tab.texts(css(".pad-right.held")) == ["Kick"]
  tap_middle(tab, "Pause", finger: 2)
  expect tab.is_visible("Back to work")
  tab.finger_up()
  wait(1s)
  expect tab.is_visible("Back to work") and is_muted(tab)
  tab.tap("Back to work")
  expect not tab.is_visible("Back to work") and tab.count(css(".held")) == 0
}

// How the touch of another finger falls round a tap.
type Overlap = not_at_all | throughout | until_midway | from_midway | only_midway

// Returns whether the other finger is still down.
fn tap_beside(tab: BrowserTab, button: Str, other: Str, overlap: Overlap) -> Bool {
  if overlap is :throughout | :until_midway { tab.finger_down(other, 20.0, 20.0, finger: 2) }
  tab.finger_down(button, 22.0, 22.0)
  if overlap is :from_midway | :only_midway { tab.finger_down(other, 20.0, 20.0, finger: 2) }
  if overlap is :until_midway | :only_midway { tab.finger_up(finger: 2) }
  tab.finger_up()
  overlap is :throughout | :from_midway
}

test "each button acts once for a tap, wherever another finger is and whenever it comes and goes" {
  set_time_limit(300s)
  other = each<Text>("Kick right", "Snatch", css(".window"), css(".scoreboard"))
  tab = open_on_phone(390, 800)
  tab.set_frame_rate(4)
  tab.tap("Clock in")
  for overlap in Overlap.all {
    for button in ["Climb", "Mute", "Pause"] {
      (was_muted, rung_before) = (is_muted(tab), rung(tab))
      if tap_beside(tab, button, other, overlap) { tab.finger_up(finger: 2) }
      wait(1s)
      expect rung(tab) - rung_before == if button == "Climb" { 1.0 } else { 0.0 }
      expect (is_muted(tab) != was_muted) == (button == "Mute")
      expect tab.is_visible("Back to work") == (button == "Pause")
    }

    tab.tap("Back to work")
    expect tab.count(css(".held")) == 0
  }
}

test "a finger that rolls just off Pause starts a break, and one that slides away doesn't" {
  set_time_limit(120s)
  (y, is_on_break) = each((48.0, true), (100.0, false))
  tab = open_on_phone(390, 800)
  tab.tap("Clock in")
  tab.finger_down("Pause", 22.0, 40.0)
  tab.finger_move("Pause", 22.0, y)
  tab.finger_up()
  expect tab.is_visible("Back to work") == is_on_break
}
