import test_tabs { becomes_true, css, open_blank_tab, wait }
import ../helpers { ladder_x, open_muted, sell_one_pair, wait_for_closing }

with test_tabs

test "the demonstration plays, and clocking in leaves nothing of it" {
  set_time_limit(120s)
  tab = open_muted("/?shift=2")
  wait(12s)
  expect tab.texts(css(".till")) != ["$0"]
  tab.press("enter")
  wait(1s)
  expect tab.texts(css(".clock, .till")) == ["2:00", "$0"] and ladder_x(tab) == 380.0
  expect tab.count(css(".shelved .carton")) == 180
}

test "at closing time the demonstration starts again, and leaves no ghost" {
  set_time_limit(300s)
  tab = open_muted("/?shift=2")
  wait_for_closing(tab)
  expect tab.is_visible("Clock in") and tab.texts(css(".till")) == ["$0"]
  expect tab.stored(:local, "best-runs") is none
}

test "in a browser that asks for reduced motion there's no demonstration, but the game plays" {
  set_time_limit(120s)
  tab = open_blank_tab()
  tab.set_reduced_motion(true)
  tab.visit("/?shift=2")
  wait(12s)
  expect tab.texts(css(".clock, .till")) == ["2:00", "$0"] and ladder_x(tab) == 380.0
  tab.click("Clock in")
  sell_one_pair(tab)
  expect tab.texts(css(".till")) == ["$30"]
}

test "the braking lesson warns of crashes" {
  expect open_muted("/")
    .has_text(css(".welcome li", showing: "Slide, brake"), "A crash delays the sale.")
}

test "the lesson on parties lights up when one comes, and the demonstration serves it" {
  set_time_limit(120s)
  tab = open_muted("/?shift=2")
  tab.set_frame_rate(4)
  expect tab.has_text(css(".parties"), "A party buys all its pairs at once")
  expect tab.has_text(css(".parties"), "a bonus of $25 a pair")
    and tab.count(css(".parties.now")) == 0
  expect becomes_true(30s, () => tab.count(css(".parties.now")) == 1)

  // That's before it would have walked out.
  expect becomes_true(30s, () => tab.count(css(".parties.now")) == 0)
}

test "the lesson on parties mentions the twins, and the demonstration serves them" {
  set_time_limit(300s)
  tab = open_muted("/?shift=2")
  tab.set_frame_rate(4)
  expect tab.has_text(css(".parties"), "twins, who need both boxes of one pair")
  wait(87s)
  expect tab.texts(css(".pair strong")) == ["Boots 10", "Boots 10", "Loafers 6½", "Slippers 8"]
  expect becomes_true(30s, () => tab.count(css(".party")) == 0)
  expect tab.texts(css(".leaving text")).join(" ").contains("10 10 6½ 8")
}

test "an address with no proper shift gets today's" {
  tab = open_muted(each("/", "/?shift=0", "/?shift=soon", "/?shift=100000000"))
  expect tab.value("Shift no.") == "20270301"
}

test "a typed number picks the shift, and Back returns to the one before" {
  tab = open_muted("/?shift=2")
  tab.type("Shift no.", "7")
  tab.click("Clock in")
  expect tab.address() == "/?shift=7" and not tab.is_visible("Clock in")
  expect tab.texts(css(".orders strong")) == ["Heels 6!", "Heels 8½!", "Boots 9½!"]
  tab.back()
  expect tab.value("Shift no.") == "2"
}

test "a bad number starts nothing, and the buttons replace it" {
  tab = open_muted("/")
  tab.type("Shift no.", each("", "0", "ten"))
  tab.click("Clock in")
  tab.click("Today's")
  expect tab.value("Shift no.") == "20270301"
  tab.click("Random")
  expect tab.address() == "/?shift={tab.value("Shift no.")}"
}

test "in a tab that's been open overnight, Today's is the new day's shift" {
  tab = open_muted("/")
  tab.hide()
  wait(24h)
  tab.show()
  tab.click("Today's")
  expect tab.value("Shift no.") == "20270302"
}

// A test's clock starts on March 1 at 09:00 UTC.
test "the day's shift follows the player's own calendar, on the button and on loading the page" {
  set_time_limit(180s)
  (zone, until_midnight, before, after) = each(
    ("UTC", 15h, "20270301", "20270302"),
    ("Asia/Tokyo", 6h, "20270301", "20270302"),
    ("Pacific/Honolulu", 1h, "20270228", "20270301"),
  )
  is_past_midnight = each(false, true)
  tab = open_blank_tab()
  tab.set_time_zone(zone)
  tab.visit("/")
  tab.hide()
  wait(if is_past_midnight { until_midnight + 1m } else { until_midnight - 1m })
  tab.show()
  if each(false, true) { tab.reload() } else { tab.click("Today's") }
  expect tab.value("Shift no.") == (if is_past_midnight { after } else { before })
}
