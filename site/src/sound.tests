import test_tabs { css, open_tab }
import ./helpers { grab, hold, sell_one_pair }

with test_tabs

test "the shop plays with its sound on until M mutes it, and that's remembered" {
  set_time_limit(120s)
  tab = open_tab("/?shift=2")
  tab.click("Clock in")
  grab(tab)
  sell_one_pair(tab)
  hold(tab, "left", 1s)
  expect tab.texts(css(".till")) == ["$30"] and tab.attribute("Mute", "aria-pressed") == "false"
  tab.press("m")
  tab.reload()
  expect tab.attribute("Mute", "aria-pressed") == "true"
  tab.click("Mute")
  expect tab.attribute("Mute", "aria-pressed") == "false"
}
