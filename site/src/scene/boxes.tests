import test_tabs { css }
import ../helpers { grab, position }
import ../performer { perform }
import ../rules/recordings { two_on_one_spot }

with test_tabs

test "of two boxes on one spot, the one in front is the one that Space takes" {
  set_time_limit(120s)
  tab = perform(two_on_one_spot(), last_tick: 998)
  tab.key_up("down")

  // What's drawn last is in front.
  expect tab.texts(css(".fallen text")) == ["6½", "6"]
  expect tab.texts(css(".fallen .box:has(.glow) text")) == ["6½"]
  expect position(tab, ".reach") == position(tab, ".fallen > g:last-child")
  expect tab.count(css(".reach.is-wanted")) == 0

  tab.set_frame_rate(60)
  grab(tab)
  expect tab.texts(css(".returning text")) == ["6"] and tab.texts(css(".fallen text")) == ["6½"]
  expect tab.count(css(".reach.is-wanted")) == 1 and tab.texts(css(".till")) == ["$0"]
  grab(tab)
  expect tab.count(css(".fallen .box")) == 0 and tab.texts(css(".till")) == ["$52"]
}
