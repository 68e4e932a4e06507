import test_tabs { css, wait }
import ./helpers { clock_in, ladder_x }

with test_tabs

test "each key holds its own button, until it's let go" {
  tab = clock_in()
  for (key, button) in [
    ("left", "left"), ("a", "left"), ("right", "right"), ("d", "right"), ("up", "up"), ("w", "up"),
    ("down", "down"), ("s", "down"), ("space", "grab"),
  ] {
    tab.key_down(key)
    expect tab.count(css(".held")) == 1 and tab.count(css(".held.pad-{button}")) == 1
    tab.key_up(key)
    expect tab.count(css(".held")) == 0
  }
}

test "a shortcut of the browser's doesn't move her" {
  tab = clock_in()
  tab.press(each("ctrl+d", "meta+d", "alt+d"))
  wait(1s)
  expect ladder_x(tab) == 380.0 and tab.texts(css(".clock")) == ["2:00"]
  tab.press("d")
  wait(1s)
  expect ladder_x(tab) > 380.0
}
