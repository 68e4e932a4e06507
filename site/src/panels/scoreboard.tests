import test_tabs { css, wait }
import ../helpers { clock_in }

with test_tabs

test "the clock waits for the first move" {
  tab = clock_in()
  wait(5s)
  expect tab.texts(css(".clock")) == ["2:00"]
  tab.press("right")
  wait(3500ms)
  expect tab.texts(css(".clock")) == ["1:57"]
}
