import test_tabs { css, open_tab, wait }

with test_tabs

test "the clock waits for the first move" {
  tab = open_tab("/")
  wait(5s)
  expect tab.texts(css(".clock")) == ["2:00"]
  tab.press("right")
  wait(3500ms)
  expect tab.texts(css(".clock")) == ["1:57"]
}
