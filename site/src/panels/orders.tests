import test_tabs { css, wait }
import ../helpers { climb, clock_in, grab, hold }

with test_tabs

test "the orders are called out, and both boxes of each are lit" {
  tab = clock_in()
  expect tab.texts(css(".orders strong")) == ["Sandals 11!", "Slippers 6½!", "Slippers 12!"]
  expect tab.texts(css(".wanted .style-slippers text")) == ["6½", "6½", "12", "12"]
  expect tab.texts(css(".wanted .style-sandals text")) == ["11", "11"]
  expect tab.count(css(".wanted")) == 6
}

test "an order is ticked while she carries it, and paid for at the counter" {
  tab = clock_in()
  climb(tab, 4)
  grab(tab)
  expect tab.texts(css("li:has(.carried) strong")) == ["Slippers 6½!"]
  expect tab.count(css(".wanted")) == 4 and tab.texts(css(".till")) == ["$0"]
  hold(tab, "down", 600ms)
  expect tab.texts(css(".orders strong")) == ["Sandals 11!", "Slippers 12!"]
  expect tab.texts(css(".till")) == ["$30"]
}

test "a customer gets restless for the last ten seconds, and then leaves" {
  set_time_limit(120s)
  tab = clock_in()
  tab.set_frame_rate(5)
  tab.press("down")
  wait(30.5s)
  expect tab.attribute(css(".spot-0 progress"), "value") == "10"
  expect tab.texts(css(".restless small")) == ["Mrs. Alder", "Mr. Okafor", "Miss Quill"]
  wait(10s)
  expect tab.texts(css(".orders small")) == ["Dr. Varga", "Party of 2"]
}
