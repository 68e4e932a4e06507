import test_tabs { css, wait }
import ../helpers { climb, clock_in, grab, hold }
import ../performer { perform }
import ../rules/recordings { busy, idle_after }

with test_tabs

test "a buyer leaves with their box, a wrong box flies home, and then all is quiet" {
  tab = clock_in()
  climb(tab, 4)
  grab(tab)
  grab(tab)
  hold(tab, "down", 600ms)
  expect tab.texts(css(".shout")) == ["+$30"]
  expect tab.texts(css(".leaving text")) == ["6½"] and tab.texts(css(".returning text")) == ["5"]
  expect tab.count(css(".carton")) == 180
  wait(2s)
  expect tab.count(css(".shout, .leaving, .returning")) == 0
}

test "a grab at nothing says so" {
  tab = clock_in()
  grab(tab)
  expect tab.texts(css(".shout")) == ["Can't reach"]
}

test "a grab as the brackets turn green snatches the order on the fly" {
  tab = clock_in()
  hold(tab, "right", 600ms)
  climb(tab, 7)
  expect tab.count(css(".reach.is-wanted")) == 0

  // Three kicks carry her to the boots three seconds after she lets go.
  wait(1600ms)
  expect tab.count(css(".reach.is-wanted")) == 1
  grab(tab)
  expect tab.texts(css(".shout")) == ["On the fly!"]
  expect tab.texts(css("li:has(.carried) strong")) == ["Boots 7½!"]
}

test "a party pays in one sum, and leaves together with a box each" {
  set_time_limit(120s)
  tab = perform(busy, last_tick: 2794)

  // That's $44 and $52, tips of $10 and $30, and a bonus of $50. Two others are served with them.
  expect tab.texts(css(".shout")).filter(words => words.starts_with("+"))
    == ["+$186", "+$93", "+$83"]
  expect tab.count(css(".leaving")) == 3
    and tab.texts(css(".leaving text")) == ["7½", "5½", "11", "7"]
}

test "each customer who walks out says so, on that very tick" {
  set_time_limit(120s)
  (tick, walkouts) = each((4799, 0), (4800, 3))
  tab = perform(idle_after(2, "i1"), last_tick: tick)
  expect tab.texts(css(".shout")) == List.filled(walkouts, "Hmph!")
}
