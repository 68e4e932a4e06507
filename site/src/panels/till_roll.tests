import test_tabs { css, wait }
import ../performer { change_keys, perform }
import ../rules/controls { Controls }
import ../rules/recordings { after_the_twins_come, busy, idle_after, two_on_one_spot }

with test_tabs

test "a busy shift's receipt has all 39 sales" {
  set_time_limit(600s)
  tab = perform(busy)

  // A table would usually show just its first 25 rows.
  expect tab.count(css(".receipt tbody tr")) == 39
  expect tab.texts(css(".receipt dl div"))
    == ["39 pairs $1,540", "Tips $805", "Party bonuses $125", "Total $2,470"]
}

test "the twins' party pays in one sum and leaves with a box each, and each has a line on the receipt" {
  set_time_limit(300s)

  // She fetches boots on the fly, slippers, boots on the fly and loafers, in 21 seconds.
  run = after_the_twins_come(
    "c91e253q1i133b91e168a196q1i87c91i11e264a23q1i132a5i5b61i7e72a289q1i50a330b61a40b1i15j12a10j1a10j8"
  )
  tab = perform(run, last_tick: 12_361)
  expect tab.texts(css(".till")) == ["$356"]
  expect tab.texts(css(".shout")) == ["+$356"] and tab.count(css(".leaving")) == 1
  expect tab.texts(css(".leaving text")) == ["11½", "11½", "7½", "5½"]
  change_keys(tab, Controls { left: true, down: true }, Controls {})
  wait(18s)
  expect tab.texts(css(".receipt tbody tr")) == [
    "Loafers 5½ Party of 4 36 5",
    "Boots 11½ ★ Party of 4 60 25",
    "Slippers 7½ Party of 4 20 15",
    "Boots 11½ ★ Party of 4 60 35",
  ]
  expect tab.texts(css(".receipt dl div"))
    == ["4 pairs $176", "Tips $80", "Party bonuses $100", "Total $356"]
}

test "with no sales, two boxes on the floor are still $20, and she's let off" {
  set_time_limit(120s)
  tab = perform(two_on_one_spot())
  expect tab.texts(css(".receipt dl div"))
    == ["0 pairs $0", "Tips $0", "2 boxes on the floor −$20", "Let off $20", "Total $0"]
}

test "a sale stays on the receipt when the fine takes it all, and she's let off the rest" {
  set_time_limit(120s)

  // She sells one pair, takes four more boxes, and crashes.
  tab = perform(idle_after(2, "e96q1i60c1e96a240q1a1q1a1q1a1q1i60c240"))
  expect tab.texts(css(".receipt tbody tr")) == ["Slippers 6½ Mr. Okafor 20 10"]
  expect tab.texts(css(".receipt dl div"))
    == ["1 pair $20", "Tips $10", "4 boxes on the floor −$40", "Let off $10", "Total $0"]
  expect tab.texts(css(".closing h2")) == ["You took $0"]
}
