import test_tabs { css, wait }
import ../helpers { climb, clock_in, crowded_counter, grab, hold }
import ../performer { perform }
import ../rules/recordings { after_the_twins_come, busy, idle_after }

with test_tabs

test "the orders are called out, and both boxes of each are lit" {
  tab = clock_in()
  expect tab.texts(css(".orders strong")) == ["Sandals 11!", "Slippers 6½!", "Slippers 12!"]
  expect tab.texts(css(".wanted .style-slippers text")) == ["6½", "6½", "12", "12"]
  expect tab.texts(css(".wanted .style-sandals text")) == ["11", "11"]
  expect tab.count(css(".wanted")) == 6
}

test "an order is ticked while she carries it, and paid for at the counter" {
  tab = clock_in()
  climb(tab, 4)
  grab(tab)
  expect tab.texts(css("li:has(.carried) strong")) == ["Slippers 6½!"]
  expect tab.count(css(".wanted")) == 4 and tab.texts(css(".till")) == ["$0"]
  hold(tab, "down", 600ms)
  expect tab.texts(css(".orders strong")) == ["Sandals 11!", "Slippers 12!"]
  expect tab.texts(css(".till")) == ["$30"]
}

test "a customer gets restless for the last ten seconds, and then leaves" {
  set_time_limit(120s)
  tab = clock_in()
  tab.set_frame_rate(5)
  tab.press("down")
  wait(30.5s)
  expect tab.attribute(css(".spot-0 progress"), "value") == "10"
  expect tab.texts(css(".restless small")) == ["Mrs. Alder", "Mr. Okafor", "Miss Quill"]
  wait(10s)
  expect tab.texts(css(".orders small")) == ["Dr. Varga", "Party of 2"]
}

test "with two parties and two single customers, all nine pairs can be read on any screen" {
  set_time_limit(240s)
  tab = crowded_counter()
  expect tab.texts(css(".orders strong")) == [
    "Heels 5½!", "Boots 10!", "Loafers 6", "Sneakers 11½", "Boots 9½", "Loafers 11", "Loafers 11",
    "Slippers 11½", "Sandals 6",
  ]
  expect tab.texts(css(".party small, .bonus"))
    == ["Party of 3", "$75 bonus", "Party of 4", "$100 bonus"]

  // The party of three came three seconds ago.
  expect tab.attribute(css(".party.spot-0 progress"), "value") == "37"

  // A line of text is 1.1 times as tall as its font, so the first three have fonts of over 11
  // pixels.
  for (width, height, least_line) in [
    (1280, 800, 15.0), (390, 800, 12.5), (800, 390, 12.5), (320, 568, 10.0), (568, 320, 10.0),
  ] {
    tab.resize(width, height)
    cards = tab.bounding_boxes(css(".bubble"))
    wall = tab.bounding_box(css(if width > height { ".shelved" } else { ".window" }))
    buttons = tab.bounding_boxes(css("button"))
    for card in cards {
      expect card.x >= 0.0 and card.x + card.width <= F64(width)
      expect cards.count(other => other.overlaps(card)) == 1 and not card.overlaps(wall)
      expect buttons.all(button => not button.overlaps(card))
    }

    expect tab.bounding_boxes(css(".orders strong")).all(line => line.height >= least_line)
    expect not tab.overflows_horizontally(css(".orders, .bubble, .pair"))
  }
}

test "a party's card marks what she holds, and shows at once that its bonus is lost" {
  set_time_limit(300s)
  (tick, marked, bonus) = each<(Int, List<Text>, Text)>(
    (10_009, ["Loafers 5", "Sandals 6"], "$100 bonus"),
    (10_010, ["Loafers 5"], "Bonus lost"),
  )
  tab = perform(busy, last_tick: tick)
  expect tab.texts(css(".pair strong")) == ["Loafers 5", "Loafers 5", "Sandals 6", "Slippers 8"]
  expect tab.texts(css(".pair.carried strong")) == marked and tab.texts(css(".bonus")) == [bonus]
}

test "on the tick that a party's only marked box falls, its card marks nothing and offers no bonus" {
  set_time_limit(300s)
  (tick, marked, bonus) =
    each<(Int, List<Text>, Text)>((5173, ["Sneakers 6½"], "$50 bonus"), (5174, [], "Bonus lost"))

  // She waits for the party of two, takes its sneakers, and kicks until she crashes.
  tab = perform(idle_after(2, "i1a4799c31e72a2q1i36c232"), last_tick: tick)
  expect tab.texts(css(".pair strong")) == ["Sneakers 6½", "Heels 12"]
  expect tab.texts(css(".pair.carried strong")) == marked and tab.texts(css(".bonus")) == [bonus]
  expect tab.count(css(".fallen .box")) == 1 - marked.size
}

test "the twins' card marks a line for each of their boxes that she holds, and any other is wanted" {
  set_time_limit(300s)
  (tick, marked, on_wall, on_floor, bonus) = each<(Int, Int, Int, List<Text>, Text)>(
    (9840, 0, 2, [], "$100 bonus"),
    (10_749, 1, 1, [], "$100 bonus"),
    (10_750, 2, 0, [], "$100 bonus"),
    (11_377, 1, 0, ["11½"], "Bonus lost"),
  )

  // She takes one box of their boots and then the other, and crashes.
  run = after_the_twins_come("c61i3e264a179q1i142b1i5e253q1i127b121c372b7")
  tab = perform(run, last_tick: tick)
  expect tab.texts(css(".spot-1 .pair strong"))
    == ["Boots 11½", "Boots 11½", "Slippers 7½", "Loafers 5½"]
  expect tab.texts(css(".pair.carried strong")) == List.filled(marked, "Boots 11½")
  expect tab.texts(css(".spot-1 .bonus")) == [bonus]
  expect tab.count(css(".shelved .for-party .style-boots text", text: "11½")) == on_wall
  expect tab.texts(css(".fallen .for-party text")) == on_floor
  expect tab.count(css(".wanted .style-sneakers text", text: "5")) == 0

  // While she holds just one, the other is in brackets, even where it has fallen.
  expect tab.count(css(".reach.is-wanted")) == Int(marked == 1)
  expect (tab.texts(css(".advice")) == ["That's the one. Snatch it!"]) == (marked == 1)

  // The two parties' other five pairs have ten boxes.
  tab.resize(390, 800)
  expect tab.count(css(".wall-map polygon")) == 10 + on_wall + on_floor.size
}
