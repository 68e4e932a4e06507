import test_tabs { BrowserTab, css, wait }
import ./helpers { armload, grab, ladder_x, open_muted, position }
import ./rules/recordings { Recording, busy, greedy, idle_after, reckless }
import ./rules/shift { closing_tick }
import ./rules/tape { Stretch }

with test_tabs

// Types a recorded shift on the keyboard, racing its own ghost. Whenever a box has moved or
// another is in reach, the page has to show what the rules alone give.
fn perform(run: Recording, last_tick: Int = closing_tick) -> BrowserTab {
  tab = open_muted(run.link())
  tab.click("Clock in")
  tab.set_frame_rate(5)
  var plain = Shift(run.seed), held = Controls {}
  for stretch in run.tape().stretches.flat_map(presses_of) {
    ticks = min(stretch.ticks, last_tick - plain.tick)
    if ticks == 0 { break }
    change_keys(tab, held, stretch.controls)
    held = stretch.controls
    wait(time_at(plain.tick + ticks) - time_at(plain.tick))
    before = (copy plain.shop.stock, plain.box_in_reach())
    for _ in 0..ticks { _ = plain.advance(held) }
    if plain.shop.stock != before.0 {
      expect_drawn(tab, plain)
    } else if plain.box_in_reach() != before.1 {
      expect_floor_drawn(tab, plain)
    }
  }

  tab
}

// Each tick of grabbing takes a press of its own.
fn presses_of(stretch: Stretch) -> List<Stretch> {
  if not stretch.controls.grab { return [stretch] }
  List.filled(stretch.ticks, Stretch { ..stretch, ticks: 1 })
}

fn time_at(tick: Int) -> Duration { Duration.from_ms(tick * 1000 / 120) }

fn change_keys(tab: BrowserTab, held: Controls, asked: Controls) {
  for (key, was_down, is_down) in [
    ("left", held.left, asked.left),
    ("right", held.right, asked.right),
    ("up", held.up, asked.up),
    ("down", held.down, asked.down),
  ] {
    if is_down and not was_down { tab.key_down(key) }
    if was_down and not is_down { tab.key_up(key) }
  }

  if asked.grab { tab.press("space") }
}

fn expect_drawn(tab: BrowserTab, plain: Shift) {
  (x, stock) = (F64(plain.ladder.x) / 1000.0, plain.shop.stock)
  expect ladder_x(tab) == x and position(tab, ".specter .ladder").0 == x
  expect tab.count(css(".moving > .ladder .star")) == 3 * Int(plain.ladder.is_shaken())
  expect armload(tab) == stock.armload.map(id => stock.boxes[id].pair.size_label())
  expect_floor_drawn(tab, plain)
  expect tab.count(css(".shelved .carton")) == stock.boxes.count(box => box.place == :shelf)
  parties = plain.shop.waiting.filter(customer => customer.is_party())

  // Each box in her arms marks one line of a card at most.
  var unused = stock.armload.map(id => stock.boxes[id].pair), marked = List<Text>()
  for pair in parties.flat_map(party => party.order) {
    if unused.find(pair) is some(at) { marked.push(unused.remove(at).label()) }
  }

  expect tab.texts(css(".pair.carried strong")) == marked
}

// What's drawn last is in front. That's the box in the brackets, which is the one that a grab
// takes.
fn expect_floor_drawn(tab: BrowserTab, plain: Shift) {
  boxes = plain.shop.stock.boxes
  var behind = List.filled_by(180, id => id).filter(id => boxes[id].place is :floor(_))
  var in_front = List<Int>()
  if plain.box_in_reach() is some(taken) and boxes[taken].place is :floor(x) {
    in_front.push(taken)
    behind.retain(id => id != taken)
    expect position(tab, ".reach") == (F64(x) / 1000.0, 672.0)
    expect position(tab, ".fallen > g:last-child") == position(tab, ".reach")
  }

  expect tab.texts(css(".fallen text"))
    == (behind + in_front).map(id => boxes[id].pair.size_label())
}

test "a busy shift's receipt has all 39 sales" {
  set_time_limit(600s)
  tab = perform(busy)

  // A table would usually show just its first 25 rows.
  expect tab.count(css(".receipt tbody tr")) == 39
  expect tab.texts(css(".receipt dl div"))
    == ["39 pairs $1,540", "Tips $805", "Party bonuses $125", "Total $2,470"]
}

test "a greedy shift's receipt has all 13 sales, and its link has every key that was pressed" {
  set_time_limit(600s)
  tab = perform(greedy)
  expect tab.count(css(".receipt tbody tr")) == 13
  expect tab.texts(css(".receipt dl div")) == [
    "13 pairs $532",
    "Tips $269",
    "Party bonuses $50",
    "8 boxes on the floor −$80",
    "Total $771",
  ]
  wait(1s)
  tab.click("Challenge a friend")
  expect (tab.copied() else panic("nothing was copied")).ends_with(greedy.link())
}

test "a reckless shift's fines count in its receipt, in the race and in what's saved" {
  set_time_limit(600s)
  tab = perform(reckless)
  expect tab.texts(css(".receipt dl div"))
    == ["18 pairs $640", "Tips $281", "17 boxes on the floor −$170", "Total $751"]
  expect tab.texts(css(".verdict")) == ["You tied with your friend's ghost."]
  expect tab.stored(:local, "best-runs")
    == `[{"seed":20270108,"total":751,"tape":"` + reckless.text() + `"}]`
}

test "for a second after she crashes at the counter, she sees stars and is told why there's no sale" {
  set_time_limit(120s)
  shaken = "Shaken! Brake before the bumper to sell at once."
  (tick, stars, advice, shouts, till) = each(
    (929, 0, "Slide down and brake on the rug to sell.", "", "$0"),
    (930, 3, shaken, "Clang!", "$0"),
    (1049, 3, shaken, "Clang!", "$0"),
    (1050, 0, "Climb while you coast.", "Clang! +$83", "$83"),
  )
  tab = perform(idle_after(77, "c61e96a320q1i66b91"), last_tick: tick)
  expect tab.texts(css(".advice, .till")) == [till, advice]
  expect tab.texts(css(".shout")).join(" ") == shouts
  expect tab.count(css(".moving > .ladder .star")) == stars
    and tab.count(css(".specter .star")) == stars
}

test "a party pays in one sum, and leaves together with a box each" {
  set_time_limit(120s)
  tab = perform(busy, last_tick: 2794)

  // That's $44 and $52, tips of $10 and $30, and a bonus of $50. Two others are served with them.
  expect tab.texts(css(".shout")).filter(words => words.starts_with("+"))
    == ["+$186", "+$93", "+$83"]
  expect tab.count(css(".leaving")) == 3
    and tab.texts(css(".leaving text")) == ["7½", "5½", "11", "7"]
}

test "a party's card marks what she holds, and shows at once that its bonus is lost" {
  set_time_limit(300s)
  (tick, marked, bonus) = each<(Int, List<Text>, Text)>(
    (10_009, ["Loafers 5", "Sandals 6"], "$100 bonus"),
    (10_010, ["Loafers 5"], "Bonus lost"),
  )
  tab = perform(busy, last_tick: tick)
  expect tab.texts(css(".pair strong")) == ["Loafers 5", "Loafers 5", "Sandals 6", "Slippers 8"]
  expect tab.texts(css(".pair.carried strong")) == marked and tab.texts(css(".bonus")) == [bonus]
}

test "with part of a party's order and nothing to sell, she's told to fetch the rest" {
  set_time_limit(120s)
  tab = perform(busy, last_tick: 6500)
  expect tab.texts(css(".advice")) == ["A party buys all its pairs at once. Fetch the rest."]
}

// In shift 77 she waits for the party of four, which comes on tick 9840, and then presses these.
fn after_the_twins_come(keys: Str) -> Recording { idle_after(77, "i1a9839{keys}") }

test "the twins' card marks a line for each of their boxes that she holds, and any other is wanted" {
  set_time_limit(300s)
  (tick, marked, on_wall, on_floor, bonus) = each<(Int, Int, Int, List<Text>, Text)>(
    (9840, 0, 2, [], "$100 bonus"),
    (10_749, 1, 1, [], "$100 bonus"),
    (10_750, 2, 0, [], "$100 bonus"),
    (11_377, 1, 0, ["11½"], "Bonus lost"),
  )

  // She takes one box of their boots and then the other, and crashes.
  run = after_the_twins_come("c61i3e264a179q1i142b1i5e253q1i127b121c372b7")
  tab = perform(run, last_tick: tick)
  expect tab.texts(css(".spot-1 .pair strong"))
    == ["Boots 11½", "Boots 11½", "Slippers 7½", "Loafers 5½"]
  expect tab.texts(css(".pair.carried strong")) == List.filled(marked, "Boots 11½")
  expect tab.texts(css(".spot-1 .bonus")) == [bonus]
  expect tab.count(css(".shelved .for-party .style-boots text", text: "11½")) == on_wall
  expect tab.texts(css(".fallen .for-party text")) == on_floor
  expect tab.count(css(".wanted .style-sneakers text", text: "5")) == 0

  // While she holds just one, the other is in brackets, even where it has fallen.
  expect tab.count(css(".reach.is-wanted")) == Int(marked == 1)
  expect (tab.texts(css(".advice")) == ["That's the one. Snatch it!"]) == (marked == 1)

  // The two parties' other five pairs have ten boxes.
  tab.resize(390, 800)
  expect tab.count(css(".wall-map polygon")) == 10 + on_wall + on_floor.size
}

test "the twins' party pays in one sum and leaves with a box each, and each has a line on the receipt" {
  set_time_limit(300s)

  // She fetches boots on the fly, slippers, boots on the fly and loafers, in 21 seconds.
  run = after_the_twins_come(
    "c91e253q1i133b91e168a196q1i87c91i11e264a23q1i132a5i5b61i7e72a289q1i50a330b61a40b1i15j12a10j1a10j8"
  )
  tab = perform(run, last_tick: 12_361)
  expect tab.texts(css(".till")) == ["$356"]
  expect tab.texts(css(".shout")) == ["+$356"] and tab.count(css(".leaving")) == 1
  expect tab.texts(css(".leaving text")) == ["11½", "11½", "7½", "5½"]
  change_keys(tab, Controls { left: true, down: true }, Controls {})
  wait(18s)
  expect tab.texts(css(".receipt tbody tr")) == [
    "Loafers 5½ Party of 4 36 5",
    "Boots 11½ ★ Party of 4 60 25",
    "Slippers 7½ Party of 4 20 15",
    "Boots 11½ ★ Party of 4 60 35",
  ]
  expect tab.texts(css(".receipt dl div"))
    == ["4 pairs $176", "Tips $80", "Party bonuses $100", "Total $356"]
}

// She crashes at the left bumper, spills Sandals 6½ and Sandals 6 on one spot, and stops on the
// rug.
fn two_on_one_spot() -> Recording { idle_after(9, "c31e96a400q1a1q1i48b220i200") }

test "of two boxes on one spot, the one in front is the one that Space takes" {
  set_time_limit(120s)
  tab = perform(two_on_one_spot(), last_tick: 998)
  tab.key_up("down")

  // What's drawn last is in front.
  expect tab.texts(css(".fallen text")) == ["6½", "6"]
  expect tab.texts(css(".fallen .box:has(.glow) text")) == ["6½"]
  expect position(tab, ".reach") == position(tab, ".fallen > g:last-child")
  expect tab.count(css(".reach.is-wanted")) == 0

  tab.set_frame_rate(60)
  grab(tab)
  expect tab.texts(css(".returning text")) == ["6"] and tab.texts(css(".fallen text")) == ["6½"]
  expect tab.count(css(".reach.is-wanted")) == 1 and tab.texts(css(".till")) == ["$0"]
  grab(tab)
  expect tab.count(css(".fallen .box")) == 0 and tab.texts(css(".till")) == ["$52"]
}

test "with no sales, two boxes on the floor are still $20, and she's let off" {
  set_time_limit(120s)
  tab = perform(two_on_one_spot())
  expect tab.texts(css(".receipt dl div"))
    == ["0 pairs $0", "Tips $0", "2 boxes on the floor −$20", "Let off $20", "Total $0"]
}
