import test_tabs { BrowserTab, css, wait }
import ../helpers {
  armload, climb, clock_in, grab, hold, is_muted, ladder_x, open_on_phone, rung, tap_middle,
  wait_for_a_crowd,
}
import ../performer { perform }
import ../rules/recordings { busy, careful, idle_after }

with test_tabs

fn advice(tab: BrowserTab) -> Text { tab.texts(css(".advice")).join("") }

test "doing as the advice says makes a sale" {
  tab = clock_in()
  expect advice(tab) == "The clock starts with your first move."
  climb(tab, 3)
  expect advice(tab) == "Stalled. Slide down for another kick."
  tab.key_down("left")
  expect advice(tab) == "Too high to kick! Slide down to the bottom rung."
  tab.key_up("left")
  climb(tab, 1)
  expect advice(tab) == "That's the one. Snatch it!"
  grab(tab)
  expect advice(tab) == "Slide down and brake on the rug to sell."
  hold(tab, "down", 600ms)
  expect advice(tab) == "Kick toward a lit box." and tab.texts(css(".till")) == ["$30"]
}

test "a wrong box and a spill each get their advice" {
  tab = clock_in()
  hold(tab, "right", 2s)
  expect advice(tab) == "Climb while you coast."
  hold(tab, "up", 300ms)
  grab(tab)
  expect advice(tab) == "Nobody's waiting for that. Stop on the rug to send it back."
  wait(1s)
  expect advice(tab) == "Grab fallen boxes from the bottom rung, or they're $10 each at closing."
}

test "far from the rug with a box that would sell, she's calmly told to ride back" {
  set_time_limit(120s)
  tab = perform(idle_after(77, "c61e96a320q1i66"), last_tick: 544)
  expect armload(tab) == ["8"] and rung(tab) == 0.0
  expect tab.texts(css("li:has(.carried) :is(small, strong)")) == ["Mr. Okafor", "Boots 8!"]
  expect advice(tab) == "Ride back to the rug to sell, or risk another box."
  expect tab.count(css(".advice.alarm")) == 0
}

test "she's warned to steady her pile for just as long as it's about to go" {
  set_time_limit(120s)
  unwanted = "Nobody's waiting for that. Stop on the rug to send it back."
  steady = "Steady! The pile is about to go."
  (tick, words) = each((736, unwanted), (737, steady), (751, steady), (752, unwanted))

  // She takes six boxes that nobody wants, and kicks once.
  tab = perform(idle_after(2, "c1e96a240q1a1q1a1q1e72q1a1q1a1q1i300c1"), last_tick: tick)
  expect armload(tab).size == 6 and advice(tab) == words
  expect tab.count(css(".advice.alarm")) == Int(words == steady)
}

test "with part of a party's order and nothing to sell, she's told to fetch the rest" {
  set_time_limit(120s)
  tab = perform(busy, last_tick: 6500)
  expect tab.texts(css(".advice")) == ["A party buys all its pairs at once. Fetch the rest."]
}

test "for a second after she crashes at the counter, she sees stars and is told why there's no sale" {
  set_time_limit(120s)
  shaken = "Shaken! Brake before the bumper to sell at once."
  (tick, stars, advice, shouts, till) = each(
    (929, 0, "Slide down and brake on the rug to sell.", "", "$0"),
    (930, 3, shaken, "Clang!", "$0"),
    (1049, 3, shaken, "Clang!", "$0"),
    (1050, 0, "Climb while you coast.", "Clang! +$83", "$83"),
  )
  tab = perform(idle_after(77, "c61e96a320q1i66b91"), last_tick: tick)
  expect tab.texts(css(".advice, .till")) == [till, advice]
  expect tab.texts(css(".shout")).join(" ") == shouts
  expect tab.count(css(".moving > .ladder .star")) == stars
    and tab.count(css(".specter .star")) == stars
}

test "two thumbs can kick, climb and snatch, and an interrupted touch lets go" {
  set_time_limit(120s)
  tab = clock_in()
  tab.finger_down("Kick right", 10.0, 10.0)
  wait(300ms)
  tab.finger_down("Climb", 10.0, 10.0, finger: 2)
  expect tab.count(css(".held")) == 2
  wait(500ms)
  tab.cancel_touch()
  wait(1s)
  expect tab.count(css(".held")) == 0 and rung(tab) == 3.0 and ladder_x(tab) > 600.0
  tab.tap("Snatch")
  wait(100ms)
  expect armload(tab).size == 1
}

test "a press that slips off its button still ends" {
  set_time_limit(120s)
  tab = clock_in()
  tab.hover("Climb")
  tab.pointer_down()
  tab.point_at(css("h1"), 5.0, 5.0)
  expect tab.count(css(".held")) == 1
  tab.pointer_up()
  expect tab.count(css(".held")) == 0
}

test "on a small phone that's on its side, Mute and Pause work, and no card is over a button" {
  set_time_limit(300s)
  widths = [800, 667, 640]
  tab = open_on_phone(800, 280)
  tab.tap("Clock in")
  for width in widths {
    tab.resize(width, 280)
    was_muted = is_muted(tab)
    tap_middle(tab, "Mute")
    tap_middle(tab, "Pause")
    wait(2s)
    expect is_muted(tab) != was_muted and tab.texts(css(".clock")) == ["2:00"]
    tab.tap("Back to work")
  }

  wait_for_a_crowd(tab)
  expect tab.texts(css(".party small")) == ["Party of 3", "Party of 4"]
  for width in widths {
    tab.resize(width, 280)
    expect tab.texts(css(".orders strong")).size == 9
    expect not tab.overflows_horizontally(css(".orders, .bubble, .pair"))
    buttons = tab.bounding_boxes(css("button"))
    for card in tab.bounding_boxes(css(".orders li")) {
      expect card.x >= 0.0 and buttons.all(button => not button.overlaps(card))
    }
  }
}

// What's wrong with the buttons in a window of this size.
fn faults_at(tab: BrowserTab, width: Int, height: Int) -> List<Text> {
  tab.resize(width, height)
  buttons = tab.bounding_boxes(css("button"))
  cards = tab.bounding_boxes(css(".orders li"))
  expect buttons.size == 7 and cards.size == 4
  var faults = Set<Text>()
  for button in buttons {
    is_inside = 0.0 <= button.x <= F64(width) - button.width
      and 0.0 <= button.y <= F64(height) - button.height
    if not is_inside { faults.add("outside") }
    if button.width < 44.0 or button.height < 44.0 { faults.add("small") }
    if buttons.count(other => other.overlaps(button)) > 1 { faults.add("on a button") }
    if cards.any(card => card.overlaps(button)) { faults.add("on a card") }
  }

  var described = List<Text>()
  for fault in faults { described.push("{width} by {height}: {fault}") }
  described
}

test "on a touch screen of any size, each button is in the window, large enough and clear" {
  set_time_limit(300s)
  tab = open_on_phone(1280, 800)
  tab.visit(careful.link())
  tab.tap("Clock in")
  wait_for_a_crowd(tab)

  // The layout changes past a width of 736, and past a height of 480.
  var faults = List<Text>()
  for width in [640, 667, 736, 737, 800, 1280] {
    for height in [280, 300, 320, 340, 360, 480, 481, 640, 800] {
      faults.append(faults_at(tab, width, height))
    }
  }

  for width in [375, 390, 480] {
    for height in [480, 568, 800] { faults.append(faults_at(tab, width, height)) }
  }

  expect faults == []
}
