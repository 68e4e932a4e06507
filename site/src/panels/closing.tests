import test_tabs { BoundingBox, BrowserTab, css, wait }
import ../helpers {
  climb, clock_in, grab, hold, is_muted, ladder_x, open_as_friend, open_on_phone, sell_two_pairs,
  seven_buttons, wait_for_closing,
}
import ../performer { perform }
import ../rules/recordings { greedy, reckless }

with test_tabs

test "the receipt lists each sale, and fines a box that's left on the floor" {
  set_time_limit(120s)
  tab = clock_in()
  sell_two_pairs(tab)

  // She snatches the boots on the fly, and rides back to the rug.
  hold(tab, "right", 600ms)
  climb(tab, 7)
  wait(1600ms)
  grab(tab)
  hold(tab, "down", 1s)
  hold(tab, "left", 600ms)
  wait(5s)

  // Then she takes another box, and crashes.
  hold(tab, "right", 2s)
  hold(tab, "up", 300ms)
  grab(tab)
  wait_for_closing(tab)
  expect tab.texts(css(".receipt tbody tr")) == [
    "Slippers 12 Miss Quill 20 10",
    "Slippers 6½ Mr. Okafor 20 15",
    "Boots 7½ ★ Dr. Varga 60 23",
  ]
  expect tab.texts(css(".receipt dl div"))
    == ["3 pairs $100", "Tips $48", "1 box on the floor −$10", "Total $138"]
  expect tab.texts(css(".receipt footer p")) == ["★ 1 on the fly · 9 walked out", "Saturday help"]
  expect tab.texts(css(".closing h2")) == ["You took $138"]

  // Her ghost pays the fine too.
  tab.click("Pick another shift")
  expect tab.texts(css(".rival")) == ["You'll race your ghost, who took $138."]
}

// The receipt prints for the second after closing, and ignores keys meanwhile. This waits from her
// first move until partway through that, with room on either side for a frame of 250 ms.
fn wait_until_printing(tab: BrowserTab) {
  tab.set_frame_rate(4)
  wait(2m + 600ms)
}

test "a shift with no sales says so, and a late jab doesn't close its receipt" {
  set_time_limit(120s)
  tab = clock_in()
  tab.key_down("right")
  wait_until_printing(tab)
  expect tab.is_disabled("Pick another shift")
  wait(1s)
  tab.press("space")
  expect tab.is_visible("No sales. Bring a lit box down, and stop on the rug.")
  expect tab.texts(css(".receipt dl div")) == ["0 pairs $0", "Tips $0", "Total $0"]
  tab.click("Pick another shift")
  expect tab.is_visible("Clock in")
}

type Refusing {}

Refusing is Copier {
  fn put(self, _text: Str) -> Copier.put { :refused }
}

test "if the browser won't copy the link, a field shows one that works" with Copier = Refusing {} {
  set_time_limit(120s)
  tab = clock_in()
  sell_two_pairs(tab)
  wait_for_closing(tab)
  tab.click("Challenge a friend")
  expect tab.is_focused("Send this link")
    and tab.attribute("Send this link", "readonly") is not none
  expect not tab.screen().contains("Link copied.")

  friend = open_as_friend(tab.value("Send this link"))
  expect friend.texts(css(".rival")) == ["You'll race your friend's ghost, who took $65. Dismiss"]
}

test "an Escape that comes too late for a break doesn't throw the receipt away" {
  set_time_limit(120s)
  tab = clock_in()
  tab.press("down")
  wait_until_printing(tab)
  tab.key_down("escape")
  expect tab.count(css(".receipt")) == 1
  wait(1s)
  tab.key_repeat("escape")
  tab.key_up("escape")
  expect tab.count(css(".receipt")) == 1

  // One that's meant still closes it.
  tab.press("escape")
  expect tab.is_visible("Clock in")
}

test "none of the game's keys closes the receipt, if it's pressed at closing time and held" {
  set_time_limit(120s)
  keys = ["left", "right", "up", "down", "w", "a", "s", "d", "space", "p", "escape", "m"]
  tab = clock_in()
  tab.press("down")
  wait_until_printing(tab)
  for key in keys { tab.key_down(key) }
  wait(1s)
  for key in keys {
    tab.key_repeat(key)
    tab.key_up(key)
  }

  expect tab.count(css(".receipt")) == 1
}

// Whether all of the one is within the other, give or take a pixel.
fn is_within(inner: BoundingBox, outer: BoundingBox) -> Bool {
  inner.x >= outer.x - 1.0
    and inner.y >= outer.y - 1.0
    and inner.x + inner.width <= outer.x + outer.width + 1.0
    and inner.y + inner.height <= outer.y + outer.height + 1.0
}

test "in a window of any shape, the receipt shows its figures and its buttons can be reached" {
  set_time_limit(300s)
  tab = clock_in()
  sell_two_pairs(tab)
  wait_for_closing(tab)
  for width in [1280, 844, 640, 568, 390, 320] {
    for height in [800, 568, 390, 320, 280] {
      tab.resize(width, height)
      screen = BoundingBox { x: 0.0, y: 0.0, width: F64(width), height: F64(height) }
      (roll, frame) = (tab.bounding_box(css(".roll")), tab.bounding_box(css(".closing")))
      sums = tab.bounding_box(css(".receipt dl"))
      expect is_within(sums, roll)
      expect is_within(roll, frame) and is_within(frame, screen)
      expect not roll.overlaps(tab.bounding_box(css(".next")))
      expect not tab.overflows_horizontally(css(".closing, .roll"))
      for cell in tab.bounding_boxes(css(".receipt td")) {
        expect cell.x + cell.width <= sums.x + sums.width + 1.0
      }

      // The buttons may have to be scrolled to only in a window that's smaller than a phone's.
      if max(width, height) >= 568 and min(width, height) >= 320 {
        expect is_within(tab.bounding_box(css(".next")), frame)
      }
    }
  }

  tab.click("Pick another shift")
  expect tab.is_visible("Clock in")
}

fn idle_until_closing(tab: BrowserTab) {
  tab.press("down")
  wait_for_closing(tab)
}

// Pointing at a spot fails if anything else would take a touch there, except for Stet's own
// notices.
fn expect_uncovered(tab: BrowserTab, target: Str) {
  box = tab.bounding_box(target)
  if tab.is_visible(css("#notices")) { expect not tab.bounding_box(css("#notices")).overlaps(box) }
  for across in [0.1, 0.5, 0.9] {
    for down in [0.1, 0.5, 0.9] { tab.point_at(target, across * box.width, down * box.height) }
  }
}

test "just after a link is copied, every button of the next race takes its own touch" {
  set_time_limit(300s)
  (width, height) = each((390, 800), (800, 390), (1280, 800))
  tab = open_on_phone(width, height)
  tab.tap("Clock in")
  idle_until_closing(tab)
  tab.tap("Challenge a friend")
  expect tab.screen().contains("Link copied.")
  wait(1s)
  tab.tap("Race your ghost")
  for button in seven_buttons { expect_uncovered(tab, button) }
  tab.tap("Kick right")
  wait(1500ms)
  expect tab.texts(css(".clock")) == ["1:59"] and ladder_x(tab) > 380.0
}

test "with storage full, the receipt says so, and nothing covers a button of the next race" {
  set_time_limit(300s)
  (width, height) = each((390, 800), (800, 390), (1280, 800))
  tab = open_on_phone(width, height)
  tab.set_storage_full(true)
  tab.tap("Clock in")
  idle_until_closing(tab)
  expect tab.screen().contains("couldn't be saved")
  tab.tap("Race your ghost")
  for button in seven_buttons { expect_uncovered(tab, button) }
  tab.tap("Mute")
  expect is_muted(tab)
  for button in seven_buttons { expect_uncovered(tab, button) }
}

test "on a phone either way up, the receipt's notices show without scrolling" {
  set_time_limit(300s)
  tab = open_on_phone(390, 800)
  tab.set_storage_full(true)
  tab.tap("Clock in")
  sell_two_pairs(tab)
  wait_for_closing(tab)
  tab.tap("Challenge a friend")
  expect tab.texts(css(".closing :is([role=alert], [role=status])"))
    == ["This run couldn't be saved.", "Link copied. Whoever opens it will race this run."]
  for (width, height) in [(390, 800), (320, 568), (800, 390), (740, 360), (568, 320), (640, 280)] {
    tab.resize(width, height)
    frame = tab.bounding_box(css(".closing"))
    for line in tab.bounding_boxes(css(".next :is(h2, p)")) { expect is_within(line, frame) }
  }
}

test "a receipt's notices are about its own run, and don't come back with the next" {
  set_time_limit(180s)
  tab = clock_in()
  tab.set_storage_full(true)
  idle_until_closing(tab)
  tab.click("Challenge a friend")
  expect tab.screen().contains("couldn't be saved") and tab.screen().contains("Link copied.")
  tab.set_storage_full(false)
  tab.click("Race your ghost")
  idle_until_closing(tab)
  expect not tab.screen().contains("couldn't be saved")
  expect not tab.screen().contains("Link copied.")
  expect tab.stored(:local, "best-runs") is not none
}

test "a greedy shift's receipt has all 13 sales, and its link has every key that was pressed" {
  set_time_limit(600s)
  tab = perform(greedy)
  expect tab.count(css(".receipt tbody tr")) == 13
  expect tab.texts(css(".receipt dl div")) == [
    "13 pairs $532",
    "Tips $269",
    "Party bonuses $50",
    "8 boxes on the floor −$80",
    "Total $771",
  ]
  wait(1s)
  tab.click("Challenge a friend")
  expect (tab.copied() else panic("nothing was copied")).ends_with(greedy.link())
}

test "a reckless shift's fines count in its receipt, in the race and in what's saved" {
  set_time_limit(600s)
  tab = perform(reckless)
  expect tab.texts(css(".receipt dl div"))
    == ["18 pairs $640", "Tips $281", "17 boxes on the floor −$170", "Total $751"]
  expect tab.texts(css(".verdict")) == ["You tied with your friend's ghost."]
  expect tab.stored(:local, "best-runs")
    == `[{"seed":20270108,"total":751,"tape":"` + reckless.text() + `"}]`
}
