// Plays a recording on the page, for any test that needs to reach an exact tick of a shift.
import test_tabs { BrowserTab, css, wait }
import ./helpers { armload, ladder_x, open_muted, position }
import ./rules/controls { Controls }
import ./rules/recordings { Recording }
import ./rules/shift { Shift, closing_tick }
import ./rules/tape { Stretch }

// Types a recorded shift on the keyboard, racing its own ghost. Whenever a box has moved or
// another is in reach, the page has to show what the rules alone give.
pub fn perform(run: Recording, last_tick: Int = closing_tick) -> BrowserTab {
  tab = open_muted(run.link())
  tab.click("Clock in")
  tab.set_frame_rate(5)
  var plain = Shift(run.seed), held = Controls {}
  for stretch in run.tape().stretches.flat_map(presses_of) {
    ticks = min(stretch.ticks, last_tick - plain.tick)
    if ticks == 0 { break }
    change_keys(tab, held, stretch.controls)
    held = stretch.controls
    wait(time_at(plain.tick + ticks) - time_at(plain.tick))
    before = (copy plain.shop.stock, plain.box_in_reach())
    for _ in 0..ticks { _ = plain.advance(held) }
    if plain.shop.stock != before.0 {
      expect_drawn(tab, plain)
    } else if plain.box_in_reach() != before.1 {
      expect_floor_drawn(tab, plain)
    }
  }

  tab
}

// Each tick of grabbing takes a press of its own.
fn presses_of(stretch: Stretch) -> List<Stretch> {
  if not stretch.controls.grab { return [stretch] }
  List.filled(stretch.ticks, Stretch { ..stretch, ticks: 1 })
}

fn time_at(tick: Int) -> Duration { Duration.from_ms(tick * 1000 / 120) }

pub fn change_keys(tab: BrowserTab, held: Controls, asked: Controls) {
  for (key, was_down, is_down) in [
    ("left", held.left, asked.left),
    ("right", held.right, asked.right),
    ("up", held.up, asked.up),
    ("down", held.down, asked.down),
  ] {
    if is_down and not was_down { tab.key_down(key) }
    if was_down and not is_down { tab.key_up(key) }
  }

  if asked.grab { tab.press("space") }
}

fn expect_drawn(tab: BrowserTab, plain: Shift) {
  (x, stock) = (F64(plain.ladder.x) / 1000.0, plain.shop.stock)
  expect ladder_x(tab) == x and position(tab, ".specter .ladder").0 == x
  expect tab.count(css(".moving > .ladder .star")) == 3 * Int(plain.ladder.is_shaken())
  expect armload(tab) == stock.armload.map(id => stock.boxes[id].pair.size_label())
  expect_floor_drawn(tab, plain)
  expect tab.count(css(".shelved .carton")) == stock.boxes.count(box => box.place == :shelf)
  parties = plain.shop.waiting.filter(customer => customer.is_party())

  // Each box in her arms marks one line of a card at most.
  var unused = stock.armload.map(id => stock.boxes[id].pair), marked = List<Text>()
  for pair in parties.flat_map(party => party.order) {
    if unused.find(pair) is some(at) { marked.push(unused.remove(at).label()) }
  }

  expect tab.texts(css(".pair.carried strong")) == marked
}

// What's drawn last is in front. That's the box in the brackets, which is the one that a grab
// takes.
fn expect_floor_drawn(tab: BrowserTab, plain: Shift) {
  boxes = plain.shop.stock.boxes
  var behind = List.filled_by(180, id => id).filter(id => boxes[id].place is :floor(_))
  var in_front = List<Int>()
  if plain.box_in_reach() is some(taken) and boxes[taken].place is :floor(x) {
    in_front.push(taken)
    behind.retain(id => id != taken)
    expect position(tab, ".reach") == (F64(x) / 1000.0, 672.0)
    expect position(tab, ".fallen > g:last-child") == position(tab, ".reach")
  }

  expect tab.texts(css(".fallen text"))
    == (behind + in_front).map(id => boxes[id].pair.size_label())
}
