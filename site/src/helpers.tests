// Steps and questions that the page tests share.
import test_tabs { BrowserTab, css, open_blank_tab, wait }

// Sound needs Chromium, which is much slower than the simulated browser.
pub fn open_muted(address: Str, browser: Str = "tab") -> BrowserTab {
  tab = open_blank_tab(browser)
  tab.store(:local, "muted", "true")
  tab.visit(address)
  tab
}

// Opens a copied link in a browser that has nothing saved. A test's address has no site in it.
pub fn open_as_friend(link: Str) -> BrowserTab {
  expect link.starts_with("http")
  (_, some(query)) = link.cut('?') else panic("the link names no shift")
  open_muted("/?{query}", browser: "friend")
}

// In shift 2, two of the first orders are straight above where her hand starts: Slippers 6½ at rung
// 4, and Slippers 12 at rung 11.
pub fn clock_in() -> BrowserTab {
  tab = open_muted("/?shift=2")
  tab.click("Clock in")
  tab
}

// She starts the clock and does nothing, until parties of three and four and two single customers
// are waiting.
pub fn wait_for_a_crowd(tab: BrowserTab) {
  tab.set_frame_rate(4)
  tab.press("down")
  wait(83s)
}

// In shift 165, some of that crowd's pairs have the longest names that there are.
pub fn crowded_counter() -> BrowserTab {
  tab = open_muted("/?shift=165")
  tab.click("Clock in")
  wait_for_a_crowd(tab)
  tab
}

pub fn hold(tab: BrowserTab, key: Str, time: Duration) {
  tab.key_down(key)
  wait(time)
  tab.key_up(key)
}

// A rung takes 200 ms. The key is let go partway up the last one, which she finishes by herself.
pub fn climb(tab: BrowserTab, rungs: Int) {
  hold(tab, "up", 200ms * rungs - 80ms)
  wait(200ms)
}

pub fn grab(tab: BrowserTab) {
  tab.press("space")
  wait(100ms)
}

// Sells shift 2's first pair of slippers, for $30.
pub fn sell_one_pair(tab: BrowserTab) {
  climb(tab, 4)
  grab(tab)
  hold(tab, "down", 600ms)
}

// Sells both pairs from one armload, for $30 and $35.
pub fn sell_two_pairs(tab: BrowserTab) {
  climb(tab, 4)
  grab(tab)
  climb(tab, 7)
  grab(tab)
  hold(tab, "down", 1300ms)
}

pub fn wait_for_closing(tab: BrowserTab) {
  tab.set_frame_rate(4)
  wait(122s)
  tab.set_frame_rate(60)
}

// Where a shape is drawn, from the "translate(X Y)" that its transform begins with.
pub fn position(tab: BrowserTab, selector: Str) -> (F64, F64) {
  transform = tab.attribute(css(selector), "transform") else panic("it has no transform")
  (inside, _) = (transform.strip_prefix("translate(") else panic("it isn't moved")).cut(')')
  [x, y] = inside.words().list().filter_map(word => word.to_float()) else panic("it has no x and y")
  (x, y)
}

pub fn ladder_x(tab: BrowserTab) -> F64 { position(tab, ".moving > .ladder").0 }

pub fn rung(tab: BrowserTab) -> F64 { (674.0 - position(tab, ".moving > .ladder .clerk").1) / 48.0 }

// The sizes on the boxes in her arms, from the bottom up.
pub fn armload(tab: BrowserTab) -> List<Text> { tab.texts(css(".moving > .ladder .armload text")) }

pub const seven_buttons: List<Text> = [
  "Kick left", "Kick right", "Climb", "Slide, brake", "Snatch", "Mute", "Pause",
]

// Opens shift 2 on a touch screen, with the sound on.
pub fn open_on_phone(width: Int, height: Int) -> BrowserTab {
  tab = open_blank_tab()
  tab.add_touch_screen()
  tab.resize(width, height)
  tab.visit("/?shift=2")
  tab
}

pub fn is_muted(tab: BrowserTab) -> Bool { tab.attribute("Mute", "aria-pressed") == "true" }

// A plain `tap` looks for a part of its button that isn't covered.
pub fn tap_middle(tab: BrowserTab, button: Str, finger: Int = 1) {
  box = tab.bounding_box(button)
  tab.finger_down(button, box.width / 2.0, box.height / 2.0, finger: finger)
  tab.finger_up(finger: finger)
}
