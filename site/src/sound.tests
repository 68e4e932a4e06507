import test_tabs { css, open_tab }
import ./helpers { grab, hold, sell_one_pair }
import ./rules/recordings { busy, careful, greedy, reckless }
import ./rules/shift { Shift }

with test_tabs

test "the shop plays with its sound on until M mutes it, and that's remembered" {
  set_time_limit(120s)
  tab = open_tab("/?shift=2")
  tab.click("Clock in")
  grab(tab)
  sell_one_pair(tab)
  hold(tab, "left", 1s)
  expect tab.texts(css(".till")) == ["$30"] and tab.attribute("Mute", "aria-pressed") == "false"
  tab.press("m")
  tab.reload()
  expect tab.attribute("Mute", "aria-pressed") == "true"
  tab.click("Mute")
  expect tab.attribute("Mute", "aria-pressed") == "false"
}

// Tones add up, and a speaker clips whatever is over 1.
test "no tick of a recorded shift is louder than a speaker can play" {
  recording = each(careful, greedy, reckless, busy)
  var played = Shift(recording.seed)
  for asked in recording.ticks() {
    at_once = tones_for_tick(played.advance(asked)).filter(tone => tone.delay == 0.0)
    expect at_once.sum(tone => tone.volume) <= 1.0
  }
}

test "whatever happens in a tick is heard, and no tone is doubled" (happenings: List<Happening>) {
  heard = tones_for_tick(happenings)
  for happening in happenings {
    for tone in tones_for(happening) { expect heard.count(other => other == tone) == 1 }
  }
}

test "a party comes in to a sound of its own" {
  var played = Shift(careful.seed)
  var for_parties = List<List<Tone>>()
  var for_others = List<List<Tone>>()
  for asked in careful.ticks() {
    for happening in played.advance(asked) {
      is_party = happening is :arrived(newcomer) and newcomer.order.size > 1
      if is_party {
        for_parties.push(tones_for(happening))
      } else {
        for_others.push(tones_for(happening))
      }
    }
  }

  expect for_parties.size == 3
  expect for_parties.all(tones => not tones.is_empty() and not for_others.has(tones))
}

test "with storage full, Mute still works, and the welcome says that it won't be remembered" {
  tab = open_tab("/?shift=2")
  tab.set_storage_full(true)
  expect tab.count(css("[role=alert]")) == 0
  tab.click("Mute")
  expect tab.attribute("Mute", "aria-pressed") == "true"
  expect tab.texts(css("[role=alert]")) == ["Your choice of sound couldn't be saved."]
}
