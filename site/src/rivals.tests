import json
import test_tabs { BrowserTab, css, wait }
import ./helpers {
  clock_in, open_as_friend, open_muted, position, sell_one_pair, sell_two_pairs, wait_for_closing,
}
import ./rules/recordings {
  busy, careful, careful_in_edition_1, careful_in_edition_2, greedy, one_sale, reckless,
}

with test_tabs

// What a browser holds after $30 runs of these shifts, oldest first.
fn saved_runs(seeds: [Int]) -> Text {
  runs = seeds.map(seed => `{"seed":` + "{seed}" + `,"total":30,"tape":"` + one_sale.text() + `"}`)
  "[{runs.join(",")}]"
}

fn verdict(tab: BrowserTab) -> List<Text> {
  wait_for_closing(tab)
  tab.texts(css(".closing h2, .verdict"))
}

test "a finished shift becomes a ghost, which a better run replaces" {
  set_time_limit(180s)
  tab = clock_in()
  sell_one_pair(tab)
  expect verdict(tab) == ["You took $30", "Next time, your ghost will work this shift beside you."]
  tab.click("Race your ghost")
  expect tab.texts(css(".till, .ghost-till")) == ["$0", "$0"]
  sell_two_pairs(tab)
  expect tab.texts(css(".till, .ghost-till")) == ["$65", "$30"]
  expect verdict(tab) == ["You took $65", "You beat your ghost by $35."]
  tab.reload()
  expect tab.texts(css(".rival")) == ["You'll race your ghost, who took $65."]

  // She haunts only her own shift.
  tab.type("Shift no.", "3")
  tab.click("Clock in")
  expect tab.count(css(".specter, .ghost-till")) == 0
}

test "of two tabs that work a shift at once, the better run is kept, though it ends first" {
  set_time_limit(180s)
  (better, worse) = (clock_in(), clock_in())
  sell_two_pairs(better)
  better.set_frame_rate(4)
  sell_one_pair(worse)
  wait_for_closing(worse)
  worse.reload()
  expect worse.texts(css(".rival")) == ["You'll race your ghost, who took $65."]
}

test "a friend who opens the copied link races that run" {
  set_time_limit(180s)
  tab = clock_in()
  sell_two_pairs(tab)
  expect not tab.is_visible("Challenge a friend")
  wait_for_closing(tab)
  tab.click("Challenge a friend")
  expect tab.screen().contains("Link copied.") and not tab.is_visible("Send this link")

  friend = open_as_friend(tab.copied() else panic("nothing was copied"))
  expect friend.texts(css(".rival")) == ["You'll race your friend's ghost, who took $65. Dismiss"]
  friend.click("Clock in")
  sell_one_pair(friend)
  expect verdict(friend) == ["You took $30", "You lost to your friend's ghost by $35."]

  // Only the receipt offers a link.
  tab.click("Pick another shift")
  expect not tab.is_visible("Challenge a friend")
}

// The rules' own tests run as native code, and this runs them as the page's JavaScript.
test "the fixed tapes' links come to the same totals in a browser" {
  (recording, total) = each((careful, "2,351"), (greedy, "771"), (reckless, "751"), (busy, "2,470"))
  tab = open_muted(recording.link())
  expect tab.texts(css(".rival")) == ["You'll race your friend's ghost, who took ${total}. Dismiss"]
}

test "the ghost keeps to the player's clock, and leaves their boxes alone" {
  tab = open_muted(one_sale.link())
  tab.click("Clock in")
  wait(2s)
  tab.press("down")
  wait(420ms)
  tab.press("p")
  wait(2s)

  // That's two rungs up, give or take a frame.
  expect (position(tab, ".specter .clerk").1 - 578.0).abs() <= 4.0
  tab.press("p")
  wait(1s)
  expect tab.texts(css(".till, .ghost-till")) == ["$0", "$30"]
  expect tab.count(css(".shelved .carton")) == 180
}

test "a friend's ghost can be dismissed, and a damaged one is explained" {
  tab = open_muted(one_sale.link())
  tab.click("Dismiss")
  expect tab.texts(css(".rival")) == ["Finish this shift, and you can race its ghost."]
  tab.visit("/?shift=2#ghost=3.e96q1i14")
  expect tab.has_text(css(".rival"), "This link's ghost can't be read.")
}

const other_rules = "This link's ghost was recorded under other rules, so she can't be raced."
const no_ghost = "Finish this shift, and you can race its ghost."

test "a link and a saved run from earlier rules make no ghost, and keep no new run out" {
  set_time_limit(180s)

  // The first of these is from before a tape named its edition.
  old_tape =
    each(careful_in_edition_1.keys, careful_in_edition_1.text(), careful_in_edition_2.text())
  tab = open_muted("/?shift=2#ghost={old_tape}")
  tab.store(:local, "best-runs", `[{"seed":2,"total":1839,"tape":"` + old_tape + `"}]`)
  tab.reload()
  expect tab.texts(css(".rival")) == ["{other_rules} {no_ghost}"]
  tab.click("Clock in")
  tab.press("down")
  wait(100ms)
  expect tab.count(css(".specter, .ghost-till")) == 0
  expect verdict(tab) == ["You took $0", "Next time, your ghost will work this shift beside you."]
  tab.click("Challenge a friend")
  link = tab.copied() else panic("nothing was copied")

  // The old link is still in the address, and now there's a ghost of their own to race.
  tab.reload()
  expect tab.texts(css(".rival")) == ["{other_rules} You'll race your ghost, who took $0."]
  tab.click("Clock in")
  expect tab.count(css(".specter, .ghost-till")) == 2

  friend = open_as_friend(link)
  expect friend.texts(css(".rival")) == ["You'll race your friend's ghost, who took $0. Dismiss"]
}

test "a link is put down to other rules only if it's otherwise whole" {
  unreadable = "This link's ghost can't be read. It may have been cut short."
  (link, message) = each(
    ("/?shift=2#ghost=a14400", other_rules),
    ("/?shift=2#ghost=0.a14400", other_rules),
    ("/?shift=2#ghost=1.a14400", other_rules),
    ("/?shift=2#ghost=2.a14400", other_rules),
    ("/?shift=2#ghost=4.a14400", other_rules),
    ("/?shift=2#ghost=33.a14400", other_rules),
    ("/?shift=2#ghost=a144", unreadable),
    ("/?shift=2#ghost=3.a144", unreadable),
    ("/?shift=2#ghost=1.a144", unreadable),
    ("/?shift=2#ghost=x.a14400", unreadable),
    ("/?shift=2#ghost=.a14400", unreadable),
    ("/?shift=2#ghost=", unreadable),
    ("/#ghost=a14400", unreadable),
    ("/?shift=2x#ghost=1.a14400", unreadable),
  )
  expect open_muted(link).texts(css(".rival")) == ["{message} {no_ghost}"]
}

test "a full list of runs from other rules has room for a new one, however much they took" {
  (label, seed) = (each("", "1.", "2.", "4."), each(2, 201))
  var runs =
    List.filled_by(200, i => BestRun { seed: i + 1, total: 1839, tape: label + careful.keys })
  expect saved_ghost(runs, seed) is none
  keep_if_best(edit runs, BestRun { seed, total: 0, tape: "3.a14400" })
  expect saved_ghost(runs, seed)?.total == 0 and runs.size == 200
}

test "typing the number of a shift that has a ghost brings her too" {
  tab = open_muted("/")
  tab.store(:local, "best-runs", saved_runs([2]))
  tab.type("Shift no.", "2")
  tab.click("Clock in")
  expect tab.count(css(".specter, .ghost-till")) == 2
}

test "a friend's ghost comes before the player's own, who's back once she's dismissed" {
  tab = open_muted(careful.link())
  tab.store(:local, "best-runs", saved_runs([2]))
  expect tab.texts(css(".rival")) == ["You'll race your friend's ghost, who took $2,351. Dismiss"]
  tab.click("Dismiss")
  expect tab.texts(css(".rival")) == ["You'll race your ghost, who took $30."]
}

test "with 200 shifts saved, a new one pushes out the oldest, and a better run pushes out none" {
  set_time_limit(180s)
  middle = List.filled_by(198, i => 1000 + i)
  (second, expected) = each((8, [8] + middle + [2]), (2, [7] + middle + [2]))
  tab = clock_in()
  tab.store(:local, "best-runs", saved_runs([7, second] + middle))
  sell_two_pairs(tab)
  wait_for_closing(tab)
  kept = json.decode<List<BestRun>>(tab.stored(:local, "best-runs") else panic("nothing is saved"))
  expect kept.map(run => run.seed) == expected
  tab.reload()
  expect tab.texts(css(".rival")) == ["You'll race your ghost, who took $65."]
}

test "with no room to save, there's still a ghost to race" {
  set_time_limit(180s)
  tab = clock_in()
  tab.set_storage_full(true)
  sell_one_pair(tab)
  wait_for_closing(tab)
  tab.click("Race your ghost")
  expect tab.count(css(".specter")) == 1
}

test "a new run has to beat the saved ghost, and not the total that was saved beside her" {
  set_time_limit(180s)
  (saved, best) = each(
    (BestRun { seed: 2, total: 900, tape: one_sale.text() }, "65"),
    (BestRun { seed: 2, total: 900, tape: "3.e96q1i14" }, "65"),
    (BestRun { seed: 2, total: 30, tape: careful.text() }, "2,351"),
  )
  tab = clock_in()
  tab.store(:local, "best-runs", "[{json.encode(saved)}]")
  sell_two_pairs(tab)
  wait_for_closing(tab)
  tab.reload()
  expect tab.texts(css(".rival")) == ["You'll race your ghost, who took ${best}."]
}

// Just the fragment changes, so the page isn't loaded again.
test "a friend's link to the shift that the player has clocked in for brings her ghost" {
  tab = clock_in()
  tab.visit(one_sale.link())
  expect tab.count(css(".specter")) == 1
}

test "a link that has lost its shift's number has no ghost" {
  tab = open_muted("/#ghost={careful.text()}")
  expect tab.has_text(css(".rival"), "This link's ghost can't be read.")
}

test "the ghost that's raced is the one in the address at the first move, whatever came before" {
  set_time_limit(300s)
  idle_link = "/?shift=2#ghost=3.a14400"
  tab = open_muted(each("/", "/?shift=2", one_sale.link()))
  tab.click("Clock in")
  if each(false, true) { tab.press("p") }

  (link, ghost_till) = each(
    ("/?shift=2", ""),
    (one_sale.link(), "$30"),
    (idle_link, "$0"),
    ("/?shift=2#ghost=3.e96", ""),
    ("/?shift=2#ghost=a14400", ""),
    ("/#ghost=3.a14400", ""),
    ("/?shift=2x#ghost=3.a14400", ""),
  )
  tab.visit(link)
  for way_in in ["Clock in", "Back to work"] {
    if tab.is_visible(way_in) { tab.click(way_in) }
  }

  tab.set_frame_rate(4)
  tab.press("down")
  wait(2s)
  expect tab.texts(css(".ghost-till")).join("") == ghost_till
}

test "a link that comes in the middle of its shift leaves the run alone, and is raced next" {
  tab = clock_in()
  sell_one_pair(tab)
  tab.visit(one_sale.link())
  expect tab.texts(css(".till, .ghost-till")) == ["$30"]
  tab.click("Pause")
  tab.click("Start over")
  expect tab.count(css(".specter")) == 1
}
