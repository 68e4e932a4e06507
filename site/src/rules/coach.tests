import ./controls { Controls }
import ./shift { pick_up, play, run_at_home_bumper, set_clock, shift_with }
import ./shoes { Pair }
import ./situations {
  boots, heels, loafers, slippers, sneakers, their_slippers, twin_boots, with_part_of_an_order,
  with_twins,
}

const fetch_the_rest = "A party buys all its pairs at once. Fetch the rest."

test "she's told to fetch the rest only if nothing that she holds would sell" {
  (pile, words) = each<(List<Pair>, Text)>(
    ([boots], fetch_the_rest),
    ([boots, boots, slippers], fetch_the_rest),
    ([boots, sneakers], "Slide down and brake on the rug to sell."),
    ([boots, heels], "Slide down and brake on the rug to sell."),
    ([slippers], "Nobody's waiting for that. Stop on the rug to send it back."),
  )
  var shift = shift_with([[boots, heels], [sneakers]])
  set_clock(edit shift, 1)
  for pair in pile { _ = pick_up(edit shift, pair) }
  expect advise(shift, false).words == words
}

test "once she has handed over all but part of a party's order, she's told to fetch the rest" {
  var shift = with_part_of_an_order()
  play(edit shift, Controls {}, 1)
  expect advise(shift, false).words == fetch_the_rest
}

test "with a box for just one twin, she's told to fetch the rest" {
  var shift = with_twins()
  for pair in [twin_boots, their_slippers, loafers] { _ = pick_up(edit shift, pair) }
  play(edit shift, Controls {}, 1)
  expect advise(shift, false).words == fetch_the_rest
}

test "more urgent advice comes before the advice to fetch the rest" {
  var shift = shift_with([[boots, heels]])
  _ = pick_up(edit shift, boots)
  play(edit shift, Controls { up: true }, 24)
  expect advise(shift, false) == :fetch_the_rest and advise(shift, true) == :too_high
  run_at_home_bumper(edit shift, 1000)
  play(edit shift, Controls {}, 1)
  expect advise(shift, false) == :shaken
}
