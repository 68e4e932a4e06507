# The Rolling Shoe Ladder

A two-minute game in HTML and SVG. Customers call out shoes, and you fetch them from a wall of 180
boxes on a rolling ladder, which can be kicked only from its bottom rung. The shift ends with a
receipt, and with a ghost of your run that you can race, or send to a friend as a link.

It's written in Stet, whose pages are experimental. This one has been tried only in Chromium.

    stet run --watch    # serves the page, and prints its address
    stet test           # needs Node 22.15 or later, and Chromium. --scripts also runs test/
    stet prove
    stet release        # writes the site to site/dist

## How to play

| Keys | What she does |
|-|-|
| ← → or A D | Kicks, on the bottom rung. Hold to build speed. |
| ↑ or W | Climbs. |
| ↓ or S | Slides down, and then brakes. |
| Space | Snatches the box that's in brackets. |
| P or Esc, and M | Pause, and mute. |

The buttons do the same for a finger or a mouse, and all seven work whatever else is held. Pause and
Mute act as the finger lifts, unless it has slid off. W, A, S and D go by their places. P and M go by
the letter, but where the keys in their places type letters that aren't Latin, those keys pause and
mute. A break starts by itself when the tab is hidden or its window loses the focus.

On a touch screen, in a window as small as 640 by 280, all seven buttons are wholly in the window, at
least 44 by 44, and clear of the cards and of each other. Upright, that holds from a width of 375, and
in a narrower window a race may shrink to fit.

- The box that's in brackets is drawn in front of every other fallen box, and the brackets fall with
  it. A wanted box that's behind it keeps its glow.
- Wanted boxes are lit. To sell, be on the bottom rung over the rug, and slow down. Any box that
  nobody wants goes back to its shelf from there.
- Hitting either bumper at a speed of 1000 or more is a crash, with a "Clang!". It leaves her shaken
  for one second, which starts again if she crashes again. While she's shaken, stars circle her head
  and she hands nothing over. If she's on the rug with boxes, the advice says so, ahead of any other.
  All else goes on as usual, and boxes that are in her arms at closing earn and cost nothing.
- A customer waits 40 seconds. They tip up to $10 for speed, $15 for a box that was snatched on the
  fly and not dropped, and $5 for each pair that was sold before theirs from the same armload.
- She may grab at a standstill, but that earns no flying tip.
- Customers come until two seconds before closing. Any that she doesn't serve cost her nothing.
- Kicks, brakes and crashes rock her pile, and if it leans too far, the top box falls. She can pick
  that up from the bottom rung. Each box that's on the floor at closing costs $10. If that's more
  than she took, the receipt has a line "Let off" with the difference.
- A shift's number is its seed, and the first that's offered is today's date. The browser keeps your
  best run of each shift, for the 200 shifts on which you most lately set one. A run that isn't
  finished isn't kept, so Back and reload ask first. A run's link is offered only on its receipt.
- No notice shows while she's at work. The receipt says if the link was copied or the run couldn't be
  saved, and the welcome says if the choice of sound couldn't be.
- The ghost has her own stock and customers, so she never takes yours. If the address has a friend's
  ghost, you race that one until you dismiss it. Once the clock has started, the ghost stays the same.
- A ghost does exactly what her player did, or there's no ghost. So a saved run and a link say which
  edition of the rules they were played under, and one from another edition, or from before editions,
  makes none. The welcome says so of such a link, if it's otherwise whole, and you race your own ghost
  if you have one. Such a saved run keeps no new run out. Parties began the second edition, and twins
  the third.

### Parties

- A party of two is due at 20 seconds, one of three at 50, and one of four at 80. From then, it comes
  at the first moment that a customer would, in that customer's place. They come in order, and once
  each. A party takes one spot, waits 40 seconds, and counts as one walkout.
- It orders a pair for each member, all of different styles, except that the first two of the party of
  four are twins, who look alike and want a box each of one pair. Each pair is in stock, and nobody
  else waits for it. If stock can't fill the order, a single customer comes and the party stays due.
- Its pairs depend on the shift's number and on which party it is, so a player and a ghost get the
  same. Only a pair that can't be ordered gives way: to the next in its bay, or to another style if
  that bay has none. Single customers have their own sequence of orders, which parties don't use up.
- The twins can order a pair only if both of its boxes are unsold, since they could never be served
  otherwise. So theirs gives way once either box is sold, and anyone else's only once both are.
- A party buys only if her pile has a box for each member. Until then its boxes stay in her arms, in
  the same order, and she hands over the rest. Once it has walked out, they're unwanted like any
  others.
- Of two boxes of one wanted pair, the upper is sold or kept, and the lower goes back. If it's the
  twins' pair, both are sold or kept.
- The card shows the twins' pair twice, and marks one for each box of it that's in her arms. While she
  holds just one, the other is still wanted.
- Each box is a sale with the usual price and tips. The armload tip counts the boxes that were sold
  from above it in that handover, to anyone.
- A party that's served also pays a bonus of $25 a member. All of that is lost if either box of any of
  its pairs falls while it waits, though the party still buys. No other fall matters.
- While she holds part of a party's order and nothing that would sell, the advice is to fetch the
  rest, in place of the advice to ride back or brake.
- A party's boxes are lit in gold with a row of its faces, and are diamonds on the map. It goes by
  "Party of 3" on its card and on the receipt, and its bonus is a line apart from the tips.

## The rules that it keeps

These are proved of the code in site/src/rules, as long as it doesn't panic. Those in bold are proved
of every tick of play (`Shift.advance`). A second is 120 ticks.

Two gaps apply to them all. Nothing is proved of what the page shows, such as where the boxes and her
hand are drawn, which boxes are lit, and which are marked on a card. And the proofs take these numbers
from the code, so they're only tested: her reach, the rug's length, the tipping point, the ladder's
forces and speeds, and the length of a shift.

- **Every order is chosen from pairs still in stock,** and stays in stock while its customer waits.
  A pair counts as in stock if one of its boxes is unsold, even in her arms or on the floor, and the
  twins' pair always has two unsold boxes. No two customers wait for the same pair. Whoever comes is
  let in, if there's a spot and a pair to order. When they come is only tested. (shop.stet)
- Parties come in order, once each and never early. The first two of the party of four want the same
  pair, and no other two members of a party want the same style. That a party does come when it's
  due, and which pairs it picks, are only tested. Those can differ between two runs of a shift, as
  "Parties" explains. (shop.stet)
- **A party buys a box for each member in one handover, or buys nothing.** So the party of four buys
  all four boxes or none. Nobody who's still waiting has bought anything.
  (shop.stet, handover.stet, shift.stet)
- **She never sends back a box that a twin, or anyone else, is waiting for.** A box of a wanted
  pair goes back only if it's spare: everyone who wants that pair has a box of it, sold or kept, from
  higher in her pile. That the wall has just two boxes of each pair, so that the twins never have a
  spare, is only tested. (handover.stet, shift.stet)
- **A party that's served pays a bonus of $25 a box, unless a box of one of its pairs fell while it
  waited.** Then it pays none. Nobody else pays a bonus, and nobody buys more boxes than they ordered.
  (shop.stet, shift.stet)
- **Each box is on a shelf, in her arms, on the floor or sold, and never in two places.** There are
  always 180 boxes, and each has one place. Her pile lists just the boxes that are in her arms, and
  the sales list just those that are sold, once each. A box moves only by way of her arms, and a sold
  box stays sold. Every buyer gets the pair that they ordered. (stock.stet, shop.stet, shift.stet)
- **A grab takes the reachable box nearest her hand,** and no other, whatever else she's doing. It
  comes up empty only if none is in reach. A tie goes to the box whose place on the wall is further
  left, and then lower. The box stays on her pile until it falls or is handed over.
  (room.stet, stock.stet, shift.stet)
- The order for drawing fallen boxes has each of them once, and ends with the one that a grab would
  take, if that's a fallen one. That the page draws them so, with the brackets round that box, is only
  tested. (stock.stet)
- **She can kick and brake only from the bottom rung.** There a brake always works, and so does a
  kick, if her leg is ready and she isn't braking. Above it, the ladder never speeds up, and only
  friction and the bumpers slow it, whatever is pressed. She can't come down faster than a slide. How
  soon her leg is ready, and that she climbs and slides when asked, are only tested.
  (ladder.stet, shift.stet)
- **Each box makes her armload sway more.** The ride rocks her in the same way whatever she holds,
  and whenever she's off balance, a taller pile leans further. Her whole pile counts, both for the
  lean that's shown and for a spill. If it leans too far its top box falls, and no other box ever
  does. How far a jolt rocks her, how she steadies and where a box lands are only tested.
  (sway.stet, shift.stet)
- **She hands nothing over within a second of a crash,** which is on its own tick and the next 119.
  **At any other time, she hands over her whole pile at the counter, but for part of a party's
  order,** and sells nowhere else. She's at the counter when she's on the bottom rung, over the rug
  and going slowly. What she keeps stays in the same order. (ladder.stet, handover.stet, shift.stet)
- **A customer goes only with all of their shoes, or after 40 seconds,** and nobody waits longer than that.
  (shop.stet, shift.stet)
- **The clock moves on by one tick until closing,** and after that nothing changes. (shift.stet)
- The advice is "Shaken!" whenever she's shaken, on the rug and holding boxes, and at no other time.
  She's never told to ride back or brake with nothing to sell, or to fetch the rest while something
  would sell. Which advice she does get at other times is only tested. (coach.stet)
- Every slot, and every spot where a box can land, is in reach from some place on the rail and some
  rung. (ladder.stet)
- A receipt's total is its shoes, tips and bonuses, less $10 for each box on the floor, and is never
  negative. Its lines add up to that total. They show $10 for each box on the floor, and let her off
  just when that's more than she took, by the difference. Working out those four figures, and the
  till, from the shift is only tested, and so are the lines' words and order. (receipt.stet)
- No ghost is made from a tape that doesn't name this edition of the rules. That a whole tape of
  this edition does make one is only tested. Raising the edition is left to whoever changes the rules.
  (ghost.stet)
- A finished run is kept if it takes more than your saved ghost, or if you have none that can be
  played. Otherwise nothing changes. Another shift is forgotten only to stay within 200, and then it's
  the oldest. Finding that shift's saved ghost, recording and replaying the runs, and storing the list
  are only tested. (best_runs.stet)

The rest is only tested:

- Prices, tips, bonuses, handovers, arrivals, walkouts and the receipt's sums are compared, at every
  tick of whole shifts, with books that are kept apart from the game's. (audit.tests)
- A ghost replays her shift exactly. Four fixed tapes, which between them have a pile of 17, spills,
  crashes, sales to the twins, and parties that pay a bonus, lose it and walk out, have to play the
  same throughout an edition, tick for tick. (recordings.tests, ghost.tests)
- Three of those tapes are typed into the page, which has to draw the same boxes as the rules have,
  and give the right receipt, link and saved run. Two more check the twins' card, boxes and sale,
  and one spills two boxes on one spot. (game.tests)
- With parties of three and four waiting, the cards are measured in Chromium at five sizes of window.
  So is a pile of five on the top rung, at four. (orders.tests, stage.tests)
- The seven buttons are measured on a touch screen, in 63 sizes of window. Taps are tried with a
  second finger coming and going. (pad.tests, pause.tests)
- No notice shows at work, by each way of getting there, with storage full or not. With a mouse or
  keys, the tooltips of Mute and Pause still can. (app.tests, closing.tests)
- Links, saving, the controls, the clock's pace and the rest of what's drawn have examples.
- Scripts drive the built page in Chromium, where its window loses the focus, the browser itself
  refuses to copy a link, keys come as other layouts send them, and a box falls in its brackets. What
  takes the focus is a frame, and not another program. (test/)

A tape from a link or from storage is checked at run time, and makes no ghost unless it's a whole
shift. The sounds are tested for playing without an error and for not doubling a tone within a tick,
but nobody has listened to them.

## The code

All of it is in site/src, apart from the scripts in test/.

- rules/ has the game, with no vars or views. It moves in ticks, in whole numbers, so a seed and a
  tape of the controls give the same shift every time. A ghost is such a tape, so a change to how
  one plays has to raise `edition` in tape.stet. The fixed tapes are there to warn of that.
- game.stet, input.stet, hotkeys.stet, rivals.stet, address.stet and sound.stet hold the page's
  state, and copier.stet puts the clipboard behind a port.
- scene/ draws the shop in SVG, and panels/ has the HTML round it.

It uses Stet's look, icons, dialog, tooltips and shortcuts, and extra/data_table for the receipt. It
doesn't use toasts, or storage's own notice, since those outlast the receipt and lie over the buttons.
The keys that move her don't go through shortcuts, which hears a press but not how long it's held.
The view on a phone doesn't use extra/zoomable, since it has to follow the ladder by itself, and that
part takes drags and the arrow keys for panning.
