# The Rolling Shoe Ladder

A two-minute game in HTML and SVG. Customers call out shoes, and you fetch them from a wall of 180
boxes on a rolling ladder, which can be kicked only from its bottom rung. The shift ends with a
receipt, and with a ghost of your run that you can race, or send to a friend as a link.

It's written in Stet, whose pages are experimental. This one has been tried only in Chromium.

    stet run --watch    # serves the page, and prints its address
    stet test           # needs Node 22.15 or later, and Chromium
    stet prove
    stet release        # writes the site to site/dist

## How to play

| Keys | What she does |
|-|-|
| ← → or A D | Kicks, on the bottom rung. Hold to build speed. |
| ↑ or W | Climbs. |
| ↓ or S | Slides down, and then brakes. |
| Space | Snatches the box that's in brackets. |
| P or Esc, and M | Pause, and mute. |

The buttons under the scene do the same for a finger or a mouse.

- Wanted boxes are lit. To sell, be on the bottom rung over the rug, and slow down. Any box that
  nobody wants goes back to its shelf from there.
- A customer waits 40 seconds. They tip up to $10 for speed, $15 for a box that was snatched on the
  fly and not dropped, and $5 for each pair that was sold before theirs from the same armload.
- Kicks, brakes and crashes rock her pile, and if it leans too far, the top box falls. She can pick
  that up from the bottom rung. Each box that's on the floor at closing costs $10.
- A shift's number is its seed, and the first that's offered is today's date. The browser keeps your
  best run of each shift, for the 200 shifts on which you most lately set one.
- The ghost has her own stock and customers, so she never takes yours. If the address has a friend's
  ghost, you race that one until you dismiss it.

## The rules that it keeps

These are proved of the code in site/src/rules, for any call that doesn't panic.

- **Every order is chosen from pairs still in stock,** and stays in stock while its customer waits.
  A pair counts as in stock if one of its boxes is unsold, even in her arms or on the floor. No two
  customers wait for the same pair. (shop.stet)
- **Each box is on a shelf, in her arms, on the floor or sold, and never in two places.** There are
  always 180 boxes, and each has one place. Her pile lists just the boxes that are in her arms, and
  the sales list just those that are sold, once each. Every buyer gets the pair that they ordered.
  (stock.stet, shop.stet)
- **A grab takes the reachable box nearest her hand,** and moves no other. It comes up empty only if
  none is in reach. Working out where the boxes and her hand are, and how far apart, is only tested.
  So is the rule for a tie, which goes to the box whose slot is further left, and then lower.
  (stock.stet, shift.stet)
- **She can kick and brake only from the bottom rung.** Above it, the ladder never speeds up, and
  only friction and the bumpers slow it. (ladder.stet)
- **Each box makes her armload sway more.** Whenever she's off balance, a pile with one more box
  leans further. How the ride rocks her, and that her own pile is the one measured, are only tested.
  (sway.stet)
- Every slot, and every spot where a box can land, is in reach from some place on the rail and some
  rung. (ladder.stet)
- A receipt's total is never negative. (receipt.stet)

The rest is only tested: prices, tips and the receipt's sums, when a sale happens, the clock, that a
ghost replays her shift exactly, links, saving, the controls, and what the page draws. The sounds are
tested only for playing without an error, and nobody has listened to them.

## The code

All of it is in site/src.

- rules/ has the game, with no vars or views. It moves in ticks, in whole numbers, so a seed and a
  tape of the controls give the same shift every time. A ghost is such a tape, so a change to the
  rules changes how old ghosts play. A test in ghost.tests is there to warn of that.
- game.stet, input.stet, rivals.stet, address.stet and sound.stet hold the page's state.
- scene/ draws the shop in SVG, and panels/ has the HTML round it.

It uses Stet's look, icons, dialog, toasts, tooltips and shortcuts, and extra/data_table for the
receipt. The keys that move her don't go through shortcuts, which hears a press but not how long it's
held. The view on a phone doesn't use extra/zoomable, since it has to follow the ladder by itself,
and that part takes drags and the arrow keys for panning.
