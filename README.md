# The Rolling Shoe Ladder

This is a two-minute game in HTML and SVG. You play a shoe clerk. Customers call out shoes, and you
fetch them from a wall of boxes on a rolling ladder, which can be kicked only from its bottom rung.
The shift ends with a receipt, and with a ghost of your run that you can race or send to a friend.

It's written in Stet, whose pages are experimental. It has been tried only in Chromium.

## Make your first sale

You need Stet, and Node 22.15 or later. This command serves the page, and prints its address:

    stet run --watch

1. Open that address, type 2 in "Shift no.", and press "Clock in".
2. Press ↑ to climb four rungs, until the box of Slippers 6½ is in green brackets.
3. Press Space to take it.
4. Hold ↓ until she's on the rug.

If that took under four seconds, the till is at $30, which is $20 for the slippers and a tip of $10.
For a box that's further off, kick first, and climb while the ladder coasts.

| Keys | What they do |
|-|-|
| ← → or A D | She kicks. Hold the key to build speed. |
| ↑ or W | She climbs. |
| ↓ or S | She slides down, and then brakes. |
| Space | She grabs the box that's in brackets. |
| P or Esc | The game pauses for a break. |
| M | The sound goes off or on. |

## The rules

The rules that have a name in bold are the ones that are proved. A second is 120 ticks.

### The shift

- A shift's number is its seed, and the first number that's offered is today's date.
- **The clock.** It moves on one tick at a time until closing, and after that nothing changes.
- **One place.** There are always 180 boxes. Each is on a shelf, in her arms, on the floor or sold,
  and is never in two places. A box moves only by way of her arms, and a sold box stays sold. Her
  pile and the list of sales have just the boxes that they should, once each.
- The wall has two boxes of each pair.

### The ladder and her pile

- **Kicks and brakes.** She can kick and brake only from the bottom rung. There a brake always
  works, and so does a kick, if her leg is ready and she isn't braking. Higher up, only friction and
  the bumpers change the ladder's speed, and it never speeds up. She can't come down faster than a
  slide.
- **Reach.** Every slot, and every spot where a box can land, is in reach from some place on the
  rail and some rung.
- **Grabs.** A grab takes the reachable box nearest her hand, and no other, whatever else she's
  doing and even at a standstill. It comes up empty only if none is in reach. A tie goes to the box
  whose place on the wall is further left, and then lower. The box stays on her pile until it falls
  or is handed over.
- **Sway.** Kicks, brakes and crashes rock her in the same way whatever she holds, but each box
  makes her pile lean further. Her whole pile counts, both for the lean that's shown and for a
  spill. If it leans too far, its top box falls, and no other box ever does.
- She can pick up a fallen box from the bottom rung.
- **Crashes.** Hitting either bumper at a speed of 1000 or more is a crash. It leaves her shaken for
  that tick and the next 119, and another crash starts that again. While she's shaken she hands
  nothing over.
- Being shaken changes nothing else about how she works.

### Customers

- Customers come until two seconds before closing.
- **Orders in stock.** Every order is chosen from pairs still in stock, and stays in stock while its
  customer waits. That means that there's an unsold box for each person who wants one, even if it's
  in her arms or on the floor. No two customers wait for the same pair. Whoever comes is let in, if
  there's a spot at the counter and a pair to order.
- **Patience.** A customer goes only with all of their shoes, or after 40 seconds. Nobody waits
  longer.

### Parties and twins

- A party counts as one customer, so it takes one spot and is one walkout if it isn't served.
- **Parties.** A party of two is due at 20 seconds, one of three at 50, and one of four at 80. They
  come in that order, once each and never early. Each orders a pair for each member, all of
  different styles, except that the first two of the party of four are twins, who want a box each of
  one pair.
- A party that's due comes at the first moment that a customer would, in that customer's place. If
  stock can't fill its order, a single customer comes and the party stays due.
- Its pairs depend on the shift's number and on which party it is, so a player and a ghost get the
  same, unless one of those pairs can't be ordered. Only that pair gives way, to the next in its
  bay, or to another style if that bay has none. So the twins' pair gives way once either box is
  sold, and any other only once both are.
- Single customers have their own sequence of orders, which parties don't use up.

### Selling

- **Handovers.** She's at the counter when she's on the bottom rung, over the rug and going slowly.
  There, unless she's shaken, she hands over her whole pile, except that she keeps any part of a
  party's order that isn't complete. What she keeps stays in the same order. She sells nowhere else.
- **Whole orders.** A customer or a party buys a box for each member in one handover, or buys
  nothing. Every buyer gets the pairs that they ordered, and no more boxes than that.
- **Wanted boxes.** She never sends back a box that someone is waiting for. A box of a wanted pair
  goes back only if it's spare, which means that everyone who wants that pair has a box of it, sold
  or kept, from higher in her pile.
- Every spare box goes back to its shelf, and so does every box that nobody wants, such as those of
  a party that has walked out.

### Money

- Each box that's sold earns its price and three kinds of tip. The first is up to $10 for speed. The
  second is $15 if the box was grabbed on the fly and not dropped. The third is $5 for each box that
  was sold from above it in the same handover, to anyone.
- **Bonuses.** A party that's served also pays $25 a member. All of that is lost if either box of
  any of its pairs falls while it waits, though the party still buys. No other fall matters, and
  nobody else pays a bonus.
- **Receipts.** The total is her shoes, tips and bonuses, less $10 for each box that's on the floor
  at closing. The receipt shows that whole fine. If it's more than she took, a line "Let off" has
  the difference, so the lines add up to the total and the total is never negative.
- Boxes that are in her arms at closing earn and cost nothing. Customers that she doesn't serve cost
  her nothing either.

### Ghosts and links

- A ghost does exactly what her player did. She has her own stock and customers, so she never takes
  yours.
- **Best runs.** The browser keeps a finished run if it takes more than your saved ghost of that
  shift, or if you have none that can be played. It keeps them for the 200 shifts on which you most
  lately set one.
- A run that isn't finished isn't kept, so Back and reload ask first.
- A run's link is offered only on its receipt. If the address has a friend's ghost, you race that
  one until you dismiss it. Once the clock has started, the ghost stays the same.
- **Editions.** A saved run or a link makes a ghost only if it names this edition of the rules.
- This is the third edition, which brought twins, as the second brought parties. If a link is whole,
  but is from another edition or from before editions, the welcome says so, and you race your own
  ghost if you have one.

### What the page shows

- A box is lit until she holds as many of its pair as are wanted. A party's boxes are lit in gold
  with a row of its faces, and are diamonds on the map. The twins look alike.
- A party goes by a name such as "Party of 3" on its card and on the receipt, where bonuses are a
  line apart from tips. Its card shows a pair for each member, and marks one for each of those boxes
  that's in her arms.
- **Fallen boxes.** Each is drawn once, and the one that a grab would take is in front of the rest.
- The brackets fall with their box. A wanted box that's behind it keeps its glow.
- A crash shows a "Clang!", and stars circle her head while she's shaken.
- **Advice.** It's "Shaken!" whenever she's shaken, on the rug and holding boxes, and at no other
  time. She's never told to ride back or brake with nothing to sell, or to fetch the rest of a
  party's order while something would sell.
- While she holds part of a party's order and nothing that would sell, the advice to fetch the rest
  takes the place of the advice to ride back or brake.
- No notice shows while she's at work, though with a mouse or keys the tooltips of Mute and Pause
  can. The receipt says if the link was copied or the run couldn't be saved, and the welcome says if
  the choice of sound couldn't be.

### Keyboards, fingers and windows

- Seven buttons do the same as the keys for a finger or a mouse, and each works whatever else is
  held. Pause and Mute act as the finger lifts, unless it has slid off.
- W, A, S and D go by their places. P and M go by the letter, but where the keys in their places
  type letters that aren't Latin, those keys pause and mute.
- A break starts by itself when the tab is hidden or its window loses the focus.
- On a touch screen, in a window as small as 640 by 280, all seven buttons are wholly in the window,
  at least 44 by 44, and clear of the cards and of each other. Upright, that holds from a width of
  375, and in a narrower window a race may shrink to fit.

## What is proved, and what is only tested

    stet prove              # proves the claims
    stet test --scripts     # runs the tests and the scripts in test/, and needs Chromium

### Proved

The rules with names are proved of the code in site/src/rules, as long as it doesn't panic. To find
a rule's claims, search that folder for its name. Ten are proved of every tick of play, and are side
by side in tick_rules.stet. Those are the clock, kicks and brakes, grabs, sway, crashes, handovers,
whole orders, wanted boxes, bonuses and patience.

### Only tested

The rules without names are only tested, and so are these parts of the others:

- The proofs take her reach, the rug's length, the tipping point, the ladder's forces and speeds,
  and the length of a shift from the code.
- They don't say how soon her leg is ready, that she climbs and slides when asked, how far a jolt
  rocks her, how she steadies, or where a box lands.
- They don't say that a party does come when it's due, or that a whole tape of this edition does
  make a ghost.
- They cover a receipt's sums, but not working out its four figures or the till from the shift, or
  the words and order of its lines.
- They cover which runs are kept, but not finding the saved ghost, recording and replaying runs, or
  storing the list.
- They say nothing of what the page shows, such as where the boxes and her hand are drawn, whether
  the fallen boxes are in the proved order, and which are lit or marked.

These are the main tests:

- An auditor keeps her own books of prices, tips, bonuses, handovers, arrivals, walkouts and the
  receipt's sums. They're compared with the game's at every tick of whole shifts. (audit.tests)
- Four fixed tapes have to play the same throughout an edition, tick for tick. Between them they
  have a pile of 17, spills, crashes, sales to the twins, and parties that pay a bonus, lose it and
  walk out. (recordings.tests, ghost.tests)
- Three of those tapes, and some shorter ones, are typed into the page. It has to draw the same
  boxes as the rules have, and give the right cards, advice, receipt, link and saved run.
  (performer.tests)
- With two parties waiting, the cards are measured in Chromium in five sizes of window. A pile of
  five on the top rung is measured in four, and the buttons on a touch screen in 63. (orders.tests,
  stage.tests, pad.tests)
- Taps are tried with a second finger coming and going. (tools.tests)
- Notices are looked for by each way of getting to work, with storage full or not. (app.tests,
  closing.tests)
- Links, saving, the controls, the clock's pace and the rest of what's drawn have examples.
- Scripts drive the built page in Chromium. Its window loses the focus, though to a frame and not to
  another program. The browser itself refuses to copy a link, keys come as other layouts send them,
  a box falls in its brackets, and warnings show in their color. (test/)

A tape from a link or from storage is checked at run time, and makes no ghost unless it's a whole
shift. The sounds are tested for playing without an error and for not doubling a tone within a tick,
but nobody has listened to them.

## Where things are

The code is in site/src, and a file's tests and styles are beside it under the same name. The colors
and sizes that style sheets share are in site/style.css. `stet release` writes the site to
site/dist.

The folder rules/ has the game, with no vars or views. It moves in ticks and whole numbers, so a
seed and a tape of the controls give the same shift every time. A ghost is such a tape, so if you
change how one plays, raise `edition` in tape.stet. Nothing does that for you, but the fixed tapes
warn of it.

- shift.stet plays one tick, and tick_rules.stet says what's proved of it.
- room.stet, ladder.stet, sway.stet and stock.stet have the room, the ladder, her pile and the
  boxes.
- shop.stet holds the shop's trade. Its parts in shop/ choose orders, mind the door, say which boxes
  are wanted, and hand over her pile.
- customer.stet, party.stet, sale.stet and receipt.stet say who comes and what they pay. Only
  party.stet decides who's a twin.
- tape.stet, ghost.stet and best_runs.stet record, replay and keep runs.
- coach.stet chooses the advice, and autopilot.stet plays the welcome's demonstration.

The rest of site/src is the page.

- app.stet puts it together. The folder scene/ draws the shop in SVG, and panels/ has the HTML round
  it.
- game.stet, news.stet, input.stet, hotkeys.stet, rivals.stet, address.stet and sound.stet hold its
  state, and copier.stet puts the clipboard behind a port.
- helpers.tests and performer.tests have the steps that its tests share.

Spec functions, audit.tests and the numbers in claims check the code, so keep them apart from it.

The page uses Stet's look, icons, dialog, tooltips and shortcuts, and extra/data_table for the
receipt. It doesn't use toasts, or storage's own notice, since those outlast the receipt and lie
over the buttons. The keys that move her don't go through shortcuts, which hears a press but not how
long it's held. The view on a phone doesn't use extra/zoomable, since it has to follow the ladder by
itself, and that part takes drags and the arrow keys for panning.
