# Reviews

## 2027-01-08, of 23d7e0e (the third edition, with twins)

### Bugs

**1. Where fallen boxes share a spot, Space takes one that can't be seen, and not the one that's
shown in the brackets.**

- Input: in shift 9, play `c31e96a400q1a1q1i48b220i200`, in a tape's letters, and then press Space.
  That takes Sandals 6 and 6½, holds ← until she crashes home and spills both, and brakes.
- Right answer: the box that she gets is the one that the player sees in the brackets. README.md says
  that Space "snatches the box that's in brackets".
- What it did: the floor shows just one box, Sandals 6½, lit and in brackets. Space takes Sandals 6,
  which is wholly hidden behind it, and which goes back to its shelf. The lit box still lies there,
  and the till stays at $0 until a second press.
- Crashes at either bumper do this in ordinary play. The same choice comes up in two of the fixed
  tapes: in `busy` after 11122 ticks, and in `reckless` after 6834, with five boxes on one spot.

**2. On a phone, the notice "Link copied" covers the controls of the next race, and takes their
touches.**

- Input: at 390 by 800 with a touch screen, finish a shift. Tap "Challenge a friend", and a second
  later "Race your ghost". Tap Climb, which starts the clock, and then the middle of the other buttons.
- Right answer: the buttons move her. README.md says that they do what the keys do.
- What it did: the notice lies over the middles of both Kicks, "Slide, brake" and Snatch, so taps there
  do nothing while the clock runs. Left alone it goes in about five seconds, but touching it keeps it
  up. Pressed again and again, Kick right was still dead after 17 seconds. It also covers Snatch at
  800 by 390, and Climb, "Slide, brake" and Snatch at 1280 by 800.

### For the owner to decide

- **Is it fair that a player and a ghost often get different twins?** The twins' pair gives way once
  either of its boxes is sold, as README.md says. In 183 of 900 shifts, the autopilot's twins wanted
  another pair than an idle player's. In shift 20270205 that's Slippers 6 against Slippers 12.
  Keeping that pair out of earlier orders would avoid it, but would change the other customers, whom
  the ticket leaves as they are.
- **Must the autopilot always serve the twins?** The ticket says that it serves them. In 23 of the
  shifts from 1 to 9999 it doesn't, such as 230, 262 and 363. In 262 it has all four boxes in its arms
  at closing. It never got stuck.

### What was tried, and held

- In Chromium, on the built site: the ticket's cases 1, 6 and 7, `busy` raced against its own link,
  and one shift by touch in real time. The cards were looked at in eight sizes of window.
- Two tabs at work on one shift, a worse run after a better one, a better one after that, and a copied
  link in a new browser. Storage that's full, blocked or cut short. The first two give a warning.
- Fifteen odd addresses, among them other editions, bad escapes, huge numbers and a tape that changes
  keys on every tick. Eleven odd shift numbers, and Thai, Persian, Arabic and German settings.
- Back and Forward during a run, Caps Lock, and Escape or a forced close while the receipt prints.
- The rules, against the books of audit.tests, in 299 more shifts that mix careful and wild play. No
  proved rule was broken, and all of the money added up.

Other browsers, real phones and listening to the sounds weren't tried.
