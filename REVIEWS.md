# Reviews

## 2027-01-08, of 23d7e0e (the third edition, with twins)

### Bugs

**1. Where fallen boxes share a spot, Space takes one that can't be seen, and not the one that's
shown in the brackets.**

- Input: in shift 9, play `c31e96a400q1a1q1i48b220i200`, in a tape's letters, and then press Space.
  That takes Sandals 6 and 6½, holds ← until she crashes home and spills both, and brakes.
- Right answer: the box that she gets is the one that the player sees in the brackets. README.md says
  that Space "snatches the box that's in brackets".
- What it did: the floor shows just one box, Sandals 6½, lit and in brackets. Space takes Sandals 6,
  which is wholly hidden behind it, and which goes back to its shelf. The lit box still lies there,
  and the till stays at $0 until a second press.
- Crashes at either bumper do this in ordinary play. The same choice comes up in two of the fixed
  tapes: in `busy` after 11122 ticks, and in `reckless` after 6834, with five boxes on one spot.

**2. On a phone, the notice "Link copied" covers the controls of the next race, and takes their
touches.**

- Input: at 390 by 800 with a touch screen, finish a shift. Tap "Challenge a friend", and a second
  later "Race your ghost". Tap Climb, which starts the clock, and then the middle of the other buttons.
- Right answer: the buttons move her. README.md says that they do what the keys do.
- What it did: the notice lies over the middles of both Kicks, "Slide, brake" and Snatch, so taps there
  do nothing while the clock runs. Left alone it goes in about five seconds, but touching it keeps it
  up. Pressed again and again, Kick right was still dead after 17 seconds. It also covers Snatch at
  800 by 390, and Climb, "Slide, brake" and Snatch at 1280 by 800.

### For the owner to decide

- **Is it fair that a player and a ghost often get different twins?** The twins' pair gives way once
  either of its boxes is sold, as README.md says. In 183 of 900 shifts, the autopilot's twins wanted
  another pair than an idle player's. In shift 20270205 that's Slippers 6 against Slippers 12.
  Keeping that pair out of earlier orders would avoid it, but would change the other customers, whom
  the ticket leaves as they are.
- **Must the autopilot always serve the twins?** The ticket says that it serves them. In 23 of the
  shifts from 1 to 9999 it doesn't, such as 230, 262 and 363. In 262 it has all four boxes in its arms
  at closing. It never got stuck.

### What was tried, and held

- In Chromium, on the built site: the ticket's cases 1, 6 and 7, `busy` raced against its own link,
  and one shift by touch in real time. The cards were looked at in eight sizes of window.
- Two tabs at work on one shift, a worse run after a better one, a better one after that, and a copied
  link in a new browser. Storage that's full, blocked or cut short. The first two give a warning.
- Fifteen odd addresses, among them other editions, bad escapes, huge numbers and a tape that changes
  keys on every tick. Eleven odd shift numbers, and Thai, Persian, Arabic and German settings.
- Back and Forward during a run, Caps Lock, and Escape or a forced close while the receipt prints.
- The rules, against the books of audit.tests, in 299 more shifts that mix careful and wild play. No
  proved rule was broken, and all of the money added up.

Other browsers, real phones and listening to the sounds weren't tried.

## 2027-01-08, of f730b11 (a second look at the same code)

The two bugs above are still open, and aren't repeated here.

### Bugs

**1. On a small phone that's on its side, Climb covers Pause and Mute, and takes their touches.**

- Input: with a touch screen at 800 by 280, clock in for shift 2, and tap the middle of Mute and then
  of Pause. That window is a screen of 800 by 360, less 80 for the status and address bars.
- Right answer: the sound goes off, and a break starts. That's what the buttons are labeled to do,
  and a phone has no P or M.
- What it did: both taps pressed Climb. The first started the clock, she went up two rungs, the sound
  stayed on and no break began. Only the tips of the two icons show. Pause fails in the middle of a
  run too, and at widths of 740 and 667.
- Each button is 44 high. At a height of 300, Climb leaves 37 of that to touch, at 280 it leaves 17,
  and at 260 none. At 310 they're clear, and with a mouse Pause works at 280.

### For the owner to decide

- **Should Pause work while a thumb is on Kick?** At 390 by 800, a second finger's tap on Pause does
  nothing, and the clock runs on. The five buttons that move her do work together.
- **Should the warning that a run couldn't be saved keep off the controls?** At 390 by 800 it covers
  the same four buttons as "Link copied" does in the first review's bug 2, and it was still there after
  eight seconds. It does have a Dismiss. A fix for that bug may well miss it.
- **Must a race fit a phone that's 320 wide?** With a ghost, and both tills over $1,000, the header is
  365 wide. Pause then lies beyond the page's edge, and Chromium shrinks the whole game to show it.

### What was tried, and held

All of it was in Chromium, on the built site.

- A bot that sees only the page played 21 whole shifts, from careful to wild, with up to 26 boxes in
  her arms and 68 on the floor, and took breaks at random. At about 2,600 moments of each, the lit
  boxes, the cards' marks and the map agreed with the orders and her pile, every order was in stock,
  and the brackets were at the nearest box to her hand. Each receipt added up, and accounted for all
  180 boxes. Each saved ghost was then raced, and had its player's place, pile and till at each moment.
- A race in 20 sizes of window, a turn of the phone with a thumb down, forced colors, reduced motion,
  and a processor slowed six times, on which the clock kept time.
- The mouse and keys mixed, a double click on Pause, and four ways out of a break. While the pointer
  rests on Pause, the first Escape only closes its tooltip, which is usual.
- Plain http, where there's no clipboard API: the run was saved, and the link was copied whole.
- A store with 200 long runs, where the oldest made way. One malformed entry makes the whole list
  unreadable, but its text is kept aside and isn't overwritten.
- The welcome left running for an hour of its own time, with no growth in its elements or listeners.

Other browsers, real phones and listening to the sounds weren't tried.
