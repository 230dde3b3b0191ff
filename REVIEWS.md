# Reviews

## 2027-01-09, of d92a88e

I played the built page in Chromium by keys, mouse and simulated touch, in 20 window sizes. These
showed nothing wrong:

- 70 random homecomings in both ores, with swaps, drops and sacks at the pad's very edge, against a
  separate model of the pay and the stars. Landings on each side of 3.5 m/s and of 15°.
- 8 random trips, flown once straight through and once with a reload after every move.
- Gentle landings on every quarter meter of canyons 1 to 60, in the rules alone. None left the
  lander unable to leave or be towed, and each could be carried on.
- Odd addresses, and sorting and scrolling a logbook of 304 trips.

### Bugs

**1. On a phone, a late tap on "Drop" throws the whole trip away.**

- *Input:* On a touch screen of 360 by 740 px (or 390 by 844), start canyon 5. Tap hook 3 and then
  "Hook sack A". Hold lift for 1.5 s and let go. Tap the middle of A's "Drop" button a moment too
  late, 50 ms after the wreck.
- *Right answer:* The wreck stays, with its offer of a tow. The player never chose to start over,
  and README.md says that only a button which says so ends a trip without asking. Cutting sacks
  loose just before the ground is the very move that the last ticket is about.
- *What it did:* At the instant of the wreck, "Start over" appears where that "Drop" was, and takes
  the tap. The lander is back at dig 1 with bare hooks, the kept trip is erased, and a reload offers
  nothing to carry on. With the sack on hook 1, the same tap calls a $250 tow. At 375 by 667 and
  412 by 915 the buttons overlap in the same way. In a desktop window, "Start over" covers a fifth
  of hook 3's own button.

**2. In mixed ore, bringing one more sack of gold can cost two stars and $800.**

- *Input:* In mixed canyon 6, A holds 5 L, B 4, G 3, D 2 and C 1. Land at the depot with 200 L
  burned and no tow, with A lying on its pad. I set each of these up as a kept trip.

  | On hooks | On the pad | Gold at the depot | Assay |
  |-|-|-|-|
  | B, D, G | A | 14 L | 14 L, three stars, $2,200 |
  | B, D, G, C | A | 15 L | **10 L, one star, $1,400** |
  | B, D, G, A | C | 15 L | 14 L, three stars, $2,200 |

- *Right answer:* The second trip earns three stars, and no less than $2,200. The mixed-ore ticket
  says that with the same tows more gold never earns fewer stars, and README.md called that proved.
  The last ticket says that a sack on the pad counts "like a sack on a hook", so the last two trips
  should score alike. That's so whichever way the owner answers the first question below.
- *What it did:* It listed A, the richest sack, as "Thrown away", said "Some gold got away", and
  logged one star. README.md does describe how the crew chooses, but neither ticket allows this
  result.

### For the owner to decide

- **May ferrying beat a seam's best haul?** README.md asks this too. Today it can't, so gold on the
  pad goes unpaid: in mixed canyon 5, with B, F, G and H on hooks, A's 3 L are "Thrown away".
- **Should starting over erase another tab's trip?** Open canyon 1, press "Go prospecting" and touch
  nothing. In a second tab, hook two sacks in canyon 5 and close it. In the first, "Start this
  canyon over" erases the trip in canyon 5 without asking. README.md allows that.
- **Should lift that's held during a pause count on carrying on?** Hold ↑ and then press P. The
  lander falls with its engines off until ↑ is pressed again.

### Blemishes

- Holding Escape pauses, and then carries on as soon as the key repeats. Holding P doesn't.
- M does nothing in the pause menu, which lists it.
- At 360 and 400 px wide, the logbook's dialog is 2 px too narrow for its contents, so it has a
  sideways scroll bar. The sums do show whole.

### What's called proved

- README.md said that a new method of Trip can't tell the picture what's in a sack. One that makes
  a copy of the trip that's already home, and reads its assay, passed `stet prove` in a scratch
  copy. The committed code has no such method.
- The claims about the stars and the crew's choice hold, but say less than README.md did. See bug 2.

## 2027-01-09, of 04a1209

The code is the same as in the review above, so its two bugs stand. I looked elsewhere, in Chromium,
and mostly at what the player can see during a real flight. These showed nothing wrong:

- About 9,000 random taps, double taps and keys, across every screen and dialog, with one exception
  under "Blemishes". The hooks always matched the kept trip, and nothing panicked.
- Storage that's blocked or full, a logbook that's cut short, 16 odd entries in the canyon's field,
  a held Enter, and starting from the logbook while a trip is kept.
- A wreck and a dry tank in 20 window sizes. "Call a tow" was always on the screen.
- 5,000 canyons from 5 to 994,806 in each ore, in the rules alone. The test pilot earned three stars
  in every one, and burned at most 236 L.

### Bugs

**1. On a small upright phone, the advice hides the lander while it lands.**

- *Input:* On a touch screen of 320 by 568 px, which the project's tests count as a phone, or of 375
  by 553, start canyon 1. Hook A and B, fly to the depot, and come down on its pad.
- *Right answer:* The lander and the ground under it stay in sight. SPEC.md has the player judge
  the sacks by the lean, and a landing by its speed and tilt, and the advice itself says "see which
  way the lander leans".
- *What it did:* At a height of 3 m, the lander, its tilt pointers and the whole pad are behind the
  nearly opaque "Land here for the assay" panel, so it has to be landed by the gauges. The advice
  can't be dismissed. It covers the lander as it stands at a dig too, from the start of the trip.
- *Other sizes:* At 360 by 640 it covers the pad during the landing, and in mixed ore the lander's
  feet too. There and at 390 by 664, after a landing at dig 2 of canyon 5, the advice and "Gentle
  landing" cover the sacks and nearly all of the lander. At 360 by 740 and 390 by 844, and in a
  desktop window, the landing at the depot was in plain view.

### For the owner to decide

- **Should a glance at an old tab undo a newer trip?** In canyon 5, hook two sacks and leave the tab
  open. Carry on in a second tab, fly to dig 3 and close it. Switch to the first tab and away again,
  touching nothing. The kept trip is back at dig 1, and the flight is lost without a word. One tab
  can do it too: with a trip in canyon 5, open a link to canyon 9, start it and hook a sack, then
  press Back and reload. Only canyon 5 is offered. README.md allows both, as "the later save wins".
- **Should getting home end another tab's trip?** Pause above the depot in canyon 5. In a second
  tab, start canyon 9, hook a sack and close it. Land in the first, and the trip in canyon 9 is gone.

### Blemishes

- Type 1234567 as the canyon and press "Mixed ore". The field is emptied, and a notice says "This
  page has changed, and your text may not have been saved". It stays into the trip, and at 360 by
  740 it covers all three flight controls until it's dismissed.
- On a phone on its side (740 by 360), with a trip kept in the air, "Start this canyon over" appears
  under the top 9 px of "Carry on in canyon 5". A second tap there 0.45 s later erases the trip. A
  double tap within 0.3 s does no harm.
- With the browser's font at 24 px, in a window of 1366 by 650, "Mark", "Drop" and nearly all of the
  flight controls are below the window's edge, and the page doesn't scroll. At 20 px they fit.
- A touch screen shows the "E" key on a sack's button, though it hides the advice's keys.
