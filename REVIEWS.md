# Reviews

## 2027-01-09, of d92a88e

I played the built page in Chromium by keys, mouse and simulated touch, in 20 window sizes. These
showed nothing wrong:

- 70 random homecomings in both ores, with swaps, drops and sacks at the pad's very edge, against a
  separate model of the pay and the stars. Landings on each side of 3.5 m/s and of 15°.
- 8 random trips, flown once straight through and once with a reload after every move.
- Gentle landings on every quarter meter of canyons 1 to 60, in the rules alone. None left the
  lander unable to leave or be towed, and each could be carried on.
- Odd addresses, and sorting and scrolling a logbook of 304 trips.

### Bugs

**1. On a phone, a late tap on "Drop" throws the whole trip away.**

- *Input:* On a touch screen of 360 by 740 px (or 390 by 844), start canyon 5. Tap hook 3 and then
  "Hook sack A". Hold lift for 1.5 s and let go. Tap the middle of A's "Drop" button a moment too
  late, 50 ms after the wreck.
- *Right answer:* The wreck stays, with its offer of a tow. The player never chose to start over,
  and README.md says that only a button which says so ends a trip without asking. Cutting sacks
  loose just before the ground is the very move that the last ticket is about.
- *What it did:* At the instant of the wreck, "Start over" appears where that "Drop" was, and takes
  the tap. The lander is back at dig 1 with bare hooks, the kept trip is erased, and a reload offers
  nothing to carry on. With the sack on hook 1, the same tap calls a $250 tow. At 375 by 667 and
  412 by 915 the buttons overlap in the same way. In a desktop window, "Start over" covers a fifth
  of hook 3's own button.

**2. In mixed ore, bringing one more sack of gold can cost two stars and $800.**

- *Input:* In mixed canyon 6, A holds 5 L, B 4, G 3, D 2 and C 1. Land at the depot with 200 L
  burned and no tow, with A lying on its pad. I set each of these up as a kept trip.

  | On hooks | On the pad | Gold at the depot | Assay |
  |-|-|-|-|
  | B, D, G | A | 14 L | 14 L, three stars, $2,200 |
  | B, D, G, C | A | 15 L | **10 L, one star, $1,400** |
  | B, D, G, A | C | 15 L | 14 L, three stars, $2,200 |

- *Right answer:* The second trip earns three stars, and no less than $2,200. The mixed-ore ticket
  says that with the same tows more gold never earns fewer stars, and README.md called that proved.
  The last ticket says that a sack on the pad counts "like a sack on a hook", so the last two trips
  should score alike. That's so whichever way the owner answers the first question below.
- *What it did:* It listed A, the richest sack, as "Thrown away", said "Some gold got away", and
  logged one star. README.md does describe how the crew chooses, but neither ticket allows this
  result.

### For the owner to decide

- **May ferrying beat a seam's best haul?** README.md asks this too. Today it can't, so gold on the
  pad goes unpaid: in mixed canyon 5, with B, F, G and H on hooks, A's 3 L are "Thrown away".
- **Should starting over erase another tab's trip?** Open canyon 1, press "Go prospecting" and touch
  nothing. In a second tab, hook two sacks in canyon 5 and close it. In the first, "Start this
  canyon over" erases the trip in canyon 5 without asking. README.md allows that.
- **Should lift that's held during a pause count on carrying on?** Hold ↑ and then press P. The
  lander falls with its engines off until ↑ is pressed again.

### Blemishes

- Holding Escape pauses, and then carries on as soon as the key repeats. Holding P doesn't.
- M does nothing in the pause menu, which lists it.
- At 360 and 400 px wide, the logbook's dialog is 2 px too narrow for its contents, so it has a
  sideways scroll bar. The sums do show whole.

### What's called proved

- README.md said that a new method of Trip can't tell the picture what's in a sack. One that makes
  a copy of the trip that's already home, and reads its assay, passed `stet prove` in a scratch
  copy. The committed code has no such method.
- The claims about the stars and the crew's choice hold, but say less than README.md did. See bug 2.
