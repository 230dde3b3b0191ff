# Fool's Gold Lander

A game in a web page. You fly a prospector's two-engine lander through a moon's canyons, with sealed
sacks hung from its boom. Some hold gold (96 kg) and some pyrite (25 kg). They look the same and you
have no scales, but the lander leans toward its heavy side, and climbs and turns more slowly with a
heavy load. Keep the gold, drop the rest, and land gently at the depot, where the assay opens every
sack.

It's written in Stet, whose pages are experimental. It has been tried only in Chromium.

    stet run --watch                   # serves it at http://127.0.0.1:8080
    stet prove --thorough              # proves the claims
    stet test --thorough --scripts     # runs the tests, some of them in Chromium

## How to play

- **Fly** with ↑ to lift and ← → to lean, or with W, A and D.
- **Hook** a sack with E, once you've landed at its dig or beside it. E takes the lowest letter in
  reach that has never been dropped, or else the lowest dropped one. A sack's button shows its mark.
  On a small screen, four or more of those buttons show just their letters and marks.
- **Pick** a hook with 1 to 4. Pick a second to swap the two, or press X to drop its sack, or G to
  mark it with your hunch. In flight, time slows while a hook is picked.
- P pauses and shows the help, and a second P carries on. So does Escape, and holding either counts
  just once. A flight key that's down when you carry on counts at once, and one that was let go in
  the pause or in another window doesn't.
- M turns the sound off. Everything has a button too.

Letter and digit keys go by their places on a US keyboard, whatever they type, with or without Shift.

A canyon's number is its seed, and is in the address, so a link gives a friend the same canyon.
Canyons 1 to 4 are short, and the rest have nine sacks. Your best trip through each, in each ore, is
kept in the browser. The first screen suggests the first canyon that has no star in pure ore.

### Mixed ore

In pure ore, a sack is all gold or all pyrite. From canyon 5 on, the first screen also offers mixed
ore, which has more gold than the hooks can carry. The rock, the sacks' places and their letters are
the same, but each sack holds 0 to 5 liters of gold, and weighs 25, 39, 53, 68, 82 or 96 kg.

| Canyons | Seam | Liters in its nine sacks | Best haul | Two stars |
|-|-|-|-|-|
| 5, 8, 11… | Rich | 5, 5, 4, 4, 3, 3, 2, 1, 0 | 18 L | 14 L |
| 6, 9, 12… | Patchy | 5, 4, 3, 2, 2, 1, 1, 0, 0 | 14 L | 11 L |
| 7, 10, 13… | Poor | 4, 3, 2, 1, 1, 0, 0, 0, 0 | 10 L | 8 L |

- The canyon's number fixes which sack is which. The seam, its list and its best haul are shown on
  the first screen and throughout the trip. The tank holds 300 L.
- Marking steps from "5?" down to "0?", and then to no mark. Only an exact mark earns "Called it".
- Gold pays $200 a liter, and the fool's fee is only for a sack with none. One star is for any gold,
  two are for at least three quarters of the best haul, and three are for the best haul with no tow.
- The address adds `&ore=mixed`. Any other means pure, as does one that names no canyon from 5 on.
- Starting over, "Fly it again" and "Next canyon" keep the ore, where that canyon has it. The first
  screen keeps your choice while you type a number, even if that passes through canyons 1 to 4.
- Logbooks and kept trips from before there was mixed ore open as pure.

### Sacks on the depot's pad

When the lander gets home, the depot's crew carries in the sacks that lie on its pad, for nothing.
They're "Brought home", and count like sacks on hooks, so pyrite is charged for. The help warns of
that, and so does the advice within 30 m of the pad's middle, in the air or on the ground.

- A sack is on the pad if its middle is, or will be once it has fallen. It doesn't matter when in
  the trip it was dropped. Until a gentle landing there, it stays sealed and on the ground.
- Sacks that are carried in join the others at the assay office's door, even if they were falling.
- In mixed ore, the depot takes four sacks at most, so ferrying can't beat a seam's best haul. Those
  on hooks come first, and then those on the pad by lowest letter, whatever they hold. The rest are
  "Thrown away". Pure ore has no limit.
- The help and the assay give that rule, and near the depot the advice names any sack on the pad
  that would be left. So a fourth hooked sack can displace a richer one, but you're told beforehand.

### The kept trip

The browser also keeps one trip that's under way, of either ore, once a sack has been hooked or the
lander has taken off:

- It outlasts a reload, a closed tab and "Choose a canyon", and the first screen's main button carries
  it on. A lander in the air comes back paused, and a wreck is still a wreck. No hook is picked.
- It's saved at each touchdown, tow, mark and move of a sack, on pausing, on hiding or closing the
  page, and every second in flight.
- Starting another trip asks first, whether by "Go prospecting", the logbook or the assay. The two
  buttons that say they start over ask only if the kept trip is another tab's. Starting another ends
  the kept trip at once, and so does getting home.
- Showing, hiding, pausing, reloading or closing a tab, or choosing a canyon in it, replaces the kept
  trip only if that tab's own has changed since it was last saved or carried on.
- All tabs share the one kept trip. So really playing on in an old tab takes it over, and getting
  home there ends it, without a question.
- A kept trip that can't be read, or that breaks a rule of the game, is passed over.
- A button that ends a trip or buys a tow ignores a press that begins in its first 0.7 s on the
  screen, even by a key. That time starts again when a dialog over it closes, or its tab is shown.

### What stays in sight

In any window from 320 by 568 px up, no panel covers the lander or its sacks. For the last 3 m, none
covers the ground under it or the sacks within 16 m either. The picture slides, or draws back, just
as far as that takes. On an upright phone, the advice is at the top, under the route map.

### Other rules

These were left open by SPEC.md, and decided here:

- A landing is gentle at up to 3.5 m/s and 15° to the ground, rounded to a tenth and a degree as
  they're shown. Anything harder is a wreck, and so is touching rock with anything but the feet.
  The ground's slope is taken from the points under the two feet. The lander's whole outline counts,
  but hanging sacks pass through rock.
- Only the first touch is judged. After a gentle one, the lander tips until both feet are down, or
  until its hull rests unharmed against a rock. A gentle landing off a pad doesn't promise a safe
  take-off, since the tow covers that.
- After a wreck or a dry tank, a tow takes you back to the last dig that you landed at, with the
  sacks on your hooks and a full tank. The sacks stay sealed.
- The winch ignores height. It reaches 9 m to either side, or the whole pad at a dig. The lander is
  on a pad if its middle is.
- The depot pays $1,000 for a sack of gold. It charges $200 for one of pyrite, $3 for each whole
  liter burned and $250 for a tow. In pure ore, one star is for any gold, two are for all of it, and
  three are for that with no pyrite and no tow.
- A dropped sack counts as on the ground at once, at the spot where it will land.
- Sacks carry letters so that you can follow them. Fuel has no weight, and a sack's swing is only
  drawn, so neither affects the handling.

## The rules that it keeps

The rules are in site/src/rules/, which has no vars or views. site/src/picture/ draws on the canvas,
site/src/game.stet has the state, and the files beside it are the panels, the keys and the sound.

The proofs are about the rules' files. It isn't proved that nothing panics, or that the page passes
the player's moves on to the rules. Where a pad ends and where a dropped sack lands are only tested,
and several rules below rely on them. A *step* is a hundredth of a second of the game.

**A sack's contents are fixed by the seed and the ore.** It's proved that a trip's sacks come from
its canyon's number and ore, that its rock comes from the number, and that nothing during the trip
changes either. It's proved too that pure ore has as many sacks and as much gold as the player is
told, and that a mixed canyon's sacks are exactly its seam's list in some order. That the gold is
fairly shuffled is only tested. So is that a mixed sack can't be guessed from the pure ore, the
tunnels or the slope of the floor.

A number has to give the same canyon in every version, or links and logbooks would go wrong. That's
only tested, against the record in rules/seeds.tests, which covers the sacks of all 999,999 canyons
in each ore, and the rock of about 15,000. Don't update that record to make a change pass.

**Sealed sacks look alike.** It's proved that there's no assay until the lander is home. The compiler
checks that only the assay opens a sack, that only a step of the flight weighs one or hands it to the
depot's crew, and that only the game's clock takes such a step. Those claims are in app.stet. The
limits in package.stet refuse any other call that looks inside a sack or repeats the shuffle.

That doesn't rule out every leak. Code could still guess from the handling, or assay a made-up copy
of the trip that's already home, and the cargo's own functions or the step could give a sack away.
So the looks themselves are only tested. Page tests compare gold with pyrite by the panels' text, and
by pixels in and around a sack: at the first dig and the last, in flight, in a wreck, after a tow and
once it's dropped. They compare all six kinds of mixed sack at the first dig, and two of them at the
other points.

**A trip that's carried on is the same trip.** It's proved that a kept trip reads back as it was
written, and that if the game accepts it, it's identical to the one that was left. It's proved too
that the game accepts no trip that's already home, has a sack too many or too few, has two on a hook,
or has less fuel than none or more than a tankful. The rest is only tested: that a real trip is never
refused, the other checks on a spoiled one, that the marks come back, and when the page saves and
asks, with one tab or several. What's stored has the canyon's number and ore, the lander's motion
and the player's guesses. That it doesn't say what a sack holds is only tested.

**Only a sack's weight and hook affect the handling.** It's proved that two landers that are alike,
with the same weight on each hook, are still alike after any step: on the ground, at take-off, in
the air or at touchdown, and in their fuel too. It's also proved that the load is the sum of what's
on the hooks, that the hop at take-off is the same for every load, and that hooking, swapping and
dropping change nothing but the sacks. The physics itself is only tested: that the lander lags when
it's heavy, that with each of the 2,401 loads it climbs, steers and leans to the heavy side, and that
it takes off with each load that a canyon can supply.

**Every sack is on the ground, on a hook or delivered.** It's proved that each sack is in just one of
those places, that none is lost or made, and that a hook never holds two. So are the moves. A sack
can be hooked just when the lander has landed, the sack is in reach and the hook is free. Hooking,
swapping and dropping move no other sack, and a tow moves none. E's choice of a sack follows the rule
under "How to play".

**The crew carries in what's on the depot's pad.** It's proved that no sack is delivered until a
gentle landing there, and that until then only the player moves one. That landing delivers every sack
on a hook, and none that lies off the pad. In pure ore it delivers every sack on the pad too.

In mixed ore, it's proved that at most four sacks are delivered, that which ones never depends on
what they hold, and that no haul beats the seam's best. A sack stays on the pad only if four others
are delivered, and never so that a later letter on the pad can be. The sacks that stay are proved to
be the very ones that the trip listed for the advice. Putting that list into words is only tested.

**Landings are judged by speed and tilt at first contact.** It's proved that the first contact that's
found ends the flight, that it's judged on the speed and tilt that the lander arrived with, against
3.5 m/s and 15°, and that the only way home is a gentle landing on the depot. Finding a contact is
partly proved: a step that ends with a foot's tip in the rock is a contact, and one that ends with
the belly, the mast or an engine's outer corner there is a wreck. The rest is only tested: the other
parts of the outline, that clear air is never a contact, that touching with just the feet counts as
a landing, measuring the speed and the tilt, and how the lander settles.

**The assay.** It's proved that it lists each sack once, with what the seed put in it and where it
ended up, and that it charges for the trip's own fuel and tows. The pay and the stars are proved to
follow the rules above for each ore, and the pay is never positive without gold. How much fuel a step
burns is only tested.

In a mixed canyon with the same tows, it's proved that more gold never earns fewer stars. That means
the gold that's "Brought home", and not any that's left on the pad.

**Fuel and tows.** It's proved that the tank never goes below empty or above full, and that a tow
fills it and goes to the last dig that was landed at. When a tow is offered is only tested. So is that
a trip starts at the first dig, which is where a tow goes until you land at another.

**The logbook.** It's proved that recording a trip keeps the better score, by stars and then by pay,
and touches no other canyon's or ore's. Saving it in the browser is only tested.

**The advice.** It's proved never to send you after sacks that aren't there. That it shows the warning
about the depot's pad, and names the sacks that would be left, is only tested.

Everything on the screen is only tested. A test pilot with the player's three keys earns three stars
in a sample of canyons in each ore, and flies the first one through the page itself. Page tests read
back the gauges, the assay, the logbook and some of the canvas's pixels. They check that the controls
fit in windows of many sizes, even with all nine sacks in reach, and that the buttons take a tap
while a lever is held. They check what stays in sight in a dozen windows, that no button is costly
in its first half second, and that the flight keys count after a pause. No real phone has been tried.
site/test/keyboards.py, which needs Python, sends the page the keys of other keyboards. Tests check
when a sound is asked for, but nobody has listened to it.

## Stet's parts

It uses the starter's look, icons, dialog, shortcuts for the keys that are tapped, and
extra/data_table for the logbook. Three parts were left:

- extra/sortable reorders a list, but the hooks are four fixed places, which may be empty, and a swap
  has to be quick in flight.
- toasts go away by the clock, but the advice has to last as long as it's true.
- shortcuts has no held keys, so the flight keys have their own handlers.
