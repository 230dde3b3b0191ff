# Fool's Gold Lander

A game in a web page. You fly a prospector's two-engine lander through a moon's canyons, with sealed
sacks hung from its boom. Some hold gold (96 kg) and some pyrite (25 kg). They look the same and you
have no scales, but the lander leans toward its heavy side, and climbs and turns more slowly with a
heavy load. Keep the gold, drop the rest, and land gently at the depot, where the assay opens every
sack.

It's written in Stet, whose pages are experimental. It has been tried only in Chromium.

    stet run --watch                   # serves it at http://127.0.0.1:8080
    stet prove --thorough              # proves the claims
    stet test --thorough --scripts     # runs the tests, some of them in Chromium

## How to play

- **Fly** with ↑ to lift and ← → to lean, or with W, A and D.
- **Hook** a sack with E, once you've landed at its dig or beside it.
- **Pick** a hook with 1 to 4. Pick a second to swap the two, or press X to drop its sack, or G to
  mark it with your hunch. In flight, time slows while a hook is picked.
- P pauses and shows the help, and M turns the sound off. Everything has a button too.

A canyon's number is its seed, and is in the address, so a link gives a friend the same canyon.
Canyons 1 to 4 are short, and the rest have nine sacks. Your best trip through each is kept in the
browser, but a trip that's under way is lost on a reload.

These were left open by SPEC.md, and decided here:

- A landing is gentle at up to 3.5 m/s and 15° to the ground, rounded to a tenth and a degree as
  they're shown. Anything harder is a wreck, and so is touching rock with anything but the feet.
- After a wreck or a dry tank, a tow takes you back to the last dig that you landed at, with the
  sacks on your hooks and a full tank. The sacks stay sealed.
- The depot pays $1,000 for a sack of gold. It charges $200 for one of pyrite, $3 for each whole
  liter burned and $250 for a tow. One star is for any gold, two are for all of it, and three are for
  that with no pyrite and no tow.
- A dropped sack counts as on the ground at once, at the spot where it will land.
- Sacks carry letters so that you can follow them. Fuel has no weight, and a sack's swing is only
  drawn, so neither affects the handling.

## The rules that it keeps

The rules are in site/src/rules/, which has no vars or views. site/src/picture/ draws on the canvas,
site/src/game.stet has the state, and the files beside it are the panels, the keys and the sound.

**A sack's contents are fixed by the seed.** It's proved that nothing during a trip changes them,
that there's no assay until the lander is home, and that the assay lists each sack once, with what
the seed put in it. That the gold is fairly shuffled, and is as much as the page says, is only
tested.

**Only a sack's weight and hook affect the handling.** It's proved that two cargos with the same
weight on each hook make the same load, and that each step in the air follows from the load, the
controls, the lander's motion and whether there's fuel. The physics itself is only tested: that it
leans toward the gold, lags when it's heavy, and can climb and steer with any load.

**Every sack is on the ground, on a hook or delivered.** A sack's place is one value with those three
cases. It's proved that no sack is lost or made, that a hook never holds two, that none is hooked in
flight, that a swap or a drop moves just the sacks that it should, and that arriving home delivers
those on hooks and no others. Which sacks are in reach, and where a dropped one lands, are only
tested.

**Landings are judged by speed and tilt at first contact.** It's proved that the first step that
finds a contact ends the flight, that it's judged on the speed and tilt that the lander arrived with,
against the limits above, and that the only way home is a gentle landing on the depot. Finding the
contact, and measuring the speed and the tilt, are only tested.

It's also proved that the tank never goes below empty or above full, that the pay follows the prices
above from the assay's figures and is never positive without gold, and that recording a trip never
lowers a canyon's stars.

Everything on the screen is only tested. A test pilot with the player's three keys earns three stars
in a sample of canyons, and flies the first one through the page itself. Page tests read back the
gauges, the assay, the logbook and some of the canvas's pixels. Tests check when a sound is asked
for, but nobody has listened to it.

## Stet's parts

It uses the starter's look, icons, dialog, shortcuts for the keys that are tapped, and
extra/data_table for the logbook. Three parts were left:

- extra/sortable reorders a list, but the hooks are four fixed places, which may be empty, and a swap
  has to be quick in flight.
- toasts go away by the clock, but the advice has to last as long as it's true.
- shortcuts has no held keys, so the flight keys have their own handlers.
