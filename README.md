# Fool's Gold Lander

This is a game in a web page. You fly a prospector's two-engine lander through a moon's canyons,
with sealed sacks on its four hooks. Some sacks hold gold, and some hold worthless pyrite. They look
the same and you have no scales, but the lander leans toward its heavy side, and climbs and turns
more slowly with a heavy load. Keep the gold, drop the rest, and land gently at the depot, where the
assay opens every sack.

## Start it

The game is written in Stet, whose pages are experimental. Run this in the project's folder, and
leave it running:

    stet run

## Your first trip

1. Open http://127.0.0.1:8080/?canyon=1 and press "Go prospecting". The lander stands at a dig
   beside two sacks, and one of them is gold.
2. Press E twice. Sack A goes on hook 1, at the far left, and sack B on hook 4, at the far right.
3. Hold ↑ for a second. The lander rises and leans to the right, so B is the gold.
4. Press 1 and then X to drop A. Time slows while a hook is picked, so you needn't hurry.
5. Press 4 and then 3 to move B nearer the middle, where it's easier to carry.
6. Fly right, over the ridge, to the pad marked "DEPOT". Tap ↑ to stay up, and lean with ← and →. To
   slow down, lean back and lift.
7. Come down slowly and level. The pointers beside the lander are green when a landing would be
   gentle. If you crash, press "Start over" and go back to step 2.

The assay says "A true prospector" and gives you three stars. B is "Brought home" and A is "Thrown
away". If you burned 30 L of fuel, your pay is $1,000 less $90, which is $910.

## The rules

### Controls

| Key | What it does |
|-|-|
| ↑ or W | It fires both engines. |
| ← and →, or A and D | They lean the lander. |
| E | It hooks the lowest letter in reach that has never been dropped, or else the lowest dropped one. |
| 1 to 4 | They pick a hook, and picking a second swaps the two. In flight, a pick slows time. |
| X | It drops the picked sack. |
| G | It marks the picked sack with your guess. Only an exact mark earns "Called it" at the assay. |
| P or Escape | It pauses and shows the help, or carries on. Escape first undoes a pick. Holding either counts once. |
| M | It turns the sound off or on. |

- Everything has a button too. A sack's button shows its mark, and on a small screen four or more of
  those buttons show just their letters and marks.
- Letter and digit keys go by their places on a US keyboard, whatever they type, with or without
  Shift.
- A flight key that's down when you carry on counts at once, and one that was let go in the pause or
  in another window doesn't. A tow or a new trip lets go of every key.
- A button that ends a trip or buys a tow ignores a press that begins in its first 0.7 s on the
  screen, even by a key. That time starts again when a dialog over it closes, or its tab is shown.

### Canyons and ore

A canyon's number is its seed, and fixes its rock and what each sack holds. Canyons 1 to 4 are
short, and the rest have nine sacks. In **pure ore**, a sack is all gold (96 kg) or all pyrite (25
kg).

From canyon 5 on you can choose **mixed ore**, which has more gold than the hooks can carry, and a
300 L tank. The rock and the sacks' places and letters are the same, but each sack holds 0 to 5
liters of gold, and weighs 25, 39, 53, 68, 82 or 96 kg. Marks step from "5?" down to "0?", and then
to none. The first screen and the cockpit show the canyon's seam, its list and its best haul.

| Canyons | Seam | Liters in its nine sacks | Best haul | Two stars |
|-|-|-|-|-|
| 5, 8, 11… | Rich | 5, 5, 4, 4, 3, 3, 2, 1, 0 | 18 L | 14 L |
| 6, 9, 12… | Patchy | 5, 4, 3, 2, 2, 1, 1, 0, 0 | 14 L | 11 L |
| 7, 10, 13… | Poor | 4, 3, 2, 1, 1, 0, 0, 0, 0 | 10 L | 8 L |

- The address names the canyon, so a link gives a friend the same one. It means mixed ore only if it
  has `&ore=mixed` and names a canyon from 5 on.
- Starting over, "Fly it again" and "Next canyon" keep the ore, where that canyon has it. The first
  screen keeps your choice while you type a number, even if that passes through canyons 1 to 4.

### Flying and landing

- Only the sacks' weights and hooks affect the handling. Fuel has no weight, and a sack's swing is
  only drawn.
- Only the first touch is judged. It's gentle at up to 3.5 m/s and 15° to the ground under the two
  feet, rounded to a tenth and a degree as they're shown. Anything harder is a wreck, and so is
  touching rock with any part of the outline but the feet. Hanging sacks pass through rock.
- After a gentle touch, the lander tips until both feet are down, or until its hull rests unharmed
  against a rock. Off a pad, it may not be able to take off safely.
- After a wreck, or on the ground with a dry tank, a tow takes you back to the last dig that you
  landed at, with a full tank and the sacks on your hooks still sealed.
- You can hook a sack once you've landed. The winch reaches 9 m to either side, or the whole pad at
  a dig, and ignores height.
- A dropped sack counts as on the ground at once, at the spot where it will land. A sack or the
  lander is on a pad if its middle is.
- In any window from 320 by 568 px up, no panel covers the lander or its sacks. For the last 3 m,
  none covers the ground under it or the sacks within 16 m either. The picture slides, or draws
  back, just as far as that takes. On an upright phone, the advice is at the top, under the route
  map.

### The depot

A gentle landing on the depot's pad gets you home. The sacks on your hooks are "Brought home", and
so are those that lie on the pad, whenever they were dropped. The crew carries those in for nothing,
even if they're pyrite or still falling, and lines them all up at the assay office's door. The help
warns of that, and so does the advice within 30 m of the pad's middle, in the air or on the ground.

In mixed ore, the depot takes four sacks at most, so ferrying can't beat the best haul. Those on
hooks come first, and then those on the pad by lowest letter, whatever they hold. The rest are
"Thrown away", even if they're richer. The help and the assay give that rule, and near the depot the
advice names any sack that would be left. Pure ore has no such limit.

The depot pays $200 for each liter of gold, which is $1,000 for a pure sack. It charges $200 for a
sack with no gold, $3 for each whole liter of fuel burned, and $250 for a tow.

| Stars | Pure ore | Mixed ore |
|-|-|-|
| One | Any gold | Any gold |
| Two | All the gold | At least three quarters of the best haul |
| Three | All the gold, with no pyrite and no tow | The best haul, with no tow |

### What the browser keeps

The logbook has your best trip through each canyon in each ore, by stars and then by pay. The first
screen suggests the first canyon that has no star in pure ore.

The browser also keeps one trip that's under way, once a sack has been hooked or the lander has
taken off. It outlasts a reload, a closed tab and "Choose a canyon".

- It's saved at each touchdown, tow, mark and move of a sack, on pausing, on hiding or closing the
  page, and every second in flight.
- The first screen's main button carries it on, with no hook picked. A lander in the air comes back
  paused, and a wreck is still a wreck.
- Getting home ends it, and so does starting another trip. Starting one asks first, but the two
  buttons that say they start over ask only if the kept trip is another tab's.
- All tabs share it. Playing on in an old tab takes it over, and getting home there ends it, without
  a question. Showing, hiding, pausing, reloading or closing a tab, or choosing a canyon in it,
  replaces the kept trip only if that tab's own has changed since it was last saved or carried on.
- A kept trip that can't be read, or that breaks a rule of the game, is passed over. Logbooks and
  kept trips from before there was mixed ore open as pure.

## Known limits

- The game has been tried only in Chromium, and not on a real phone. Nobody has listened to its
  sound.
- M does nothing in the pause menu, which lists it.
- In a window up to 400 px wide, the logbook has a sideways scroll bar, though its sums show whole.
- Typing 1234567 as the canyon and pressing "Mixed ore" empties the field, and brings up a notice
  that the page has changed. On a phone, that covers the flight controls until it's dismissed.
- With the browser's font at 24 px, in a window of 1366 by 650, "Mark", "Drop" and the flight
  controls are below the window's edge, and the page doesn't scroll.
- A touch screen shows the "E" key on a sack's button.
- On a phone on its side, the panel that offers a tow covers the lander.

## What's proved and what's only tested

    stet prove --thorough              # proves the claims
    stet test --thorough --scripts     # runs the tests, which need Chromium and Python

These are **proved** of the code in site/src/rules/:

- The canyon's number and ore fix its sacks and its rock, and no trip changes them. Pure ore has as
  many sacks and as much gold as you're told, and mixed sacks are their seam's list in some order.
- Each sack is on the ground, on a hook or delivered. None is lost or made, and no hook holds two.
  Hooking and E's choice follow the rules, and neither a move nor a tow disturbs another sack.
- The load is the sum of what's on the hooks, and two landers that are alike, with the same weight
  on each hook, stay alike. Every load hops alike at take-off, and moving a sack changes nothing
  else.
- The first contact that's found ends the flight, and is judged as the lander arrived. A foot's tip
  in the rock is a contact, and the belly, the mast or an engine's outer corner there is a wreck.
- The only way home is a gentle landing on the depot. Until then there's no assay, and only the
  player moves a sack.
- The depot takes just the sacks that the rules say, whatever they hold, and turns away those that
  the trip listed for the advice. No mixed haul beats its seam's best.
- The assay lists each sack once, with its contents and its fate. The pay and the stars follow the
  rules, and the pay is never positive without gold. In a mixed canyon with the same tows, bringing
  more gold home never earns fewer stars.
- The tank is never below empty or above full, and a tow fills it and goes to the last dig that was
  landed at.
- The logbook keeps the better score, and touches no other entry.
- A kept trip reads back as it was written, and if it's accepted, it's the very trip that was left.
  None is accepted that's already home, has a sack too many or too few, has two on a hook, or
  overfills or overdraws its tank.
- The advice never sends you after sacks that aren't there.

The compiler also checks that only the assay opens a sack, that only a step of the flight weighs or
delivers one, that only the game's clock takes such a step, and that nothing else repeats the
shuffle. Code could still guess from the handling or assay a made-up trip, and the cargo or the step
could give a sack away.

Everything else is **only tested**, including these:

- Nothing panics, and the page passes the player's moves on to the rules.
- A pad ends, and a dropped sack lands, where it should. Several proofs rely on those two.
- Sealed sacks look alike, in the panels' text, in the picture and in what's stored. The shuffle is
  fair, and neither the pure ore nor the rock hints at a mixed sack.
- With any load, the lander takes off, climbs, steers and leans to its heavy side. It lags when it's
  heavy, and burns the right amount of fuel.
- The rest of the outline makes contact, clear air doesn't, the speed and the tilt are measured
  rightly, and the lander settles.
- A trip starts at the first dig, and a tow is offered when it's needed.
- A real kept trip is never refused, other damage is caught, and the marks come back.
- The page shows, says, saves and asks what the rules say, in windows of many sizes and with several
  tabs. A test pilot flies the first trip above through it, and earns three stars in a sample of
  canyons by the rules alone.
- A number gives the same canyon in every version, as links and logbooks need. rules/seeds.tests
  records the sacks of all 999,999 canyons and the rock of about 15,000. Don't update that record to
  make a change pass.

## Changing it

`stet run --watch` reloads the page as you edit. In site/src/, rules/ has the rules, and picture/
draws the canvas. game.stet holds the trip, which screens.stet, clock.stet and moves.stet change,
and keeper.stet saves. Tests set a trip up by rules/setup.tests, and play it by playing.tests. Some
claims and tests repeat the code on purpose, so keep them apart from it.

The page uses Stet's look, icons, dialog, shortcuts and extra/data_table. It leaves out three parts:

- extra/sortable reorders a list, but the hooks are four fixed places, which may be empty, and a
  swap has to be quick in flight.
- toasts go away by the clock, but the advice has to last as long as it's true.
- shortcuts has no held keys, so it serves only the keys that are tapped.
