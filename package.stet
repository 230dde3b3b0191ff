stet 56 sha384:658c0ceddce032c2ec93ad0d6c2df790ca35b82e3f3ce2910de0543e517042ed50e513aa28f6096ac7d51be6bb79e9c1

// The sites that the page may load from or send to. It checks each address against this as it runs (stet doc NEEDS, Pages).
limits site
  may connect to self

  // A sealed sack's contents reach the page only through the flight and the assay. So nothing else
  // may look them up, open or weigh a cargo, or repeat the shuffle.
  only site/src/rules/trip may use site/src/rules/cargo.stet except site/src/rules/cargo.letter_of
  only site/src/rules/cargo, site/src/rules/canyon may use random.stream

  // These are all that the cargo offers the trip, so a new way to look inside can't be called. The
  // claims in site/src/app.stet say where the last three may be.
  only site/src/rules/cargo may use site/src/rules/cargo.stet except site/src/rules/cargo.letter_of, site/src/rules/cargo.Cargo.new, site/src/rules/cargo.Cargo.placed, site/src/rules/cargo.Cargo.sack_on, site/src/rules/cargo.Cargo.hang, site/src/rules/cargo.Cargo.swap, site/src/rules/cargo.Cargo.drop, site/src/rules/cargo.Cargo.deliver, site/src/rules/cargo.Cargo.load, site/src/rules/cargo.Cargo.open

  // No view or picture may weigh a sack by flying a copy of the trip.
  only site/src/game may use site/src/rules/trip.Trip.step
  only site/src/clock may use site/src/game.step

  // These exist only to be proved. The first would step a trip, and the second deliver its sacks.
  nobody may use site/src/rules/trip.handles_alike, site/src/rules/cargo.delivers_alike

  // A kept trip is given up without a question only by a button that says so.
  only site/src/pause, site/src/mishap may use site/src/screens.start_same_canyon_over
  only site/src/screens may use site/src/keeper.adopt_kept_trip
  only site/src/screens, site/src/clock may use site/src/keeper.forget_trip
  only site/src/screens, site/src/clock, site/src/moves may use site/src/keeper.save

  // A view changes the trip through these two files, which also show the change and save it.
  only site/src/screens may use site/src/game.set_trip, site/src/game.tow
  only site/src/moves may use site/src/game.hang, site/src/game.swap, site/src/game.drop, site/src/game.set_mark

ui site/
