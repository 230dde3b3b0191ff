stet 56 sha384:658c0ceddce032c2ec93ad0d6c2df790ca35b82e3f3ce2910de0543e517042ed50e513aa28f6096ac7d51be6bb79e9c1

// The sites that the page may load from or send to. It checks each address against this as it runs (stet doc NEEDS, Pages).
limits site
  may connect to self

  // A sealed sack's contents reach the page only through the flight and the assay. So nothing else
  // may look them up, open or weigh a cargo, or repeat the shuffle.
  only site/src/rules/trip may use site/src/rules/cargo.stet except site/src/rules/cargo.letter_of
  only site/src/rules/cargo, site/src/rules/canyon may use random.stream

  // Nor may a view or the picture weigh a sack by flying a copy of the trip.
  only site/src/game may use site/src/rules/trip.Trip.step
  nobody may use site/src/rules/trip.handles_alike

  // A kept trip is given up without a question only by a button that says so.
  only site/src/pause, site/src/mishap may use site/src/game.start_over
  only site/src/game may use site/src/saved.keep, site/src/saved.forget_trip

ui site/
