// The best trip that has been made through each canyon, in each ore.
import json { Json }
import ./assay { Stars }
import ./ore { Ore }
import ./survey { Seed, max_seed }

pub data Score { stars: Stars, pay: Int }
pub Score is Json

// Stars come first, and pay settles a tie.
pub fn Score.beats(self, other: Score) -> Bool {
  @stars > other.stars or (@stars == other.stars and @pay > other.pay)
}

// `best` is for pure ore, which is all that an older logbook has.
pub data Logbook { best: Map<Seed, Score> = Map(), best_mixed: Map<Seed, Score> = Map() }
pub Logbook is Json

pub fn Logbook.best_in(self, ore: Ore) -> edit Map<Seed, Score> {
  if ore == :pure { @best } else { @best_mixed }
}

pub fn Logbook.record(edit self, seed: Seed, ore: Ore, score: Score) {
  spec earlier = old @best_in(ore)
  claim @best_in(ore).get(seed) is some(kept)
    and not score.beats(kept)
    and (kept == score or kept == earlier.get(seed))

  // No trip ever takes away a canyon's stars, or touches another canyon's entry or the other ore's.
  claim every other, was in earlier {
    @best_in(ore).get(other) is some(now)
      and now.stars >= was.stars
      and (other == seed or now == was)
  }

  claim if ore == :pure {
    identical(@best_mixed, old @best_mixed)
  } else {
    identical(@best, old @best)
  }

  // Nor does it lower the pay without adding a star, or log a canyon that wasn't flown.
  claim if earlier.get(seed) is some(was) {
    @best_in(ore).get(seed) is some(now) and (now.stars > was.stars or now.pay >= was.pay)
  }

  claim every other, _ in @best_in(ore) { other == seed or earlier.has(other) }

  // The new trip's stars are never lost, and nor is its pay if the stars are level.
  claim @best_in(ore).get(seed) is some(now)
    and (now.stars > score.stars or (now.stars == score.stars and now.pay >= score.pay))

  edit best = @best_in(ore)
  if best.get(seed) is some(kept) and not score.beats(kept) { return }
  best[seed] = score
}

// The first canyon from which no gold has been brought home in pure ore.
pub fn Logbook.next_canyon(self) -> Seed {
  for seed in 1..=max_seed {
    if (@best.get(seed)?.stars else 0) == 0 { return seed }
  }

  1
}

test "the next canyon is the first without a star in pure ore" {
  var logbook = Logbook {}
  logbook.record(1, :pure, Score { stars: 1, pay: 5 })
  logbook.record(2, :pure, Score { stars: 0, pay: -5 })
  logbook.record(3, :pure, Score { stars: 3, pay: 5 })
  logbook.record(2, :mixed, Score { stars: 3, pay: 5 })
  expect logbook.next_canyon() == 2
}

expect Score { stars: 3, pay: 1 }.beats(Score { stars: 2, pay: 900 })
expect Score { stars: 2, pay: 901 }.beats(Score { stars: 2, pay: 900 })
