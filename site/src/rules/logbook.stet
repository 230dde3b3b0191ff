// The best trip that has been made through each canyon.
import json { Json }
import ./assay { Stars }
import ./survey { Seed, max_seed }

pub data Score { stars: Stars, pay: Int }
pub Score is Json

// Stars come first, and pay settles a tie.
pub fn Score.beats(self, other: Score) -> Bool {
  @stars > other.stars or (@stars == other.stars and @pay > other.pay)
}

pub data Logbook { best: Map<Seed, Score> = Map() }
pub Logbook is Json

pub fn Logbook.record(edit self, seed: Seed, score: Score) {
  claim @best.get(seed) is some(kept)
    and not score.beats(kept)
    and (kept == score or kept == old @best.get(seed))

  // No trip ever takes away a canyon's stars, or touches another canyon's entry.
  claim every other, was in old @best {
    @best.get(other) is some(now) and now.stars >= was.stars and (other == seed or now == was)
  }

  // Nor does it lower the pay without adding a star, or log a canyon that wasn't flown.
  claim if old @best.get(seed) is some(was) {
    @best.get(seed) is some(now) and (now.stars > was.stars or now.pay >= was.pay)
  }

  claim every other, _ in @best { other == seed or (old @best).has(other) }

  // The new trip's stars are never lost, and nor is its pay if the stars are level.
  claim @best.get(seed) is some(now)
    and (now.stars > score.stars or (now.stars == score.stars and now.pay >= score.pay))

  if @best.get(seed) is some(kept) and not score.beats(kept) { return }
  @best[seed] = score
}

// The first canyon from which no gold has been brought home.
pub fn Logbook.next_canyon(self) -> Seed {
  for seed in 1..=max_seed {
    if (@best.get(seed)?.stars else 0) == 0 { return seed }
  }

  1
}

test "the next canyon is the first without a star" {
  var logbook = Logbook {}
  logbook.record(1, Score { stars: 1, pay: 5 })
  logbook.record(2, Score { stars: 0, pay: -5 })
  logbook.record(3, Score { stars: 3, pay: 5 })
  expect logbook.next_canyon() == 2
}

expect Score { stars: 3, pay: 1 }.beats(Score { stars: 2, pay: 900 })
expect Score { stars: 2, pay: 901 }.beats(Score { stars: 2, pay: 900 })
