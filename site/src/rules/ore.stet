// What everyone may know about the ore. Which sack holds what is a secret of cargo.stet.
import json { Json }
import ./survey { Seed }

pub const sack_liters = 5

// How much gold a sack holds. The rest is pyrite.
pub type GoldLiters = Int where 0 <= it <= sack_liters

// In pure ore, every sack holds one of these.
pub const all_gold: GoldLiters = sack_liters
pub const all_pyrite: GoldLiters = 0

// These follow from the minerals' real densities.
pub table kilos_of(gold: GoldLiters) -> Int {
  0 => 25
  1 => 39
  2 => 53
  3 => 68
  4 => 82
  5 => 96
}

claim kilos_of(all_gold) == 96 and kilos_of(all_pyrite) == 25

// `suffix` follows a canyon's name or number.
pub table Ore | label: Str  | suffix: Str {
  pure        | "Pure ore"  | ""
  mixed       | "Mixed ore" | ", mixed ore"
}

pub Ore is Json

// What a mixed canyon's sacks hold, from most to least, and the most that four hooks can carry.
pub table Seam | title: Str | sacks: [GoldLiters]         | best_haul: Int {
  rich         | "Rich"     | [5, 5, 4, 4, 3, 3, 2, 1, 0] | 18
  patchy       | "Patchy"   | [5, 4, 3, 2, 2, 1, 1, 0, 0] | 14
  poor         | "Poor"     | [4, 3, 2, 1, 1, 0, 0, 0, 0] | 10
}

claim every seam: Seam { seam.best_haul == seam.sacks[..4].sum() }

pub const first_mixed_canyon = 5

// The ore that's flown when this one is asked for, since the first canyons are pure only.
pub fn ore_in(seed: Seed, wanted: Ore) -> Ore {
  if seed < first_mixed_canyon { :pure } else { wanted }
}

// Pure ore has none.
pub fn seam_of(seed: Seed, ore: Ore) -> Seam? {
  claim (result is none) == (ore == :pure or seed <= 4)
  claim if result is some(seam) {
    (seam == :rich) == (seed % 3 == 2) and (seam == :patchy) == (seed % 3 == 0)
  }

  if ore_in(seed, ore) == :pure { return none }
  Seam.all[(seed - first_mixed_canyon) % Seam.all.size]
}

expect [4, 5, 6, 7, 8, 1000, 999_999].map(seed => seam_of(seed, :mixed)?.title else "None")
  == ["None", "Rich", "Patchy", "Poor", "Rich", "Poor", "Patchy"]
