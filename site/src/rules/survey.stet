// What everyone may know about a canyon before flying it: its name, its size and its share of gold.

pub const max_seed = 999_999

// A canyon's number, from which its rock and its sacks are all worked out.
pub type Seed = Int where 1 <= it <= max_seed, "Choose a canyon from 1 to 999999."

// `digs` has the number of sacks that wait at each dig, in order along the canyon.
pub data Survey { digs: List<Size>, gold: Size, tunnels: Size }

// The first few canyons teach the game, and all the others are of full size.
pub table survey(seed: Seed) -> Survey {
  1    => Survey { digs: [2], gold: 1, tunnels: 0 }
  2    => Survey { digs: [2, 2], gold: 2, tunnels: 0 }
  3    => Survey { digs: [3, 2], gold: 2, tunnels: 1 }
  4    => Survey { digs: [2, 3, 2], gold: 3, tunnels: 1 }
  else => Survey { digs: [3, 2, 2, 2], gold: 4, tunnels: 2 }
}

pub fn Survey.sacks(self) -> Int { @digs.sum() }

// The two lists have lengths with no common factor, so every pair of words gets its turn.
const first_words = "Greenhorn,Two-Bit,Widow's,Brimstone,Motherlode,Tin Cup,Dead Mule,Lantern,Glimmer,Hardluck,Copperhead,Last Chance,Sourdough"
const last_words = "Gulch,Draw,Throat,Narrows,Gorge,Rille,Chasm,Cut,Ravine,Hollow,Rift"

pub fn canyon_name(seed: Seed) -> Text {
  firsts = first_words.split(',').list()
  lasts = last_words.split(',').list()
  "{firsts[(seed - 1) % firsts.size]} {lasts[(seed - 1) % lasts.size]}"
}

expect canyon_name(1) == "Greenhorn Gulch"
expect canyon_name(14) == "Greenhorn Throat"
