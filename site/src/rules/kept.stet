// A trip that can be carried on, with what the player has chalked on its sacks.
import json { Json }
import ./ore { GoldLiters, Ore, all_gold, all_pyrite }
import ./snapshot { Snapshot }
import ./trip { Trip }

// The player's marks, by sack. Each is a guess at the gold inside, and changes nothing.
pub type Marks = Map<Int, GoldLiters>

// How the browser stores a mark. It has words of its own so that nothing that's stored names a
// mineral.
pub type StoredMark = trusted | doubted | guessed(GoldLiters)
pub StoredMark is Json

table stored_form(ore: Ore, mark: GoldLiters) -> StoredMark {
  :pure  | 0 => :doubted
  :pure  | _ => :trusted
  :mixed | _ => :guessed(mark)
}

fn StoredMark.mark(self) -> GoldLiters {
  match self {
    :trusted => all_gold
    :doubted => all_pyrite
    :guessed(gold) => gold
  }
}

fn StoredMark.suits(self, ore: Ore) -> Bool { self == stored_form(ore, @mark()) }

pub type Kept { pub readonly snapshot: Snapshot, pub readonly marks: Map<Int, StoredMark> }
pub Kept is Json

pub fn Kept.new(trip: Trip, marks: Marks) -> Kept {
  var stored = Map<Int, StoredMark>()
  for sack, mark in marks { stored[sack] = stored_form(trip.ore(), mark) }

  Kept { snapshot: trip.snapshot(), marks: stored }
}

// This is none if what was kept breaks a rule of the game.
pub fn Kept.trip(self) -> Trip? {
  if not @marks.all((sack, _) => 0 <= sack < @snapshot.places.size) { return none }
  if not @marks.all((_, stored) => stored.suits(@snapshot.ore)) { return none }
  Trip.restored(@snapshot)
}

pub fn Kept.restored_marks(self) -> Marks {
  var marks: Marks = Map()
  for sack, stored in @marks { marks[sack] = stored.mark() }

  marks
}

// What's written to the browser reads back as it was, to the last digit.
pub proof fn reads_back(kept: Kept) {
  claim if json.encode(kept) returns text {
    if json.try_decode<Kept>(text) returns back { identical(back, some(kept)) }
  }

  maps_go_by_entries()
}
