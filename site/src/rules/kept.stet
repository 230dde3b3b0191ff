// A trip that can be carried on, with what the player has chalked on its sacks.
import json { Json }
import ./ore { GoldLiters, Ore, all_gold, all_pyrite }
import ./snapshot { Snapshot }
import ./trip { Trip }

// A mark is only a guess, but it has words of its own so that nothing that's stored names a
// mineral.
pub type Mark = trusted | doubted | guessed(GoldLiters)
pub Mark is Json

table mark_for(ore: Ore, hunch: GoldLiters) -> Mark {
  :pure  | 0 => :doubted
  :pure  | _ => :trusted
  :mixed | _ => :guessed(hunch)
}

fn Mark.hunch(self) -> GoldLiters {
  match self {
    :trusted => all_gold
    :doubted => all_pyrite
    :guessed(gold) => gold
  }
}

fn Mark.suits(self, ore: Ore) -> Bool { self == mark_for(ore, @hunch()) }

pub type Kept { pub readonly snapshot: Snapshot, pub readonly marks: Map<Int, Mark> }
pub Kept is Json

pub fn Kept.new(trip: Trip, hunches: Map<Int, GoldLiters>) -> Kept {
  var marks = Map<Int, Mark>()
  for sack, hunch in hunches { marks[sack] = mark_for(trip.ore(), hunch) }

  Kept { snapshot: trip.snapshot(), marks }
}

// This is none if what was kept breaks a rule of the game.
pub fn Kept.trip(self) -> Trip? {
  if not @marks.all((sack, _) => 0 <= sack < @snapshot.places.size) { return none }
  if not @marks.all((_, mark) => mark.suits(@snapshot.ore)) { return none }
  Trip.restored(@snapshot)
}

pub fn Kept.hunches(self) -> Map<Int, GoldLiters> {
  var hunches = Map<Int, GoldLiters>()
  for sack, mark in @marks { hunches[sack] = mark.hunch() }

  hunches
}

// What's written to the browser reads back as it was, to the last digit.
pub proof fn reads_back(kept: Kept) {
  claim if json.encode(kept) returns text {
    if json.try_decode<Kept>(text) returns back { identical(back, some(kept)) }
  }

  maps_go_by_entries()
}
