// What's most worth telling the player at each moment. It goes only by what the player can see.
import ./canyon { Pad }
import ./cargo { Hook, letter_of }
import ./craft { highest_lift }
import ./ore { Ore }
import ./trip { Trip }

pub table Advice | words: Str {
  hook_sacks     | "The sacks look alike, but gold is nearly four times as heavy. Hook one on each side."
  make_room      | "Every hook is full. To make room, drop a sack that you don't trust."
  lift_off       | "Hold ↑ to lift off, and see which way the lander leans."
  feel_weight    | "It leans toward the heavy side. If it's level but slow to climb, both sides are heavy."
  steer          | "Tap ↑ to hover, and lean with ← and →. To slow down, lean back and lift."
  land_at_dig    | "Land here for more sacks. Touch down at 3.5 m/s or less, within 15° of level."
  land_at_depot  | "Land here for the assay. Touch down at 3.5 m/s or less, within 15° of level."
  hop_to_depot   | "Hold ↑ and hop to the depot."
  move_sack      | "Pick another hook to swap the two, or drop this sack, or mark it."
  move_at_depot  | "Swap, drop or mark this sack."
  fill_hook      | "Pick another hook to move its sack here."
  too_high       | "The engines give no lift this high up."
  no_fuel        | "The tank is dry."
}

// A mixed sack isn't just gold or pyrite, so some advice needs other words.
pub table words_for(advice: Advice, ore: Ore) -> Str {
  :hook_sacks | :mixed => "The sacks look alike, but a liter of gold adds about 14 kg. Hook one on each side."
  :make_room  | :mixed => "Every hook is full. To make room, drop the sack that seems lightest."
  _           | _      => advice.words
}

// Players often get rid of pyrite at the last moment. So near the depot this follows any advice,
// which is kept short there to leave it room on a phone.
pub fn pad_warning(trip: Trip) -> Text? {
  claim if trip.canyon.depot.covers(trip.craft.position.x) { result is not none }

  if not is_near(trip, trip.canyon.depot) { return none }
  if trip.ore() == :pure { return "A sack dropped on the pad is carried in." }
  rule = "A sack dropped on the pad is carried in, up to four in all."
  match trip.sacks_turned_away().map(letter_of) {
    [] => rule
    [letter] => "{rule} Sack {letter} would be left."
    letters => "{rule} Sacks {letters.join(", ")} would be left."
  }
}

// The first canyons also explain how to fly.
const last_lesson = 2

pub fn advice_for(trip: Trip, picked: Hook?) -> Advice? {
  // It never sends the player after sacks that aren't there, or calls a tank dry that isn't. This
  // spells out `has_sacks` on purpose, to check it.
  claim if result == :land_at_dig {
    any dig in trip.canyon.digs {
      is_near(trip, dig) and any place in trip.places() { place is :ground(x, _) and dig.covers(x) }
    }
  }

  claim if result == :hook_sacks or result == :make_room { not trip.sacks_in_reach().is_empty() }
  claim if result == :no_fuel { trip.fuel == 0 }

  if not trip.is_under_way() or trip.needs_tow() { return none }
  if picked is some(hook) {
    if trip.sack_on(hook) is none { return :fill_hook }
    return if is_near(trip, trip.canyon.depot) { :move_at_depot } else { :move_sack }
  }

  if trip.phase == :flying { advice_in_flight(trip) } else { advice_on_ground(trip) }
}

fn advice_on_ground(trip: Trip) -> Advice {
  if is_near(trip, trip.canyon.depot) { return :hop_to_depot }
  if trip.sacks_in_reach().is_empty() { return :lift_off }
  match sacks_aboard(trip) {
    0 | 1 => :hook_sacks
    4 => :make_room
    else => :lift_off
  }
}

fn advice_in_flight(trip: Trip) -> Advice? {
  if trip.fuel == 0 { return :no_fuel }
  if trip.craft.position.y >= highest_lift { return :too_high }
  if is_near(trip, trip.canyon.depot) { return :land_at_depot }
  if trip.canyon.digs.find_where(dig => is_near(trip, dig)) is some(dig) {
    if dig != trip.last_dig and has_sacks(trip, trip.canyon.digs[dig]) { return :land_at_dig }
    if sacks_aboard(trip) > 0 { return :feel_weight }
  }

  if trip.seed() <= last_lesson { :steer } else { none }
}

fn is_near(trip: Trip, pad: Pad) -> Bool { (trip.craft.position.x - pad.x).abs() < 30.0 }

fn has_sacks(trip: Trip, dig: Pad) -> Bool {
  trip.places().any(place => place is :ground(x, _) and dig.covers(x))
}

fn sacks_aboard(trip: Trip) -> Int { trip.places().count(place => place is :hook(_)) }
