// Which sacks the depot takes. Its crew is told only where they are, and not what they hold.
import ./canyon { Pad }
import ./cargo { Place }
import ./ore { Ore }

const most_mixed_sacks = 4

pub const mixed_rule = "The depot takes four sacks at most: those on hooks first, and then those on the pad by lowest letter, whatever they hold. The rest are thrown away."

pub fn lies_on(place: Place, pad: Pad) -> Bool { place is :ground(x, _) and pad.covers(x) }

fn count_on(pad: Pad, places: [Place]) -> Int { places.count(place => lies_on(place, pad)) }

// The sacks on hooks, or those that have been delivered, come before any on the pad.
fn room_for_pad(places: [Place]) -> Int {
  most_mixed_sacks - places.count(place => place is not :ground(_, _))
}

// Whether a sack lies on the depot's pad, with too many lower letters there for it to be taken.
pub fn is_left(sack: Int, places: [Place], depot: Pad, ore: Ore) -> Bool {
  ore == :mixed
    and lies_on(places[sack], depot)
    and count_on(depot, places[..sack]) >= room_for_pad(places)
}

// Where a sack is once the lander is home.
fn destination(sack: Int, places: [Place], depot: Pad, ore: Ore) -> Place {
  place = places[sack]
  is_carried_in = lies_on(place, depot) and not is_left(sack, places, depot, ore)
  if place is :hook(_) or is_carried_in { :delivered } else { place }
}

pub fn after_delivery(places: [Place], depot: Pad, ore: Ore) -> List<Place> {
  proved require room_for_pad(places) >= 0
  claim result.size == places.size
    and every sack, place in result { identical(place, destination(sack, places, depot, ore)) }

  claim if ore == :mixed {
    result.count_of(:delivered) == 4 - max(room_for_pad(places) - count_on(depot, places), 0)
  }

  var after = List<Place>()
  for sack in 0..places.size {
    invariant ore == :pure
      or after.count_of(:delivered)
        == places[..sack].count(place => place is not :ground(_, _))
          + min(count_on(depot, places[..sack]), room_for_pad(places))

    after.push(destination(sack, places, depot, ore))
  }

  after
}
