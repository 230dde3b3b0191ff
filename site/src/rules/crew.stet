// Which sacks the depot takes. Its crew is told only where they are, and not what they hold.
//
// It takes every sack on a hook, and then those on its pad by lowest letter. In mixed ore it stops
// at four in all, and turns the rest away. Those stay on the ground as the dropped sacks that they
// are, so the assay lists them as "Thrown away".
//
// That rule is carried out here alone. Cargo.deliver applies it as the lander gets home, and
// Trip.sacks_turned_away asks it for the advice and the assay. Where a claim in those two files
// spells out `lies_on` or `destination`, that's on purpose. If it called them, one slip would
// change both the code and its check.
import ./canyon { Pad }
import ./cargo { Place }
import ./ore { Ore }

const most_mixed_sacks = 4

pub const mixed_rule = "The depot takes four sacks at most: those on hooks first, and then those on the pad by lowest letter, whatever they hold. The rest are thrown away."

pub fn lies_on(place: Place, pad: Pad) -> Bool { place is :ground(x, _) and pad.covers(x) }

fn count_on(pad: Pad, places: [Place]) -> Int { places.count(place => lies_on(place, pad)) }

// Delivered sacks count too, since the assay asks which were turned away after the delivery.
fn count_hung_or_delivered(places: [Place]) -> Int {
  places.count(place => place is :hook(_) | :delivered)
}

// How many mixed sacks the depot can take from its pad.
fn room_for_pad(places: [Place]) -> Int { most_mixed_sacks - count_hung_or_delivered(places) }

// Whether a sack lies on the depot's pad, with too many lower letters there for it to be taken.
pub fn is_turned_away(sack: Int, places: [Place], depot: Pad, ore: Ore) -> Bool {
  ore == :mixed
    and lies_on(places[sack], depot)
    and count_on(depot, places[..sack]) >= room_for_pad(places)
}

// Where a sack is once the lander is home.
fn destination(sack: Int, places: [Place], depot: Pad, ore: Ore) -> Place {
  place = places[sack]
  is_carried_in = lies_on(place, depot) and not is_turned_away(sack, places, depot, ore)
  if place is :hook(_) or is_carried_in { :delivered } else { place }
}

pub fn after_delivery(places: [Place], depot: Pad, ore: Ore) -> List<Place> {
  proved require room_for_pad(places) >= 0
  claim result.size == places.size
    and every sack, place in result { identical(place, destination(sack, places, depot, ore)) }

  claim if ore == :mixed {
    result.count_of(:delivered) == 4 - max(room_for_pad(places) - count_on(depot, places), 0)
  }

  var after = List<Place>()
  for sack in 0..places.size {
    invariant ore == :pure
      or after.count_of(:delivered)
        == count_hung_or_delivered(places[..sack])
          + min(count_on(depot, places[..sack]), room_for_pad(places))

    after.push(destination(sack, places, depot, ore))
  }

  after
}

// After a delivery, a sack is still on the pad only in mixed ore, and only if four others were
// taken. This checks the code above, so it spells out `lies_on` and the four on purpose.
pub spec fn is_pad_cleared_unless_four_taken(places: [Place], depot: Pad, ore: Ore) -> Bool {
  every place in places {
    if place is :ground(x, _) and depot.covers(x) {
      ore == :mixed and places.count_of(:delivered) == 4
    }
  }
}

// `after_delivery` requires that no more than four sacks are hung, but all that a cargo knows is
// that each hook holds one at most. This lets the prover add those up.
pub proof fn counted_by_hook(places: [Place]) {
  claim count_hung_or_delivered(places)
    == places.count_of(:delivered)
      + places.count_of(:hook(:outer_left))
      + places.count_of(:hook(:inner_left))
      + places.count_of(:hook(:inner_right))
      + places.count_of(:hook(:outer_right))

  if places.size > 0 { counted_by_hook(places[..places.size - 1]) }
}
