// A trip as the browser keeps it. The rock and the sacks' contents are left out, since the seed
// and the ore give them again.
import json { Json }
import math { pi }
import ./canyon { Canyon, sky }
import ./cargo { Place }
import ./craft { Craft, Throttle, top_speed }
import ./landing { Contact, clearance, contact }
import ./ore { Ore }
import ./survey { Seed }
import ./trip { Phase, settling_steps }
import ./vector { Vector }

// Nobody lives to call this many, and the assay's sums could overflow with far more.
const most_tows = 1_000_000_000

pub data Snapshot {
  seed: Seed,
  // A trip that was kept before there was mixed ore doesn't say.
  ore: Ore = :pure,
  places: List<Place>,
  craft: Craft,
  throttle: Throttle,
  phase: Phase,
  last_contact: Contact?,
  last_dig: Int,
  fuel: Int,
  burned: Int,
  tows: Int,
}

pub Snapshot is Json

// What's stored may have been damaged or edited, so it's checked against the rules of the game.
pub fn Snapshot.is_possible(self, canyon: Canyon, tank: Int) -> Bool {
  0 <= @last_dig < canyon.digs.size
    and @accounts_for_fuel(tank)
    and @has_sacks_in(canyon)
    and @has_lander_in(canyon)
    and @suits_phase(canyon)
}

// All that's gone from the tank was burned, and so was up to a tankful before each tow.
fn Snapshot.accounts_for_fuel(self, tank: Int) -> Bool {
  0 <= @fuel <= tank
    and 0 <= @tows <= most_tows
    and tank - @fuel <= @burned <= tank - @fuel + @tows * tank
}

fn Snapshot.has_sacks_in(self, canyon: Canyon) -> Bool {
  for sack, place in @places {
    is_allowed = match place {
      :ground(x, false) => canyon.sack_spots.get(sack) == x
      :ground(x, true) => 0.0 < x < canyon.length()
      :hook(_) => true
      :delivered => false
    }

    if not is_allowed { return false }
  }

  true
}

fn Snapshot.has_lander_in(self, canyon: Canyon) -> Bool {
  0.0 < @craft.position.x < canyon.length()
    and @craft.position.y.abs() < sky
    and @craft.velocity.length() <= top_speed
    and @craft.angle.abs() <= pi
    and @craft.spin.is_finite()
    and 0.0 <= @throttle.left <= 1.0
    and 0.0 <= @throttle.right <= 1.0
}

fn Snapshot.suits_phase(self, canyon: Canyon) -> Bool {
  touch = contact(@craft, canyon)
  was_wrecked = @last_contact is some(last) and last.verdict() != :gentle
  match @phase {
    :flying => not was_wrecked and touch is none
    :landed(settling) => not was_wrecked
      and touch is none
      and 0 <= settling <= settling_steps
      and @is_standing_in(canyon)
    :wrecked => was_wrecked and touch == @last_contact
    :home => false
  }
}

// A lander that stood on the depot would be home.
fn Snapshot.is_standing_in(self, canyon: Canyon) -> Bool {
  (@craft.velocity, @craft.spin, @throttle) == (Vector {}, 0.0, Throttle {})
    and clearance(@craft, canyon) < 0.1
    and not canyon.depot.covers(@craft.position.x)
}
