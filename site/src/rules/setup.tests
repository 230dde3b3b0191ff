// Sets a trip up for a test, without flying there. Sacks go by their letters, as in
// `Setup(5, :mixed).hung("BH").on_pad("FG").burned(200).trip()`.
import ./cargo { Hook, letter_of }
import ./landing { Contact, at_rest }
import ./ore { Ore }
import ./snapshot { Snapshot }
import ./survey { Seed }
import ./trip { Trip }
import ./vector { Vector }

pub const all_nine = "ABCDEFGHI"

pub fn sacks_named(letters: Str) -> List<Int> { letters.bytes.map(letter => Int(letter - 'A')) }
pub fn letters_of(sacks: [Int]) -> Text { sacks.map(letter_of).join("") }

pub type Setup { start: Trip, snapshot: Snapshot }

pub fn Setup.new(seed: Seed, ore: Ore = :pure) -> Setup { Setup.from(Trip(seed, ore)) }
pub fn Setup.from(start: Trip) -> Setup { Setup { start, snapshot: start.snapshot() } }

// The trip is restored as a kept one is, so a test can't set up one that the game would refuse.
pub fn Setup.trip(self) -> Trip {
  Trip.restored(@snapshot) else panic("this setup breaks a rule of the game")
}

// The letters go on the hooks from left to right, and a dash skips a hook.
pub fn Setup.hung(take self, letters: Str) -> Setup {
  for i, letter in letters.bytes {
    if letter != '-' { @snapshot.places[letter - 'A'] = :hook(Hook.all[i]) }
  }

  self
}

pub fn Setup.dropped(take self, letters: Str, x: F64) -> Setup {
  for sack in sacks_named(letters) { @snapshot.places[sack] = :ground(x, true) }
  self
}

// The sacks lie this far from the middle of the depot's pad.
pub fn Setup.on_pad(take self, letters: Str, offset: F64 = 0.0) -> Setup {
  @dropped(letters, @start.canyon.depot.x + offset)
}

pub fn Setup.burned(take self, fuel_liters: F64) -> Setup {
  @snapshot.burned = (fuel_liters * 1000.0).round().to_int_clamped()
  @snapshot.fuel = @start.tank - @snapshot.burned
  self
}

pub fn Setup.towed(take self, times: Int) -> Setup {
  @snapshot.tows = times
  self
}

// The lander stands level at `x`.
pub fn Setup.at(take self, x: F64) -> Setup {
  @snapshot.craft = at_rest(@start.canyon, x)
  self
}

pub fn Setup.at_depot(take self, offset: F64 = 0.0) -> Setup { @at(@start.canyon.depot.x + offset) }

// Its last touch was a gentle one, which the page goes on reporting.
pub fn Setup.just_landed(take self) -> Setup {
  @snapshot.last_contact = Contact { speed: 30, tilt: 10, is_feet_first: true }
  self
}

// The lander is in the air, this much higher than it was.
pub fn Setup.raised(take self, meters: F64, velocity: Vector = Vector {}) -> Setup {
  @snapshot.phase = :flying
  @snapshot.craft.position.y += meters
  @snapshot.craft.velocity = velocity
  self
}

// About to land at the depot, with 200 L burned.
pub fn nearly_home(seed: Seed, ore: Ore) -> Setup {
  Setup(seed, ore).burned(200).at_depot().raised(0.1)
}

// Just landed beside the depot's pad in a full-size canyon, with every sack in reach on the pad.
pub fn beside_depot(seed: Seed, ore: Ore) -> Setup {
  Setup(seed, ore).burned(200).on_pad(all_nine, -15.0).at_depot(-17.0).just_landed()
}
