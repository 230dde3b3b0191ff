import ./assay { Fate }
import ./cargo { letter_of }
import ./craft { Steering }
import ./landing { Verdict, clearance }
import ./ore { GoldLiters, all_gold, all_pyrite }
import ./pilot { fly_to, hold, lift }
import ./setup { Setup, all_nine, letters_of }

fn wreck(edit trip: Trip) {
  hold(edit trip, lift, 2s)
  hold(edit trip, Controls {}, 20s)
  expect trip.phase == :wrecked
}

test "a canyon can be flown from dig to dig on one tank, with a sack from each" (seed: Seed) {
  var trip = Trip(seed)
  for i, pad in trip.canyon.digs[1..] + [trip.canyon.depot] {
    expect trip.last_dig == i
    trip.hang(trip.sacks_in_reach()[0], Hook.all[i])
    fly_to(edit trip, pad)
  }

  expect trip.phase == :home
  expect trip.places().count(place => place == :delivered) == trip.canyon.digs.size
}

test "a pilot who knew which sacks were gold could earn three stars in any canyon" (seed: Seed) {
  var trip = Trip(seed)
  var free: List<Hook> = [:outer_right, :outer_left, :inner_right, :inner_left]
  for pad in trip.canyon.digs[1..] + [trip.canyon.depot] {
    for sack in trip.sacks_in_reach().filter(sack => gold_in_sacks(seed, :pure)[sack] == all_gold) {
      trip.hang(sack, free.pop() else panic("there's more gold than hooks"))
    }

    fly_to(edit trip, pad)
  }

  expect trip.assay()?.stars() == 3
}

test "it stays on the ground, and burns nothing, until it's told to lift" {
  var trip = Trip(1)
  hold(edit trip, Controls { steering: :left }, 2s)
  expect trip == Trip(1)
}

// In canyon 5, sacks A and B are pyrite, and C and E are gold.
test "the most lopsided load still gets off the ground" {
  var trip = Setup(5).hung("CE").trip()
  expect trip.cargo.load().moment == -96 * 45
  hold(edit trip, lift, 2s)
  expect trip.phase == :flying and trip.last_contact is none
}

// Hangs sacks with this much gold from left to right. It's none if the canyon hasn't got them.
fn loaded(seed: Seed, ore: Ore, golds: [GoldLiters?]) -> Trip? {
  var unused: List<GoldLiters?> = gold_in_sacks(seed, ore).map(gold => some(gold)), letters = ""
  for wanted in golds {
    if wanted is none {
      letters += "-"
    } else {
      sack = try unused.find(wanted)
      unused[sack] = none
      letters += letter_of(sack)
    }
  }

  Setup(seed, ore).hung(letters).trip()
}

test "every load hops at the same speed, and gets off the ground however it's steered" {
  choices: List<GoldLiters?> = [none, all_gold, all_pyrite]
  for load in 0..81 {
    golds = List.filled_by(4, hook => choices[load / 3.pow(hook) % 3])
    for steering in Steering.all {
      var trip = loaded(5, :pure, golds) else panic("canyon 5 has four of each")
      trip.step(lift)
      expect trip.craft.velocity == Vector { y: 1.6 }
      hold(edit trip, Controls { is_lifting: true, steering }, 2s)
      expect (load, steering, trip.phase, trip.last_contact) == (load, steering, :flying, none)
    }
  }
}

test "mixed ore has the same rock and sacks' places, and a 300 L tank" (seed: Seed) {
  (pure, mixed) = (Trip(seed), Trip(seed, :mixed))
  expect (mixed.canyon, mixed.craft) == (pure.canyon, pure.craft)
    and mixed.places() == pure.places()
  expect if seed <= 4 { mixed == pure } else { (mixed.fuel, pure.fuel) == (300_000, 250_000) }
}

test "every load that a seam allows gets off the ground however it's steered" {
  set_time_limit(120s)
  seed = each(5, 6, 7)
  var loads = 0
  for load in 0..7.pow(4) {
    golds = List.filled_by(4, hook => GoldLiters.of(load / 7.pow(hook) % 7))
    start = loaded(seed, :mixed, golds) else continue
    for steering in Steering.all {
      var trip = copy start
      hold(edit trip, Controls { is_lifting: true, steering }, 2s)
      expect (load, steering, trip.phase, trip.last_contact) == (load, steering, :flying, none)
    }

    loads += 1
  }

  expect loads > 700
}

test "a pilot who knew what each sack held could earn three stars in any mixed canyon" (
  seed: Seed,
) {
  var trip = Trip(max(seed, 5), :mixed)
  contents = gold_in_sacks(trip.seed(), :mixed)
  best = List.filled_by(9, sack => sack).sorted_by(sack => -contents[sack])
  var free: List<Hook> = [:outer_right, :outer_left, :inner_right, :inner_left]
  for pad in trip.canyon.digs[1..] + [trip.canyon.depot] {
    for sack in trip.sacks_in_reach().filter(sack => best[..4].has(sack)) {
      trip.hang(sack, free.pop() else panic("there are four hooks"))
    }

    fly_to(edit trip, pad)
  }

  expect trip.assay()?.stars() == 3
}

test "only the sacks at this dig can be hooked, and only from the ground" {
  var trip = Trip(2)
  expect trip.sacks_in_reach() == [0, 1]
  trip.hang(2, :outer_left)
  hold(edit trip, lift, 100ms)
  trip.hang(0, :outer_left)
  expect trip.sacks_in_reach().is_empty() and trip.places() == Trip(2).places()
}

// The first dig runs from x = 56 to 88, and its sacks lie at 79.5 and 81.7.
fn in_reach_from(x: F64) -> List<Int> {
  var trip = Trip(2)
  trip.craft = at_rest(trip.canyon, x)
  trip.sacks_in_reach()
}

test in_reach_from {
  55.9 => []
  56.1 => [0, 1]
  88.4 => [0, 1]
  88.6 => [1]
  90.8 => []
}

// In canyon 5, sack A is pyrite and sack C is gold.
test "a dropped sack lands where a thrown stone would, whichever mineral it holds" {
  var trip = Setup(5).hung(each("---A", "---C")).trip()
  sack = trip.sack_on(:outer_right) else panic("it wasn't hung")
  trip.craft = Craft { position: Vector { x: 60.0, y: 7.65 }, velocity: Vector { x: 5.0 } }
  trip.phase = :flying
  trip.drop(:outer_right)

  // Its base starts at (63, 6), and takes 2 s to fall.
  expect trip.places()[sack] is :ground(x, true) and x.is_near(73.0, 0.06)
}

test "a sack that's dropped in flight keeps the lander's speed, and lands ahead" {
  var trip = Trip(1)
  trip.hang(0, :inner_left)
  hold(edit trip, Controls { is_lifting: true, steering: :right }, 2s)
  trip.drop(:inner_left)
  expect trip.places()[0] is :ground(x, true) and x > trip.craft.position.x + 10.0
}

test "a wreck keeps its sacks, and a tow takes it back to the last dig with a full tank" {
  var trip = Trip(2)
  trip.hang(0, :inner_left)
  trip.hang(1, :inner_right)
  fly_to(edit trip, trip.canyon.digs[1])
  wreck(edit trip)

  wrecked = copy trip
  trip.swap(:inner_left, :outer_left)
  trip.drop(:inner_right)
  hold(edit trip, lift, 1s)
  expect trip == wrecked

  trip.tow()
  trip.tow()
  expect trip.craft.position.x == trip.canyon.digs[1].x
  expect (trip.tows, trip.fuel, trip.sack_on(:inner_left)) == (1, 150_000, some(0))
}

test "a hard landing at the depot delivers nothing" {
  var trip = Trip(1)
  trip.hang(0, :inner_left)
  trip.craft = Craft { position: Vector { x: trip.canyon.depot.x, y: trip.canyon.depot.y + 9.0 } }
  trip.phase = :flying
  hold(edit trip, Controls {}, 5s)
  expect trip.phase == :wrecked and trip.last_contact?.verdict() == :too_fast
  expect trip.sack_on(:inner_left) == 0
}

test "a gentle landing is home only if the lander's middle is over the depot" {
  (offset, phase) =
    each((-16.1, Phase.landed(0)), (-15.9, :home), (15.9, :home), (16.1, :landed(0)))
  var trip = Trip(1)
  position = at_rest(trip.canyon, trip.canyon.depot.x + offset).position + Vector { y: 0.5 }
  trip.craft = Craft { position }
  trip.phase = :flying
  hold(edit trip, Controls {}, 2s)
  expect trip.phase == phase
}

// A lander that's sinking at 1 m/s, and will touch the floor in the next step.
fn coming_down(canyon: Canyon, x: F64, degrees: F64) -> Craft {
  craft = Craft {
    position: Vector { x },
    velocity: Vector { y: -1.0 },
    angle: degrees.to_radians(),
  }

  Craft { ..craft, position: Vector { x, y: 0.005 - clearance(craft, canyon) } }
}

fn after_touching(start: Trip, craft: Craft) -> Trip {
  var trip = Trip { ..start, craft, phase: :flying }
  trip.step(Controls {})
  trip
}

// How far each foot's tip is above the floor, with the nearer first. This has its own figures for
// the feet on purpose, to check those in landing.stet.
fn foot_heights(craft: Craft, canyon: Canyon) -> List<F64> {
  tips = [-2.3, 2.3].map(x => craft.locate(Vector { x, y: -2.5 }))
  tips.map(tip => tip.y - canyon.floor_at(tip.x)).sorted()
}

test "on a slope, it's gentle to touch with both feet, and not with one high in the air" {
  (seed, x, degrees, higher_foot, verdict) =
    each((15, 149.1, 27.0, 0.1, Verdict.gentle), (3, 268.6, -30.0, 3.5, :too_tilted))
  start = Trip(seed)
  craft = coming_down(start.canyon, x, degrees)
  expect foot_heights(craft, start.canyon)[1].is_near(higher_foot, 0.05)
  expect after_touching(start, craft).last_contact?.verdict() == verdict
}

test "a gentle landing beside a rock doesn't lift the lander off its feet" {
  start = Trip(8)
  trip = after_touching(start, coming_down(start.canyon, 265.6, 0.0))
  expect trip.phase is :landed(_)
  expect foot_heights(trip.craft, trip.canyon)[0] < 0.02
}

// A slow descent onto each meter of a canyon, at each lean that steering can hold.
fn descents(canyon: Canyon) -> List<Craft> {
  var crafts = List<Craft>()
  for meter in 20..canyon.length().to_int_clamped() - 20 {
    for degrees in -30..=30 by 15 {
      crafts.push(coming_down(canyon, F64(meter) + 0.3, F64(degrees)))
    }
  }

  crafts
}

// The feet are 4.6 m apart. So a tilt raises one by 4.6 m times its sine, or by more on a slope.
test "anywhere in a canyon, the tilt that's judged shows in how far one foot is left in the air" {
  set_time_limit(120s)
  start = Trip(each(3, 8, 14, 22))
  var judged = 0
  for craft in descents(start.canyon) {
    touch = after_touching(start, craft).last_contact else panic("it never touched")
    if not touch.is_feet_first { continue }
    heights = foot_heights(craft, start.canyon)
    (least, most) = ((F64(touch.tilt) - 0.6).to_radians(), (F64(touch.tilt) + 0.6).to_radians())
    expect heights[1] - heights[0] >= 4.6 * least.sin()
    if touch.tilt <= 30 {
      expect heights[1] - heights[0] <= 4.6 * most.sin() / (craft.angle.abs() + most).cos()
    }

    judged += 1
  }

  expect judged > 1000
}

fn contact_if_sunk(trip: Trip, meters: F64) -> Contact? {
  contact(Craft { ..trip.craft, position: trip.craft.position - Vector { y: meters } }, trip.canyon)
}

test "a gentle landing leaves the lander on both feet, or on one if its hull is against a rock" {
  set_time_limit(120s)
  start = Trip(each(3, 8, 14, 22))
  var landings = 0
  for craft in descents(start.canyon) {
    trip = after_touching(start, craft)
    if trip.phase == :wrecked { continue }
    expect trip.craft.position.x.is_near(craft.position.x, 0.001)
      and trip.craft.velocity == Vector {}
    expect contact_if_sunk(trip, 0.0) is none
    expect contact_if_sunk(trip, 0.010001)?.is_feet_first == true

    heights = foot_heights(trip.craft, trip.canyon)
    is_against_rock = contact_if_sunk(trip, 0.2)?.is_feet_first == false
    expect heights[1] - heights[0] < 0.01 or is_against_rock
    landings += 1
  }

  expect landings > 300
}

test "the assay charges for the fuel that was burned before a tow, as well as after it" {
  var trip = Trip(1)
  wreck(edit trip)
  before_tow = trip.tank - trip.fuel
  trip.tow()
  fly_to(edit trip, trip.canyon.depot)
  assay = trip.assay() else panic("it isn't home")
  expect before_tow == 3980 and assay.tows == 1
  expect assay.fuel_liters == (before_tow + trip.tank - trip.fuel) / 1000
}

test "with a dry tank the engines stop, and a lander that's down safely needs a tow" {
  var trip = Trip(1)
  trip.fuel = 100
  hold(edit trip, lift, 5s)
  expect trip.phase == :landed(0) and trip.burned == 100 and trip.needs_tow()
}

test "the assay waits for the depot, and tells the sacks that were dropped from those never touched" {
  var trip = Trip(2)
  trip.hang(0, :inner_left)
  trip.hang(1, :inner_right)
  trip.drop(:inner_left)
  expect trip.assay() is none
  fly_to(edit trip, trip.canyon.digs[1])
  fly_to(edit trip, trip.canyon.depot)

  assay = trip.assay() else panic("it isn't home")
  expect assay.findings.map(finding => finding.fate)
    == [:thrown_away, :brought_home, :left_behind, :left_behind]
  expect assay.findings.map(finding => finding.gold) == [0, 5, 5, 0]
  expect assay.fuel_liters == 150 - trip.fuel.ceil_div(1000)
}

fn assay_on_landing(trip: Trip, offset: F64 = 0.0) -> Assay {
  craft = coming_down(trip.canyon, trip.canyon.depot.x + offset, 0.0)
  after_touching(trip, craft).assay() else panic("it isn't home")
}

fn letters_with(assay: Assay, fate: Fate) -> Text {
  letters_of(assay.with_fate(fate).map(finding => finding.sack))
}

// What comes of landing this far from the middle of the depot's pad: the sacks that are brought
// home, those that are thrown away, the haul, the pay and the stars. The rest are left behind.
fn outcome(setup: Setup, at: F64 = 0.0) -> (Text, Text, Int, Int, Int) {
  assay = assay_on_landing(setup.trip(), at)
  (home, thrown) = (letters_with(assay, :brought_home), letters_with(assay, :thrown_away))
  (home, thrown, assay.haul(), assay.pay(), assay.stars())
}

// Sacks A to I hold these liters. The best hauls are 18, 14 and 10.
//   Canyon 5: 3 5 3 0 2 4 4 5 1
//   Canyon 6: 5 4 1 2 1 0 3 0 2
//   Canyon 7: 4 3 0 1 0 1 0 2 0
fn mixed(seed: Seed) -> Setup { Setup(seed, :mixed).burned(200) }

test "in mixed ore, the pay and the stars go by the haul" {
  expect outcome(mixed(5).hung("BHFG")) == ("BFGH", "", 18, 3000, 3)
  expect outcome(mixed(5).hung("BHFG").towed(1)) == ("BFGH", "", 18, 2750, 2)
  expect outcome(mixed(5).hung("BHFA")) == ("ABFH", "", 17, 2800, 2)
  expect outcome(mixed(5).hung("BHFD")) == ("BDFH", "", 14, 2000, 2)
  expect outcome(mixed(5).hung("BFAI")) == ("ABFI", "", 13, 2000, 1)
  expect outcome(mixed(5).hung("I")) == ("I", "", 1, -400, 1)
  expect outcome(mixed(5).hung("D")) == ("D", "", 0, -800, 0)
  expect outcome(mixed(5)) == ("", "", 0, -600, 0)

  // Either sack of 2 liters makes up the best haul.
  expect outcome(mixed(6).hung("ABGD")) == ("ABDG", "", 14, 2200, 3)
  expect outcome(mixed(6).hung("ABGI")) == ("ABGI", "", 14, 2200, 3)
  expect outcome(mixed(6).hung("ABD")) == ("ABD", "", 11, 1600, 2)
  expect outcome(mixed(6).hung("ABC")) == ("ABC", "", 10, 1400, 1)

  expect outcome(mixed(7).hung("ABHD")) == ("ABDH", "", 10, 1400, 3)
  expect outcome(mixed(7).hung("ABDC")) == ("ABCD", "", 8, 800, 2)
  expect outcome(mixed(7).hung("AB")) == ("AB", "", 7, 800, 1)
}

// In canyon 1, sack A is pyrite and sack B is gold.
test "a sack on the depot's pad counts like one on a hook, wherever the lander comes down" {
  start = Setup(1).burned(40)
  expect outcome(start.on_pad("B")) == ("B", "", 5, 880, 3)
  expect outcome(start.on_pad("A", -3.0).on_pad("B", 3.0)) == ("AB", "", 5, 680, 2)
  expect outcome(start.hung("B").on_pad("A", -3.0)) == ("AB", "", 5, 680, 2)
  expect outcome(start.on_pad("B", 16.0), at: -15.0) == ("B", "", 5, 880, 3)
  expect outcome(start.on_pad("B", -16.0), at: 15.0) == ("B", "", 5, 880, 3)
}

test "a sack that lies beyond the pad's edge is thrown away, however near the lander is" {
  (start, depot) = (Setup(1).burned(40), Canyon(1).depot)
  expect outcome(start.hung("B").dropped("A", depot.x - 20.0)) == ("B", "A", 5, 880, 3)
  expect outcome(start.dropped("B", depot.x + 16.1), at: 12.0) == ("", "B", 0, -120, 0)
  expect outcome(start.dropped("B", depot.x - 16.1), at: -12.0) == ("", "B", 0, -120, 0)
}

test "in mixed ore, the pad's lowest letters make up the four" {
  expect outcome(mixed(5).hung("BH").on_pad("FG")) == ("BFGH", "", 18, 3000, 3)
  expect outcome(mixed(5).hung("BH").on_pad("FD")) == ("BDFH", "", 14, 2000, 2)
  expect outcome(mixed(5).hung("ABH").on_pad("CEF")) == ("ABCH", "EF", 16, 2600, 2)
  expect outcome(mixed(5).hung("BH").on_pad("AFG")) == ("ABFH", "G", 17, 2800, 2)
  expect outcome(mixed(5).on_pad(all_nine)) == ("ABCD", "EFGHI", 11, 1400, 1)
  expect outcome(mixed(6).hung("BDG").on_pad("A")) == ("ABDG", "", 14, 2200, 3)
}

test "with four mixed sacks on hooks, all that's on the pad is turned away, rich or poor" {
  expect outcome(mixed(5).hung("ACEI").on_pad("DF")) == ("ACEI", "DF", 9, 1200, 1)
  expect outcome(mixed(5).hung("ABFH").on_pad("I")) == ("ABFH", "I", 17, 2800, 2)
  expect outcome(mixed(5).hung("BFGH").on_pad("AD")) == ("BFGH", "AD", 18, 3000, 3)
  expect outcome(mixed(5).hung("ABFH").on_pad("G")) == ("ABFH", "G", 17, 2800, 2)
  expect outcome(mixed(6).hung("BDGC").on_pad("A")) == ("BCDG", "A", 10, 1400, 1)
  expect outcome(mixed(6).hung("BDGA").on_pad("C")) == ("ABDG", "C", 14, 2200, 3)
}

test "in pure ore, the crew carries in all nine sacks" {
  var start = Setup(5)
  for sack in 0..9 { start = start.on_pad(letter_of(sack), F64(sack)) }
  expect outcome(start) == ("ABCDEFGHI", "", 20, 3000, 2)
  expect outcome(start.burned(200)) == ("ABCDEFGHI", "", 20, 2400, 2)
}

// The sacks whose bits are set in this number.
fn sacks_of(bits: Int) -> List<Int> {
  List.filled_by(9, sack => sack).filter(sack => (bits >> sack) % 2 == 1)
}

test "in any mixed canyon, the depot takes the first four in the queue, and warns of the rest" (
  seed: Seed,
  hung_bits: u16,
  pad_bits: u16,
) {
  var hung = sacks_of(hung_bits)
  hung.truncate(4)
  on_pad = sacks_of(pad_bits).filter(sack => not hung.has(sack))
  queue = hung + on_pad
  (taken, turned_away) = (queue[..min(queue.size, 4)], queue[min(queue.size, 4)..])

  trip = Setup(max(seed, 5), :mixed).hung(letters_of(hung)).on_pad(letters_of(on_pad)).trip()
  assay = assay_on_landing(trip)
  expect assay.with_fate(:brought_home).map(finding => finding.sack) == taken.sorted()
  expect assay.with_fate(:thrown_away).map(finding => finding.sack) == turned_away
  expect trip.sacks_turned_away() == turned_away
}

test "a sack on the pad stays on the ground through a wreck there and a tow, and then counts" {
  var trip = Setup(1).hung("B").trip()
  depot = trip.canyon.depot
  (trip.craft, trip.phase) = (Craft { position: Vector { x: depot.x, y: depot.y + 9.0 } }, :flying)
  trip.drop(:outer_left)
  hold(edit trip, Controls {}, 5s)
  expect trip.phase == :wrecked and trip.assay() is none
  expect trip.places()[1] == :ground(depot.x - 3.0, true)

  trip.tow()
  fly_to(edit trip, depot)
  assay = Assay { ..(trip.assay() else panic("it isn't home")), fuel_liters: 80 }
  expect assay.findings.map(finding => finding.fate) == [:left_behind, :brought_home]
  expect (assay.pay(), assay.stars()) == (510, 2)
}

test "a gentle landing beside the pad leaves a sack on it" {
  trip = Setup(1).on_pad("B", -15.0).trip()
  landed = after_touching(trip, coming_down(trip.canyon, trip.canyon.depot.x - 16.1, 0.0))
  expect landed.phase is :landed(_) and landed.places() == trip.places()
}

// It's let go 6 m up, and drifts 10 m in the 2 s that it takes to fall.
test "a falling sack goes by where it will land, and not by where it was let go" {
  (from, speed, fate) = each((-20.0, 5.0, Fate.brought_home), (-10.0, -5.0, :thrown_away))
  var trip = Setup(1).hung("B").trip()
  position = Vector { x: trip.canyon.depot.x + from + 3.0, y: trip.canyon.depot.y + 7.65 }
  (trip.craft, trip.phase) = (Craft { position, velocity: Vector { x: speed } }, :flying)
  trip.drop(:outer_left)
  expect assay_on_landing(trip).findings[1].fate == fate
}

type Move = fly(Controls) | hang(u8, Hook) | swap(Hook, Hook) | drop(Hook) | tow

test "whatever the player does, a lander that isn't wrecked is never in the rock" (
  seed: Seed,
  moves: List<Move>,
) {
  var trip = Trip(seed)
  for move in moves {
    match move {
      :fly(controls) => hold(edit trip, controls, 1500ms)
      :hang(sack, hook) => trip.hang(sack % 4, hook)
      :swap(a, b) => trip.swap(a, b)
      :drop(hook) => trip.drop(hook)
      :tow => trip.tow()
    }

    expect trip.phase == :wrecked or contact(trip.craft, trip.canyon) is none
    expect trip.places().all(place => place is not :ground(x, _) or 0.0 < x < trip.canyon.length())
  }
}

fn expect_restored(trip: Trip) {
  snapshot = json.decode<Snapshot>(json.encode(trip.snapshot()))
  expect Trip.restored(snapshot) == if trip.phase == :home { none } else { some(trip) }
}

fn hold_with_breaks(edit trip: Trip, controls: Controls, time: Duration) {
  for _ in 0..time.ms() / 100 {
    hold(edit trip, controls, 100ms)
    expect_restored(trip)
  }
}

test "whatever the player does, the trip can be restored" (
  seed: Seed,
  ore: Ore,
  moves: List<Move>,
) {
  var trip = Trip(seed, ore)
  for move in moves {
    match move {
      :fly(controls) => hold_with_breaks(edit trip, controls, 1500ms)
      :hang(sack, hook) => trip.hang(sack % 4, hook)
      :swap(a, b) => trip.swap(a, b)
      :drop(hook) => trip.drop(hook)
      :tow => trip.tow()
    }

    expect_restored(trip)
  }
}

test "so can the highest and fastest flights, with sacks thrown at the cliffs and a dry tank" {
  var trip = Setup(5).hung("CEAB").trip()
  trip.craft = at_rest(trip.canyon, each(72.0, trip.canyon.depot.x - 17.0))
  steering = each(Steering.left, :straight, :right)
  trip.burned = each(0, trip.tank - 9000)
  trip.fuel -= trip.burned
  for hook in Hook.all {
    hold_with_breaks(edit trip, Controls { is_lifting: true, steering }, 2s)
    trip.drop(hook)
  }

  hold_with_breaks(edit trip, Controls { is_lifting: true, steering }, 60s)
  trip.tow()
  expect_restored(trip)
}

test "so can a landing or a wreck on any meter of a canyon, and the take-off after it" {
  set_time_limit(120s)
  start = Trip(each(3, 8))
  for craft in descents(start.canyon) {
    var trip = after_touching(start, craft)
    expect_restored(trip)
    hold(edit trip, lift, 510ms)
    expect_restored(trip)
  }
}
