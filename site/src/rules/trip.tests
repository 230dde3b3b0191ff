import ./assay { Fate }
import ./cargo { Mineral, contents_for }
import ./craft { Steering }
import ./landing { Verdict, clearance }
import ./ore { Liters }
import ./pilot { fly_to, hold }

const lift = Controls { is_lifting: true }

fn wreck(edit trip: Trip) {
  hold(edit trip, lift, 2s)
  hold(edit trip, Controls {}, 20s)
  expect trip.phase == :wrecked
}

test "a canyon can be flown from dig to dig on one tank, with a sack from each" (seed: Seed) {
  var trip = Trip(seed)
  for i, pad in trip.canyon.digs[1..] + [trip.canyon.depot] {
    expect trip.last_dig == i
    trip.hang(trip.sacks_in_reach()[0], Hook.all[i])
    fly_to(edit trip, pad)
  }

  expect trip.phase == :home
  expect trip.places().count(place => place == :delivered) == trip.canyon.digs.size
}

test "a pilot who knew which sacks were gold could earn three stars in any canyon" (seed: Seed) {
  var trip = Trip(seed)
  var free: List<Hook> = [:outer_right, :outer_left, :inner_right, :inner_left]
  for pad in trip.canyon.digs[1..] + [trip.canyon.depot] {
    for sack in trip.sacks_in_reach().filter(sack => contents_for(seed)[sack] == :gold) {
      trip.hang(sack, free.pop() else panic("there's more gold than hooks"))
    }

    fly_to(edit trip, pad)
  }

  expect trip.assay()?.stars() == 3
}

test "it stays on the ground, and burns nothing, until it's told to lift" {
  var trip = Trip(1)
  hold(edit trip, Controls { steering: :left }, 2s)
  expect trip == Trip(1)
}

// Hangs a sack of each mineral from left to right, from whichever dig has one.
fn loaded(minerals: [Mineral?]) -> Trip {
  var trip = Trip(5)
  for i, wanted in minerals {
    mineral = wanted else continue
    sack = List.filled_by(9, sack => sack).first_where(sack => {
      contents_for(5)[sack] == mineral and trip.places()[sack] is :ground(_, _)
    })

    trip.cargo.hang(sack else panic("canyon 5 has four of each"), Hook.all[i])
  }

  trip
}

test "the most lopsided load still gets off the ground" {
  var trip = loaded([:gold, :gold, none, none])
  expect trip.cargo.load().moment == -96 * 45
  hold(edit trip, lift, 2s)
  expect trip.phase == :flying and trip.last_contact is none
}

test "every load hops at the same speed, and gets off the ground however it's steered" {
  choices: List<Mineral?> = [none, :gold, :pyrite]
  for load in 0..81 {
    for steering in Steering.all {
      var trip = loaded(List.filled_by(4, hook => choices[load / 3.pow(hook) % 3]))
      trip.step(lift)
      expect trip.craft.velocity == Vector { y: 1.6 }
      hold(edit trip, Controls { is_lifting: true, steering }, 2s)
      expect (load, steering, trip.phase, trip.last_contact) == (load, steering, :flying, none)
    }
  }
}

test "mixed ore has the same rock and sacks' places, and a 300 L tank" (seed: Seed) {
  (pure, mixed) = (Trip(seed), Trip(seed, :mixed))
  expect (mixed.canyon, mixed.craft) == (pure.canyon, pure.craft)
    and mixed.places() == pure.places()
  expect if seed <= 4 { mixed == pure } else { (mixed.fuel, pure.fuel) == (300_000, 250_000) }
}

// Hangs sacks with this much gold from left to right. It's none if the canyon hasn't got them.
fn loaded_with_mixed(seed: Seed, liters: [Liters?]) -> Trip? {
  var trip = Trip(seed, :mixed)
  contents = gold_in_sacks(seed, :mixed)
  for i, wanted in liters {
    gold = wanted else continue
    sack = try List.filled_by(9, sack => sack).first_where(sack => {
      contents[sack] == gold and trip.places()[sack] is :ground(_, _)
    })

    trip.cargo.hang(sack, Hook.all[i])
  }

  trip
}

test "every load that a seam allows gets off the ground however it's steered" {
  set_time_limit(120s)
  seed = each(5, 6, 7)
  var loads = 0
  for load in 0..7.pow(4) {
    liters = List.filled_by(4, hook => Liters.of(load / 7.pow(hook) % 7))
    start = loaded_with_mixed(seed, liters) else continue
    for steering in Steering.all {
      var trip = copy start
      hold(edit trip, Controls { is_lifting: true, steering }, 2s)
      expect (load, steering, trip.phase, trip.last_contact) == (load, steering, :flying, none)
    }

    loads += 1
  }

  expect loads > 700
}

// The haul, the pay and the stars for landing these sacks at the depot, with 200 L burned.
fn reckoning(seed: Seed, liters: [Liters], tows: Int) -> (Int, Int, Int) {
  start = loaded_with_mixed(seed, liters.map(gold => some(gold))) else panic("the seam lacks them")
  craft = coming_down(start.canyon, start.canyon.depot.x, 0.0)
  trip = after_touching(Trip { ..start, burned: 200_000, tows }, craft)
  assay = trip.assay() else panic("it isn't home")
  (assay.haul(), assay.pay(), assay.stars())
}

test reckoning {
  5, [5, 5, 4, 4], 0 => (18, 3000, 3)
  5, [5, 5, 4, 4], 1 => (18, 2750, 2)
  5, [5, 5, 4, 3], 0 => (17, 2800, 2)
  5, [5, 5, 4, 0], 0 => (14, 2000, 2)
  5, [5, 4, 3, 1], 0 => (13, 2000, 1)
  5, [1], 0          => (1, -400, 1)
  5, [0], 0          => (0, -800, 0)
  5, [], 0           => (0, -600, 0)
  6, [5, 4, 3, 2], 0 => (14, 2200, 3)
  6, [5, 4, 2], 0    => (11, 1600, 2)
  6, [5, 4, 1], 0    => (10, 1400, 1)
  7, [4, 3, 2, 1], 0 => (10, 1400, 3)
  7, [4, 3, 1, 0], 0 => (8, 800, 2)
  7, [4, 3], 0       => (7, 800, 1)
}

// Its sacks hold 5, 4, 1, 2, 1, 0, 3, 0 and 2 liters.
test "in mixed canyon 6, either sack of 2 liters makes up the best haul" {
  var trip = Trip { ..Trip(6, :mixed), burned: 200_000 }
  for i, sack in [0, 1, 6, each(3, 8)] { trip.cargo.hang(sack, Hook.all[i]) }
  assay = after_touching(trip, coming_down(trip.canyon, trip.canyon.depot.x, 0.0)).assay()
  expect assay?.pay() == 2200 and assay?.stars() == 3
}

test "a pilot who knew what each sack held could earn three stars in any mixed canyon" (
  seed: Seed,
) {
  var trip = Trip(max(seed, 5), :mixed)
  contents = gold_in_sacks(trip.seed(), :mixed)
  best = List.filled_by(9, sack => sack).sorted_by(sack => -contents[sack])
  var free: List<Hook> = [:outer_right, :outer_left, :inner_right, :inner_left]
  for pad in trip.canyon.digs[1..] + [trip.canyon.depot] {
    for sack in trip.sacks_in_reach().filter(sack => best[..4].has(sack)) {
      trip.hang(sack, free.pop() else panic("there are four hooks"))
    }

    fly_to(edit trip, pad)
  }

  expect trip.assay()?.stars() == 3
}

test "only the sacks at this dig can be hooked, and only from the ground" {
  var trip = Trip(2)
  expect trip.sacks_in_reach() == [0, 1]
  trip.hang(2, :outer_left)
  hold(edit trip, lift, 100ms)
  trip.hang(0, :outer_left)
  expect trip.sacks_in_reach().is_empty() and trip.places() == Trip(2).places()
}

// The first dig runs from x = 56 to 88, and its sacks lie at 79.5 and 81.7.
fn in_reach_from(x: F64) -> List<Int> {
  var trip = Trip(2)
  trip.craft = at_rest(trip.canyon, x)
  trip.sacks_in_reach()
}

test in_reach_from {
  55.9 => []
  56.1 => [0, 1]
  88.4 => [0, 1]
  88.6 => [1]
  90.8 => []
}

test "a dropped sack lands where a thrown stone would, whichever mineral it holds" {
  var trip = loaded([none, none, none, each(Mineral.gold, Mineral.pyrite)])
  sack = trip.sack_on(:outer_right) else panic("it wasn't hung")
  trip.craft = Craft { position: Vector { x: 60.0, y: 7.65 }, velocity: Vector { x: 5.0 } }
  trip.phase = :flying
  trip.drop(:outer_right)

  // Its base starts at (63, 6), and takes 2 s to fall.
  expect trip.places()[sack] is :ground(x, true) and x.is_near(73.0, 0.06)
}

test "a sack that's dropped in flight keeps the lander's speed, and lands ahead" {
  var trip = Trip(1)
  trip.hang(0, :inner_left)
  hold(edit trip, Controls { is_lifting: true, steering: :right }, 2s)
  trip.drop(:inner_left)
  expect trip.places()[0] is :ground(x, true) and x > trip.craft.position.x + 10.0
}

test "a wreck keeps its sacks, and a tow takes it back to the last dig with a full tank" {
  var trip = Trip(2)
  trip.hang(0, :inner_left)
  trip.hang(1, :inner_right)
  fly_to(edit trip, trip.canyon.digs[1])
  wreck(edit trip)

  wrecked = copy trip
  trip.swap(:inner_left, :outer_left)
  trip.drop(:inner_right)
  hold(edit trip, lift, 1s)
  expect trip == wrecked

  trip.tow()
  trip.tow()
  expect trip.craft.position.x == trip.canyon.digs[1].x
  expect (trip.tows, trip.fuel, trip.sack_on(:inner_left)) == (1, 150_000, some(0))
}

test "a hard landing at the depot delivers nothing" {
  var trip = Trip(1)
  trip.hang(0, :inner_left)
  trip.craft = Craft { position: Vector { x: trip.canyon.depot.x, y: trip.canyon.depot.y + 9.0 } }
  trip.phase = :flying
  hold(edit trip, Controls {}, 5s)
  expect trip.phase == :wrecked and trip.last_contact?.verdict() == :too_fast
  expect trip.sack_on(:inner_left) == 0
}

test "a gentle landing is home only if the lander's middle is over the depot" {
  (offset, phase) =
    each((-16.1, Phase.landed(0)), (-15.9, :home), (15.9, :home), (16.1, :landed(0)))
  var trip = Trip(1)
  position = at_rest(trip.canyon, trip.canyon.depot.x + offset).position + Vector { y: 0.5 }
  trip.craft = Craft { position }
  trip.phase = :flying
  hold(edit trip, Controls {}, 2s)
  expect trip.phase == phase
}

// A lander that's sinking at 1 m/s, and will touch the floor in the next step.
fn coming_down(canyon: Canyon, x: F64, degrees: F64) -> Craft {
  craft = Craft {
    position: Vector { x },
    velocity: Vector { y: -1.0 },
    angle: degrees.to_radians(),
  }

  Craft { ..craft, position: Vector { x, y: 0.005 - clearance(craft, canyon) } }
}

fn after_touching(start: Trip, craft: Craft) -> Trip {
  var trip = Trip { ..start, craft, phase: :flying }
  trip.step(Controls {})
  trip
}

// How far each foot's tip is above the floor, with the nearer first.
fn foot_heights(craft: Craft, canyon: Canyon) -> List<F64> {
  tips = [-2.3, 2.3].map(x => craft.locate(Vector { x, y: -2.5 }))
  tips.map(tip => tip.y - canyon.floor_at(tip.x)).sorted()
}

test "on a slope, it's gentle to touch with both feet, and not with one high in the air" {
  (seed, x, degrees, higher_foot, verdict) =
    each((15, 149.1, 27.0, 0.1, Verdict.gentle), (3, 268.6, -30.0, 3.5, :too_tilted))
  start = Trip(seed)
  craft = coming_down(start.canyon, x, degrees)
  expect foot_heights(craft, start.canyon)[1].is_near(higher_foot, 0.05)
  expect after_touching(start, craft).last_contact?.verdict() == verdict
}

test "a gentle landing beside a rock doesn't lift the lander off its feet" {
  start = Trip(8)
  trip = after_touching(start, coming_down(start.canyon, 265.6, 0.0))
  expect trip.phase is :landed(_)
  expect foot_heights(trip.craft, trip.canyon)[0] < 0.02
}

// A slow descent onto each meter of a canyon, at each lean that steering can hold.
fn descents(canyon: Canyon) -> List<Craft> {
  var crafts = List<Craft>()
  for meter in 20..canyon.length().to_int_clamped() - 20 {
    for degrees in -30..=30 by 15 {
      crafts.push(coming_down(canyon, F64(meter) + 0.3, F64(degrees)))
    }
  }

  crafts
}

// The feet are 4.6 m apart. So a tilt raises one by 4.6 m times its sine, or by more on a slope.
test "anywhere in a canyon, the tilt that's judged shows in how far one foot is left in the air" {
  set_time_limit(120s)
  start = Trip(each(3, 8, 14, 22))
  var judged = 0
  for craft in descents(start.canyon) {
    touch = after_touching(start, craft).last_contact else panic("it never touched")
    if not touch.is_feet_first { continue }
    heights = foot_heights(craft, start.canyon)
    (least, most) = ((F64(touch.tilt) - 0.6).to_radians(), (F64(touch.tilt) + 0.6).to_radians())
    expect heights[1] - heights[0] >= 4.6 * least.sin()
    if touch.tilt <= 30 {
      expect heights[1] - heights[0] <= 4.6 * most.sin() / (craft.angle.abs() + most).cos()
    }

    judged += 1
  }

  expect judged > 1000
}

fn contact_if_sunk(trip: Trip, meters: F64) -> Contact? {
  contact(Craft { ..trip.craft, position: trip.craft.position - Vector { y: meters } }, trip.canyon)
}

test "a gentle landing leaves the lander on both feet, or on one if its hull is against a rock" {
  set_time_limit(120s)
  start = Trip(each(3, 8, 14, 22))
  var landings = 0
  for craft in descents(start.canyon) {
    trip = after_touching(start, craft)
    if trip.phase == :wrecked { continue }
    expect trip.craft.position.x.is_near(craft.position.x, 0.001)
      and trip.craft.velocity == Vector {}
    expect contact_if_sunk(trip, 0.0) is none
    expect contact_if_sunk(trip, 0.010001)?.is_feet_first == true

    heights = foot_heights(trip.craft, trip.canyon)
    is_against_rock = contact_if_sunk(trip, 0.2)?.is_feet_first == false
    expect heights[1] - heights[0] < 0.01 or is_against_rock
    landings += 1
  }

  expect landings > 300
}

test "the assay charges for the fuel that was burned before a tow, as well as after it" {
  var trip = Trip(1)
  wreck(edit trip)
  before_tow = trip.tank - trip.fuel
  trip.tow()
  fly_to(edit trip, trip.canyon.depot)
  assay = trip.assay() else panic("it isn't home")
  expect before_tow == 3980 and assay.tows == 1
  expect assay.liters == (before_tow + trip.tank - trip.fuel) / 1000
}

test "with a dry tank the engines stop, and a lander that's down safely needs a tow" {
  var trip = Trip(1)
  trip.fuel = 100
  hold(edit trip, lift, 5s)
  expect trip.phase == :landed(0) and trip.burned == 100 and trip.needs_tow()
}

test "the assay waits for the depot, and tells the sacks that were dropped from those never touched" {
  var trip = Trip(2)
  trip.hang(0, :inner_left)
  trip.hang(1, :inner_right)
  trip.drop(:inner_left)
  expect trip.assay() is none
  fly_to(edit trip, trip.canyon.digs[1])
  fly_to(edit trip, trip.canyon.depot)

  assay = trip.assay() else panic("it isn't home")
  expect assay.findings.map(finding => finding.fate)
    == [:thrown_away, :brought_home, :left_behind, :left_behind]
  expect assay.findings.map(finding => finding.gold) == [0, 5, 5, 0]
  expect assay.liters == 150 - trip.fuel.ceil_div(1000)
}

// Puts these sacks on hooks, and drops those this far from the middle of the depot's pad.
fn with_sacks(start: Trip, hung: [Int], dropped: [(Int, F64)]) -> Trip {
  var trip = start
  for (sack, offset) in dropped {
    trip.cargo.hang(sack, :outer_left)
    trip.cargo.drop(:outer_left, trip.canyon.depot.x + offset)
  }

  for i, sack in hung { trip.cargo.hang(sack, Hook.all[i]) }
  trip
}

fn assay_on_landing(trip: Trip, offset: F64 = 0.0) -> Assay {
  craft = coming_down(trip.canyon, trip.canyon.depot.x + offset, 0.0)
  after_touching(trip, craft).assay() else panic("it isn't home")
}

// The first letter of each sack's fate, and then the pay and the stars.
fn outcome(assay: Assay) -> (Text, Int, Int) {
  fates = assay.findings.map(finding => Text(finding.fate.title.first_bytes(1)))
  (fates.join(""), assay.pay(), assay.stars())
}

// In canyon 1, sack A is pyrite and sack B is gold. The lander comes down `at` from the middle.
fn pure_outcome(hung: [Int], dropped: [(Int, F64)], at: F64) -> (Text, Int, Int) {
  outcome(assay_on_landing(with_sacks(Trip { ..Trip(1), burned: 40_000 }, hung, dropped), at))
}

test pure_outcome {
  [], [(1, 0.0)], 0.0            => ("LB", 880, 3)
  [], [(0, -3.0), (1, 3.0)], 0.0 => ("BB", 680, 2)
  [1], [(0, -3.0)], 0.0          => ("BB", 680, 2)
  [1], [(0, -20.0)], 0.0         => ("TB", 880, 3)
  [], [(1, 16.0)], -15.0         => ("LB", 880, 3)
  [], [(1, -16.0)], 15.0         => ("LB", 880, 3)
  [], [(1, 16.1)], 12.0          => ("LT", -120, 0)
  [], [(1, -16.1)], -12.0        => ("LT", -120, 0)
}

// In mixed canyon 5, sacks A to I hold 3, 5, 3, 0, 2, 4, 4, 5 and 1 liters. The best haul is 18.
fn mixed_outcome(hung: [Int], on_pad: [Int]) -> (Text, Int, Int) {
  start = Trip { ..Trip(5, :mixed), burned: 200_000 }
  outcome(assay_on_landing(with_sacks(start, hung, on_pad.map(sack => (sack, 0.0)))))
}

test mixed_outcome {
  [1, 7], [5, 6]                  => ("LBLLLBBBL", 3000, 3)
  [1, 7], [5, 3]                  => ("LBLBLBLBL", 2000, 2)

  // With four on hooks, all that's on the pad is left, rich or poor.
  [0, 2, 4, 8], [3, 5]            => ("BLBTBTLLB", 1200, 1)
  [0, 1, 5, 7], [8]               => ("BBLLLBLBT", 2800, 2)
  [1, 5, 6, 7], [0, 3]            => ("TBLTLBBBL", 3000, 3)
  [0, 1, 5, 7], [6]               => ("BBLLLBTBL", 2800, 2)

  // With fewer, the pad's lowest letters make up the four.
  [0, 1, 7], [2, 4, 5]            => ("BBBLTTLBL", 2600, 2)
  [1, 7], [0, 5, 6]               => ("BBLLLBTBL", 2800, 2)
  [], [0, 1, 2, 3, 4, 5, 6, 7, 8] => ("BBBBTTTTT", 1400, 1)
}

// Its sacks hold 5, 4, 1, 2, 1, 0, 3, 0 and 2 liters.
fn canyon_6_outcome(hung: [Int], on_pad: Int) -> (Text, Int, Int) {
  start = Trip { ..Trip(6, :mixed), burned: 200_000 }
  outcome(assay_on_landing(with_sacks(start, hung, [(on_pad, 0.0)])))
}

test canyon_6_outcome {
  [1, 3, 6], 0    => ("BBLBLLBLL", 2200, 3)
  [1, 3, 6, 2], 0 => ("TBBBLLBLL", 1400, 1)
  [1, 3, 6, 0], 2 => ("BBTBLLBLL", 2200, 3)
}

test "in pure ore, the crew carries in all nine sacks" {
  trip = with_sacks(Trip(5), [], List.filled_by(9, sack => (sack, F64(sack))))
  expect outcome(assay_on_landing(trip)) == ("BBBBBBBBB", 3000, 2)
  expect outcome(assay_on_landing(Trip { ..trip, burned: 200_000 })) == ("BBBBBBBBB", 2400, 2)
}

// The sacks whose bits are set in this number.
fn sacks_of(bits: Int) -> List<Int> {
  List.filled_by(9, sack => sack).filter(sack => (bits >> sack) % 2 == 1)
}

test "in any mixed canyon, the depot takes the first four in the queue, and warns of the rest" (
  seed: Seed,
  hung_bits: u16,
  pad_bits: u16,
) {
  var hung = sacks_of(hung_bits)
  hung.truncate(4)
  on_pad = sacks_of(pad_bits).filter(sack => not hung.has(sack))
  queue = hung + on_pad
  (taken, left) = (queue[..min(queue.size, 4)], queue[min(queue.size, 4)..])

  trip = with_sacks(Trip(max(seed, 5), :mixed), hung, on_pad.map(sack => (sack, 0.0)))
  assay = assay_on_landing(trip)
  expect assay.with_fate(:brought_home).map(finding => finding.sack) == taken.sorted()
  expect assay.with_fate(:thrown_away).map(finding => finding.sack) == left
  expect trip.sacks_left_on_pad() == left
}

test "a sack on the pad stays on the ground through a wreck there and a tow, and then counts" {
  var trip = with_sacks(Trip(1), [1], [])
  depot = trip.canyon.depot
  (trip.craft, trip.phase) = (Craft { position: Vector { x: depot.x, y: depot.y + 9.0 } }, :flying)
  trip.drop(:outer_left)
  hold(edit trip, Controls {}, 5s)
  expect trip.phase == :wrecked and trip.assay() is none
  expect trip.places()[1] == :ground(depot.x - 3.0, true)

  trip.tow()
  fly_to(edit trip, depot)
  expect trip.assay().map(assay => outcome(Assay { ..assay, liters: 80 })) == some(("LB", 510, 2))
}

test "a gentle landing beside the pad leaves a sack on it" {
  trip = with_sacks(Trip(1), [], [(1, -15.0)])
  landed = after_touching(trip, coming_down(trip.canyon, trip.canyon.depot.x - 16.1, 0.0))
  expect landed.phase is :landed(_) and landed.places() == trip.places()
}

// It's let go 6 m up, and drifts 10 m in the 2 s that it takes to fall.
test "a falling sack goes by where it will land, and not by where it was let go" {
  (from, speed, fate) = each((-20.0, 5.0, Fate.brought_home), (-10.0, -5.0, :thrown_away))
  var trip = with_sacks(Trip(1), [1], [])
  position = Vector { x: trip.canyon.depot.x + from + 3.0, y: trip.canyon.depot.y + 7.65 }
  (trip.craft, trip.phase) = (Craft { position, velocity: Vector { x: speed } }, :flying)
  trip.drop(:outer_left)
  expect assay_on_landing(trip).findings[1].fate == fate
}

type Move = fly(Controls) | hang(u8, Hook) | swap(Hook, Hook) | drop(Hook) | tow

test "whatever the player does, a lander that isn't wrecked is never in the rock" (
  seed: Seed,
  moves: List<Move>,
) {
  var trip = Trip(seed)
  for move in moves {
    match move {
      :fly(controls) => hold(edit trip, controls, 1500ms)
      :hang(sack, hook) => trip.hang(sack % 4, hook)
      :swap(a, b) => trip.swap(a, b)
      :drop(hook) => trip.drop(hook)
      :tow => trip.tow()
    }

    expect trip.phase == :wrecked or contact(trip.craft, trip.canyon) is none
    expect trip.places().all(place => place is not :ground(x, _) or 0.0 < x < trip.canyon.length())
  }
}

fn expect_restored(trip: Trip) {
  snapshot = json.decode<Snapshot>(json.encode(trip.snapshot()))
  expect Trip.restored(snapshot) == if trip.phase == :home { none } else { some(trip) }
}

fn hold_with_breaks(edit trip: Trip, controls: Controls, time: Duration) {
  for _ in 0..time.ms() / 100 {
    hold(edit trip, controls, 100ms)
    expect_restored(trip)
  }
}

test "whatever the player does, the trip can be restored" (
  seed: Seed,
  ore: Ore,
  moves: List<Move>,
) {
  var trip = Trip(seed, ore)
  for move in moves {
    match move {
      :fly(controls) => hold_with_breaks(edit trip, controls, 1500ms)
      :hang(sack, hook) => trip.hang(sack % 4, hook)
      :swap(a, b) => trip.swap(a, b)
      :drop(hook) => trip.drop(hook)
      :tow => trip.tow()
    }

    expect_restored(trip)
  }
}

test "so can the highest and fastest flights, with sacks thrown at the cliffs and a dry tank" {
  var trip = loaded([:gold, :gold, :pyrite, :pyrite])
  trip.craft = at_rest(trip.canyon, each(72.0, trip.canyon.depot.x - 17.0))
  steering = each(Steering.left, :straight, :right)
  trip.burned = each(0, trip.tank - 9000)
  trip.fuel -= trip.burned
  for hook in Hook.all {
    hold_with_breaks(edit trip, Controls { is_lifting: true, steering }, 2s)
    trip.drop(hook)
  }

  hold_with_breaks(edit trip, Controls { is_lifting: true, steering }, 60s)
  trip.tow()
  expect_restored(trip)
}

test "so can a landing or a wreck on any meter of a canyon, and the take-off after it" {
  set_time_limit(120s)
  start = Trip(each(3, 8))
  for craft in descents(start.canyon) {
    var trip = after_touching(start, craft)
    expect_restored(trip)
    hold(edit trip, lift, 510ms)
    expect_restored(trip)
  }
}
