// One trip through a canyon, from the first dig to the depot. Everything that the player does goes
// through here, and the sacks' contents stay hidden inside until the lander is home.
import json { Json }
import ./assay { Assay, Finding, fate_of, no_haul_beats_the_best }
import ./canyon { Canyon }
import ./cargo { Cargo, Hook, Place, gold_in_sacks }
import ./craft { Controls, Craft, Throttle, gravity, step_seconds }
import ./crew { is_pad_cleared_unless_four_taken, is_turned_away }
import ./landing { Contact, at_rest, contact, settled }
import ./ore { Ore, Seam, ore_in, seam_of }
import ./snapshot { Snapshot }
import ./survey { Seed, survey }
import ./vector { Vector }

// Fuel is counted in milliliters. This is what one engine burns in a step at full throttle.
const burn_per_step = 10.0

// The engines cut out for this many steps after a touchdown, so that a held key doesn't undo it.
pub const settling_steps = 50

// The legs push off at this speed. Without it, an uneven load would trip on its lower foot.
const hop_speed = 1.6

// How far the winch reaches. At a dig, it reaches the whole pad.
const reach = 9.0

pub type Phase = landed(settling: Int) | flying | wrecked | home
pub Phase is Json

pub type Trip {
  pub readonly canyon: Canyon,
  cargo: Cargo,
  pub readonly craft: Craft,
  pub readonly throttle: Throttle = Throttle {},
  pub readonly phase: Phase = :landed(0),
  pub readonly last_contact: Contact? = none,
  pub readonly last_dig: Int = 0,
  pub readonly tank: Int,
  pub readonly fuel: Int,
  pub readonly burned: Int = 0,
  pub readonly tows: Int = 0,
}
  // The only way home is a gentle landing at the depot.
  claim if @phase == :home { @last_contact is some(touch) and touch.verdict() == :gentle }
  claim if @phase == :home { @canyon.depot.covers(@craft.position.x) }
  // A gentle landing never wrecks the lander.
  claim if @phase == :wrecked { @last_contact is some(touch) and touch.verdict() != :gentle }
  // Nothing is delivered before then, and afterward nothing is still on a hook.
  claim every place in @cargo.places {
    if @phase == :home { place is not :hook(_) } else { place is not :delivered }
  }
  // In mixed ore, the depot takes four sacks at most.
  claim if @cargo.ore == :mixed { @cargo.places.count_of(:delivered) <= 4 }
  // The crew has then carried in what lay on the pad, as far as that allows.
  claim if @phase == :home {
    is_pad_cleared_unless_four_taken(@cargo.places, @canyon.depot, @cargo.ore)
  }
  claim 0 <= @fuel <= @tank and @tank > 0 and @burned >= 0 and @tows >= 0
  claim identical(@canyon, Canyon(@cargo.seed)) and @tank == tank_for(@cargo.seed, @cargo.ore)
  // The seed and the ore never change, and so nor do the sacks' contents. Nor do the rock and the
  // tank's size.
  claim every method {
    @cargo.seed == old @cargo.seed and @cargo.ore == old @cargo.ore
  }
  claim every method { identical(@canyon, old @canyon) and @tank == old @tank }
  // Nothing makes a trip that has begun look like a new one.
  claim every method { not old @has_begun() or @has_begun() }
  // Once the sacks have been opened, it's too late to change anything.
  claim every method { old @phase != :home or identical(self, old self) }

pub fn Trip.new(seed: Seed, wanted: Ore = :pure) -> Trip {
  claim (result.ore() == :mixed) == (wanted == :mixed and seed >= 5)
  claim result.seed() == seed and identical(result.canyon, Canyon(seed))
  claim result.fuel == result.tank and result.burned == 0 and result.tows == 0
  claim every place in result.cargo.places { place is :ground(_, false) }
  claim not result.has_begun()

  canyon = Canyon(seed)
  ore = ore_in(seed, wanted)
  tank = tank_for(seed, ore)
  craft = at_rest(canyon, canyon.digs[0].x)
  Trip { cargo: Cargo(seed, ore, canyon.sack_spots), canyon, craft, tank, fuel: tank }
}

// Mixed ore takes more weighing.
fn tank_for(seed: Seed, ore: Ore) -> Int {
  if ore == :mixed { 300_000 } else { 50_000 * (1 + survey(seed).digs.size) }
}

pub fn Trip.snapshot(self) -> Snapshot {
  Snapshot {
    seed: @cargo.seed,
    ore: @cargo.ore,
    places: @cargo.places,
    craft: @craft,
    throttle: @throttle,
    phase: @phase,
    last_contact: @last_contact,
    last_dig: @last_dig,
    fuel: @fuel,
    burned: @burned,
    tows: @tows,
  }
}

// This is none if the snapshot breaks a rule of the game, or its trip is over.
pub fn Trip.restored(snapshot: Snapshot) -> Trip? {
  claim if result is some(trip) { trip.phase != :home and identical(trip.snapshot(), snapshot) }

  cargo = try Cargo.placed(snapshot.seed, snapshot.ore, snapshot.places)
  (canyon, tank) = (Canyon(snapshot.seed), tank_for(snapshot.seed, snapshot.ore))
  if not snapshot.is_possible(canyon, tank) { return none }
  Trip {
    canyon,
    cargo,
    craft: snapshot.craft,
    throttle: snapshot.throttle,
    phase: snapshot.phase,
    last_contact: snapshot.last_contact,
    last_dig: snapshot.last_dig,
    tank,
    fuel: snapshot.fuel,
    burned: snapshot.burned,
    tows: snapshot.tows,
  }
}

// A trip that's restored is the very same trip, so it flies and scores as it would have.
pub proof fn nothing_is_left_out(trip: Trip) {
  claim if Trip.restored(trip.snapshot()) is some(restored) { identical(restored, trip) }
}

pub fn Trip.seed(self) -> Seed { @cargo.seed }
pub fn Trip.ore(self) -> Ore { @cargo.ore }
pub fn Trip.seam(self) -> Seam? { seam_of(@cargo.seed, @cargo.ore) }
pub fn Trip.places(self) -> [Place] { @cargo.places }
pub fn Trip.sack_on(self, hook: Hook) -> Int? { @cargo.sack_on(hook) }

pub fn Trip.is_under_way(self) -> Bool {
  claim result == (@phase != :wrecked and @phase != :home)

  @phase is :landed(_) | :flying
}

// Whether a sack has been hooked or the lander has taken off.
pub fn Trip.has_begun(self) -> Bool {
  @phase == :flying
    or @last_contact is not none
    or @tows > 0
    or @cargo.places.any(place => place is not :ground(_, false))
}

// Advances the trip by one step of time.
pub fn Trip.step(edit self, controls: Controls) {
  claim @fuel + @burned == old @fuel + old @burned and @fuel <= old @fuel

  // Flying neither moves nor loses a sack, until the lander is home. Even then, only those on hooks
  // or on the depot's pad move, and the ones that stay there are those that the player was told of.
  // This spells out crew.stet's `lies_on` and `destination` on purpose, to check them.
  claim every sack, place in old @cargo.places {
    match place {
      :hook(_) if @phase == :home => @cargo.places[sack] == :delivered
      :ground(x, _) if @phase == :home and old @phase != :home and @canyon.depot.covers(x) =>
        identical(
          @cargo.places[sack],
          if old @would_turn_away(sack) { place } else { Place.delivered },
        )
      else => identical(@cargo.places[sack], place)
    }
  }

  // The sacks act on the flight only through their load, and the first touch ends the flight. It's
  // judged as the lander arrived, before the ground has slowed or straightened it.
  spec throttle = if old @fuel > 0 { old @craft.throttle_for(controls) } else { Throttle {} }
  spec arriving = old @craft.flown(old @cargo.load(), throttle)
  claim if old @phase == :flying {
    match contact(arriving, old @canyon) {
      none => @phase == :flying and identical(@craft, arriving)
      some(touch) => @phase != :flying
        and @last_contact == touch
        and (@phase == :wrecked) == (touch.verdict() != :gentle)
        and (@phase == :home)
          == (touch.verdict() == :gentle and @canyon.depot.covers(arriving.position.x))
        and identical(
          @craft,
          if @phase == :wrecked { arriving } else { settled(arriving, @canyon) },
        )
    }
  }

  // On the ground, nothing moves or burns. The hop is the same whatever is on the hooks.
  claim if old @phase is :landed(settling) {
    if settling <= 0 and controls.is_lifting and old @fuel > 0 {
      hop = Vector { y: hop_speed }.turned(old @craft.angle)
      identical(self, Trip {
        ..old self,
        phase: :flying,
        craft: Craft { ..old @craft, velocity: hop },
      })
    } else {
      @phase == :landed(if settling > 0 { settling - 1 } else { settling })
        and identical(self, Trip { ..old self, phase: @phase })
    }
  }

  // A wreck stays as it is until it's towed, and only a tow counts as one.
  claim if old @phase == :wrecked { identical(self, old self) }
  claim @tows == old @tows

  // Only a gentle landing at a dig changes where a tow would go.
  claim if old @phase == :flying and @phase is :landed(_) {
    @last_dig == (@canyon.dig_at(arriving.position.x) else old @last_dig)
  } else {
    @last_dig == old @last_dig
  }

  match @phase {
    :flying => @fly(controls)
    :landed(settling) if settling > 0 => @phase = :landed(settling - 1)
    :landed(_) if controls.is_lifting and @fuel > 0 => {
      @craft.velocity = Vector { y: hop_speed }.turned(@craft.angle)
      @phase = :flying
    }
    else => {}
  }
}

// Two landers that are alike, and have the same weight on each hook, are still alike after any
// step. So nothing else about their sacks has any effect: in the air, on the ground, or between the
// two.
//
// Nothing calls this. It exists only to be proved, since a claim about two calls needs a function
// that makes both.
pub fn handles_alike(edit a: Trip, edit b: Trip, controls: Controls) {
  spec were_alike = differ_only_in_cargo(old a, old b) and (old a.cargo).weighs_same_as(old b.cargo)
  claim if were_alike { differ_only_in_cargo(a, b) }

  a.step(controls)
  b.step(controls)
}

spec fn differ_only_in_cargo(a: Trip, b: Trip) -> Bool {
  identical(b, Trip { ..a, cargo: b.cargo })
}

fn Trip.fly(edit self, controls: Controls) {
  require @phase == :flying

  @throttle = if @fuel > 0 { @craft.throttle_for(controls) } else { Throttle {} }
  burn = ((@throttle.left + @throttle.right) * burn_per_step).round().to_int_clamped(0, @fuel)
  @fuel -= burn
  @burned += burn
  @craft = @craft.flown(@cargo.load(), @throttle)
  if contact(@craft, @canyon) is some(touch) { @touch_down(touch) }
}

fn Trip.touch_down(edit self, touch: Contact) {
  require @phase == :flying

  @last_contact = touch
  @throttle = Throttle {}
  if touch.verdict() != :gentle {
    @phase = :wrecked
    return
  }

  x = @craft.position.x
  @craft = settled(@craft, @canyon)
  if @canyon.depot.covers(x) {
    @cargo.deliver(@canyon.depot)
    @phase = :home
  } else {
    @last_dig = @canyon.dig_at(x) else @last_dig
    @phase = :landed(settling_steps)
  }
}

// The sacks that could be hooked now.
pub fn Trip.sacks_in_reach(self) -> List<Int> {
  claim every sack: Int { result.has(sack) == @can_reach(sack) }

  List.filled_by(@cargo.places.size, sack => sack).filter(sack => @can_reach(sack))
}

// The first sack in reach that has never been dropped, or else the first that has.
pub fn Trip.next_sack(self) -> Int? {
  claim (result is none) == (every sack: Int { not @can_reach(sack) })
  claim if result is some(next) {
    @can_reach(next) and every other in 0..@cargo.places.size {
      if @can_reach(other) {
        if @was_dropped(other) == @was_dropped(next) { next <= other } else { @was_dropped(other) }
      }
    }
  }

  sacks = @sacks_in_reach()
  sacks.filter(sack => not @was_dropped(sack)).min() else sacks.min()
}

fn Trip.was_dropped(self, sack: Int) -> Bool { @cargo.places[sack] is :ground(_, true) }

fn Trip.can_reach(self, sack: Int) -> Bool {
  spec lander = @craft.position.x
  claim result
    == (@phase is :landed(_)
      and @cargo.places.get(sack) is some(:ground(spot, _))
      and ((spot - lander).abs() <= 9.0
        or any dig in @canyon.digs { dig.covers(spot) and dig.covers(lander) }))

  if @phase is not :landed(_) { return false }
  some(:ground(x, _)) = @cargo.places.get(sack) else return false
  here = @craft.position.x
  (x - here).abs() <= reach or @canyon.digs.any(dig => dig.covers(x) and dig.covers(here))
}

pub fn Trip.hang(edit self, sack: Int, hook: Hook) {
  claim identical(self, Trip { ..old self, cargo: @cargo })
  claim old @phase is :landed(_) or identical(self, old self)

  // The named sack goes to the named hook if it's in reach and that's free, and no other moves.
  spec is_allowed = old @can_reach(sack) and old @sack_on(hook) is none
  claim if is_allowed { @sack_on(hook) == sack } else { identical(self, old self) }
  claim every other, place in old @cargo.places {
    other == sack or identical(@cargo.places[other], place)
  }

  if @can_reach(sack) { @cargo.hang(sack, hook) }
}

pub fn Trip.swap(edit self, a: Hook, b: Hook) {
  claim identical(self, Trip { ..old self, cargo: @cargo })
  claim if @is_under_way() {
    @sack_on(a) == old @sack_on(b) and @sack_on(b) == old @sack_on(a)
  } else {
    identical(self, old self)
  }

  claim every sack, place in old @cargo.places {
    place == :hook(a) or place == :hook(b) or identical(@cargo.places[sack], place)
  }

  if @is_under_way() { @cargo.swap(a, b) }
}

// The sack belongs to the ground from the moment that it's let go, at the spot where it will land.
pub fn Trip.drop(edit self, hook: Hook) {
  claim identical(self, Trip { ..old self, cargo: @cargo })
  claim every sack, place in old @cargo.places {
    if @is_under_way() and place == :hook(hook) {
      @cargo.places[sack] is :ground(_, true)
    } else {
      identical(@cargo.places[sack], place)
    }
  }

  if not @is_under_way() { return }
  end = @fall_from(hook).last() else panic("a fall has a start")
  @cargo.drop(hook, end.x)
}

// Where a hook is, in the lander's own frame.
pub fn hook_point(hook: Hook) -> Vector { Vector { x: F64(hook.arm) / 10.0, y: 0.35 } }

// From the top of a sack's rope to its base.
pub const sack_height = 2.0

// Where the base of a sack that was dropped now would be at each step. Gold and pyrite fall alike.
pub fn Trip.fall_from(self, hook: Hook) -> List<Vector> {
  var at = @craft.locate(hook_point(hook)) - Vector { y: sack_height }, velocity = @craft.velocity
  var path: List<Vector> = [at]
  while at.y > @canyon.floor_at(at.x) {
    velocity.y -= gravity * step_seconds
    next = at + velocity * step_seconds
    if next.y >= @canyon.roof_at(next.x) { velocity = Vector { y: min(velocity.y, 0.0) } }
    at += velocity * step_seconds
    path.push(at)
  }

  path
}

// The sacks on the depot's pad, or falling onto it, that it has no room for.
pub fn Trip.sacks_turned_away(self) -> List<Int> {
  claim every sack in 0..@cargo.places.size { result.has(sack) == @would_turn_away(sack) }

  List.filled_by(@cargo.places.size, sack => sack).filter(sack => @would_turn_away(sack))
}

fn Trip.would_turn_away(self, sack: Int) -> Bool {
  is_turned_away(sack, @cargo.places, @canyon.depot, @cargo.ore)
}

pub fn Trip.needs_tow(self) -> Bool { @phase == :wrecked or (@phase is :landed(_) and @fuel == 0) }

// The salvage crew takes the lander back to the last dig that it landed at, and fills its tank.
pub fn Trip.tow(edit self) {
  claim identical(@cargo, old @cargo) and @burned == old @burned
  claim if old @needs_tow() { @tows == old @tows + 1 } else { identical(self, old self) }
  claim not @needs_tow()
  claim if old @needs_tow() {
    @fuel == @tank
      and @last_dig == old @last_dig
      and identical(@craft, at_rest(@canyon, @canyon.digs[@last_dig].x))
  }

  if not @needs_tow() { return }
  @craft = at_rest(@canyon, @canyon.digs[@last_dig].x)
  @phase = :landed(0)
  @last_contact = none
  @fuel = @tank
  @tows += 1
}

// This is the only way to learn from a trip what's in its sacks.
pub fn Trip.assay(self) -> Assay? {
  claim (result is none) == (@phase != :home)
  claim if result is some(assay) {
    assay.tows == @tows and assay.fuel_liters * 1000 <= @burned < (assay.fuel_liters + 1) * 1000
  }

  // It's judged by its own canyon's seam, and no haul beats that seam's best.
  claim if result is some(assay) { assay.seam == seam_of(@seed(), @ore()) }
  claim if result is some(assay) and assay.seam is some(seam) { assay.haul() <= seam.best_haul }

  // A sack on the pad counts, unless the ore is mixed and four others do. This too spells out
  // `lies_on` on purpose.
  claim if result is some(assay) and assay.seam is not none {
    assay.with_fate(:brought_home).size <= 4
  }

  claim if result is some(assay) {
    every place in @cargo.places {
      if place is :ground(x, _) and @canyon.depot.covers(x) {
        assay.seam is not none and assay.with_fate(:brought_home).size == 4
      }
    }
  }

  // Every sack is listed once, with what the seed put in it, and with where it ended up.
  spec contents = gold_in_sacks(@seed(), @ore())
  claim if result is some(assay) {
    assay.findings.size == contents.size and every sack, finding in assay.findings {
      finding.sack == sack
        and finding.gold == contents[sack]
        and finding.fate == fate_of(@cargo.places[sack])
    }
  }

  if @phase != :home { return none }
  findings = List.filled_by(@cargo.places.size, sack => {
    Finding { sack, gold: @cargo.open(sack), fate: fate_of(@cargo.places[sack]) }
  })

  assay = Assay { findings, fuel_liters: @burned / 1000, tows: @tows, seam: @seam() }
  prove assay.findings.map(finding => finding.gold) == contents
  prove assay.findings.count(finding => finding.fate == :brought_home)
    == @cargo.places.count_of(:delivered)
  proof no_haul_beats_the_best(assay)
  assay
}
