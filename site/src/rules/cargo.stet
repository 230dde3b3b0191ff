// The sacks: what's in them, where they are, and what they add to the lander.
import json { Json }
import random
import ./canyon { Pad }
import ./crew {
  after_delivery, counted_by_hook, is_pad_cleared_unless_four_taken, is_turned_away, lies_on,
}
import ./ore { GoldLiters, Ore, all_gold, all_pyrite, kilos_of, ore_in, seam_of }
import ./survey { Seed, survey }

// `arm` is how far to the right of the lander's middle a hook is, in decimeters.
pub table Hook | arm: Int | label: Str {
  outer_left   | -30      | "outer left"
  inner_left   | -15      | "inner left"
  inner_right  | 15       | "inner right"
  outer_right  | 30       | "outer right"
}

pub Hook is Json

// A sack has exactly one of these. `x` is in meters along the canyon.
pub type Place = ground(x: F64, was_dropped: Bool) | hook(Hook) | delivered
pub Place is Json

pub fn letter_of(sack: Int) -> Text { "{Char(u8(65 + sack))}" }

// All that the flight is told about the sacks: the sums of their weights, of weight times arm, and
// of weight times arm squared.
pub data Load { kilos: Int = 0, moment: Int = 0, inertia: Int = 0 }

// A sack is known by its position in the two lists.
pub type Cargo {
  pub readonly seed: Seed,
  pub readonly ore: Ore,
  contents: List<GoldLiters>,
  pub readonly places: List<Place>,
}
  // The canyon has this ore, and the two alone say what's in each sack.
  claim @ore == ore_in(@seed, @ore)
  claim @contents == gold_in_sacks(@seed, @ore)
  // No sack is ever lost or made.
  claim @places.size == @contents.size
  // A hook holds one sack at most.
  claim every a, first in @places {
    every b, second in @places { a == b or first is not :hook(_) or first != second }
  }
  // No move changes the seed or the ore, and so none changes what a sack holds.
  claim every method { @seed == old @seed and @ore == old @ore }

// What each sack holds. Links and logbooks rely on this never changing, so seeds.tests has a record
// of it.
pub fn gold_in_sacks(seed: Seed, ore: Ore) -> List<GoldLiters> {
  claim if survey(seed).sacks() returns sacks { result.size == sacks }
  claim match seam_of(seed, ore) {
    some(seam) => is_permutation(result, seam.sacks)
    none => result == gold_in_pure_sacks(seed)
  }

  seam = seam_of(seed, ore) else return gold_in_pure_sacks(seed)

  // With a stream of its own, neither the rock nor the pure ore hints at this.
  var contents: List<GoldLiters> = seam.sacks, rng = random.stream(seed, 2)
  rng.shuffle(edit contents)
  contents
}

fn gold_in_pure_sacks(seed: Seed) -> List<GoldLiters> {
  // There are as many sacks, and as much gold, as the player is told, and the rest are pyrite.
  claim result.size == survey(seed).sacks()
  claim result.count(gold => gold == all_gold) == survey(seed).gold
  claim every gold in result { gold == all_gold or gold == all_pyrite }

  plan = survey(seed)
  var contents =
    List.filled(plan.gold, all_gold) + List.filled(plan.sacks() - plan.gold, all_pyrite)

  // The rock is made from another stream, so that its shape gives nothing away.
  var rng = random.stream(seed, 1)
  rng.shuffle(edit contents)
  contents
}

// `spots` says where each of the canyon's sacks lies.
pub fn Cargo.new(seed: Seed, ore: Ore, spots: [F64]) -> Cargo {
  require ore == ore_in(seed, ore)
  claim result.seed == seed and result.ore == ore
  claim every place in result.places { place is :ground(_, false) }

  contents = gold_in_sacks(seed, ore)
  places = List.filled_by(contents.size, sack => Place.ground(spots[sack], false))
  Cargo { seed, ore, contents, places }
}

// This is none unless the canyon has this ore, there's one place for each sack, and no two are the
// same hook.
pub fn Cargo.placed(seed: Seed, ore: Ore, places: [Place]) -> Cargo? {
  claim if result is some(cargo) {
    cargo.seed == seed and cargo.ore == ore and identical(cargo.places[..], places)
  }

  contents = gold_in_sacks(seed, ore)
  if ore != ore_in(seed, ore) or places.size != contents.size { return none }
  for a, first in places {
    for b, second in places {
      if a != b and first is :hook(_) and first == second { return none }
    }
  }

  Cargo { seed, ore, contents, places }
}

pub fn Cargo.sack_on(self, hook: Hook) -> Int? {
  claim if result is some(sack) { 0 <= sack < @places.size and @places[sack] == :hook(hook) }
  claim (result is none) == (every place in @places { place != :hook(hook) })

  @places.find_where(place => place == :hook(hook))
}

// Moves a sack from the ground to a hook, unless that's taken.
pub fn Cargo.hang(edit self, sack: Int, hook: Hook) {
  require 0 <= sack < @places.size
  spec is_allowed = old @places[sack] is :ground(_, _) and old @sack_on(hook) is none
  claim if is_allowed { @places[sack] == :hook(hook) } else { identical(self, old self) }
  claim every other, place in old @places { other == sack or identical(@places[other], place) }

  if @places[sack] is :ground(_, _) and @sack_on(hook) is none { @places[sack] = :hook(hook) }
}

// Exchanges what's on two hooks, either of which may be empty.
pub fn Cargo.swap(edit self, a: Hook, b: Hook) {
  claim @sack_on(a) == old @sack_on(b) and @sack_on(b) == old @sack_on(a)
  claim every sack, place in old @places {
    place == :hook(a) or place == :hook(b) or identical(@places[sack], place)
  }

  (from_a, from_b) = (@sack_on(a), @sack_on(b))
  if from_a is some(sack) { @places[sack] = :hook(b) }
  if from_b is some(sack) { @places[sack] = :hook(a) }
}

// Puts the sack that's on a hook on the ground at `x`.
pub fn Cargo.drop(edit self, hook: Hook, x: F64) {
  claim every sack, place in old @places {
    identical(@places[sack], if place == :hook(hook) { Place.ground(x, true) } else { place })
  }

  if @sack_on(hook) is some(sack) { @places[sack] = :ground(x, true) }
}

// Hands over the sacks that are on hooks, and those on the depot's pad that it has room for. The
// rule is in crew.stet, and the first claim spells out its `destination` on purpose.
pub fn Cargo.deliver(edit self, depot: Pad) {
  proved require every place in @places { place != :delivered }
  claim every sack, place in old @places {
    is_carried_in = lies_on(place, depot) and not is_turned_away(sack, old @places, depot, @ore)
    identical(
      @places[sack],
      if place is :hook(_) or is_carried_in { Place.delivered } else { place },
    )
  }

  claim if @ore == :mixed { @places.count_of(:delivered) <= 4 }
  claim is_pad_cleared_unless_four_taken(@places, depot, @ore)

  // No sack on the pad is taken in place of one with a lower letter.
  claim every later, place in old @places {
    if lies_on(place, depot) and @places[later] == :delivered {
      every earlier in 0..later { not lies_on(@places[earlier], depot) }
    }
  }

  prove every hook: Hook { @places.count_of(:hook(hook)) <= 1 }
  proof counted_by_hook(@places)
  @places = after_delivery(@places, depot, @ore)
}

// Which sacks are delivered never depends on what they hold. Two cargoes of one ore, with their
// sacks in the same places, still have them in the same places afterward.
//
// Nothing calls this. It exists only to be proved, since a claim about two calls needs a function
// that makes both.
pub fn delivers_alike(edit a: Cargo, edit b: Cargo, depot: Pad) {
  proved require a.ore == b.ore and identical(a.places, b.places)
  proved require every place in a.places { place != :delivered }
  claim identical(a.places, b.places)

  a.deliver(depot)
  b.deliver(depot)
}

pub fn Cargo.open(self, sack: Int) -> GoldLiters { @contents[sack] }

fn Cargo.kilos_on(self, hook: Hook) -> Int {
  claim every sack, place in @places { place != :hook(hook) or result == kilos_of(@contents[sack]) }
  claim (result == 0) == (@sack_on(hook) is none)

  sack = @sack_on(hook) else return 0
  kilos_of(@contents[sack])
}

pub fn Cargo.load(self) -> Load {
  spec far_left = @kilos_on(:outer_left)
  spec left = @kilos_on(:inner_left)
  spec right = @kilos_on(:inner_right)
  spec far_right = @kilos_on(:outer_right)
  claim result.kilos == far_left + left + right + far_right
  claim result.moment == 30 * (far_right - far_left) + 15 * (right - left)
  claim result.inertia == 900 * (far_left + far_right) + 225 * (left + right)

  Load {
    kilos: Hook.all.sum(hook => @kilos_on(hook)),
    moment: Hook.all.sum(hook => @kilos_on(hook) * hook.arm),
    inertia: Hook.all.sum(hook => @kilos_on(hook) * hook.arm * hook.arm),
  }
}

pub spec fn Cargo.weighs_same_as(self, other: Cargo) -> Bool {
  every hook: Hook { @kilos_on(hook) == other.kilos_on(hook) }
}

// Nothing about a sack reaches the flight but its weight and its hook: not its letter, its canyon
// or where it has been. The sacks that aren't on hooks don't matter at all.
pub proof fn only_weight_and_hook_matter(a: Cargo, b: Cargo) {
  require a.weighs_same_as(b)
  claim a.load() == b.load()
}
