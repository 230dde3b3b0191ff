// The state of the game, and all the ways in which the page changes it.
import widgets/dialog
import ./address
import ./controls
import ./keeper
import ./picture/camera { Camera, Extent }
import ./picture/particles { Particles }
import ./picture/sacks { SackMotion }
import ./rules/cargo { Hook }
import ./rules/craft { Throttle, step_ms }
import ./rules/ore { Liters, Ore, sack_liters }
import ./rules/survey { Seed }
import ./rules/trip { Trip }
import ./saved
import ./sound

// Time runs at this rate while a hook is picked in flight, to leave a moment to think.
const slow_motion = 0.25

// Sacks go on in this order, so that the first two are weighed against each other.
const hanging_order: List<Hook> = [:outer_left, :outer_right, :inner_left, :inner_right]

pub type Screen = title | playing | paused

pub var screen = Screen.title
pub var trip = Trip(address.linked_seed() else saved.logbook.next_canyon(), address.linked_ore())
pub var camera = Camera.following(@trip)
pub var sack_motion = SackMotion()
pub var particles = Particles()

// The time that has passed but is too short for a whole step.
pub var spare_ms = 0.0

// The hook that the next swap, drop or sack applies to.
pub var picked: Hook? = none

// The gold that the player has chalked on each sack. It's only a note, and changes nothing.
pub var hunches = Map<Int, Liters>()

pub live is_slowed = @picked is not none and @trip.phase == :flying

pub live free_hook: Hook? = if @picked is some(hook) and @trip.sack_on(hook) is none {
  hook
} else {
  hanging_order.first_where(hook => @trip.sack_on(hook) is none)
}

pub fn load(seed: Seed, ore: Ore) {
  @trip = Trip(seed, ore)
  @hunches = Map()
  settle_in()
}

// Starts a new trip, once the player has agreed to give up any that's kept.
pub action start(seed: Seed, ore: Ore) {
  skip if running

  if keeper.kept_canyon is some(kept) {
    is_agreed = await dialog.confirm(
      "Give up your trip in {kept}?",
      detail: "Only one trip is kept, and a new one in canyon {seed} would replace it.",
      accept: "Start a new trip",
      decline: "Keep it",
      is_destructive: true,
    )

    if not is_agreed { return }
  }

  replace_trip(seed, ore)
}

// This is for the buttons that say they start over, and so needn't ask about this tab's own trip.
pub fn start_over() {
  (seed, ore) = (@trip.seed(), @trip.ore())
  if keeper.is_own_trip_kept() { replace_trip(seed, ore) } else { start(seed, ore) }
}

fn replace_trip(seed: Seed, ore: Ore) {
  keeper.forget_trip()
  load(seed, ore)
  controls.release_all()
  enter()
}

pub fn carry_on() {
  (kept_trip, kept_hunches) = keeper.adopt_kept_trip() else return
  (@trip, @hunches) = (kept_trip, kept_hunches)
  settle_in()
  enter()
  if @trip.phase == :flying { pause() }
}

fn enter() {
  @screen = :playing
  sound.wake()
  address.link_to(@trip.seed(), @trip.ore())
}

pub fn leave() {
  keeper.save()
  @screen = :title
}

pub fn pause() {
  if @screen != :playing or @trip.phase == :home { return }
  @screen = :paused
  keeper.save()

  // A hidden tab gets no more frames in which to do this.
  sound.set_engines(Throttle {})
  controls.release_pointers()
}

pub fn resume() { @screen = :playing }

// A key that's let go in another window is never reported, and nobody is watching the lander.
task pause_when_away {
  loop {
    await Window.wait_for(["blur", "visibilitychange"])
    controls.release_all()
    if @trip.phase == :flying { pause() }
  }
}

pub fn tow() {
  @trip.tow()
  settle_in()
  controls.release_all()
  keeper.save()
}

// Clears away whatever belonged to where the lander was before.
fn settle_in() {
  @camera = Camera.following(@trip)
  @sack_motion = SackMotion()
  @particles = Particles()
  @spare_ms = 0.0
  unpick()
  controls.release_pointers()
}

pub fn advance(ms: F64) {
  sound.set_engines(if @screen == :playing { @trip.throttle } else { Throttle {} })
  if @screen != :playing { return }
  @spare_ms += if @is_slowed { ms * slow_motion } else { ms }
  while @spare_ms >= F64(step_ms) {
    @spare_ms -= F64(step_ms)
    step()
  }

  @camera.ease_toward(Camera.following(@trip), ms / 1000.0)
}

pub fn keep_in_sight(clearing: Extent) { @camera.keep_in_sight(@trip, clearing) }

fn step() {
  was_flying = @trip.phase == :flying
  @trip.step(controls.controls)
  @sack_motion.step(@trip.craft)
  @particles.step(@trip)

  // A pick that was left over from the ground would slow the take-off by surprise.
  if not was_flying and @trip.phase == :flying { unpick() }
  if was_flying and @trip.phase != :flying { touch_down() }
}

fn touch_down() {
  unpick()
  @particles.touch_down(@trip)
  sound.play(match @trip.phase {
    :wrecked => :wreck
    :home => :home
    else => :land
  })

  assay = @trip.assay() else return keeper.save()
  saved.record(@trip.seed(), @trip.ore(), assay)
  keeper.forget_trip()
}

pub fn hang(sack: Int) {
  hook = @free_hook else return
  before = copy @trip
  @trip.hang(sack, hook)
  show_move(before)
}

// The first hook that's picked is remembered, and the second is swapped with it.
pub fn pick(hook: Hook) {
  if not @trip.is_under_way() { return }
  first = @picked else {
    @picked = hook
    return
  }

  before = copy @trip
  @trip.swap(first, hook)
  show_move(before)
}

fn show_move(before: Trip) {
  @sack_motion.glide(before, @trip)
  unpick()
  if @trip.places() == before.places() { return }
  sound.play(:hook)
  keeper.save()
}

pub fn unpick() { @picked = none }

pub fn drop(hook: Hook) {
  if not @trip.is_under_way() { return }
  sack = @trip.sack_on(hook) else return
  @sack_motion.fall(sack, @trip.fall_from(hook))
  @trip.drop(hook)
  sound.play(:drop)
  unpick()
  keeper.save()
}

pub fn change_hunch(hook: Hook) {
  if not @trip.is_under_way() { return }
  sack = @trip.sack_on(hook) else return
  match @hunches.get(sack) {
    none => @hunches[sack] = sack_liters
    some(0) => _ = @hunches.swap_remove(sack)
    some(gold) => @hunches[sack] = if @trip.ore() == :mixed { gold - 1 } else { 0 }
  }

  keeper.save()
}
