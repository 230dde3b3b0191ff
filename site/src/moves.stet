// What the player does at the hooks. Each move is made in the trip, shown, sounded and saved.
import ./game
import ./keeper
import ./rules/cargo { Hook }
import ./rules/ore { all_gold, all_pyrite }
import ./rules/trip { Trip }
import ./scenery
import ./sound

// Sacks go on in this order, so that the first two are weighed against each other.
const hanging_order: List<Hook> = [:outer_left, :outer_right, :inner_left, :inner_right]

// The hook that the next swap, drop or sack applies to.
pub var picked: Hook? = none

pub live free_hook: Hook? = if @picked is some(hook) and game.trip.sack_on(hook) is none {
  hook
} else {
  hanging_order.first_where(hook => game.trip.sack_on(hook) is none)
}

pub fn hang(sack: Int) {
  hook = @free_hook else return
  before = copy game.trip
  game.hang(sack, hook)
  show_move(before)
}

// The first hook that's picked is remembered, and the second is swapped with it.
pub fn pick(hook: Hook) {
  if not game.trip.is_under_way() { return }
  first = @picked else {
    @picked = hook
    return
  }

  before = copy game.trip
  game.swap(first, hook)
  show_move(before)
}

fn show_move(before: Trip) {
  scenery.show_glide(before)
  unpick()
  if game.trip.places() == before.places() { return }
  sound.play(:hook)
  keeper.save()
}

pub fn unpick() { @picked = none }

pub fn drop(hook: Hook) {
  if not game.trip.is_under_way() { return }
  sack = game.trip.sack_on(hook) else return
  scenery.show_fall(sack, hook)
  game.drop(hook)
  sound.play(:drop)
  unpick()
  keeper.save()
}

pub fn change_mark(hook: Hook) {
  if not game.trip.is_under_way() { return }
  sack = game.trip.sack_on(hook) else return
  match game.marks.get(sack) {
    none => game.set_mark(sack, all_gold)
    some(0) => game.set_mark(sack, none)
    some(gold) => game.set_mark(sack, if game.trip.ore() == :mixed { gold - 1 } else { all_pyrite })
  }

  keeper.save()
}
