// Which sounds are made, and whether the player wants them.
import ./rules/craft { Throttle }
import ./saved

pub type Cue = hook | drop | land | wreck | home

// A browser allows sound only after a click or a key press, so `wake` is called from one.
pub port Speaker {
  wake()
  roar(left: F64, right: F64)
  play(cue: Cue)
}

var roaring = Throttle {}

pub fn wake() {
  if not saved.is_muted { Speaker.wake() }
}

pub fn toggle() {
  saved.set_muted(not saved.is_muted)
  wake()
}

pub fn set_engines(throttle: Throttle) {
  wanted = if saved.is_muted { Throttle {} } else { throttle }
  if wanted == @roaring { return }
  @roaring = wanted
  Speaker.roar(wanted.left, wanted.right)
}

pub fn play(cue: Cue) {
  if not saved.is_muted { Speaker.play(cue) }
}
