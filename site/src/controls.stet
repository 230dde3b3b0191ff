// The three flight controls, which act for as long as they're held.
import ./rules/craft { Controls, Steering }

pub type Lever = left | lift | right

pub type Holder = key(code: Text) | pointer(id: Int)

// Each lever is kept under what holds it, so that two keys can hold the same one.
var held = Map<Holder, Lever>()

pub live controls = Controls { is_lifting: is_held(:lift), steering: steering() }

pub fn is_held(lever: Lever) -> Bool { @held.any((_, other) => other == lever) }

fn steering() -> Steering {
  if is_held(:left) == is_held(:right) { return :straight }
  if is_held(:left) { :left } else { :right }
}

// These are physical keys, so they keep their places on any keyboard.
pub table lever_for(code: Str) -> Lever? {
  "ArrowLeft" or "KeyA"  => Lever.left
  "ArrowUp" or "KeyW"    => Lever.lift
  "ArrowRight" or "KeyD" => Lever.right
  else                   => none
}

pub fn hold(holder: Holder, lever: Lever) { @held[holder] = lever }
pub fn release(holder: Holder) { _ = @held.swap_remove(holder) }
pub fn release_all() { @held = Map() }

// A lever's button may not hear a pointer leave once it has been covered or removed.
pub fn release_pointers() { @held.retain((holder, _) => holder is :key(_)) }
