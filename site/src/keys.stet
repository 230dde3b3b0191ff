// What each key does.
import browser
import widgets/shortcuts { Command }
import ./controls
import ./game
import ./moves
import ./rules/cargo { Hook }
import ./screens
import ./sound

pub type Order = hang | pick(Hook) | drop | mark | back | pause | mute

pub const commands: List<Command<Order>> = [
  Command { id: Order.hang, label: "Hook the next sack", keys: "e" },
  Command { id: Order.pick(:outer_left), label: "Pick the outer left hook", keys: "1" },
  Command { id: Order.pick(:inner_left), label: "Pick the inner left hook", keys: "2" },
  Command { id: Order.pick(:inner_right), label: "Pick the inner right hook", keys: "3" },
  Command { id: Order.pick(:outer_right), label: "Pick the outer right hook", keys: "4" },
  Command { id: Order.drop, label: "Drop the picked sack", keys: "x" },
  Command { id: Order.mark, label: "Mark the picked sack", keys: "g" },
  Command { id: Order.back, label: "Undo the pick, or pause", keys: "escape" },
  Command { id: Order.pause, label: "Pause, or carry on", keys: "p" },
  Command { id: Order.mute, label: "Sound on or off", keys: "m" },
]

// Keys are held across every screen and dialog, and only the window hears them in all of those.
pub fn follow_held_keys() {
  window.on_keydown(event => {
    // The browser would take each repeat as a wish to close a dialog.
    if event.repeat and event.key == "Escape" { event.prevent_default() }
    if event.ctrl_key or event.meta_key or event.alt_key { return }
    if controls.lever_for(event.code) is some(lever) { controls.hold(:key(event.code), lever) }
  }, capture: true)

  window.on_keyup(event => controls.release(:key(event.code)), capture: true)
}

pub fn press(event: KeyEvent) {
  if screens.current == :title or event.ctrl or event.meta or event.alt { return }
  if screens.current == :paused { return press_in_pause(event) }
  if controls.lever_for(event.code) is not none {
    event.prevent_default()
  } else if not event.repeat and order_for(event) is some(order) {
    obey(order)
  }
}

// Escape is left to the menu's dialog, which wouldn't close if it were taken as a shortcut.
fn press_in_pause(event: KeyEvent) {
  if event.repeat or event.key == "Escape" { return }
  if order_for(event) is some(:pause) { screens.resume() }
}

fn order_for(event: KeyEvent) -> Order? {
  // Escape goes by its name, and so does a key that has no place, as on some on-screen keyboards.
  pressed = if event.key == "Escape" or event.code.is_empty() {
    event
  } else {
    KeyEvent { ..event, key: try us_key(event.code), shift: false }
  }

  // No command is a sequence of keys, so there's nothing for a listener to remember.
  var listener = shortcuts.Listener()
  listener.press(pressed, commands)
}

// The letter or digit that a US keyboard has in this place.
fn us_key(code: Str) -> Text? {
  name = try ["Key", "Digit", "Numpad"].filter_map(kind => code.strip_prefix(kind)).first()
  if name.size == 1 { name.lower_ascii() } else { none }
}

fn obey(order: Order) {
  match order {
    :hang => if game.trip.next_sack() is some(sack) { moves.hang(sack) }
    :pick(hook) => moves.pick(hook)
    :drop => if moves.picked is some(hook) { moves.drop(hook) }
    :mark => if moves.picked is some(hook) { moves.change_mark(hook) }
    :back if moves.picked is not none => moves.unpick()
    :back | :pause => screens.pause()
    :mute => sound.toggle()
  }
}
