// Which taps and clicks press a button.
import browser
import ./game
import ./screens

// The buttons that end a trip or buy a tow. The last is the yes to a question.
const costly_selector = ".costly, .confirm .danger"

// They take no press that begins this soon after they come into view, since it was aimed at
// whatever was there before.
const reaction_time = 700ms

// The time of the first frame that showed the buttons which are now in front.
var shown_at: MonotonicTime? = none

// The wait starts again whenever a costly button may have come into view:
// - with a change of screen, which opens the pause menu or uncovers a mishap's buttons;
// - when a tow is needed, which brings those buttons on;
// - as the question about giving up a trip opens or closes.
// Each turn of the loop covers a tab that's shown again.
task time_buttons {
  restart on screens.current, game.trip.needs_tow(), screens.start_asking_first.running

  loop {
    @shown_at = none
    _ = await Window.next_frame()
    @shown_at = Clock.monotonic()
    await Window.wait_for(["visibilitychange"])
  }
}

// When the finger, the mouse or the key went down for the click that's to come.
var pressed_at: MonotonicTime? = none

pub fn ignore_late_taps() {
  window.on_pointerdown(_ => @pressed_at = Clock.monotonic(), capture: true)
  window.on_keydown(event => if not event.repeat { @pressed_at = Clock.monotonic() }, capture: true)
  window.on_click(event => {
    began = @pressed_at.take() else Clock.monotonic()
    is_aimed = @shown_at is some(shown) and began - shown >= reaction_time
    is_costly = event.target?.as<Element>()?.closest(costly_selector) is not none
    if is_costly and not is_aimed { event.stop_propagation() }
  }, capture: true)
}

// A browser sends no click for a tap while another finger is down, as one usually is in flight.
// This makes a tap press any button inside `area`, whatever the other fingers are doing.
pub fn click_on_tap(area: HTMLElement) {
  area.on_touchend(event => {
    for touch in event.changed_touches {
      button = touch.target.as<Element>()?.closest("button") else continue
      under_finger = document.element_from_point(touch.client_x, touch.client_y)
      if not event.cancelable or not button.contains(under_finger) { continue }

      // Otherwise a finger that's alone would press it twice.
      event.prevent_default()
      click(button)
    }
  }, passive: false)
}

action click(button: HTMLElement) {
  overlap if running

  await button.click()
}
