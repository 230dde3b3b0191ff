// A browser sends no click for a tap while another finger is down, as one usually is in flight.
import browser

// Makes a tap press any button inside `area`, whatever the other fingers are doing.
pub fn click_on_tap(area: HTMLElement) {
  area.on_touchend(event => {
    for touch in event.changed_touches {
      button = touch.target.as<Element>()?.closest("button") else continue
      under_finger = document.element_from_point(touch.client_x, touch.client_y)
      if not event.cancelable or not button.contains(under_finger) { continue }

      // Otherwise a finger that's alone would press it twice.
      event.prevent_default()
      click(button)
    }
  }, passive: false)
}

action click(button: HTMLElement) {
  overlap if running

  await button.click()
}
