// Taps that were meant for whatever was there a moment before.
import test_tabs { BrowserTab, becomes_true, css, wait }
import ./playing { BlankEasel, SilentSpeaker, hooks, open_canyon }
import ./sound { Speaker }
import ./stage { Easel }

with test_tabs, Easel = BlankEasel {}, Speaker = SilentSpeaker {}

// Taps whatever is at this point of the window.
fn tap_at(tab: BrowserTab, x: F64, y: F64) {
  front = if tab.count(css("dialog")) > 0 { css("dialog") } else { css(".game") }
  box = tab.bounding_box(front)
  tab.finger_down(front, x - box.x, y - box.y)
  tab.finger_up()
}

test "a tap on Drop just after a wreck neither starts over nor buys a tow" {
  set_time_limit(120s)
  tab = open_canyon(5, has_touch_screen: true)
  (width, height) = each((360, 740), (390, 844))
  tab.resize(width, height)
  (hook, hung) = each(("inner_right", "--A-"), ("outer_left", "A---"))
  tab.tap(css("#hook-{hook}"))
  tab.tap("Hook sack A")
  tab.finger_down("Lift", 10.0, 10.0)
  wait(1500ms)
  tab.finger_up()
  drop = tab.bounding_box("Drop sack A")
  expect becomes_true(20s, () => tab.is_visible("Wrecked"))
  wreck = tab.stored(:local, "trip")

  wait(50ms)
  tap_at(tab, drop.x + drop.width / 2.0, drop.y + drop.height / 2.0)
  expect tab.is_visible("Call a tow for $250") and tab.stored(:local, "trip") == wreck

  if each(false, true) {
    tab.reload()
    tab.tap("Carry on in canyon 5")
    wait(50ms)
  }

  wait(950ms)
  tab.tap("Call a tow for $250")
  expect hooks(tab) == hung
}

test "a second tap on the offer to carry on doesn't start the canyon over" {
  set_time_limit(120s)
  tab = open_canyon(5, has_touch_screen: true)
  tab.key_down("up")
  wait(1s)
  tab.key_up("up")
  tab.press("p")
  tab.reload()
  tab.resize(740, 360)
  kept = tab.stored(:local, "trip")
  offer = tab.bounding_box("Carry on in canyon 5")
  tap_at(tab, offer.x + offer.width / 2.0, offer.y + 2.0)

  // Stet itself drops a second press in the same place, but only just for long enough.
  wait(each(450ms, 550ms))
  tap_at(tab, offer.x + offer.width / 2.0, offer.y + 2.0)
  expect tab.is_visible("Paused") and tab.stored(:local, "trip") == kept
}
