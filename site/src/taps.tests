// Taps that were meant for whatever was there a moment before.
import test_tabs { BrowserTab, becomes_true, css, wait }
import ./playing {
  BlankEasel, NoRuler, SilentSpeaker, hooks, kept_in, lift_and_let_go, open_canyon, open_with_kept,
}
import ./rules/craft { Controls }
import ./rules/pilot { hold }
import ./rules/setup { Setup }
import ./sight { Ruler }
import ./sound { Speaker }
import ./stage { Easel }

with test_tabs, Easel = BlankEasel {}, Ruler = NoRuler {}, Speaker = SilentSpeaker {}

// Taps whatever is at this point of the window.
fn tap_at(tab: BrowserTab, x: F64, y: F64) {
  front = if tab.count(css("dialog")) > 0 { css("dialog") } else { css(".game") }
  box = tab.bounding_box(front)
  tab.finger_down(front, x - box.x, y - box.y)
  tab.finger_up()
}

test "a tap on Drop just after a wreck neither starts over nor buys a tow" {
  set_time_limit(120s)
  tab = open_canyon(5, has_touch_screen: true)
  (width, height) = each((360, 740), (390, 844))
  tab.resize(width, height)
  (hook, hung) = each(("inner_right", "--A-"), ("outer_left", "A---"))
  tab.tap(css("#hook-{hook}"))
  tab.tap("Hook sack A")
  tab.finger_down("Lift", 10.0, 10.0)
  wait(1500ms)
  tab.finger_up()
  drop = tab.bounding_box("Drop sack A")
  expect becomes_true(20s, () => tab.is_visible("Wrecked"))
  wreck = tab.stored(:local, "trip")

  wait(50ms)
  tap_at(tab, drop.x + drop.width / 2.0, drop.y + drop.height / 2.0)
  expect tab.is_visible("Call a tow for $250") and tab.stored(:local, "trip") == wreck

  if each(false, true) {
    tab.reload()
    tab.tap("Carry on in canyon 5")
    wait(50ms)
  }

  wait(950ms)
  tab.tap("Call a tow for $250")
  expect hooks(tab) == hung
}

test "a second tap on the offer to carry on doesn't start the canyon over" {
  set_time_limit(120s)
  tab = open_canyon(5, has_touch_screen: true)
  lift_and_let_go(tab, 1s)
  tab.press("p")
  tab.reload()
  tab.resize(740, 360)
  kept = tab.stored(:local, "trip")
  offer = tab.bounding_box("Carry on in canyon 5")
  tap_at(tab, offer.x + offer.width / 2.0, offer.y + 2.0)

  // Stet itself drops a second press in the same place, but only just for long enough.
  wait(each(450ms, 550ms))
  tap_at(tab, offer.x + offer.width / 2.0, offer.y + 2.0)
  expect tab.is_visible("Paused") and tab.stored(:local, "trip") == kept
}

// The ways in which buttons come onto the screen while there's a trip to lose.
type Arrival =
  | wreck
  | dry_landing
  | pause
  | return_to_tab
  | flight_carried_on
  | wreck_carried_on
  | wreck_uncovered
  | question

// Each screen is up for a while before the next, so that only the last one is new.
fn just_after(arrival: Arrival) -> BrowserTab {
  height = if arrival == :dry_landing { 1.8 } else { 8.0 }
  var trip = Setup(1).hung("A").burned(100).raised(height).trip()
  if arrival is :wreck_carried_on | :wreck_uncovered { hold(edit trip, Controls {}, 5s) }

  tab = open_with_kept(trip)
  wait(1s)
  tab.click(if arrival == :question { "Go prospecting" } else { "Carry on in canyon 1" })
  if arrival is :question | :flight_carried_on | :wreck_carried_on { return tab }
  if arrival == :wreck_uncovered { tab.press("p") }
  wait(1s)
  tab.click("Carry on")
  if arrival == :wreck_uncovered { return tab }

  wait(1s)
  match arrival {
    :pause => tab.click("Pause and help")
    :return_to_tab => {
      tab.hide()
      wait(5s)
      tab.show()
    }
    else => {
      expect becomes_true(5s, () => tab.count(css(".mishap")) == 1)
    }
  }

  tab
}

type Press = click | tap | slow_click | slow_tap

// A slow press is let go only once the button has been there for over a second.
fn press(tab: BrowserTab, button: Str, how: Press) {
  match how {
    :click => tab.click(button)
    :tap => tab.tap(button)
    :slow_click => {
      tab.hover(button)
      tab.pointer_down()
      wait(600ms)
      tab.pointer_up()
    }
    :slow_tap => {
      tab.finger_down(button, 5.0, 5.0)
      wait(600ms)
      tab.finger_up()
    }
  }
}

// The buttons that this press makes end the trip or buy a tow, out of all those with words on them.
fn costly_buttons(arrival: Arrival, delay: Duration, how: Press) -> List<Text> {
  first = just_after(arrival)
  buttons = if first.count(css("dialog")) > 0 { "dialog button" } else { "button" }
  labels = first.texts(css(buttons)).filter(label => not label.is_blank())
  first.close()
  labels.filter(label => {
    tab = just_after(arrival)
    wait(delay)
    press(tab, css(buttons, text: label), how)
    tows = kept_in(tab)?.trip()?.tows
    tab.close()
    tows != 0
  })
}

test "no button ends a trip or buys a tow in its first half second, but some do after a second" {
  set_time_limit(5m)
  arrival = Arrival.all[each(0..Arrival.all.size)]
  for how in [Press.click, Press.slow_click] {
    expect (arrival, how, costly_buttons(arrival, 499ms, how)) == (arrival, how, [])
  }

  expect costly_buttons(arrival, 1s, :click) == match arrival {
    :pause | :return_to_tab | :flight_carried_on => ["Start this canyon over"]
    :question => ["Start a new trip"]
    else => ["Call a tow for $250", "Start over"]
  }
}

// A finger needs Chromium, which is slower, so this tries each set of buttons just once.
test "it's the same for a finger" {
  set_time_limit(5m)
  (arrival, costly) = each((Arrival.wreck_carried_on, 2), (:flight_carried_on, 1), (:question, 1))
  for how in [Press.tap, Press.slow_tap] { expect costly_buttons(arrival, 499ms, how) == [] }
  expect costly_buttons(arrival, 1s, :tap).size == costly
}
