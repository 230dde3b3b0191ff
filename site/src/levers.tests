import test_tabs { BoundingBox, BrowserTab, css, wait }
import ./playing { BlankEasel, NoRuler, SilentSpeaker, gauge, hooks, lift_and_let_go, open_canyon }
import ./sight { Ruler }
import ./sound { Speaker }
import ./stage { Easel }

with test_tabs, Easel = BlankEasel {}, Ruler = NoRuler {}, Speaker = SilentSpeaker {}

test "two fingers lift and steer at once, and an interrupted touch lets go" {
  tab = open_canyon(1, has_touch_screen: true)
  tab.finger_down("Lift", 10.0, 10.0, finger: 1)
  tab.finger_down("Lean left", 10.0, 10.0, finger: 2)
  wait(2s)
  expect tab.has_text(css("#lean"), "left") and gauge(tab, "height") > 10.0

  tab.finger_up(finger: 2)
  expect tab.count(css(".levers [aria-pressed=true]")) == 1
  tab.cancel_touch()
  expect tab.count(css(".levers [aria-pressed=true]")) == 0
}

test "a mouse that's let go away from the button still lets go" {
  tab = open_canyon(1)
  tab.hover("Lift")
  tab.pointer_down()
  wait(500ms)
  expect gauge(tab, "height") > 0.0
  tab.hover(css(".route"))
  tab.pointer_up()
  expect tab.attribute("Lift", "aria-pressed") == "false"
}

test "a sack can be dropped with one thumb while the other holds the lander up" {
  tab = open_canyon(1, has_touch_screen: true)
  tab.tap("Hook sack A")
  tab.finger_down("Lift", 10.0, 10.0, finger: 1)
  wait(1s)
  tab.finger_down("Drop sack A", 10.0, 10.0, finger: 2)
  tab.finger_up(finger: 2)
  expect hooks(tab) == "----" and tab.attribute("Lift", "aria-pressed") == "true"
}

type Press = click | tap | tap_beside_lever

// Starts canyon 1 again with one sack hooked, so that every kind of button shows.
fn set_up(tab: BrowserTab, is_wrecked: Bool) {
  tab.store(:local, "muted", none)
  tab.reload()
  tab.store(:local, "trip", none)
  tab.set_frame_rate(10)
  tab.click("Go prospecting")
  tab.press("e")
  if is_wrecked {
    lift_and_let_go(tab, 600ms)
    wait(6s)
    expect tab.is_visible("Wrecked")
  }
}

fn press(tab: BrowserTab, button: BoundingBox, how: Press) {
  (x, y) = (button.x + button.width / 2.0, button.y + button.height / 2.0)
  if how == :tap_beside_lever { tab.finger_down("Lean left", 10.0, 10.0, finger: 2) }
  if how == :click {
    tab.point_at(css(".cockpit"), x, y)
    tab.pointer_down()
    tab.pointer_up()
  } else {
    tab.finger_down(css(".cockpit"), x, y)
    tab.finger_up()
  }

  if how == :tap_beside_lever { tab.finger_up(finger: 2) }
  wait(400ms)
}

test "a tap on any of the cockpit's buttons does just what a click does, even with a lever held" {
  set_time_limit(5m)
  is_wrecked = each(false, true)
  tab = open_canyon(1, has_touch_screen: true)
  set_up(tab, is_wrecked)
  untouched = tab.screen()
  for button in tab.bounding_boxes(css(".cockpit button:not(.levers *)")) {
    screens = Press.all.map(how => {
      set_up(tab, is_wrecked)
      press(tab, button, how)
      tab.screen()
    })

    expect screens[0] != untouched
    expect screens[1] == screens[0]
    expect screens[2] == screens[0]
  }
}

test "a finger that slides off a button doesn't press it" {
  tab = open_canyon(1, has_touch_screen: true)
  tab.tap("Hook sack A")
  tab.finger_down("Lean left", 10.0, 10.0, finger: 1)
  tab.finger_down("Drop sack A", 10.0, 10.0, finger: 2)
  tab.finger_move("Drop sack A", 10.0, -200.0, finger: 2)
  tab.finger_up(finger: 2)
  expect hooks(tab) == "A---"
}
