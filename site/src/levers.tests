import test_tabs { css, wait }
import ./playing { BlankEasel, SilentSpeaker, gauge, hooks, open_canyon }
import ./sound { Speaker }
import ./stage { Easel }

with test_tabs, Easel = BlankEasel {}, Speaker = SilentSpeaker {}

test "two fingers lift and steer at once, and an interrupted touch lets go" {
  tab = open_canyon(1, has_touch_screen: true)
  tab.finger_down("Lift", 10.0, 10.0, finger: 1)
  tab.finger_down("Lean left", 10.0, 10.0, finger: 2)
  wait(2s)
  expect tab.has_text(css("#lean"), "left") and gauge(tab, "height") > 10.0

  tab.finger_up(finger: 2)
  expect tab.count(css(".levers [aria-pressed=true]")) == 1
  tab.cancel_touch()
  expect tab.count(css(".levers [aria-pressed=true]")) == 0
}

test "a mouse that's let go away from the button still lets go" {
  tab = open_canyon(1)
  tab.hover("Lift")
  tab.pointer_down()
  wait(500ms)
  expect gauge(tab, "height") > 0.0
  tab.hover(css(".route"))
  tab.pointer_up()
  expect tab.attribute("Lift", "aria-pressed") == "false"
}

test "a sack can be dropped with one thumb while the other holds the lander up" {
  tab = open_canyon(1, has_touch_screen: true)
  tab.tap("Hook sack A")
  tab.finger_down("Lift", 10.0, 10.0, finger: 1)
  wait(1s)
  tab.finger_down("Drop sack A", 10.0, 10.0, finger: 2)
  tab.finger_up(finger: 2)
  expect hooks(tab) == "----" and tab.attribute("Lift", "aria-pressed") == "true"
}
