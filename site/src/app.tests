import test_tabs { css, wait }
import ./playing { BlankEasel, NoRuler, SilentSpeaker, gauge, open_canyon }
import ./rules/canyon { Canyon }

with test_tabs, Easel = BlankEasel {}, Ruler = NoRuler {}, Speaker = SilentSpeaker {}

test "a trip starts at rest on the first dig, with a full tank" {
  tab = open_canyon(1)
  expect tab.texts(css("h1")) == ["Greenhorn Gulch"]
  expect tab.is_visible("Canyon 1 · gold in 1 of 2 sacks")
  expect tab.texts(css(".gauges dd")) == ["0.0 m/s", "0°", "0 m", "100 L"]
}

test "the gauges follow a climb, at any frame rate" {
  tab = open_canyon(1)
  tab.set_frame_rate(each(10, 50))
  wait(100ms)
  tab.key_down(each("up", "w"))
  wait(2s)

  // One step is the hop, at 1.6 m/s. For 1.99 s it then gains 7 m/s², less a tenth of its speed,
  // and burns 3.98 L.
  expect tab.texts(css(".gauges dd")) == ["13.9 m/s", "0°", "16 m", "97 L"]
  expect tab.texts(css(".gauges .over dt")) == ["Speed"]
}

test "steering leans the lander, and it comes level when the key is let go" {
  tab = open_canyon(1)
  before = gauge(tab, "to-go")
  tab.key_down("up")
  tab.key_down("right")
  wait(3s)
  expect tab.texts(css("#lean")) == ["31° right"]
  expect tab.texts(css(".gauges .over dt")) == ["Speed", "Lean"]
  expect gauge(tab, "to-go") < before - 5.0
  tab.key_up("right")
  wait(3s)
  expect gauge(tab, "lean") <= 1.0
}

test "letting go of one of two lift keys keeps the engines on" {
  tab = open_canyon(1)
  tab.key_down("up")
  tab.key_down("w")
  tab.key_up("up")
  wait(2s)
  expect gauge(tab, "fuel") == 97.0
}

test "the route map has the pads and the lander where they are" {
  tab = open_canyon(2)
  canyon = Canyon(2)
  expect tab.count(css(".route .dig")) == 2 and gauge(tab, "to-go") == canyon.depot.x - 72.0
  expect tab.attribute(css(".route .depot"), "d")
    == "M{canyon.depot.x - 14.0} {-canyon.depot.y} h28"
  expect tab.attribute(css(".route .craft"), "d") == "M72 -6.51 h0"

  floor = tab.attribute(css(".route .floor"), "points") else ""
  expect floor.contains(" {canyon.depot.x},{(-canyon.depot.y).to_fixed(1)} ")
}

test "no run of clicks and keys breaks the page" {
  set_time_limit(120s)
  tab = open_canyon(3)
  tab.run_random_steps(80)
}
