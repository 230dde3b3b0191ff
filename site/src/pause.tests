import random { Rng }
import test_tabs { BrowserTab, css, wait }
import ./playing {
  BlankEasel, NoRuler, SilentSpeaker, click_after_a_second, gauge, hold_lift, hooks,
  lift_and_let_go, open_canyon,
}
import ./rules/ore { Ore }
import ./sight { Ruler }
import ./sound { Speaker }
import ./stage { Easel }

with test_tabs, Easel = BlankEasel {}, Ruler = NoRuler {}, Speaker = SilentSpeaker {}

test "a pause holds the lander still, and a key that's let go in it stays off" {
  tab = open_canyon(1)
  hold_lift(tab, 2s)
  tab.press(each("p", "escape"))
  wait(5s)
  expect tab.is_visible("Carry on") and gauge(tab, "speed") == 13.9

  tab.key_up("up")
  tab.press("escape")
  wait(1s)
  expect not tab.is_visible("Carry on") and gauge(tab, "speed") < 10.0
}

test "a second P carries on from the same spot" {
  tab = open_canyon(1)
  lift_and_let_go(tab, 2s)
  before = tab.texts(css(".gauges dd"))
  tab.press("p")
  wait(5s)
  for other in ["ctrl+p", "e", "1", "x", "g", "m", "w"] { tab.press(other) }
  expect tab.is_visible("Carry on")
  if each(false, true) { tab.click(css(".help h3", text: "Fly")) }

  tab.press(each("p", "shift+p"))
  expect not tab.is_visible("Carry on") and tab.texts(css(".gauges dd")) == before
  wait(1s)
  expect gauge(tab, "speed") < 10.0
}

test "holding P or Escape down pauses just once, or carries on just once" {
  key = each("p", "escape")
  tab = open_canyon(1)
  hold_lift(tab, 1s)
  for is_paused in [true, false, true] {
    tab.key_down(key)
    for _ in 0..3 {
      expect tab.is_visible("Carry on") == is_paused
      tab.key_repeat(key)
    }

    tab.key_up(key)
  }
}

test "lift that's held in the pause fires both engines on carrying on, until it's let go" {
  tab = open_canyon(1)
  lift_and_let_go(tab, 1s)
  tab.press("p")
  tab.key_down("up")
  if each(false, true) { tab.press("p") } else { tab.click("Carry on") }
  wait(100ms)
  expect Speaker.roar.calls.last().map(call => (call.args.left, call.args.right))
    == some((1.0, 1.0))
  wait(900ms)
  expect gauge(tab, "speed") == 13.9

  tab.key_up("up")
  wait(1s)
  expect gauge(tab, "speed") < 10.0
}

test "going to another tab in flight pauses the game" {
  tab = open_canyon(1)
  hold_lift(tab, 1s)
  tab.hide()
  wait(1s)
  tab.show()
  wait(1s)
  expect tab.is_visible("Carry on")
}

test "the menu starts the canyon over, or leaves it" {
  tab = open_canyon(2)
  tab.press("e")
  tab.click("Pause and help")
  tab.press("e")
  expect hooks(tab) == "A---"
  click_after_a_second(tab, "Start this canyon over")
  expect hooks(tab) == "----" and tab.count(css("dialog")) == 0

  tab.click("Pause and help")
  tab.click("Choose a canyon")
  expect tab.value("Canyon") == "2"
}

test "the help says that the keys go by their places" {
  tab = open_canyon(1)
  tab.press("p")
  expect tab.has_text(css(".help"), "Letter and digit keys go by their places on a US keyboard")
}

test "the help gives the weights and the prices of the ore that's being flown" {
  is_mixed = each(false, true)
  tab = open_canyon(5, if is_mixed { :mixed } else { :pure })
  tab.press("p")
  expect tab.texts(css(".weights li")).join(", ")
    == if is_mixed {
      "0 L 25 kg, 1 L 39 kg, 2 L 53 kg, 3 L 68 kg, 4 L 82 kg, 5 L 96 kg"
    } else {
      ""
    }

  expect tab.has_text(
    css(".help"),
    "$200 for each liter of gold, and charges $200 for a sack with none",
  ) == is_mixed
  for pure_words in ["A sack of gold weighs 96 kg", "$1,000 for each sack of gold"] {
    expect tab.has_text(css(".help"), pure_words) != is_mixed
  }
}

test "the help warns that a sack on the depot's pad is carried in" {
  ore = each(Ore.pure, Ore.mixed)
  tab = open_canyon(5, ore)
  tab.press("p")
  expect tab.has_text(css(".help"), "A sack dropped on the depot's pad is carried in")
  expect tab.has_text(
    css(".help"),
    "four sacks at most: those on hooks first, and then those on the pad by lowest letter",
  ) == (ore == :mixed)
}

table FlightKey | lever: Str {
  left          | "Lean left"
  a             | "Lean left"
  up            | "Lift"
  w             | "Lift"
  right         | "Lean right"
  d             | "Lean right"
}

fn toggle_some_keys(tab: BrowserTab, edit down: Set<FlightKey>, edit rng: Rng) {
  for key in FlightKey.all {
    if not rng.chance(0.25) { continue }
    if down.has(key) {
      tab.key_up(key.name)
      _ = down.swap_remove(key)
    } else {
      tab.key_down(key.name)
      down.add(key)
    }
  }
}

test "on carrying on, just the flight keys that are down count, wherever they were pressed" {
  set_time_limit(120s)
  var rng = random.new(each(1..=4)), down = Set<FlightKey>()
  tab = open_canyon(5)
  lift_and_let_go(tab, 1s)
  for _ in 0..15 {
    toggle_some_keys(tab, edit down, edit rng)
    if rng.chance(0.5) { tab.press("p") } else { tab.click("Pause and help") }
    toggle_some_keys(tab, edit down, edit rng)
    if rng.chance(0.4) {
      tab.click("Choose a canyon")
      toggle_some_keys(tab, edit down, edit rng)
      tab.click("Go prospecting")
      toggle_some_keys(tab, edit down, edit rng)
      tab.click("Keep it")
      tab.click("Carry on in canyon 5")
    }

    if rng.chance(0.3) { tab.click("Carry on") } else { tab.press(["p", "escape"][rng.below(2)]) }
    for lever in ["Lean left", "Lift", "Lean right"] {
      is_down = FlightKey.all.any(key => down.has(key) and key.lever == lever)
      expect (lever, tab.attribute(lever, "aria-pressed")) == (lever, some("{is_down}"))
    }
  }
}

// The page is never told that the key was let go.
test "a key that may have been let go in another window doesn't count until it repeats" {
  tab = open_canyon(1)
  hold_lift(tab, 1s)
  if each(false, true) { tab.press("p") }
  tab.hide()
  tab.show()
  is_still_down = each(false, true)
  if is_still_down { tab.key_repeat("up") }
  tab.click("Carry on")
  expect tab.attribute("Lift", "aria-pressed") == "{is_still_down}"
}
