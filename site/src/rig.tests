import test_tabs { BrowserTab, css, wait }
import ./playing { BlankEasel, NoRuler, SilentSpeaker, gauge, hold_lift, hooks, open_canyon }
import ./rules/ore { Ore }
import ./sight { Ruler }
import ./sound { Speaker }
import ./stage { Easel }

with test_tabs, Easel = BlankEasel {}, Ruler = NoRuler {}, Speaker = SilentSpeaker {}

test "the first two sacks go on the outer hooks, and are then no longer offered" {
  tab = open_canyon(1)
  expect hooks(tab) == "----" and tab.count(css(".nearby button")) == 2
  tab.click("Hook sack B")
  tab.press("e")
  tab.press("e")
  expect hooks(tab) == "B--A" and tab.count(css(".nearby button")) == 0
}

test "a sack goes on the empty hook that was picked" {
  tab = open_canyon(1)
  tab.click("Hook 3, inner right: empty")
  tab.click("Hook sack A")
  expect hooks(tab) == "--A-"
}

// In canyon 1, sack B is the gold.
test "the lander leans toward the gold, follows it across in a swap, and leans less with it inside" {
  tab = open_canyon(1)
  tab.press("e")
  tab.press("e")
  hold_lift(tab, 2s)
  expect tab.has_text(css("#lean"), "right") and gauge(tab, "lean") > 12.0

  tab.press("1")
  tab.press("4")
  wait(2500ms)
  expect hooks(tab) == "B--A"
  expect tab.has_text(css("#lean"), "left") and gauge(tab, "lean") > 12.0

  tab.press("1")
  tab.press("2")
  wait(1500ms)
  expect hooks(tab) == "-B-A" and gauge(tab, "lean") < 9.0
}

test "a pick is undone by picking it again, by Escape or by taking off, and X then drops nothing" {
  tab = open_canyon(1)
  tab.press("e")
  tab.press("1")
  expect tab.count(css(".peg[aria-pressed=true]")) == 1
  tab.key_down(each("1", "escape", "up"))
  wait(200ms)
  expect tab.count(css(".peg[aria-pressed=true]")) == 0
  tab.press("x")
  expect hooks(tab) == "A---"
}

test "a held key hooks just one sack" {
  tab = open_canyon(1)
  tab.key_down("e")
  tab.key_repeat("e")
  expect hooks(tab) == "A---"
}

test "a sack that's dropped on the pad can be hooked again, and keeps its mark" {
  tab = open_canyon(1)
  tab.press("e")
  tab.press("1")
  tab.press("g")
  tab.press("x")
  expect hooks(tab) == "----"
  tab.click("Hook sack B")
  tab.click("Hook sack A")
  expect tab.texts(css(".mark-button")) == ["Mark", "Gold?"]
  tab.click("Hunch for sack A: Gold?")
  expect tab.texts(css(".mark-button")) == ["Mark", "Pyrite?"]
  tab.click("Hunch for sack A: Pyrite?")
  tab.click("Drop sack B")
  expect hooks(tab) == "---A" and tab.texts(css(".mark-button")) == ["Mark"]
}

test "in mixed ore, marking steps down from 5 liters to none, and then to no mark" {
  tab = open_canyon(5, :mixed)
  for key in ["e", "1"] { tab.press(key) }
  for mark in ["5?", "4?", "3?", "2?", "1?", "0?", "Mark", "5?"] {
    tab.press("g")
    expect tab.texts(css(".mark-button")) == [mark]
  }
}

// Presses E, and returns the label of the button that showed that key.
fn hook_next(tab: BrowserTab) -> Text? {
  label = tab.attribute(css(".nearby button:has(kbd)"), "aria-label")
  tab.press("e")
  label
}

test "E takes a dropped sack last, and the buttons show the marks and the key" {
  (ore, mark) = each((Ore.pure, "Gold?"), (Ore.mixed, "5?"))
  tab = open_canyon(5, ore)
  for key in ["e", "1", "g", "x"] { tab.press(key) }
  expect tab.has_text("Hook sack A", mark) and tab.texts(css(".nearby .mark-badge")) == [mark]
  expect hook_next(tab) == "Hook sack B" and hooks(tab) == "B---"
  expect hook_next(tab) == "Hook sack C" and hooks(tab) == "B--C"
  expect hook_next(tab) == "Hook sack A" and hooks(tab) == "BA-C"

  for letter in ["C", "A", "B"] { tab.click("Drop sack {letter}") }
  for letter in ["A", "B", "C"] { expect hook_next(tab) == "Hook sack {letter}" }
  expect hooks(tab) == "AC-B"
}

test "time slows to a quarter while a hook is picked in flight" {
  tab = open_canyon(1)
  hold_lift(tab, 1s)
  tab.press("2")
  wait(4s)
  expect gauge(tab, "speed") == 13.9
}

// In canyon 5 sacks A and B are pyrite and C is gold, and in canyon 7 only A is gold.
test "until the lander lifts, the panels say the same whatever is in the sacks" {
  panels = [5, 7].map(seed => {
    tab = open_canyon(seed)
    for key in ["e", "e", "e", "4", "x", "1", "g"] { tab.press(key) }
    wait(1s)
    expect hooks(tab) == "AC--"
    shown = tab.texts(css(".gauges, .coach, .rig"))
    tab.close()
    shown
  })

  expect panels[0] == panels[1]
}

test "the same weights fly the same, whatever their letters, their marks or their canyon" {
  setups = [(5, ["C", "A"], 0), (5, ["C", "B"], 1), (7, ["A", "C"], 2)]
  readings = setups.map(((seed, letters, marks)) => {
    tab = open_canyon(seed)
    for letter in letters { tab.click("Hook sack {letter}") }
    tab.press("1")
    for _ in 0..marks { tab.press("g") }
    hold_lift(tab, 2s)
    expect tab.has_text(css("#lean"), "left")
    shown = tab.texts(css("#speed, #lean, #fuel"))

    // A closing tab would try to quiet the engines, and by then it can't reach the fake speaker.
    tab.press("p")
    tab.close()
    shown
  })

  expect readings.all(reading => reading == readings[0])
}

// A mixed canyon, and a sack at its first dig, for each of 0 to 5 liters.
const mixed_sacks: List<(Int, Text)> = [(7, "C"), (6, "C"), (8, "A"), (5, "A"), (7, "A"), (6, "A")]

fn lean_and_speed(seed: Int, letters: [Str]) -> List<Text> {
  tab = open_canyon(seed, :mixed)
  for letter in letters { tab.click("Hook sack {letter}") }
  hold_lift(tab, 1500ms)
  tab.texts(css("#lean")) + tab.texts(css("#speed"))
}

test "each liter of gold shows in the lean and the speed" {
  gold = each(0..=5)
  (seed, letter) = mixed_sacks[gold]
  lean = [6, 10, 12, 15, 17, 19][gold]
  speed = [9.6, 8.9, 8.3, 7.7, 7.2, 6.8][gold]
  expect lean_and_speed(seed, [letter]) == ["{lean}° left", "{speed} m/s"]
}

test "a sack of 4 liters just outweighs one of 3" {
  expect lean_and_speed(7, ["A", "B"]) == ["3° left", "6.8 m/s"]
}
