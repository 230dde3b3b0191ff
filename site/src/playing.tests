// Helpers for the page tests.
import json
import test_tabs { BrowserTab, css, open_blank_tab, wait }
import ./picture/camera { Camera, Extent }
import ./rules/canyon { Pad }
import ./rules/cargo { Hook, letter_of }
import ./rules/craft { Controls }
import ./rules/kept { Kept, Marks }
import ./rules/landing { clearance }
import ./rules/ore { GoldLiters, Ore }
import ./rules/pilot { lift }
import ./rules/setup { sacks_named }
import ./rules/survey { Seed }
import ./rules/trip { Trip }
import ./sight { Ruler }
import ./sound { Cue, Speaker }
import ./stage { Easel }

pub data BlankEasel {}

pub BlankEasel is Easel {
  fn paint(self, _camera: Camera, _time: F64) {}
}

pub data NoRuler {}

pub NoRuler is Ruler {
  fn clearing(self) -> Extent? { none }
}

pub data SilentSpeaker {}

pub SilentSpeaker is Speaker {
  fn wake(self) {}
  fn roar(self, _left: F64, _right: F64) {}
  fn play(self, _cue: Cue) {}
}

// Starts a new trip, whatever an earlier tab has kept. Few frames make for quick tests.
pub fn open_canyon(
  seed: Int,
  ore: Ore = :pure,
  has_touch_screen: Bool = false,
  browser: Str = "tab",
) -> BrowserTab {
  tab = open_blank_tab(browser: browser)
  if has_touch_screen { tab.add_touch_screen() }
  tab.store(:local, "trip", none)
  tab.visit(if ore == :mixed { "/?canyon={seed}&ore=mixed" } else { "/?canyon={seed}" })
  tab.set_frame_rate(10)
  tab.click("Go prospecting")
  wait(300ms)
  tab
}

// Marks for a kept trip, as in `marks_on([("AB", 0), ("C", 5)])`.
pub fn marks_on(guesses: [(Str, GoldLiters)]) -> Marks {
  var marks: Marks = Map()
  for (letters, gold) in guesses {
    for sack in sacks_named(letters) { marks[sack] = gold }
  }

  marks
}

// Opens the first screen with this trip kept.
pub fn open_with_kept(
  trip: Trip,
  marks: Marks = Map(),
  has_touch_screen: Bool = false,
  browser: Str = "tab",
) -> BrowserTab {
  tab = open_blank_tab(browser: browser)
  if has_touch_screen { tab.add_touch_screen() }
  tab.store(:local, "trip", json.encode(Kept(trip, marks)))
  tab.visit("/")
  tab.set_frame_rate(10)
  tab
}

// Carries this trip on, and lets it run for two seconds.
pub fn carry_on_with(
  trip: Trip,
  marks: Marks = Map(),
  has_touch_screen: Bool = false,
) -> BrowserTab {
  tab = open_with_kept(trip, marks, has_touch_screen)
  carry_on(tab, trip)
  wait(2s)
  tab
}

// Presses the first screen's main button, and ends the pause that a flight comes back in.
fn carry_on(tab: BrowserTab, trip: Trip) {
  tab.click(css(".title .primary"))
  if trip.phase == :flying { tab.click("Carry on") }
}

pub fn main_button(tab: BrowserTab) -> List<Text> { tab.texts(css(".title .primary")) }

pub fn is_paused(tab: BrowserTab) -> Bool { tab.count(css("dialog.pause")) == 1 }

// A closing tab would try to quiet the engines, and by then it can't reach the fake speaker.
pub fn open_muted(seed: Seed, ore: Ore, browser: Str = "tab") -> BrowserTab {
  tab = open_canyon(seed, ore, browser: browser)
  tab.press("m")
  tab
}

// The page's frames then fall just as they did before.
pub fn reload_and_carry_on(tab: BrowserTab, canyon: Seed = 1) {
  tab.reload()
  tab.set_frame_rate(10)
  wait(300ms)
  tab.click("Carry on in canyon {canyon}")
}

// The ways to leave a trip that's under way.
pub type Break = reload | close_tab | choose_canyon

// What would be left if the browser were killed now.
pub fn kept_in(tab: BrowserTab) -> Kept? { json.decode<Kept?>(try tab.stored(:local, "trip")) }

// Presses ↑ and waits. The key is still down afterward.
pub fn hold_lift(tab: BrowserTab, time: Duration) {
  tab.key_down("up")
  wait(time)
}

pub fn lift_and_let_go(tab: BrowserTab, time: Duration) {
  hold_lift(tab, time)
  tab.key_up("up")
}

// A button that ends a trip or buys a tow takes no click when it has only just appeared.
pub fn click_after_a_second(tab: BrowserTab, button: Str) {
  wait(1s)
  tab.click(button)
}

// The number that a gauge's text begins with.
pub fn gauge(tab: BrowserTab, id: Str) -> F64 {
  text = tab.texts(css("#{id}"))[0].replace("°", " ")
  text.cut(' ').0.to_float() else panic("the gauge reads {text}")
}

// The letters on the hooks from left to right, with a dash for an empty one.
pub fn hooks(tab: BrowserTab) -> Text {
  Hook.all
    .map(hook => {
      label =
        tab.attribute(css("#hook-{hook.name}"), "aria-label") else panic("a hook has no label")
      Text(label.cut_text("sack ").1 else "-")
    })
    .join("")
}

// Every control is inside a window of this size, and clear of the others.
pub fn expect_controls_fit(tab: BrowserTab, width: Int, height: Int) {
  boxes = tab.bounding_boxes(css(".cockpit button, .gauges, .route, .heading, .advice"))
  for i, box in boxes {
    expect box.x >= 0.0 and box.x + box.width <= F64(width)
    expect box.y >= 0.0 and box.y + box.height <= F64(height)
    expect boxes[..i].all(other => not other.overlaps(box))
  }
}

// Plays the page by its keys. `trip` is a copy that's given the same moves, for the pilot to read.
pub data Player { tab: BrowserTab, trip: Trip, keys_down: List<Text> = [] }

pub fn Player.new(seed: Seed) -> Player { Player { tab: open_canyon(seed), trip: Trip(seed) } }

// Carries a trip on in a window of this size, with the page's frames in step with the copy.
pub fn Player.carrying_on(
  trip: Trip,
  width: Int,
  height: Int,
  has_touch_screen: Bool = false,
) -> Player {
  tab = open_with_kept(trip, has_touch_screen: has_touch_screen)
  tab.resize(width, height)
  wait(300ms)
  carry_on(tab, trip)
  Player { tab, trip }
}

pub fn Player.hang(edit self, sack: Int, hook: Hook) {
  @tab.press("{Int(hook) + 1}")
  @tab.click("Hook sack {letter_of(sack)}")
  @trip.hang(sack, hook)
}

pub fn Player.swap(edit self, a: Hook, b: Hook) {
  for hook in [a, b] { @tab.press("{Int(hook) + 1}") }
  @trip.swap(a, b)
}

pub fn Player.drop(edit self, hook: Hook) {
  for key in ["{Int(hook) + 1}", "x"] { @tab.press(key) }
  @trip.drop(hook)
}

pub fn Player.hold(edit self, controls: Controls, time: Duration) {
  var keys = List<Text>()
  if controls.is_lifting { keys.push("up") }
  if controls.steering != :straight { keys.push(controls.steering.name) }
  for key in @keys_down.filter(down => not keys.has(down)) { @tab.key_up(key) }
  for key in keys.filter(wanted => not @keys_down.has(wanted)) { @tab.key_down(key) }
  @keys_down = keys
  wait(time)
  pilot.hold(edit @trip, controls, time)
}

pub fn Player.fly_to(edit self, pad: Pad) {
  @hold(lift, 1s)
  while @trip.phase == :flying {
    @hold(pilot.controls_toward(pad, @trip.craft, @trip.canyon), 100ms)
  }

  @hold(Controls {}, 600ms)
}

// Takes off, and flies until the lander is this near the depot's pad.
pub fn Player.approach_depot(edit self, height: F64) {
  depot = @trip.canyon.depot
  @hold(lift, 1s)
  while not depot.covers(@trip.craft.position.x) or clearance(@trip.craft, @trip.canyon) > height {
    @hold(pilot.controls_toward(depot, @trip.craft, @trip.canyon), 100ms)
  }

  @hold(Controls {}, 0ms)
}

pub fn Player.crash(edit self) {
  @hold(lift, 1500ms)
  @hold(Controls {}, 10s)
}
