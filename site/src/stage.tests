// These tests use the real canvas and the real sound, so they run in Chromium and keep to few
// frames.
import test_tabs { BrowserTab, css, wait }
import ./picture/camera { Camera }
import ./playing {
  Player, carry_on_with, expect_controls_fit, gauge, hold_lift, marks_on, open_canyon,
  open_with_kept,
}
import ./rules/cargo { Hook }
import ./rules/craft { Controls }
import ./rules/ore { Ore }
import ./rules/pilot { fly_to, hold, lift }
import ./rules/setup { Setup, all_nine, nearly_home }
import ./rules/trip { Trip, hook_point }
import ./rules/vector { Vector }

with test_tabs

const side = 570
const burlap = (210, 171, 116)
const engine_cream = (246, 234, 210)

// The color of a point of the canyon, in a square window.
fn color_of(tab: BrowserTab, camera: Camera, x: F64, y: F64) -> (Int, Int, Int) {
  across = F64(side) * (0.5 + (x - camera.center.x) / camera.span)
  down = F64(side) * (0.5 - (y - camera.center.y) / camera.span)
  color = tab.color_at(css("canvas"), across, down)
  (color.r, color.g, color.b)
}

// The first dig's middle is at x = 72, and its sacks lie at 79.5 and 81.7. Each is looked for just
// above its letter, which is 1.05 m off the ground, or 1.9 m if it's on a hook.
fn sacks_shown(tab: BrowserTab) -> List<Bool> {
  spots = [(79.5, 1.05), (81.7, 1.05), (69.0, 1.9), (73.5, 1.9), (75.0, 1.05)]
  spots.map(((x, y)) => color_of(tab, Camera.following(Trip(1)), x, y) == burlap)
}

test "a sack is drawn on the ground, on its hook, or where it was dropped" {
  set_time_limit(120s)
  tab = open_canyon(1)
  tab.resize(side, side)
  wait(200ms)
  expect sacks_shown(tab) == [true, true, false, false, false]

  tab.click("Hook sack B")
  wait(1500ms)
  expect sacks_shown(tab) == [true, false, true, false, false]

  for key in ["1", "3"] { tab.press(key) }
  wait(1500ms)
  expect sacks_shown(tab) == [true, false, false, true, false]

  for key in ["3", "4", "4", "x"] { tab.press(key) }
  wait(1500ms)
  expect sacks_shown(tab) == [true, false, false, false, true]
}

// The colors at these offsets from a sack's base, while the lander stands on the first dig.
fn colors_around(tab: BrowserTab, base: Vector, offsets: [(F64, F64)]) -> List<(Int, Int, Int)> {
  camera = Camera.following(Trip(1))
  offsets.map(((x, y)) => color_of(tab, camera, base.x + x, base.y + y))
}

// Each pixel up a sack's middle and across its letter. The sky, which varies, is behind none of
// them.
fn inside_sack() -> List<(F64, F64)> {
  List.filled_by(22, i => (0.0, 0.1 + F64(i) / 15.0))
    + List.filled_by(11, i => (F64(i - 5) / 15.0, 0.5))
}

// In canyon 1, sack A is pyrite and sack B is gold. In canyon 7 it's the other way round.
test "a sack is drawn the same whichever mineral it holds" {
  set_time_limit(120s)
  looks = [1, 7].map(seed => {
    tab = open_canyon(seed)
    tab.resize(side, side)
    tab.click("Hook sack B")
    wait(8s)
    lying = colors_around(tab, Vector { x: 79.5 }, inside_sack())
    hanging = colors_around(tab, Vector { x: 69.0, y: 0.86 }, inside_sack())
    tab.close()
    expect lying.has(burlap) and hanging.has(burlap)
    lying + hanging
  })

  expect looks[0] == looks[1]
}

// In mixed ore, sacks A to C hold 5, 4 and 1 liters in canyon 6, then 4, 3 and 0, then 2, 3 and 5.
test "a mixed sack is drawn the same however much gold it holds, lying or hanging" {
  set_time_limit(120s)
  looks = [6, 7, 8].map(seed => {
    tab = open_canyon(seed, :mixed)
    tab.resize(side, side)
    wait(200ms)
    lying = [79.5, 81.7, 83.9].map(x => colors_around(tab, Vector { x }, inside_sack()))
    for key in ["e", "e", "e"] { tab.press(key) }
    wait(8s)
    hanging = [69.0, 75.0, 70.5].map(x => colors_around(tab, Vector { x, y: 0.86 }, inside_sack()))
    panels = tab.texts(css(".gauges, .coach, .rig"))
    tab.close()
    expect (lying + hanging).all(colors => colors.has(burlap))
    (lying, hanging, panels)
  })

  expect looks.all(look => look == looks[0])
}

// The hop is the same for every load, so the first step of a flight has to look the same too.
test "a sack is drawn the same in flight, whichever mineral it holds" {
  set_time_limit(120s)
  var hopping = Trip(1), camera = Camera.following(Trip(1))
  hopping.step(lift)
  camera.ease_toward(Camera.following(hopping), 0.01)

  looks = [1, 7].map(seed => {
    tab = open_canyon(seed)
    tab.resize(side, side)
    tab.click("Hook sack B")
    wait(8s)
    tab.set_frame_rate(100)
    wait(100ms)
    hold_lift(tab, 10ms)
    expect gauge(tab, "speed") == 1.6
    colors = inside_sack().map(((x, y)) => color_of(tab, camera, 69.0 + x, 0.86 + y))
    tab.close()
    colors
  })

  expect looks[0].has(burlap) and looks[0] == looks[1]
}

test "a sack is drawn the same after a wreck and a tow, and when it's dropped, cord and all" {
  set_time_limit(120s)
  looks = [1, 7].map(seed => {
    var player = Player(seed)
    tab = player.tab
    tab.resize(side, side)
    player.hang(1, :outer_left)
    player.crash()
    tab.click("Call a tow for $250")
    wait(200ms)
    hanging = colors_around(tab, Vector { x: 69.0, y: 0.86 }, inside_sack())
    tab.click("Drop sack B")
    wait(2s)
    dropped = colors_around(tab, Vector { x: 69.0 }, inside_sack())
    tab.close()
    expect hanging.has(burlap) and dropped.has(burlap)
    hanging + dropped
  })

  expect looks[0] == looks[1]
}

// A grid over a sack and what's around it, but for its letter.
fn beside_letter() -> List<(F64, F64)> {
  grid = List.filled_by(99, i => (F64(i % 9 - 4) * 0.2, F64(i / 9) * 0.2))
  grid.filter(((x, y)) => x.abs() > 0.5 or y > 0.9)
}

test "nothing around a sack tells gold from pyrite, such as its size or a glint" {
  set_time_limit(120s)
  looks = ["A", "B"].map(letter => {
    tab = open_canyon(1)
    tab.resize(side, side)
    tab.click("Hook sack {letter}")
    wait(3s)
    colors = colors_around(tab, Vector { x: 69.0, y: 0.86 }, beside_letter())
    tab.close()
    colors
  })

  expect looks[0].has(burlap) and looks[0] == looks[1]
}

type Point = at_last_dig | towed | in_flight | wrecked

// Late in a trip, with sack A on a hook and sack C dropped at the last dig.
fn late_trip(ore: Ore, point: Point) -> Trip {
  var trip = if ore == :pure { Trip(5) } else { Trip(7, :mixed) }
  trip.hang(0, :inner_left)
  trip.hang(2, :inner_right)
  for dig in copy trip.canyon.digs[1..] { fly_to(edit trip, dig) }
  trip.swap(:inner_right, :outer_right)
  trip.drop(:outer_right)
  if point != :at_last_dig { hold(edit trip, lift, 2s) }
  if point is :towed | :wrecked { hold(edit trip, Controls {}, 20s) }
  if point == :towed { trip.tow() }
  expect trip.last_dig == 3 and (trip.phase == :wrecked) == (point == :wrecked)
  trip
}

// Sack A is pyrite and sack C is gold, or in mixed ore they hold 4 liters and none. Two tabs carry
// on trips that differ only in which is where.
test "late in a trip, gold and pyrite could change places without it showing" {
  set_time_limit(120s)
  trip = late_trip(each(Ore.pure, Ore.mixed), each(Point.at_last_dig, :towed, :in_flight, :wrecked))
  :ground(x, _) = trip.places()[2] else panic("it was dropped")
  exchanged = Setup.from(trip).dropped("A", x).hung("-C").trip()
  tabs = [trip, exchanged].map(version => {
    own_browser = "with sack {version.sack_on(:inner_left) else -1}"
    tab = open_with_kept(version, marks_on([("AC", 5)]), browser: own_browser)
    tab.resize(side, side)
    tab.click(css(".title .primary"))
    tab
  })

  wait(300ms)
  hanging = trip.craft.locate(hook_point(:inner_left)) - Vector { y: 2.0 }
  for base in [hanging, Vector { x, y: trip.canyon.floor_at(x) }] {
    looks = tabs.map(tab => beside_letter().map(((across, up)) => {
      color_of(tab, Camera.following(trip), base.x + across, base.y + up)
    }))

    expect looks[0].has(burlap) and looks[0] == looks[1]
  }
}

// Flies on, with a camera that keeps in step with the page's.
fn follow(edit player: Player, edit camera: Camera, controls: Controls, frames: Int) {
  for _ in 0..frames {
    player.hold(controls, 100ms)
    camera.ease_toward(Camera.following(player.trip), 0.1)
  }
}

// The color of a point in the lander's own frame.
fn color_on_lander(player: Player, camera: Camera, x: F64, y: F64) -> (Int, Int, Int) {
  at = player.trip.craft.locate(Vector { x, y })
  color_of(player.tab, camera, at.x, at.y)
}

test "the pointers are green while a landing would be gentle, and red once it's too fast" {
  set_time_limit(120s)
  var player = Player(1), camera = Camera.following(Trip(1))
  player.tab.resize(side, side)
  follow(edit player, edit camera, lift, frames: 5)
  follow(edit player, edit camera, Controls {}, frames: 20)
  slow = color_on_lander(player, camera, 7.3, 0.0)
  expect gauge(player.tab, "speed") < 3.5 and slow.1 > slow.0 + 40

  follow(edit player, edit camera, Controls {}, frames: 10)
  fast = color_on_lander(player, camera, 7.3, 0.0)
  expect gauge(player.tab, "speed") > 3.5 and fast.0 > fast.1 + 90
}

test "the heavy side is drawn low, with the longer flame, and its sack is seen to fall" {
  set_time_limit(120s)
  var player = Player(1), camera = Camera.following(Trip(1))
  player.tab.resize(side, side)
  player.hang(1, :outer_right)
  follow(edit player, edit camera, lift, frames: 15)

  // At a lean of 19°, the tops of the engines have swung from (±4.2, 0.85) to these two places.
  expect player.tab.texts(css("#lean")) == ["19° right"]
  middle = player.trip.craft.position
  expect color_of(player.tab, camera, middle.x + 4.25, middle.y - 0.56) == engine_cream
  expect color_of(player.tab, camera, middle.x - 3.69, middle.y + 2.17) == engine_cream
  expect color_of(player.tab, camera, middle.x + 3.69, middle.y + 2.17) != engine_cream

  // Only the longer flame reaches this far, and a flame has all the red that there is.
  expect color_on_lander(player, camera, 4.2, -4.6).0 == 255
  expect color_on_lander(player, camera, -4.2, -4.6).0 < 255

  base = player.trip.fall_from(:outer_right)[50]
  player.drop(:outer_right)
  follow(edit player, edit camera, lift, frames: 5)
  expect color_of(player.tab, camera, base.x, base.y + 1.05) == burlap
}

// Whether a sack stands this far from the middle of the depot's pad, once the camera has settled.
fn stands_at_depot(tab: BrowserTab, trip: Trip, offsets: [F64]) -> List<Bool> {
  (camera, depot) = (Camera.following(trip), trip.canyon.depot)
  offsets.map(offset => color_of(tab, camera, depot.x + offset, depot.y + 1.05) == burlap)
}

test "sacks that were carried in leave their spot on the pad, and line up by the office" {
  set_time_limit(120s)
  (sacks, first, last) = each(("A", 7.0, 7.0), (all_nine, 2.2, 15.0))
  var trip = nearly_home(5, :pure).on_pad(sacks, -6.0).trip()
  tab = carry_on_with(trip)
  tab.resize(side, side)
  wait(4s)
  hold(edit trip, Controls {}, 1s)
  expect stands_at_depot(tab, trip, [-6.0, first, last, last + 1.6]) == [false, true, true, false]
}

test "a sack that's falling onto the pad is carried in as the feet touch, and one beside it falls on" {
  set_time_limit(120s)
  trip = Setup(1).hung("AB").burned(40).at_depot(-14.0).raised(0.1).trip()
  var player = Player.carrying_on(trip, side, side), camera = Camera.following(trip)
  for letter in ["A", "B"] { player.tab.click("Drop sack {letter}") }
  falls = [Hook.outer_left, :inner_left].map(hook => trip.fall_from(hook))
  for hook in Hook.all { player.trip.drop(hook) }

  // The lander is home after 0.3 s, and the sacks would take 0.8 s to land.
  follow(edit player, edit camera, Controls {}, frames: 4)
  expect player.trip.phase == :home
  shown = falls.map(fall => color_of(player.tab, camera, fall[40].x, fall[40].y + 1.05) == burlap)
  expect shown == [true, false]
  depot = player.trip.canyon.depot
  expect color_of(player.tab, camera, depot.x + 7.0, depot.y + 1.05) == burlap
}

test "on a phone, either way up, every control is on the screen and clear of the others" {
  set_time_limit(120s)
  (width, height) = each((360, 640), (740, 360))
  tab = open_canyon(5)
  tab.resize(width, height)
  tab.press("e")
  expect_controls_fit(tab, width, height)
}

test "a tab can be closed in flight, with the real engines sounding" {
  set_time_limit(120s)
  tab = open_canyon(1)
  hold_lift(tab, 500ms)
  expect gauge(tab, "speed") > 0.0
  tab.close()
  wait(1s)
}
