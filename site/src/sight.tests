// What the panels leave in sight.
import random { Rng }
import test_tabs { BoundingBox, BrowserTab, css, wait }
import ./playing { BlankEasel, Player, SilentSpeaker, expect_controls_fit }
import ./rules/canyon { Canyon, Pad }
import ./rules/cargo { letter_of }
import ./rules/craft { Controls }
import ./rules/landing { clearance }
import ./rules/setup { Setup }
import ./rules/trip { Trip, hook_point }
import ./rules/vector { Vector }
import ./sound { Speaker }
import ./stage { Easel }

with test_tabs, Easel = BlankEasel {}, Speaker = SilentSpeaker {}

// A part of the picture, by two opposite corners in meters.
data Part { name: Text, from: Vector, to: Vector }

fn sack_above(base: Vector, name: Str) -> Part {
  Part { name, from: base - Vector { x: 0.7 }, to: base + Vector { x: 0.7, y: 1.7 } }
}

// The lander and its sacks, and for the last 3 m the ground and the sacks beside it. This checks
// camera.stet's `needed_in_sight`, so it has its own figures on purpose. Don't share them.
fn needed_parts(trip: Trip) -> List<Part> {
  craft = trip.craft
  var parts = List<Part>()
  for (x, y) in [(0.0, 2.3), (4.6, 1.1), (4.6, -0.5), (2.7, -2.5)] {
    (from, to) = (craft.locate(Vector { x: -x, y }), craft.locate(Vector { x, y }))
    parts.push(Part { name: "the lander", from, to })
  }

  is_low = clearance(craft, trip.canyon) <= 3.0
  if is_low {
    (left, right) = (craft.position.x - 4.6, craft.position.x + 4.6)
    parts.push(Part {
      name: "the ground",
      from: Vector { x: left, y: trip.canyon.floor_at(left) },
      to: Vector { x: right, y: trip.canyon.floor_at(right) - 0.3 },
    })
  }

  for place in trip.places() {
    if place is :hook(hook) {
      parts.push(sack_above(craft.locate(hook_point(hook)) - Vector { y: 2.0 }, "a hung sack"))
    } else if place is :ground(x, _) and is_low {
      base = Vector { x, y: trip.canyon.floor_at(x) }
      if (base - craft.position).length() <= 16.0 { parts.push(sack_above(base, "a lying sack")) }
    }
  }

  parts
}

// The parts that are behind a panel or off the screen, in the last frame that was painted.
fn hidden_parts(tab: BrowserTab, trip: Trip, width: Int, height: Int) -> List<Text> {
  camera = Easel.paint.calls.last()?.args.camera else panic("nothing was painted")
  scale = F64(width * height).sqrt() / camera.span
  panels = tab.bounding_boxes(css(".cockpit .panel, .cockpit button, .heading"))
  needed_parts(trip).filter_map(part => {
    (a, b) = ((part.from - camera.center) * scale, (part.to - camera.center) * scale)
    box = BoundingBox {
      x: F64(width) / 2.0 + min(a.x, b.x),
      y: F64(height) / 2.0 - max(a.y, b.y),
      width: (a.x - b.x).abs() + 0.1,
      height: (a.y - b.y).abs() + 0.1,
    }

    is_inside = box.x >= 0.0 and box.x + box.width <= F64(width)
    if is_inside and not panels.any(panel => panel.overlaps(box)) { none } else { some(part.name) }
  })
}

// On a touch screen, sinking onto the middle of a pad from just over 3 m.
fn sinking_onto(pad: Pad, start: Setup, width: Int, height: Int) -> Player {
  trip = start.hung("A--B").at(pad.x).raised(3.2, Vector { y: -2.0 }).trip()
  Player.carrying_on(trip, width, height, has_touch_screen: true)
}

fn sink_for_a_frame(edit player: Player) {
  player.hold(Controls { is_lifting: player.trip.craft.velocity.y < -2.0 }, 100ms)
}

const phones = [(320, 568), (375, 553), (360, 640), (390, 664)]

test "on a small phone, the lander and the depot's pad are in sight all the way down" {
  set_time_limit(5m)
  (width, height) = phones[each(0..phones.size)]
  var player = sinking_onto(Canyon(1).depot, Setup(1), width, height)
  while player.trip.phase == :flying {
    expect player.tab.has_text(css(".advice"), "A sack dropped on the pad is carried in.")
    expect_controls_fit(player.tab, width, height)
    sink_for_a_frame(edit player)
    expect hidden_parts(player.tab, player.trip, width, height) == []
  }

  expect player.trip.phase == :home
}

test "so are the sacks on the ground, after a landing at a dig" {
  set_time_limit(5m)
  (width, height) = phones[each(0..phones.size)]
  var player = sinking_onto(Canyon(5).digs[1], Setup(5, :mixed), width, height)
  while player.trip.phase == :flying { sink_for_a_frame(edit player) }
  for _ in 0..4 {
    expect hidden_parts(player.tab, player.trip, width, height) == []
    player.hold(Controls {}, 1s)
  }

  expect player.tab.count(css(".touchdown, .advice, .nearby button")) == 4
  expect_controls_fit(player.tab, width, height)
}

// A lander that has come down at `x`, with its sacks on hooks or strewn round it.
fn strewn(edit rng: Rng, start: Setup, x: F64) -> Setup {
  var setup = start.at(x).just_landed()
  for sack in 0..9 {
    setup = if sack < 4 and rng.chance(0.6) {
      setup.hung("-".repeat(sack) + letter_of(sack))
    } else {
      setup.dropped(letter_of(sack), x - 15.0 + 30.0 * rng.float())
    }
  }

  setup
}

type Situation = standing | dry | landing | crashing | racing | high

// This canyon has the longest name and seam.
fn any_trip(edit rng: Rng, situation: Situation, is_at_depot: Bool) -> Trip {
  canyon = Canyon(999_816)
  x = if is_at_depot { canyon.depot.x - 17.0 } else { canyon.digs[rng.below(4)].x }
  landed = strewn(edit rng, Setup(999_816, :mixed), x)
  setup = match situation {
    :standing => landed
    :dry => landed.burned(300)
    :landing => landed.raised(3.5, Vector { x: 1.0, y: -1.0 })
    :crashing => landed.raised(12.0, Vector { y: -12.0 })
    :racing => landed.raised(20.0, Vector { x: if is_at_depot { 12.0 } else { -12.0 } })
    :high => landed.raised(50.0, Vector { y: 8.0 })
  }

  setup.trip()
}

// These include each side of every point at which the layout changes.
const windows = [
  (320, 568), (375, 553), (360, 640), (360, 700), (360, 701), (390, 844), (700, 568), (701, 568),
  (701, 641), (768, 1024), (1025, 600), (1366, 650),
]

test "whatever is going on, and in any window from a small phone's up, nothing needed is hidden" {
  set_time_limit(5m)
  case = each(0..2 * Situation.all.size)
  var rng = random.new(case)
  trip = any_trip(edit rng, Situation.all[case / 2], is_at_depot: case % 2 == 1)
  var player = Player.carrying_on(trip, 320, 568, has_touch_screen: true)
  for (width, height) in windows + windows.reversed() {
    player.tab.resize(width, height)
    sink_for_a_frame(edit player)
    expect (width, height, hidden_parts(player.tab, player.trip, width, height))
      == (width, height, [])

    // A pick changes the advice, and four slowed frames make up one.
    if player.trip.is_under_way() and rng.chance(0.3) {
      player.tab.press("{1 + rng.below(4)}")
      wait(300ms)
      player.hold(Controls { is_lifting: player.keys_down.has("up") }, 100ms)
      expect (width, height, hidden_parts(player.tab, player.trip, width, height))
        == (width, height, [])
      if player.tab.count(css(".peg[aria-pressed=true]")) > 0 { player.tab.press("escape") }
    }
  }
}
