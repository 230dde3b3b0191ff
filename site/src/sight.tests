// What the panels leave in sight.
import test_tabs { BoundingBox, BrowserTab, css, wait }
import ./playing { BlankEasel, Player, SilentSpeaker, expect_controls_fit, open_with_kept }
import ./rules/canyon { Pad }
import ./rules/craft { Controls }
import ./rules/landing { at_rest, clearance }
import ./rules/trip { Trip, hook_point }
import ./rules/vector { Vector }
import ./sound { Speaker }
import ./stage { Easel }

with test_tabs, Easel = BlankEasel {}, Speaker = SilentSpeaker {}

// A part of the picture, by two opposite corners in meters.
data Part { name: Text, from: Vector, to: Vector }

fn sack_above(base: Vector, name: Str) -> Part {
  Part { name, from: base - Vector { x: 0.7 }, to: base + Vector { x: 0.7, y: 1.7 } }
}

// The lander and its sacks, and for the last 3 m the ground and the sacks beside it.
fn needed_parts(trip: Trip) -> List<Part> {
  craft = trip.craft
  var parts = List<Part>()
  for (x, y) in [(0.0, 2.3), (4.6, 1.1), (4.6, -0.5), (2.7, -2.5)] {
    (from, to) = (craft.locate(Vector { x: -x, y }), craft.locate(Vector { x, y }))
    parts.push(Part { name: "the lander", from, to })
  }

  is_low = clearance(craft, trip.canyon) <= 3.0
  if is_low {
    (left, right) = (craft.position.x - 4.6, craft.position.x + 4.6)
    parts.push(Part {
      name: "the ground",
      from: Vector { x: left, y: trip.canyon.floor_at(left) },
      to: Vector { x: right, y: trip.canyon.floor_at(right) - 0.3 },
    })
  }

  for place in trip.places() {
    if place is :hook(hook) {
      parts.push(sack_above(craft.locate(hook_point(hook)) - Vector { y: 2.0 }, "a hung sack"))
    } else if place is :ground(x, _) and is_low {
      base = Vector { x, y: trip.canyon.floor_at(x) }
      if (base - craft.position).length() <= 14.0 { parts.push(sack_above(base, "a lying sack")) }
    }
  }

  parts
}

// The parts that are behind a panel or off the screen, in the last frame that was painted.
fn hidden_parts(tab: BrowserTab, trip: Trip, width: Int, height: Int) -> List<Text> {
  camera = Easel.paint.calls.last()?.args.camera else panic("nothing was painted")
  scale = F64(width * height).sqrt() / camera.span
  panels = tab.bounding_boxes(css(".cockpit .panel, .cockpit button, .heading"))
  needed_parts(trip).filter_map(part => {
    (a, b) = ((part.from - camera.center) * scale, (part.to - camera.center) * scale)
    box = BoundingBox {
      x: F64(width) / 2.0 + min(a.x, b.x),
      y: F64(height) / 2.0 - max(a.y, b.y),
      width: (a.x - b.x).abs() + 0.1,
      height: (a.y - b.y).abs() + 0.1,
    }

    is_inside = box.x >= 0.0 and box.x + box.width <= F64(width)
    if is_inside and not panels.any(panel => panel.overlaps(box)) { none } else { some(part.name) }
  })
}

// A trip that's sinking onto the middle of a pad from 4 m, with sacks A and B on the outer hooks.
fn above(start: Trip, pad: Pad) -> Trip {
  var snapshot = start.snapshot()
  (snapshot.places[0], snapshot.places[1]) = (:hook(:outer_left), :hook(:outer_right))
  (snapshot.craft, snapshot.phase) = (at_rest(start.canyon, pad.x), :flying)
  snapshot.craft.position.y += 4.0
  Trip.restored(snapshot) else panic("it's a fair trip")
}

// Carries a trip on, with the page's frames in step with the player's copy of it.
fn flying(trip: Trip, width: Int, height: Int, has_touch_screen: Bool = true) -> Player {
  tab = open_with_kept(trip, Map(), has_touch_screen)
  tab.resize(width, height)
  wait(300ms)
  tab.click(css(".title .primary"))
  if trip.phase == :flying { tab.click("Carry on") }
  Player { tab, trip }
}

fn sink_for_a_frame(edit player: Player) {
  player.hold(Controls { is_lifting: player.trip.craft.velocity.y < -2.0 }, 100ms)
}

const phones = [(320, 568), (375, 553), (360, 640), (390, 664)]

test "on a small phone, the lander and the depot's pad are in sight all the way down" {
  set_time_limit(5m)
  (width, height) = phones[each(0..phones.size)]
  var player = flying(above(Trip(1), Trip(1).canyon.depot), width, height)
  while player.trip.phase == :flying {
    expect player.tab.has_text(css(".advice"), "A sack dropped on the pad is carried in.")
    expect_controls_fit(player.tab, width, height)
    sink_for_a_frame(edit player)
    expect hidden_parts(player.tab, player.trip, width, height) == []
  }

  expect player.trip.phase == :home
}

test "so are the sacks on the ground, after a landing at a dig" {
  set_time_limit(5m)
  (width, height) = phones[each(0..phones.size)]
  var player = flying(above(Trip(5, :mixed), Trip(5).canyon.digs[1]), width, height)
  while player.trip.phase == :flying { sink_for_a_frame(edit player) }
  for _ in 0..4 {
    expect hidden_parts(player.tab, player.trip, width, height) == []
    player.hold(Controls {}, 1s)
  }

  expect player.tab.count(css(".touchdown, .advice, .nearby button")) == 4
  expect_controls_fit(player.tab, width, height)
}
