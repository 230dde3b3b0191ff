// The picture behind the title: the lander hovering over a canyon, with one side heavier.
import browser
import ../rules/cargo { Hook }
import ../rules/craft { Craft, Throttle }
import ../rules/trip { Trip, hook_point }
import ../rules/vector { Vector }
import ./camera { Camera, Frame }
import ./lander { draw_flames, draw_lander }
import ./pen { Pen, placed }
import ./rock { draw_rock }
import ./sacks { draw_rope, draw_sack }
import ./scene { enter_canyon }
import ./sites { draw_sites }
import ./sky { draw_sky }

pub fn draw_poster(pen: Pen, window: Frame, trip: Trip) {
  time = window.time
  spot = Vector { x: trip.canyon.digs[0].x + 4.0, y: 8.5 }

  // The title is beside the lander in a wide window, and above and below it in a tall one.
  offset = if window.width > window.height {
    Vector { x: -7.0, y: -0.5 }
  } else {
    Vector { y: -2.0 }
  }

  frame = Frame { ..window, camera: Camera { center: spot + offset, span: 29.0 } }
  craft = Craft {
    position: spot + Vector { x: (time * 0.5).sin() * 0.4, y: (time * 0.9).sin() * 0.35 },
    angle: 0.2 + (time * 0.8).sin() * 0.05,
  }

  draw_sky(pen, frame, trip.seed())
  pen.save()
  enter_canyon(pen, frame)
  draw_flames(pen, craft, Throttle { left: 0.45, right: 0.8 }, time)
  draw_rock(pen, frame, trip.canyon)
  draw_sites(pen, frame, trip.canyon)
  draw_lander(pen, craft, time)
  for hook in [Hook.outer_left, Hook.outer_right] {
    placed(pen, craft.locate(hook_point(hook)), (time * 1.7).sin() * 0.08, () => {
      draw_rope(pen)
      draw_sack(pen, "?")
    })
  }

  pen.restore()
}
