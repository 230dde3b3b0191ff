// Puts the whole picture together, from back to front.
import browser
import ../rules/trip { Trip }
import ./camera { Frame }
import ./pen { Pen }
import ./rock { draw_rock }
import ./sites { draw_sites }
import ./sky { draw_sky }

pub fn draw_scene(pen: Pen, frame: Frame, trip: Trip) {
  draw_sky(pen, frame, trip.seed())

  pen.save()
  enter_canyon(pen, frame)
  draw_rock(pen, frame, trip.canyon)
  draw_sites(pen, frame, trip.canyon)
  pen.restore()
}

// From here on the pen works in meters, with y pointing up.
fn enter_canyon(pen: Pen, frame: Frame) {
  scale = frame.pixels_per_meter()
  pen.translate(frame.width / 2.0, frame.height / 2.0)
  pen.scale(scale, -scale)
  pen.translate(-frame.camera.center.x, -frame.camera.center.y)
  pen.line_join = :round
  pen.line_cap = :round
}
