// Puts the whole picture together, from back to front.
import browser
import ../rules/cargo { Hook }
import ../rules/craft { Craft }
import ../rules/trip { Trip }
import ./camera { Frame }
import ./guides { draw_guides }
import ./lander { draw_flames, draw_lander }
import ./particles { Particles }
import ./pen { Pen }
import ./rock { draw_rock, draw_tunnel_walls }
import ./sacks { SackMotion, draw_sacks }
import ./sites { draw_sites }
import ./sky { draw_sky }

pub data Scene {
  trip: read Trip,
  sack_motion: read SackMotion,
  particles: read Particles,
  picked: Hook?,
  spare_ms: F64,
}

pub fn draw_scene(pen: Pen, frame: Frame, scene: Scene) {
  trip = scene.trip

  // Frames fall between steps, so the lander is drawn where it would have got to by now.
  drift = if trip.phase == :flying { scene.spare_ms / 1000.0 } else { 0.0 }
  craft = Craft { ..trip.craft, position: trip.craft.position + trip.craft.velocity * drift }
  draw_sky(pen, frame, trip.seed())

  pen.save()
  enter_canyon(pen, frame)
  draw_tunnel_walls(pen, frame, trip.canyon)
  draw_flames(pen, craft, trip.throttle, frame.time)
  draw_rock(pen, frame, trip.canyon)
  draw_sites(pen, frame, trip.canyon)
  draw_lander(pen, craft, frame.time, is_wrecked: trip.phase == :wrecked)
  draw_sacks(pen, trip, craft, scene.sack_motion, scene.picked)
  scene.particles.draw(pen)
  if trip.phase == :flying { draw_guides(pen, craft, trip.canyon) }
  pen.restore()
}

// From here on the pen works in meters, with y pointing up.
pub fn enter_canyon(pen: Pen, frame: Frame) {
  scale = frame.pixels_per_meter()
  pen.translate(frame.width / 2.0, frame.height / 2.0)
  pen.scale(scale, -scale)
  pen.translate(-frame.camera.center.x, -frame.camera.center.y)
  pen.line_join = :round
  pen.line_cap = :round
}
