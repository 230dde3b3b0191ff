// The canvas, and the loop that moves the game on and paints it.
import browser
import ./clock
import ./game
import ./moves
import ./picture/camera { Camera, Frame }
import ./picture/poster { draw_poster }
import ./picture/scene { Scene, draw_scene }
import ./scenery
import ./screens
import ./sight { Ruler }

// A stall counts as no more than this, so the lander never jumps ahead of the player.
const longest_frame_ms = 100.0

pub view Stage() {
  task animate {
    var last_frame = await Window.next_frame()
    loop {
      now = await Window.next_frame()
      clock.advance((now - last_frame).clamp(0.0, longest_frame_ms))
      last_frame = now

      // The panels have to be up to date before they're measured.
      await next_draw()
      if Ruler.clearing() is some(clearing) { scenery.keep_in_sight(clearing) }
      Easel.paint(scenery.camera, now / 1000.0)
    }
  }

  <canvas id="stage" role="img" aria-label="The canyon"></canvas>
}

// Painting is behind a port, so that a test can fly a whole canyon without drawing every frame.
pub port Easel {
  paint(camera: Camera, time: F64)
}

pub data CanvasEasel {}

pub CanvasEasel is Easel {
  fn paint(self, camera: Camera, time: F64) {
    canvas = document.element("canvas#stage")
    pen = canvas.get_context("2d") else return
    (width, height) = Window.size()
    ratio = fit(canvas, width, height)
    pen.set_transform(ratio, 0, 0, ratio, 0, 0)
    frame = Frame { camera, width: F64(max(width, 1)), height: F64(max(height, 1)), time }

    if screens.current == :title { return draw_poster(pen, frame, game.trip) }
    draw_scene(pen, frame, Scene {
      trip: game.trip,
      sack_motion: scenery.sack_motion,
      particles: scenery.particles,
      picked: moves.picked,
      spare_ms: clock.spare_ms,
    })
  }
}

// Gives the canvas the screen's own pixels, within reason, and returns how many go to a CSS pixel.
fn fit(canvas: HTMLCanvasElement, width: Int, height: Int) -> F64 {
  ratio = min(window.device_pixel_ratio, 2.0)
  across = (F64(width) * ratio).ceil().to_int_clamped(1, 8192)
  down = (F64(height) * ratio).ceil().to_int_clamped(1, 8192)
  if canvas.width != across { canvas.width = across }
  if canvas.height != down { canvas.height = down }
  ratio
}
