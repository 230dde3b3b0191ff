// The canvas, which fills the window and is painted on every frame.
import browser
import ./picture/camera { Camera, Frame }
import ./picture/scene { draw_scene }
import ./rules/trip { Trip }

var trip = Trip(1)

pub view Stage() {
  <canvas role="img" aria-label="The canyon" on.mount={await animate(element)}></canvas>
}

fn animate(canvas: HTMLCanvasElement) {
  pen = canvas.get_context("2d") else return
  loop {
    now = await Window.next_frame()
    (width, height) = Window.size()
    ratio = fit(canvas, width, height)
    pen.set_transform(ratio, 0, 0, ratio, 0, 0)
    camera = Camera.following(@trip)
    draw_scene(
      pen,
      Frame { camera, width: F64(max(width, 1)), height: F64(max(height, 1)), time: now / 1000.0 },
      @trip,
    )
  }
}

// Gives the canvas the screen's own pixels, within reason, and returns how many go to a CSS pixel.
fn fit(canvas: HTMLCanvasElement, width: Int, height: Int) -> F64 {
  ratio = min(window.device_pixel_ratio, 2.0)
  across = (F64(width) * ratio).ceil().to_int_clamped(1, 8192)
  down = (F64(height) * ratio).ceil().to_int_clamped(1, 8192)
  if canvas.width != across { canvas.width = across }
  if canvas.height != down { canvas.height = down }
  ratio
}
