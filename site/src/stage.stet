// The canvas.
import browser
import ./paint/camera { Camera }
import ./paint/scene { Ambience, Scene }
import ./rules/attempt { Attempt }
import ./rules/roster { Job }
import ./rules/seed
import ./rules/tray { Settings }

fn animate(canvas: HTMLCanvasElement) {
  pen = canvas.get_context("2d") else return
  picture = Scene {
    plant: Attempt(Job.first_light.mission(0), seed.station_stock),
    settings: Settings { brightness: 100 },
  }

  var ambience = Ambience {}
  var last_frame = await Window.next_frame()
  loop {
    now = await Window.next_frame()
    if not Window.matches_media("(prefers-reduced-motion: reduce)") {
      ambience.advance(min(now - last_frame, 100.0) / 1000.0, picture.settings.spin)
    }

    last_frame = now
    scene.paint(pen, fit(canvas, pen), picture, ambience)
  }
}

// Matches the canvas to the screen's own pixels, and sets the pen to draw in millimeters.
fn fit(canvas: HTMLCanvasElement, pen: CanvasRenderingContext2D) -> Camera {
  lens = Camera { width: F64(canvas.client_width), height: F64(canvas.client_height) }
  density = min(window.device_pixel_ratio, 2.0)
  width = (lens.width * density).round().to_int_clamped(1, 8192)
  height = (lens.height * density).round().to_int_clamped(1, 8192)
  if canvas.width != width { canvas.width = width }
  if canvas.height != height { canvas.height = height }

  scale = lens.pixels_per_mm() * density
  pen.set_transform(scale, 0, 0, scale, F64(width) / 2.0, F64(height) / 2.0)
  lens
}

pub view Stage() {
  <div class="stage">
    <canvas role="img" aria-label="The tray" on.mount={await animate(element)}></canvas>
  </div>
}
