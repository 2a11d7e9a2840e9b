// The canvas, and the loop that paints it.
import browser
import ./levels { levels }
import ./scene/picture { Picture }
import ./scene/pose { poses_of }
import ./scene/camera { Camera }
import ./scene/paint { Pen }

pub view Stage() {
  <canvas role="img" aria-label="A campfire" on.mount={await animate(element)}></canvas>
}

fn animate(canvas: HTMLCanvasElement) {
  pen = canvas.get_context("2d") else return
  loop {
    now = await Window.next_frame()
    picture = Picture {
      night: 0.0,
      seconds: now / 1000.0,
      poses: poses_of(levels[0].start.sections),
    }

    picture.draw(pen, aim_camera(canvas, pen))
  }
}

// Fits the canvas to its box, and sets the pen to draw in the scene's units.
fn aim_camera(canvas: HTMLCanvasElement, pen: Pen) -> Camera {
  camera = Camera(F64(canvas.client_width), F64(canvas.client_height))

  // Past two pixels to a point, a phone works harder for a picture that looks the same.
  density = min(window.device_pixel_ratio, 2.0)
  width = (camera.width * density).to_int_clamped()
  height = (camera.height * density).to_int_clamped()
  if canvas.width != width or canvas.height != height {
    canvas.width = width
    canvas.height = height
  }

  scale = camera.scale * density
  pen.set_transform(scale, 0, 0, scale, camera.x * density, camera.y * density)
  pen.line_cap = :round
  pen.line_join = :round
  camera
}
