// The canvas, the pointer on it, and the loop that paints it.
import browser
import router
import ./director
import ./draft
import ./game
import ./hand { Cursor, Spot }
import ./scene/camera { Camera }
import ./scene/paint { Pen }
import ./toolbox
import ./wording { describe_piece, describe_scene, describe_square }
import ./workshop

// The pointer that's down. Other fingers are ignored until it lifts.
var pressing: Int? = none

// On a short screen, the canvas is wholly in sight only from the top of the page. After a reload or
// a pasted link, Stet puts the page back where it was, and holds it against a plain scroll. Going
// to this same address a frame later ends that and goes to the top, without adding to the history.
task show_opened_fire {
  run while not workshop.is_open
  restart on game.openings

  _ = await Window.next_frame()
  if safe_href(router.url) is some(here) { router.push(here) }
}

// This comes after the scroll that gives a win's button the focus, and before that's been seen.
task show_win {
  run while game.outcome == :won and not workshop.is_open

  Window.scroll("html", 0, 0)
}

pub view Canvas() {
  live cursor = if game.is_undecided { game.hand.cursor(game.heap) } else { Cursor.plain }

  live scene = if workshop.is_open {
    describe_scene(draft.design.heap, draft.design.kettle)
  } else {
    describe_scene(game.heap, game.fire.kettle)
  }

  <canvas
    role="img"
    aria-label={@scene}
    class="cursor-{@cursor.name}"
    class.building={workshop.is_open}
    on.pointerdown={press(event)}
    on.pointermove={move(event)}
    on.pointerup={release(event)}
    on.pointercancel={cancel(event)}
    on.pointerleave={cancel(event)}
    on.mount={await animate(element)}
  ></canvas>
  <p class="chosen sr-only" aria-live="polite">
    if workshop.is_open {
      {describe_square(draft.design.heap, toolbox.column, toolbox.row)}
      if toolbox.is_tool_down and toolbox.tool == :log { " A log has been begun." }
    } else if game.hand.piece(game.heap) is some(piece) {
      {describe_piece(game.heap, piece)}
    }
  </p>
}

fn is_followed(event: PointerEvent) -> Bool { @pressing is none or @pressing == event.id }

fn spot_of(event: PointerEvent) -> Spot {
  Camera(event.width, event.height).spot_at(event.x, event.y)
}

fn press(event: PointerEvent) {
  if event.button != 0 or not is_followed(event) { return }
  @pressing = event.id
  if workshop.is_open { toolbox.press(spot_of(event)) } else { game.press(spot_of(event)) }
}

fn move(event: PointerEvent) {
  if not is_followed(event) { return }
  if workshop.is_open { toolbox.move_to(spot_of(event)) } else { game.move_to(spot_of(event)) }
}

fn release(event: PointerEvent) {
  if @pressing != event.id { return }
  @pressing = none
  if workshop.is_open { toolbox.release() } else { game.release() }
}

fn cancel(event: PointerEvent) {
  if not is_followed(event) { return }
  @pressing = none
  if workshop.is_open { toolbox.let_go() } else { game.let_go() }
}

fn animate(canvas: HTMLCanvasElement) {
  pen = canvas.get_context("2d") else return
  var picture = director.first_picture()
  var last_frame = await Window.next_frame()
  loop {
    now = await Window.next_frame()

    // A hidden tab gets no frames, so a long gap counts as a short one.
    director.advance(edit picture, min(now - last_frame, 250.0) / 1000.0)
    last_frame = now
    picture.draw(pen, aim_camera(canvas, pen))
  }
}

// Fits the canvas to its box, and sets the pen to draw in the scene's units.
fn aim_camera(canvas: HTMLCanvasElement, pen: Pen) -> Camera {
  camera = Camera(F64(canvas.client_width), F64(canvas.client_height))

  // Past two pixels to a point, a phone works harder for a picture that looks the same.
  density = min(window.device_pixel_ratio, 2.0)
  width = (camera.width * density).to_int_clamped()
  height = (camera.height * density).to_int_clamped()
  if canvas.width != width or canvas.height != height {
    canvas.width = width
    canvas.height = height
  }

  scale = camera.scale * density
  pen.set_transform(scale, 0, 0, scale, camera.x * density, camera.y * density)
  pen.line_cap = :round
  pen.line_join = :round
  camera
}
