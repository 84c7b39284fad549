// The canvas.
import browser
import ./banner { Banner }
import ./clock
import ./paint/confetti { paint_confetti }
import ./paint/picture
import ./play
import ./pointer
import ./workshop
import ./world

pub view Stage() {
  <div class="stage" id="ramp">
    <canvas
      role="img"
      aria-label="The ramp"
      class.grabbable={pointer.can_grab}
      class.sighting={play.session?.phase() is some(:jammed(_))}
      on.pointerdown={pointer.press(event)}
      on.pointermove={pointer.move(event)}
      on.pointerup={pointer.release(event)}
      on.pointercancel={pointer.cancel(event)}
      on.mount={await animate(element)}
    ></canvas>
    if play.session is some(session) {
      <Banner session={session}/>
    } else {
      <p class="caption">"Drag a piece to move it, or its knob to resize it"</p>
    }
  </div>
}

fn animate(canvas: HTMLCanvasElement) {
  pen = canvas.get_context("2d") else return
  var last_frame = await Window.next_frame()
  loop {
    now = await Window.next_frame()
    is_motion_reduced = Window.matches_media("(prefers-reduced-motion: reduce)")
    clock.pass_time((now - last_frame) / 1000.0, is_motion_reduced)
    last_frame = now
    fit_to_screen(canvas, pen)
    if play.session is some(session) {
      picture.paint(pen, session, play.camera)
    } else if workshop.draft is some(draft) {
      picture.paint_workshop(pen, draft.design, workshop.chosen)
    }

    if play.seconds_since_cleared > 0.0 and not is_motion_reduced {
      paint_confetti(pen, play.seconds_since_cleared)
    }
  }
}

// Gives the canvas a pixel for each of the screen's, and has the pen use the world's units.
fn fit_to_screen(canvas: HTMLCanvasElement, pen: CanvasRenderingContext2D) {
  pixels = (F64(canvas.client_width) * window.device_pixel_ratio).to_int_clamped(100, 1600)
  scale = F64(pixels) / world.width
  rows = (world.height * scale).to_int_clamped(100, 1800)
  if canvas.width != pixels { canvas.width = pixels }
  if canvas.height != rows { canvas.height = rows }
  pen.set_transform(scale, 0, 0, scale, 0, 0)
}
