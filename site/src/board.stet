// The canvas that shows the griddle.
import browser
import ./aiming
import ./paint/scene
import ./stage

fn animate(canvas: HTMLCanvasElement) {
  pen = canvas.get_context("2d") else return
  var last_frame = await Window.next_frame()
  loop {
    now = await Window.next_frame()

    // A hidden tab gets no frames, so the gap is limited.
    step = min(now - last_frame, 250.0) / 1000.0
    last_frame = now
    match_screen(canvas)
    scene.paint(pen, stage.advance(step))
  }
}

// One pixel of canvas for each pixel of screen keeps the lines sharp.
fn match_screen(canvas: HTMLCanvasElement) {
  pixels = (F64(canvas.client_width) * window.device_pixel_ratio).to_int_clamped(1, 2048)
  if canvas.width != pixels {
    canvas.width = pixels
    canvas.height = pixels
  }
}

pub view Board() {
  <canvas
    id="griddle"
    role="img"
    aria-label="The griddle"
    class.aiming={aiming.aim is not none}
    on.pointerdown={aiming.press(event)}
    on.pointermove={aiming.follow(event)}
    on.pointerup={aiming.release(event)}
    on.pointercancel={aiming.interrupt(event)}
    on.pointerleave={aiming.leave()}
    on.mount={await animate(element)}
  ></canvas>
}
