// The canvas that shows the griddle.
import browser
import ./orders { menu }
import ./paint/scene { Scene }

fn animate(canvas: HTMLCanvasElement) {
  pen = canvas.get_context("2d") else return
  loop {
    now = await Window.next_frame()
    match_screen(canvas)
    scene.paint(pen, Scene { griddle: menu[11].start, seconds: now / 1000.0 })
  }
}

// One pixel of canvas for each pixel of screen keeps the lines sharp.
fn match_screen(canvas: HTMLCanvasElement) {
  pixels = (F64(canvas.client_width) * window.device_pixel_ratio).to_int_clamped(1, 2048)
  if canvas.width != pixels {
    canvas.width = pixels
    canvas.height = pixels
  }
}

pub view Board() {
  <canvas
    id="griddle"
    role="img"
    aria-label="The griddle"
    on.mount={await animate(element)}
  ></canvas>
}
