import browser

// A canvas that asks to be painted when it appears, and again whenever its subject changes.
pub view Picture<T: Equal + Owned + Copy>(subject: T, on.paint: HTMLCanvasElement, ...canvas) {
  var surface: HTMLCanvasElement? = none

  task repaint {
    restart on @surface is none, subject

    // A new size wipes the canvas, so that has to be drawn first.
    await next_draw()
    if @surface is some(surface) { on.paint(surface) }
  }

  <canvas role="img" on.mount={@surface = element} ...></canvas>
}
