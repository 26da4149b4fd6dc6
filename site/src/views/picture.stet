import browser

// A canvas that asks to be painted when it appears, and again whenever its subject changes or the
// browser has wiped it, as it does when its graphics restart.
pub view Picture<T: Equal + Owned + Copy>(subject: T, on.paint: HTMLCanvasElement, ...canvas) {
  var surface: HTMLCanvasElement? = none

  task repaint {
    restart on @surface is none, subject

    // A new size wipes the canvas, so that has to be drawn first.
    await next_draw()
    canvas = @surface else return
    loop {
      on.paint(canvas)
      _ = await canvas.next_contextrestored()
    }
  }

  <canvas role="img" on.mount={@surface = element} ...></canvas>
}
