import browser

// A canvas that asks to be painted when it appears, and again whenever its subject changes.
pub view Picture<T: Equal + Owned + Copy>(subject: T, on.paint: HTMLCanvasElement, ...canvas) {
  var surface: HTMLCanvasElement? = none

  task repaint {
    restart on @surface is none, subject

    if @surface is some(surface) { on.paint(surface) }
  }

  <canvas role="img" on.mount={@surface = element} ...></canvas>
}
