import browser
import ../rules/geometry { Point }
import ../rules/inks { Shade }
import ./brush
import ./color

// A bottle for the shelf, which is corked once it has ink in it.
pub fn paint(canvas: HTMLCanvasElement, contents: Shade?) {
  pen = brush.start(canvas, 40.0) else return
  glass = Path2D("M15 9h10v6q10 1 10 9v11q0 4-4 4H9q-4 0-4-4V24q0-8 10-9Z")
  if contents is some(shade) {
    pen.fill_style = "#b58d55"
    pen.fill_rect(16, 3, 8, 9)
    pen.save()
    pen.clip(glass)
    pen.fill_style = color.of_shade(shade).css()
    pen.fill_rect(0, 18, 40, 22)
    pen.restore()
  }

  pen.stroke_style = "#8d8068"
  pen.line_width = 1
  pen.stroke(glass)
  brush.line(pen, Point(14.0, 9.0), Point(26.0, 9.0), 2.0)
  pen.stroke_style = "rgb(255 255 255 / 0.6)"
  brush.line(pen, Point(9.0, 24.0), Point(9.0, 33.0), 1.6)
}
