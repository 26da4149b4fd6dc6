// A strain's portrait, painted in its own ink and dripping in its own pattern.
import browser
import math { pi, tau }
import random { Rng }
import ../rules/genes { Drip }
import ../rules/geometry { Point }
import ../rules/inks { Ink }
import ./brush { Pen, between, near }
import ./color { Color }

// A portrait is a square of this size.
pub const size = 150.0
pub const paper = Color(0xfffcf3)

type Bell { half_width: F64, top: F64, rim: F64, shoulder: F64, tilt: F64 }

pub fn paint(canvas: HTMLCanvasElement, ink: Ink, seed: Int) {
  pen = brush.start(canvas, size) else return
  pen.translate(size / 2.0, 0)
  draw(pen, ink, seed)
}

// A stroke of the ink, with its two drips hanging from it, for the chart.
pub fn paint_swatch(canvas: HTMLCanvasElement, ink: Ink) {
  pen = brush.start(canvas, 50.0) else return
  var rng = random.new(1)
  pen.fill_style = color.of_shade(ink.shade).css()
  pen.stroke_style = color.of_shade(ink.shade).css()
  brush.line(pen, Point(9.0, 9.0), Point(41.0, 9.0), 10.0)
  draw_drip(pen, ink.pattern.first, Point(14.0, 13.0), 29.0, edit rng)
  draw_drip(pen, ink.pattern.second, Point(34.0, 13.0), 29.0, edit rng)
}

// Draws downward from the pen's origin. The seed gives each strain a figure of its own.
pub fn draw(pen: Pen, ink: Ink, seed: Int) {
  var rng = random.new(seed)
  shade = color.of_shade(ink.shade)
  bell = Bell {
    half_width: between(edit rng, 42.0, 54.0),
    top: between(edit rng, 6.0, 13.0),
    rim: between(edit rng, 60.0, 70.0),
    shoulder: between(edit rng, 0.5, 0.8),
    tilt: between(edit rng, -6.0, 6.0),
  }

  draw_stem(pen, bell, shade, edit rng)
  draw_wash(pen, bell, shade, edit rng)
  draw_pleats(pen, bell, shade, edit rng)

  // The two parents' drips take turns along the rim, and leave the stem clear.
  for count, across in [-0.97, -0.72, -0.47, -0.24, 0.24, 0.47, 0.72, 0.97] {
    pen.fill_style = shade.css(between(edit rng, 0.8, 1.0))
    pen.stroke_style = shade.css(0.85)
    drip = if count % 2 == 0 { ink.pattern.first } else { ink.pattern.second }
    draw_drip(pen, drip, bell.on_rim(across), between(edit rng, 30.0, 66.0), edit rng)
  }
}

// `across` goes from -1 at the left of the rim to 1 at its right.
fn Bell.on_rim(self, across: F64) -> Point {
  Point(across * @half_width, @rim + 7.0 * (across * pi / 2.0).cos() + across * @tilt * 0.4)
}

// Adds the curve from the crown down to a point on the rim.
fn Bell.trace_side(self, pen: Pen, across: F64) {
  end = @on_rim(across)
  pen.move_to(@tilt, @top)
  pen.bezier_curve_to(@tilt + end.x * @shoulder, @top, end.x * 0.62, end.y - 18.0, end.x, end.y)
}

fn draw_stem(pen: Pen, bell: Bell, shade: Color, edit rng: Rng) {
  foot = Point(bell.tilt, 141.0)
  pen.fill_style = shade.css(0.13)
  for _ in 0..6 {
    brush.oval(
      pen,
      Point(between(edit rng, -22.0, 22.0), between(edit rng, 140.0, 144.0)),
      between(edit rng, 12.0, 30.0),
      3.0,
    )
  }

  pen.begin_path()
  pen.move_to(-3, bell.rim)
  pen.quadratic_curve_to(-3.0 - foot.x * 0.4, 115, foot.x - 6.0, foot.y)
  pen.quadratic_curve_to(foot.x, foot.y + 4.0, foot.x + 6.0, foot.y)
  pen.quadratic_curve_to(3.0 - foot.x * 0.4, 115, 3, bell.rim)
  pen.fill_style = paper.toward(shade, 0.1).css()
  pen.fill()
  pen.stroke_style = shade.css(0.85)
  pen.line_width = 0.8
  pen.stroke()
}

// Several thin coats that don't quite line up, as a brush would leave them.
fn draw_wash(pen: Pen, bell: Bell, shade: Color, edit rng: Rng) {
  wash = pen.create_linear_gradient(0, bell.top, 0, bell.rim)
  wash.add_color_stop(0, shade.css(0.14))
  wash.add_color_stop(0.35, shade.css(0.08))
  wash.add_color_stop(0.7, shade.css(0.35))
  wash.add_color_stop(1, shade.css(0.9))
  pen.fill_style = wash
  for _ in 0..3 {
    coat = Bell { ..bell, shoulder: bell.shoulder + between(edit rng, -0.08, 0.08) }
    pen.begin_path()
    for side in [-1.0, 1.0] {
      coat.trace_side(pen, side)
      for step in reverse 0..12 {
        point = coat.on_rim(side * F64(step) / 12.0)
        pen.line_to(point.x, point.y + F64(step % 2) * between(edit rng, 0.0, 4.0))
      }
    }

    pen.fill()
  }
}

fn draw_pleats(pen: Pen, bell: Bell, shade: Color, edit rng: Rng) {
  for step in -9..=9 {
    is_outline = step.abs() == 9
    pen.stroke_style = shade.css(if is_outline { 0.9 } else { between(edit rng, 0.15, 0.5) })
    pen.line_width = if is_outline { 0.9 } else { 0.4 }
    pen.begin_path()
    bell.trace_side(pen, F64(step) / 9.0)
    pen.stroke()
  }

  pen.fill_style = paper.css(0.85)
  for _ in 0..16 {
    brush.oval(
      pen,
      near(edit rng, Point(bell.tilt * 0.6, bell.top + 23.0), 19.0),
      between(edit rng, 0.8, 2.4),
      0.9,
    )
  }
}

fn draw_drip(pen: Pen, drip: Drip, from: Point, length: F64, edit rng: Rng) {
  match drip {
    :runs => draw_run(pen, from, length, between(edit rng, 1.8, 3.0))
    :beads => draw_beads(pen, from, length, edit rng)
    :spatter => draw_spatter(pen, from, length, edit rng)
    :feather => draw_feather(pen, from, length, edit rng)
  }
}

fn draw_run(pen: Pen, from: Point, length: F64, bulb: F64) {
  (x, end) = (from.x, from.y + length)
  pen.begin_path()
  pen.move_to(x - 2.6, from.y - 1.0)
  pen.bezier_curve_to(x, from.y + 6.0, x, end - 12.0, x - bulb, end)
  pen.arc(x, end, bulb, pi, 0, true)
  pen.bezier_curve_to(x, end - 12.0, x, from.y + 6.0, x + 2.6, from.y - 1.0)
  pen.fill()
}

fn draw_beads(pen: Pen, from: Point, length: F64, edit rng: Rng) {
  var fallen = 2.0
  while fallen < length {
    radius = 1.1 + 1.9 * fallen / length + between(edit rng, -0.3, 0.3)
    brush.dot(pen, Point(from.x, from.y + fallen + radius), radius)
    fallen += 2.0 * radius + 2.2
  }
}

fn draw_spatter(pen: Pen, from: Point, length: F64, edit rng: Rng) {
  for share in [0.35, 0.9] {
    splash = near(edit rng, Point(from.x * (1.0 + share * 0.12), from.y + length * share), 3.0)
    radius = between(edit rng, 1.2, 3.2)
    brush.dot(pen, splash, radius)
    for _ in 0..9 {
      brush.line(
        pen,
        splash,
        splash.moved(rng.float() * tau, radius * between(edit rng, 1.3, 2.4)),
        0.55,
      )
      brush.dot(pen, near(edit rng, splash, 10.0), between(edit rng, 0.2, 0.7))
    }
  }
}

fn draw_feather(pen: Pen, from: Point, length: F64, edit rng: Rng) {
  barbs = 16
  var at = from, heading = pi / 2.0 - from.x * 0.003
  for count in 1..=barbs {
    next = at.moved(heading, length / F64(barbs))
    brush.line(pen, at, next, 0.7)
    span = 1.5 + 6.5 * (F64(count) / F64(barbs) * pi).sin()
    for side in [-1.0, 1.0] {
      brush.line(pen, next, next.moved(heading + side * between(edit rng, 0.6, 0.9), span), 0.38)
    }

    at = next
    heading += between(edit rng, -0.07, 0.07)
  }
}
