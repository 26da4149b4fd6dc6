// The view from the window behind the bench, which tells the time of day.
import browser
import math { pi }
import ../rules/geometry { Point }
import ./brush { Pen }
import ./caps
import ./color { Color }

const width = 1200.0
const height = 110.0
const night = Color(0x0d1230)

// How dark it is, from 0 by day to 1 at night.
pub fn darkness(hour: F64) -> F64 {
  (if hour < 12.0 { (6.5 - hour) / 2.5 } else { (hour - 18.5) / 3.0 }).clamp(0.0, 1.0)
}

pub fn paint(canvas: HTMLCanvasElement, hour: F64) {
  pen = brush.start(canvas, width) else return
  dark = darkness(hour)
  air = pen.create_linear_gradient(0, 0, 0, height * 0.8)
  air.add_color_stop(0, Color(0x9cc3d2).toward(night, dark).css())
  air.add_color_stop(
    1,
    Color(0xeeeed6).toward(Color(0x2a3560), dark).toward(Color(0xf5a263), (dark * pi).sin()).css(),
  )
  pen.fill_style = air
  pen.fill_rect(0, 0, width, height)

  paint_stars(pen, dark)
  paint_orb(pen, (hour - 4.0) / 17.0, Color(0xfff0b8))
  paint_orb(pen, (hour - 19.5).floor_mod(24.0) / 10.0, Color(0xe6ebf7))
  paint_hill(pen, 83.0, 0.0, Color(0xa3b793).toward(night, dark * 0.8))
  paint_hill(pen, 95.0, 2.2, Color(0x6f8c5c).toward(night, dark * 0.86))
  paint_wild_caps(pen)
  paint_frame(pen, Color(0x43301e).toward(night, dark * 0.6))
}

fn paint_stars(pen: Pen, dark: F64) {
  pen.fill_style = color.white.css(dark * dark * 0.85)
  for count in 1..90 {
    brush.dot(
      pen,
      Point(F64(count * count * 37 % 1201), F64(count * count * 13 % 67)),
      0.5 + F64(count % 3) * 0.25,
    )
  }
}

// The sun or the moon, which crosses the window as `progress` goes from 0 to 1.
fn paint_orb(pen: Pen, progress: F64, light: Color) {
  if not 0.0 < progress < 1.0 { return }
  at = Point(width * (0.1 + 0.8 * progress), 106.0 - 50.0 * (progress * pi).sin().sqrt())
  glow = pen.create_radial_gradient(at.x, at.y, 8, at.x, at.y, 60)
  glow.add_color_stop(0, light.css(0.5))
  glow.add_color_stop(1, light.css(0.0))
  pen.fill_style = glow
  brush.dot(pen, at, 60.0)
  pen.fill_style = light.css()
  brush.dot(pen, at, 12.0)
}

fn paint_hill(pen: Pen, level: F64, shift: F64, grass: Color) {
  ridge = List.filled_by(121, step => {
    x = F64(step) * 10.0
    Point(x, level + 8.0 * (x / 130.0 + shift).sin() + 3.0 * (x / 53.0 + shift).sin())
  })

  pen.fill_style = grass.css()
  pen.begin_path()
  for point in ridge { pen.line_to(point.x, point.y) }
  pen.line_to(width, height)
  pen.line_to(0, height)
  pen.fill()

  // Hedges and trees stand along parts of the ridge.
  for step, point in ridge {
    if (point.x / 47.0 + shift * 2.0).sin() > 0.55 {
      brush.dot(pen, point, 5.0 + F64(step * 5 % 7))
    }
  }
}

// The three wild strains grow just outside.
fn paint_wild_caps(pen: Pen) {
  caps.paint(pen, Point(64.0, 112.0), :melting(62), color.of_shade(:midnight))
  caps.paint(pen, Point(132.0, 126.0), :ripe, color.of_shade(:sepia))
  caps.paint(pen, Point(1130.0, 114.0), :melting(40), color.of_shade(:oxblood))
}

fn paint_frame(pen: Pen, wood: Color) {
  pen.fill_style = wood.css()
  for bar in 1..3 { pen.fill_rect(width * F64(bar) / 3.0 - 4.0, 0, 8, height) }
  pen.fill_rect(0, height - 7.0, width, 7)
}
