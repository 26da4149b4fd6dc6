// A clump of ink caps, from the first white knobs to the puddle that they leave.
import browser
import math { pi }
import ../rules/clock { melting_ticks }
import ../rules/dish { Cap, ripening_ticks }
import ../rules/geometry { Point }
import ./brush { Pen }
import ./color { Color }

// How far a cap has grown and how far it has dissolved, each from 0 to 1.
type Stage { grown: F64, melted: F64 }

type Stalk { foot: Point, size: F64, lean: F64 }

const clump = [
  Stalk { foot: Point(-5.0, -1.0), size: 0.68, lean: -0.34 },
  Stalk { foot: Point(0.0, 0.0), size: 1.0, lean: 0.02 },
  Stalk { foot: Point(6.0, 2.0), size: 0.5, lean: 0.38 },
]

pub fn paint(pen: Pen, at: Point, cap: Cap, ink: Color) {
  stage = stage_of(cap)
  paint_puddle(pen, at, stage.melted, ink)
  for stalk in clump {
    pen.save()
    pen.translate(at.x + stalk.foot.x, at.y + stalk.foot.y)
    pen.scale(stalk.size, stalk.size)
    height = 5.0 + 58.0 * stage.grown - 9.0 * stage.melted
    top = Point(stalk.lean * height * (1.0 + 0.3 * stage.melted), -height)
    paint_stem(pen, top)
    pen.translate(top.x, top.y)
    paint_drips(pen, stage, ink)
    pen.rotate(stalk.lean * 0.6 * (1.0 - stage.melted))
    paint_bell(pen, stage, ink)
    pen.restore()
  }
}

fn stage_of(cap: Cap) -> Stage {
  match cap {
    :growing(ticks) => Stage {
      grown: (F64(ticks) / F64(ripening_ticks) * pi / 2.0).sin(),
      melted: 0.0,
    }
    :ripe => Stage { grown: 1.0, melted: 0.0 }
    :melting(ticks) => Stage { grown: 1.0, melted: F64(ticks) / F64(melting_ticks) }
    :ink | :collected => Stage { grown: 1.0, melted: 1.0 }
  }
}

// A bell flares as it dissolves, and is eaten away from the rim upward.
fn Stage.half_width(self) -> F64 { 3.0 + 6.5 * @grown + 6.0 * (@melted * 2.9).sin() }

fn Stage.length(self) -> F64 { (4.0 + 26.0 * @grown) * (1.0 - 0.88 * @melted) }

fn paint_puddle(pen: Pen, at: Point, melted: F64, ink: Color) {
  pen.fill_style = ink.css(0.94)
  for (x, y, size) in [(0.0, 1.0, 17.0), (-14.0, -1.0, 11.0), (13.0, 4.0, 10.0), (-5.0, 7.0, 9.0)] {
    brush.oval(pen, Point(at.x + x, at.y + y), size * melted, size * melted * 0.5)
  }

  pen.fill_style = "rgb(255 255 255 / 0.3)"
  brush.oval(pen, Point(at.x - 12.0, at.y - 2.0), 5.0 * melted, 0.9 * melted)
}

fn paint_stem(pen: Pen, top: Point) {
  for (style, width) in [("#6f6350", 4.2), ("#e2d9c4", 3.3), ("#fffdf6", 1.6)] {
    pen.stroke_style = style
    pen.line_width = width
    pen.begin_path()
    pen.move_to(0, 0)
    pen.quadratic_curve_to(top.x * 0.8, top.y * 0.4, top.x, top.y)
    pen.stroke()
  }
}

fn paint_bell(pen: Pen, stage: Stage, ink: Color) {
  (half, length) = (stage.half_width(), stage.length())
  shoulder = half * (1.0 - 0.5 * stage.melted)
  bell = Path2D()
  bell.move_to(-half, length)
  bell.bezier_curve_to(-shoulder * 1.05, length * 0.5, -shoulder, -4, 0, -4)
  bell.bezier_curve_to(shoulder, -4, shoulder * 1.05, length * 0.5, half, length)
  bell.quadratic_curve_to(0, length + half * 0.5, -half, length)

  flesh = Color(0xfaf4e6)
  skin = pen.create_linear_gradient(0, -4, 0, length + 2.0)
  skin.add_color_stop(0, "#b98748")
  skin.add_color_stop(0.25, flesh.toward(ink, stage.melted * 0.5).css())
  skin.add_color_stop(
    0.72 - 0.2 * stage.melted,
    flesh.toward(ink, min(stage.melted * 2.0, 1.0)).css(),
  )
  skin.add_color_stop(1, flesh.toward(ink, stage.grown.powi(8)).css())
  pen.fill_style = skin
  pen.fill(bell)

  shadow = pen.create_linear_gradient(-half * 0.3, 0, half, 0)
  shadow.add_color_stop(0, "rgb(50 35 20 / 0)")
  shadow.add_color_stop(1, "rgb(50 35 20 / 0.35)")
  pen.fill_style = shadow
  pen.fill(bell)
  pen.stroke_style = "rgb(50 35 20 / 0.6)"
  pen.line_width = 0.5
  pen.stroke(bell)
  pen.clip(bell)
  paint_scales(pen, half, length)
}

fn paint_scales(pen: Pen, half: F64, length: F64) {
  pen.stroke_style = "rgb(130 95 55 / 0.6)"
  pen.begin_path()
  for count in 0..26 {
    (x, y) = ((F64(count) * 2.4).sin() * half * 0.8, length * F64(count) / 31.0)
    pen.move_to(x - 1.1, y)
    pen.quadratic_curve_to(x, y + 2.6, x + 1.1, y)
  }

  pen.stroke()
}

// Strings of ink hang from the rim, and each lets a drop fall now and then.
fn paint_drips(pen: Pen, stage: Stage, ink: Color) {
  if stage.melted == 0.0 { return }
  pen.fill_style = ink.css()
  pen.stroke_style = ink.css()
  for count, across in [-0.88, -0.45, 0.3, 0.62, 0.88] {
    phase = (stage.melted * 5.0 + F64(count) * 0.37).floor_mod(1.0)
    rim = Point(across * stage.half_width(), stage.length())
    end = Point(rim.x, rim.y + 2.0 + phase * 10.0 * min(stage.melted * 4.0, 1.0))
    brush.line(pen, rim, end, 1.0)
    brush.oval(pen, end, 0.7 + phase, 1.0 + phase * 1.4)
    if 0.2 < stage.melted < 1.0 and phase < 0.5 {
      brush.oval(pen, Point(rim.x, rim.y + 12.0 + (46.0 - rim.y) * 4.0 * phase * phase), 1.3, 2.2)
    }
  }
}
