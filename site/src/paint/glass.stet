// A dish as it's seen from a stool at the bench, with everything that's in it.
import browser
import math { pi, tau }
import ../rules/album { Album }
import ../rules/dish { Dish, damp_ticks, radius }
import ../rules/geometry { Point }
import ../rules/inks
import ../rules/wording
import ./brush { Pen }
import ./caps
import ./color
import ./tags { Tag }
import ./threads { Mat }

pub const width = 224.0
pub const height = 200.0

const center = Point(112.0, 118.0)
const depth = 7.0

// From this angle, a circle looks this tall for its width.
const squash = 0.66

fn to_picture(point: Point) -> Point { Point(center.x + point.x, center.y + point.y * squash) }

// The place in the dish that's drawn at these shares of the picture's width and height.
pub fn to_dish(across: F64, down: F64) -> Point {
  Point(across * width - center.x, (down * height - center.y) / squash)
}

// The shares of the picture's width and height at which a place in the dish is drawn.
pub fn to_shares(point: Point) -> (F64, F64) {
  drawn = to_picture(point)
  (drawn.x / width, drawn.y / height)
}

pub fn paint(canvas: HTMLCanvasElement, edit mat: Mat, dish: Dish, album: Album, darkness: F64) {
  pen = brush.start(canvas, width) else return
  pigments = dish.colonies.map(colony => color.of_pigment(album.looks_of(colony.spore).pigment))
  mat.catch_up(dish, pigments.map(pigment => pigment.toward(color.white, 0.8)))

  paint_base(pen)
  pen.draw_image(
    mat.canvas,
    center.x - radius,
    center.y - radius * squash,
    2.0 * radius,
    2.0 * radius * squash,
  )
  paint_damp(pen, F64(dish.moisture) / F64(damp_ticks))
  paint_rim(pen)
  paint_night(pen, darkness)
  for index, colony in dish.colonies { paint_spore(pen, to_picture(colony.at), pigments[index]) }
  paint_caps(pen, dish, album)

  // These say who met and what came of it, so they go in front of the caps.
  paint_tags(pen, words_of(dish, album))
  paint_mist(pen, dish.moisture)
}

fn paint_caps(pen: Pen, dish: Dish, album: Album) {
  for meeting in dish.meetings.sorted_by(meeting => meeting.at.y.to_int_clamped()) {
    cap = meeting.cap else continue
    ink = inks.ink_of(album.looks_of(meeting.one), album.looks_of(meeting.other))
    caps.paint(pen, to_picture(meeting.at), cap, color.of_shade(ink.shade))
  }
}

fn paint_night(pen: Pen, darkness: F64) {
  pen.global_composite_operation = :source_atop
  pen.fill_style = "rgb(20 28 70 / {darkness * 0.2})"
  pen.fill_rect(0, 0, width, height)
  pen.global_composite_operation = :source_over
}

// A puff of mist settles over the dish in the second after it's misted.
fn paint_mist(pen: Pen, moisture: Int) {
  settled = F64(damp_ticks - moisture) / 30.0
  if not 0.0 < settled < 1.0 { return }
  pen.fill_style = "rgb(225 242 252 / {0.6 * (settled * pi).sin()})"
  for count in 0..260 {
    at = spread_evenly(count, 260)
    brush.dot(pen, Point(at.x, at.y - (1.0 - settled) * F64(20 + count * 7 % 30)), 0.6)
  }
}

// Turning by the golden angle each time covers the dish without rows or clumps.
fn spread_evenly(count: Int, total: Int) -> Point {
  to_picture(Point {}.moved(F64(count) * 2.4, (F64(count) / F64(total)).sqrt() * (radius - 2.0)))
}

fn paint_base(pen: Pen) {
  pen.fill_style = "rgb(10 5 0 / 0.09)"
  for spread in 0..6 {
    brush.oval(
      pen,
      Point(center.x + 1.0, center.y + depth + 1.0),
      radius + 4.0 + F64(spread),
      radius * squash + 2.0 + F64(spread),
    )
  }

  pen.fill_style = "rgb(170 195 190 / 0.3)"
  brush.oval(pen, Point(center.x, center.y + depth - 2.0), radius + 3.0, (radius + 3.0) * squash)
  pen.fill_style = "#2a1c0e"
  brush.oval(pen, Point(center.x, center.y + 3.0), radius, radius * squash)
}

// Dry straw looks dusty, and damp straw has drops on it that shrink as it dries.
fn paint_damp(pen: Pen, dampness: F64) {
  pen.fill_style = "rgb(222 196 140 / {0.14 * (1.0 - min(dampness * 4.0, 1.0))})"
  brush.oval(pen, center, radius, radius * squash)
  for count in 0..70 {
    at = spread_evenly(count, 70)
    size = max(dampness * 1.5 - F64(count * 7 % 10) * 0.13, 0.0)
    pen.fill_style = "rgb(200 230 245 / 0.35)"
    brush.oval(pen, at, size, size * 0.8)
    pen.fill_style = "rgb(255 255 255 / 0.9)"
    brush.dot(pen, Point(at.x - size * 0.3, at.y - size * 0.3), size * 0.28)
  }
}

fn paint_rim(pen: Pen) {
  trace_rim(pen, 0.0, 0.0, tau, 0.18, 4.0)
  trace_rim(pen, -2.5, 0.0, tau, 0.12, 4.0)
  trace_rim(pen, -5.0, 0.0, tau, 0.6, 0.9)
  trace_rim(pen, depth - 2.0, 0.0, pi, 0.3, 0.6)
  trace_rim(pen, -5.0, 3.6, 4.3, 0.9, 1.5)
  trace_rim(pen, 0.5, 0.6, 1.0, 0.35, 3.0)
}

fn trace_rim(pen: Pen, drop: F64, from: F64, to: F64, alpha: F64, thickness: F64) {
  pen.stroke_style = "rgb(232 246 244 / {alpha})"
  pen.line_width = thickness
  pen.begin_path()
  pen.ellipse(center.x, center.y + drop, radius + 2.5, (radius + 2.5) * squash, 0, from, to)
  pen.stroke()
}

fn paint_spore(pen: Pen, at: Point, pigment: color.Color) {
  pen.fill_style = "#fffaf0"
  brush.oval(pen, at, 4.6, 3.6)
  pen.fill_style = pigment.css()
  brush.oval(pen, at, 3.4, 2.5)
}

table Kind | slant: Str | paper: Str            | ink: Str {
  colony   | "normal"   | "rgb(30 22 14 / 0.8)" | "#fbf4e2"
  meeting  | "italic"   | "#f6ecd6"             | "#7a2a1c"
}

type Words { kind: Kind, text: Text, at: Point }

// The names come first, so that they keep their places as labels appear.
fn words_of(dish: Dish, album: Album) -> List<Words> {
  names = dish.colonies.map(colony => Words {
    kind: :colony,
    text: album.spore_name(colony.spore),
    at: Point(colony.at.x, colony.at.y + 14.0),
  })

  labels = dish.meetings.filter(meeting => meeting.cap is none).map(meeting => Words {
    kind: :meeting,
    text: wording.meaning(meeting.reaction),
    at: meeting.at,
  })

  names + labels
}

fn paint_tags(pen: Pen, all: [Words]) {
  wanted = all.map(words => {
    pen.font = words.kind.font()
    Tag { middle: to_picture(words.at), width: pen.measure_text(words.text).width + 6.0 }
  })

  for index, tag in tags.arrange(wanted, Point(width, height)) { paint_tag(pen, tag, all[index]) }
}

fn Kind.font(self) -> Text { "{@slant} 7.5px {brush.serif}" }

fn paint_tag(pen: Pen, tag: Tag, words: Words) {
  Point { x, y } = tag.middle
  pen.fill_style = words.kind.paper
  pen.begin_path()
  pen.round_rect(x - tag.width / 2.0, y - tags.height / 2.0, tag.width, tags.height, 2.0)
  pen.fill()
  pen.font = words.kind.font()
  pen.fill_style = words.kind.ink
  pen.fill_text(words.text, x, y + 0.4)
}
