// The album's page: every strain's portrait, joined to its parents by the pigments that they gave.
import browser
import ../rules/album { Album }
import ../rules/geometry { Point }
import ./brush { Pen }
import ./color { Color }
import ./layout { Layout, card_height, card_width, page_width }
import ./portrait

// The width and height of a canvas for the page, in pixels. A long album gets fewer for each unit,
// since browsers refuse a very large canvas.
pub fn canvas_size(page: Layout) -> (Int, Int) {
  sharpness = min(2.0, 8000.0 / page.height)
  ((page_width * sharpness).to_int_clamped(), (page.height * sharpness).to_int_clamped())
}

const page_color = Color(0xf7efdb)
const margin = 12.0

// Each generation begins with a heading and a rule, this far above its first row.
const heading_rise = 20.0
const heading_font = "italic bold 16px"

// A heading stops short of the lines that come down to the first card of a full row.
const heading_room = 88.0

pub fn paint_whole(canvas: HTMLCanvasElement, album: Album, page: Layout) {
  pen = brush.start(canvas, page_width) else return
  draw_page(pen, album, page, none)
  for id, place in page.places { draw_card(pen, album, id, place) }
}

// On the screen, the cards have a canvas of their own, so that tracing a strain's descent doesn't
// paint every portrait again.
pub fn paint_cards(canvas: HTMLCanvasElement, album: Album, page: Layout) {
  pen = brush.start(canvas, page_width) else return
  for id, place in page.places { draw_card(pen, album, id, place) }
}

pub fn paint_lines(canvas: HTMLCanvasElement, album: Album, page: Layout, traced: Size?) {
  pen = brush.start(canvas, page_width) else return
  draw_page(pen, album, page, traced)
}

// If a strain is `traced`, the lines that aren't part of its descent fade.
fn draw_page(pen: Pen, album: Album, page: Layout, traced: Size?) {
  pen.fill_style = page_color.css()
  pen.fill_rect(0, 0, page_width, page.height + 1.0)
  write(pen, "The Family Album", Point(page_width / 2.0, 42.0), "italic 30px", "#221d24")
  if album.last_generation() == 0 {
    promise = "The strains that you raise will be drawn here, each in its own ink."
    write(pen, promise, Point(page_width / 2.0, 420.0), "italic 20px", "#675a46")
  }

  for top in page.generation_tops { draw_rule(pen, top - heading_rise) }
  fade = if traced is none { 0.15 } else { 0.88 }
  for id in 0..album.strains.size { draw_parentage(pen, album, page, id, fade) }
  if traced is some(strain) {
    for id in album.descent_of(strain) { draw_parentage(pen, album, page, id, 0.0) }
  }

  for generation, top in page.generation_tops { draw_heading(pen, generation, top - heading_rise) }
}

fn draw_rule(pen: Pen, y: F64) {
  pen.stroke_style = "#b3a381"
  brush.line(pen, Point(margin, y), Point(page_width - margin, y), 2.0)
}

// A heading has a patch of bare page, so that neither its rule nor a line of descent crosses it.
fn draw_heading(pen: Pen, generation: Int, y: F64) {
  title = if generation == 0 { "Wild" } else { "Generation {generation}" }
  pen.font = "{heading_font} {brush.serif}"
  width = min(pen.measure_text(title).width, heading_room)
  pen.fill_style = page_color.css()
  pen.fill_rect(0, y - 9.0, margin + width + 3.0, 18.0)
  write(pen, title, Point(margin + width / 2.0, y), heading_font, "#4a3d2b", room: heading_room)
}

fn draw_parentage(pen: Pen, album: Album, page: Layout, id: Size, fade: F64) {
  (one, other) = album.strains[id].parents else return
  for (spore, side) in [(one, -4.0), (other, 4.0)] {
    route = page.route(album.source_of(spore), id).map(at => Point(at.x + side, at.y))
    draw_line(pen, route, color.of_pigment(album.looks_of(spore).pigment).toward(page_color, fade))
  }
}

fn draw_line(pen: Pen, route: [Point], ink: Color) {
  pen.fill_style = ink.css()
  for step in 1..route.size { draw_stroke(pen, route[step - 1], route[step]) }
  end = route[route.size - 1]
  brush.oval(pen, Point(end.x, end.y - 3.0), 3.2, 4.2)
}

// A stroke swells in the middle, as it would from a nib.
fn draw_stroke(pen: Pen, from: Point, to: Point) {
  middle = (from.y + to.y) / 2.0
  swell = if from.x < to.x { 1.8 } else { -1.8 }
  pen.begin_path()
  pen.move_to(from.x - 0.6, from.y - 2.0)
  pen.bezier_curve_to(
    from.x - 1.5,
    middle + 12.0 + swell,
    to.x - 1.5,
    middle - 12.0 + swell,
    to.x - 0.6,
    to.y,
  )
  pen.line_to(to.x + 0.6, to.y)
  pen.bezier_curve_to(
    to.x + 1.5,
    middle - 12.0 - swell,
    from.x + 1.5,
    middle + 12.0 - swell,
    from.x + 0.6,
    from.y - 2.0,
  )
  pen.fill()
}

fn draw_card(pen: Pen, album: Album, id: Size, place: Point) {
  ink = album.strains[id].ink()
  pen.save()
  pen.translate(place.x, place.y)
  pen.rotate((F64(id) * 2.4 + 1.0).sin() * 0.018)
  pen.fill_style = "rgb(59 40 24 / 0.16)"
  pen.fill_rect(-card_width / 2.0 - 0.7, -0.7, card_width + 2.5, card_height + 3.0)
  pen.fill_style = portrait.paper.css()
  pen.fill_rect(-card_width / 2.0, 0, card_width, card_height)
  portrait.draw(pen, ink, id)
  write(
    pen,
    album.strains[id].name,
    Point(0.0, 163.0),
    "italic 20px",
    color.of_shade(ink.shade).css(),
    room: card_width - 8.0,
  )
  write(pen, ink.title(), Point(0.0, 183.0), "13px", "#675a46", room: card_width - 8.0)
  pen.restore()
}

fn write(pen: Pen, text: Str, at: Point, font: Str, style: Str, room: F64 = page_width) {
  pen.font = "{font} {brush.serif}"
  pen.fill_style = style
  pen.fill_text(text, at.x, at.y, room)
}
