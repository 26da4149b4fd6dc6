// The straw in a dish and the threads on it, seen from above. They build up on a canvas of their
// own, so a frame paints only what has grown since the last.
import browser
import math { tau }
import random { Rng }
import ../rules/dish { Colony, Dish, radius }
import ../rules/genes { Reaction }
import ../rules/geometry { Point }
import ./brush { Pen, between, near }
import ./color { Color }

const pixels = 720
const ticks_per_step = 5

// A seam is painted a little behind the fronts, so that it goes over their threads.
const seam_delay = 10

// The growing end of a thread. `veer` is its angle to the way straight out from its spore, and
// it forks when it's `forks_at` from there.
type Tip { at: Point, veer: F64, forks_at: F64, is_cord: Bool }

pub type Mat {
  pub readonly canvas: HTMLCanvasElement,
  pen: Pen,
  rng: Rng,
  age: Int = 0,
  colonies: List<Colony> = [],
  tips: List<List<Tip>> = [],
}

pub fn bare_straw(seed: Int) -> Mat? {
  canvas = document.create_element("canvas")
  canvas.width = pixels
  canvas.height = pixels
  pen = try brush.start(canvas, 2.0 * radius)
  pen.translate(radius, radius)
  pen.arc(0, 0, radius, 0, tau)
  pen.clip()
  var rng = random.new(seed)
  strew(pen, edit rng)
  Mat { canvas, pen, rng }
}

// Whether this shows the dish as it is or once was, and not one that has been cleared since.
pub fn Mat.can_grow_into(self, dish: Dish) -> Bool {
  @age <= dish.age
    and @colonies.size <= dish.colonies.size
    and @colonies == dish.colonies[..@colonies.size]
}

// `tints` has a color for each of the dish's colonies.
pub fn Mat.catch_up(edit self, dish: Dish, tints: [Color]) {
  for colony in dish.colonies[@colonies.size..] { @tips.push(sprout(colony.at, edit @rng)) }
  @colonies = dish.colonies
  while @age < dish.age {
    @age += 1
    for index, colony in dish.colonies {
      if @age > colony.sown_at and (@age + index) % ticks_per_step == 0 {
        @extend(dish, index, tints[index])
      }

      for earlier in dish.colonies[..index] { @mark_seam(dish, earlier, colony) }
    }
  }
}

// The stalks underneath are painted first, and darkest.
fn strew(pen: Pen, edit rng: Rng) {
  stalks = 900
  pen.fill_style = "#1f150b"
  brush.dot(pen, Point {}, radius)
  for count in 0..stalks {
    straw = Color(0x33220f)
      .toward(Color(0xcfa552), F64(count) / F64(stalks) * between(edit rng, 0.3, 1.0))
    from = near(edit rng, Point {}, radius + 10.0)
    to = from.moved(rng.float() * tau, between(edit rng, 10.0, 34.0))
    width = between(edit rng, 1.0, 2.6)
    pen.stroke_style = "rgb(15 8 2 / 0.4)"
    brush.line(pen, from, to, width + 1.0)
    pen.stroke_style = straw.css()
    brush.line(pen, from, to, width)
  }
}

fn sprout(spore: Point, edit rng: Rng) -> List<Tip> {
  List.filled_by(18, count => Tip {
    at: spore.moved(F64(count) * tau / 18.0, 0.1),
    veer: between(edit rng, -0.5, 0.5),
    forks_at: between(edit rng, 2.0, 7.0),
    is_cord: true,
  })
}

// Moves each of a colony's tips out to its front.
fn Mat.extend(edit self, dish: Dish, index: Size, tint: Color) {
  colony = dish.colonies[index]
  reach = colony.front(@age).radius
  (cords, hairs) = (Path2D(), Path2D())
  var grown = List<Tip>()
  for tip in @tips[index] {
    next = tip.advanced(colony.at, reach, edit @rng)
    if not can_enter(dish, colony, next.at) { continue }
    path = if tip.is_cord { cords } else { hairs }
    path.move_to(tip.at.x, tip.at.y)
    path.line_to(next.at.x, next.at.y)
    if reach < next.forks_at { grown.push(next) } else { grown.extend(next.forked(edit @rng)) }
  }

  @tips[index] = grown
  trace_threads(@pen, hairs, tint.css(0.05), 3.0)
  trace_threads(@pen, hairs, tint.css(0.6), 0.24)
  trace_threads(@pen, cords, tint.toward(color.white, 0.5).css(0.9), 0.55)
}

fn trace_threads(pen: Pen, path: Path2D, style: Str, width: F64) {
  pen.stroke_style = style
  pen.line_width = width
  pen.stroke(path)
}

fn Tip.advanced(self, spore: Point, reach: F64, edit rng: Rng) -> Tip {
  outward = (@at.y - spore.y).atan2(@at.x - spore.x)
  veer = @veer * 0.92 + between(edit rng, -0.28, 0.28)
  stride = (reach - @at.distance_to(spore)).clamp(0.0, 1.08)
  Tip { ..self, at: @at.moved(outward + veer, stride), veer }
}

// Threads fork each time that their length doubles, so a mat is as dense at its edge as its middle.
fn Tip.forked(self, edit rng: Rng) -> [Tip; 2] {
  trunk = Tip { ..self, forks_at: @forks_at * between(edit rng, 1.6, 2.4) }
  branch = Tip {
    at: @at,
    veer: between(edit rng, -0.9, 0.9),
    forks_at: @forks_at * between(edit rng, 1.6, 2.4),
    is_cord: @is_cord and rng.chance(0.25),
  }

  [trunk, branch]
}

fn can_enter(dish: Dish, colony: Colony, point: Point) -> Bool {
  point.length() < radius and dish.colonies.all(other => {
    trespass = head_start(other, point) - head_start(colony, point)
    trespass <= 0.0 or trespass < welcome(dish.meeting_of(colony.spore, other.spore)?.reaction)
  })
}

// Of two colonies, the one for which this is greater reaches the point first.
fn head_start(colony: Colony, point: Point) -> F64 {
  colony.front(0).radius - point.distance_to(colony.at)
}

// How far a colony lets a neighbor's threads in among its own.
table welcome(reaction: Reaction?) -> F64 {
  some(:mingled) => 34.0
  some(:joined)  => 6.0
  else           => 0.0
}

fn Mat.mark_seam(edit self, dish: Dish, one: Colony, other: Colony) {
  meeting = dish.meeting_of(one.spore, other.spore) else return
  for point in dish.contacts(one, other, @age - seam_delay) {
    match meeting.reaction {
      :joined => knot(@pen, point, edit @rng)
      :thinned => wither(@pen, point, edit @rng)
      :walled => wall(@pen, point, edit @rng)
      :mingled => continue
    }
  }
}

fn knot(pen: Pen, at: Point, edit rng: Rng) {
  pen.fill_style = "rgb(255 205 90 / 0.025)"
  brush.dot(pen, near(edit rng, at, 3.0), between(edit rng, 3.0, 8.0))
  pen.stroke_style = Color(0xffc84a).toward(color.white, rng.float()).css(0.9)
  brush.line(pen, near(edit rng, at, 3.0), near(edit rng, at, 9.0), 0.35)
}

fn wither(pen: Pen, at: Point, edit rng: Rng) {
  pen.fill_style = "rgb(66 46 20 / 0.11)"
  for _ in 0..8 {
    brush.dot(pen, near(edit rng, at, 11.0), between(edit rng, 1.5, 4.0))
  }
}

fn wall(pen: Pen, at: Point, edit rng: Rng) {
  pen.fill_style = "#1b0d08"
  brush.dot(pen, near(edit rng, at, 0.6), between(edit rng, 1.6, 2.4))
  pen.fill_style = "#c2622d"
  brush.dot(pen, near(edit rng, at, 3.6), between(edit rng, 0.4, 1.0))
}
