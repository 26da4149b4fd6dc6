import json { Json }

pub data Point { x: F64 = 0.0, y: F64 = 0.0 }
pub data Circle { center: Point, radius: F64 }

pub Point is Json

pub fn Point.new(x: F64, y: F64) -> Point { Point { x, y } }

pub fn Point.length(self) -> F64 { (@x * @x + @y * @y).sqrt() }

pub fn Point.distance_to(self, other: Point) -> F64 { Point(other.x - @x, other.y - @y).length() }

pub fn Point.moved(self, angle: F64, distance: F64) -> Point {
  Point(@x + angle.cos() * distance, @y + angle.sin() * distance)
}

// The two points where the circles cross, or none at all.
pub fn Circle.crossings(self, other: Circle) -> List<Point> {
  apart = @center.distance_to(other.center)
  if apart > @radius + other.radius or apart <= (@radius - other.radius).abs() { return [] }

  along = (apart * apart + @radius * @radius - other.radius * other.radius) / (2.0 * apart)
  across = max(@radius * @radius - along * along, 0.0).sqrt()
  (dx, dy) = ((other.center.x - @center.x) / apart, (other.center.y - @center.y) / apart)
  (x, y) = (@center.x + dx * along, @center.y + dy * along)
  [Point(x - dy * across, y + dx * across), Point(x + dy * across, y - dx * across)]
}

test "circles cross in two places, unless they're apart or one is inside the other" {
  circle = Circle { center: Point {}, radius: 5.0 }
  expect circle.crossings(Circle { center: Point(8.0, 0.0), radius: 5.0 })
    == [Point(4.0, 3.0), Point(4.0, -3.0)]
  expect circle.crossings(Circle { center: Point(8.0, 0.0), radius: 2.0 }).is_empty()
  expect circle.crossings(Circle { center: Point(1.0, 0.0), radius: 2.0 }).is_empty()
  expect circle.crossings(circle).is_empty()
}
