// Where each strain's card goes on the album's page. Each generation starts a new row.
import ../rules/album { Album }
import ../rules/geometry { Point }

pub const page_width = 900.0
pub const card_width = 150.0
pub const card_height = 196.0

const cards_per_row = 5
const column_pitch = 170.0
const row_pitch = 262.0
const top_margin = 84.0

// `places` has the middle of the top edge of each strain's card, and `generation_tops` has the top
// of each generation's first row.
pub data Layout { places: List<Point>, generation_tops: List<F64>, height: F64 }

pub fn arrange(album: Album) -> Layout {
  var places = List.filled(album.strains.size, Point {}), top = top_margin
  var generation_tops = List<F64>()
  strains = List.filled_by(album.strains.size, strain => Size(strain))
  for generation in 0..=album.last_generation() {
    generation_tops.push(top)

    // Fewer lines cross if children are in the same order as their parents.
    members = strains
      .filter(strain => album.strains[strain].generation == generation)
      .sorted_by(
        strain => album.parent_strains(strain).sum(parent => places[parent].x.to_int_clamped())
      )
    for row in members.chunks(cards_per_row) {
      left = (page_width - F64(row.size - 1) * column_pitch) / 2.0
      for column, strain in row {
        places[strain] = Point(left + F64(column) * column_pitch, top)
      }

      top += row_pitch
    }
  }

  // A page with only the wild strains keeps a row free, to show that more will come.
  Layout { places, generation_tops, height: max(top, top_margin + 2.0 * row_pitch) - 30.0 }
}

// A part of the page, in shares of the page's width and height.
pub data Area { left: F64, top: F64, width: F64, height: F64 }

pub fn Layout.card_area(self, strain: Size) -> Area {
  Area {
    left: (@places[strain].x - card_width / 2.0) / page_width,
    top: @places[strain].y / @height,
    width: card_width / page_width,
    height: card_height / @height,
  }
}

// The way from the foot of a parent's card to the head of its child's. In each row between them it
// goes through a gap, since a line that went behind a card would seem to belong to it.
pub fn Layout.route(self, parent: Size, child: Size) -> List<Point> {
  (from, to) = (@places[parent], @places[child])
  var points: List<Point> = [Point(from.x, from.y + card_height)]
  var top = from.y + row_pitch
  while top < to.y {
    straight = from.x + (to.x - from.x) * (top - from.y) / (to.y - from.y)
    row = @places.filter(place => place.y == top)
    gaps = row.map(place => place.x - column_pitch / 2.0)
      + row.map(place => place.x + column_pitch / 2.0)
    gap = gaps.min_by(x => (x - straight).abs().to_int_clamped()) else panic("no row is empty")
    points.extend([Point(gap, top), Point(gap, top + card_height)])
    top += row_pitch
  }

  points.push(to)
  points
}
