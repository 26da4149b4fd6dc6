// Where the words on a dish's picture go: the colonies' names, and the meetings' labels.
import ../rules/geometry { Point }

pub const height = 9.6

pub data Tag { middle: Point, width: F64 }

// From the middle of one tag to that of another that has made way for it.
const pitch = 10.0

// Where each tag goes, in a picture whose bottom right is at `corner`. One that would cover an
// earlier tag moves up or down, to the nearest place that's free.
pub fn arrange(wanted: [Tag], corner: Point) -> List<Tag> {
  var placed = List<Tag>()
  for tag in wanted {
    width = min(tag.width, corner.x)
    x = tag.middle.x.clamp(width / 2.0, corner.x - width / 2.0)
    levels = [tag.middle.y] + placed.flat_map(it => [it.middle.y - pitch, it.middle.y + pitch])
    free = levels
      .filter(y => height / 2.0 <= y <= corner.y - height / 2.0)
      .map(y => Tag { middle: Point(x, y), width })
      .filter(moved => not placed.any(it => it.overlaps(moved)))
    nearest = free.min_by(moved => (moved.middle.y - tag.middle.y).abs().to_int_clamped())
    placed.push(nearest else panic("a dish's ten tags fit in one column, wherever they start"))
  }

  placed
}

fn Tag.overlaps(self, other: Tag) -> Bool {
  (@middle.x - other.middle.x).abs() < (@width + other.width) / 2.0
    and (@middle.y - other.middle.y).abs() < height
}
