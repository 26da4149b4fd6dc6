// Where the words on a dish's picture go: the colonies' names, and the meetings' labels.
import ../rules/geometry { Point }

pub const height = 9.6

pub data Tag { middle: Point, width: F64 }

// Where each tag goes, in a picture whose bottom right is at `corner`.
pub fn arrange(wanted: [Tag], corner: Point) -> List<Tag> {
  wanted.map(tag => {
    width = min(tag.width, corner.x)
    x = tag.middle.x.clamp(width / 2.0, corner.x - width / 2.0)
    Tag { middle: Point(x, tag.middle.y), width }
  })
}
