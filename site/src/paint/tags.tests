const corner = Point(224.0, 200.0)

fn is_apart(one: Tag, other: Tag) -> Bool {
  (left, right) = if one.middle.x < other.middle.x { (one, other) } else { (other, one) }
  left.middle.x + left.width / 2.0 <= right.middle.x - right.width / 2.0
    or (one.middle.y - other.middle.y).abs() >= 9.6
}

// A dish has up to four names and six labels. Long names and late sowing can put any of them on any
// other, so these are anywhere over the straw, and of any width.
test "no tag covers another or leaves the picture" (drawn: [(u8, u8, u8); 10]) {
  wanted = drawn.map(((x, y, width)) => Tag {
    middle: Point(12.0 + F64(x % 201), 52.0 + F64(y % 142)),
    width: 20.0 + F64(width),
  })

  placed = arrange(wanted, corner)
  expect placed.size == 10
  for index, tag in placed {
    expect tag.width / 2.0 <= tag.middle.x <= 224.0 - tag.width / 2.0
    expect 4.8 <= tag.middle.y <= 195.2
    expect placed[..index].all(earlier => is_apart(earlier, tag))
  }
}

test "a tag moves only if it must, and then the shorter way" {
  wanted = [(100.0, 100.0), (120.0, 103.0), (80.0, 97.0), (140.0, 100.0)].map(((x, y)) => Tag {
    middle: Point(x, y),
    width: 40.0,
  })

  expect arrange(wanted, corner).map(tag => tag.middle)
    == [Point(100.0, 100.0), Point(120.0, 110.0), Point(80.0, 90.0), Point(140.0, 100.0)]
}
