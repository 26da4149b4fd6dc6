test "the frame pans just far enough to hold an area, or centers on one that it can't hold" {
  corner = Area { left: 0.0, top: 0.75, width: 0.25, height: 0.25 }
  expect panned_to(Zoom(), corner) == Zoom()
  expect panned_to(Zoom(2.0), corner) == Zoom(2.0, 0.25, 0.75)
  expect panned_to(Zoom(8.0), corner) == Zoom(8.0, 0.125, 0.875)
}

test "the whole page is at both of its ends, and a zoomed one at just the end that shows" {
  expect is_at_top(Zoom()) and is_at_foot(Zoom())
  expect is_at_foot(Zoom(3.0, 0.5, 1.0)) and not is_at_top(Zoom(3.0, 0.5, 1.0))
}
