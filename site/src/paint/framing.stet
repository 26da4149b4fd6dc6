// Which part of the album's page shows in its frame, at some zoom.
import extra/zoomable/zoom { Zoom }
import ./layout { Area }

// Rounding can leave the frame a hair short of an edge, so this share of the page counts as none.
const hair = 0.0001

// The frame shows this share of the page on each side of its middle.
fn reach(zoom: Zoom) -> F64 { 0.5 / zoom.scale }

pub fn is_at_top(zoom: Zoom) -> Bool { zoom.y - reach(zoom) < hair }

pub fn is_at_foot(zoom: Zoom) -> Bool { zoom.y + reach(zoom) > 1.0 - hair }

// Pans no further than it takes to show the area, and centers on one that's too large.
pub fn panned_to(zoom: Zoom, area: Area) -> Zoom {
  Zoom(
    zoom.scale,
    nearest_middle(zoom.x, reach(zoom), area.left, area.width),
    nearest_middle(zoom.y, reach(zoom), area.top, area.height),
  )
}

fn nearest_middle(middle: F64, frame_reach: F64, start: F64, length: F64) -> F64 {
  (centered, slack) = (start + length / 2.0, max(frame_reach - length / 2.0, 0.0))
  middle.clamp(centered - slack, centered + slack)
}
