// Which meetings count as seen, in windows that don't show the whole bench.
import json
import math { tau }
import random
import test_tabs { BrowserTab, css, wait }
import ./helpers { known_garden, open_garden, sow }
import ./rules/garden { Garden }
import ./rules/geometry { Point }

with test_tabs

fn open_phone() -> BrowserTab {
  tab = open_garden(known_garden())
  tab.resize(390, 844)
  tab
}

fn scroll_to_first_dish(tab: BrowserTab) { tab.scroll_by(css(".dishes"), -1000.0, 0.0) }

// Barn 1 and Barn 2 have the same A, and have met in dish 3 while dish 1 was in view.
fn met_out_of_sight() -> BrowserTab {
  tab = open_phone()
  sow(tab, 3, ["Barn 1", "Barn 2"])
  tab.click("Mist dish 3")
  scroll_to_first_dish(tab)
  wait(10s)
  tab
}

fn guide(tab: BrowserTab) -> Text { tab.texts(css(".guide"))[0] }

test "the notebook and the guide know nothing of a meeting that was off the screen" {
  set_time_limit(120s)
  tab = met_out_of_sight()
  expect tab.attribute(css("#dish-3"), "aria-label")
    == "Straw sown with Barn 1, Barn 2. Barn 1 and Barn 2 thinned out"
  expect tab.bounding_box(css("#dish-3")).x > 390.0
  expect tab.count(css(".mark")) == 0
  expect not guide(tab).contains("touched")
}

// Each dish has a pair of its own, somewhere on the straw, and they're all about to meet.
fn scattered_pairs(edit rng: random.Rng) -> Garden {
  var planted = known_garden()
  for place in 0..3 {
    middle = Point {}.moved(rng.float() * tau, rng.float() * 75.0)
    angle = rng.float() * tau
    planted.sow(place, 4 * place, middle.moved(angle, 20.0))
    planted.sow(place, 4 * place + 1 + rng.below(3), middle.moved(angle, -20.0))
    planted.mist(place)
  }

  for _ in 0..98 { planted.tick() }
  planted
}

fn saved_garden(tab: BrowserTab) -> Garden {
  json.decode<Garden>(tab.stored(:local, "garden") else panic("it was stored before the visit"))
}

// The middle of the straw is at 112, 118 in a picture that's 224 wide.
fn is_in_view(tab: BrowserTab, window_height: Int, place: Size, at: Point) -> Bool {
  (picture, row) = (tab.bounding_box(css("#dish-{place + 1}")), tab.bounding_box(css(".dishes")))
  x = picture.x + (112.0 + at.x) * picture.width / 224.0
  y = picture.y + (118.0 + 0.66 * at.y) * picture.width / 224.0
  row.x <= x < row.x + row.width and 0.0 <= y < F64(window_height)
}

test "however the page is sized and scrolled, the results are of just the spots that have shown" {
  set_time_limit(120s)
  var rng = random.new(each(0..6))
  tab = open_garden(scattered_pairs(edit rng))
  var shown = Set<Size>()
  var height = 0
  for move in 0..12 {
    match move % 3 {
      0 => {
        height = 220 + rng.below(200)
        tab.resize(320 + rng.below(500), height)
      }
      1 => tab.scroll_by(css(".dishes"), rng.float() * 1000.0 - 500.0, 0.0)
      else => tab.scroll_by(css("html"), 0.0, rng.float() * 600.0 - 300.0)
    }

    wait(400ms)
    played = saved_garden(tab)
    for place, dish in played.dishes {
      [meeting] = dish.meetings else panic("each pair should have met")
      if is_in_view(tab, height, place, meeting.at) { shown.add(meeting.one) }
    }

    expect played.results.map(seen => seen.one).sorted() == shown.keys().sorted()
  }
}
