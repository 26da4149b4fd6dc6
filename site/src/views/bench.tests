import json
import test_tabs { BrowserTab, TestColor, css, wait }
import ../helpers {
  clock_face, first_condition, grown, is_near, known_garden, open_garden, plant, time_at,
}
import ../rules/geometry { Point }

with test_tabs

// The middle of the straw is at 112, 118 in a picture that's 224 wide.
fn scale(tab: BrowserTab) -> F64 { tab.bounding_box(css("#dish-1")).width / 224.0 }

fn pixel(tab: BrowserTab, x: F64, y: F64) -> TestColor {
  tab.color_at(css("#dish-1"), x * scale(tab), y * scale(tab))
}

fn click_at(tab: BrowserTab, x: F64, y: F64) {
  tab.point_at(css("#dish-1"), x * scale(tab), y * scale(tab))
  tab.pointer_down()
  tab.pointer_up()
}

test "a spore appears under the pointer in its pigment, and not outside the glass" {
  tab = open_garden(known_garden())
  tab.click("Hedge 4")
  click_at(tab, 112.0, 40.0)
  expect tab.is_visible("Sow the spore on the straw.") and first_condition(tab) == "Bare straw"
  click_at(tab, 60.0, 150.0)
  expect is_near(pixel(tab, 60.0, 150.0), 0xc21d3a)
}

test "a match raises a cap, which leaves a puddle of its ink" {
  set_time_limit(120s)
  var planted = known_garden()
  plant(edit planted, "Barn 4", "Stable 4")
  tab = open_garden(planted)
  tab.click("Fast")

  // The tawny crown of the tallest cap will be here.
  expect not is_near(pixel(tab, 112.0, 52.0), 0xc1945a)
  wait(2500ms)
  expect is_near(pixel(tab, 112.0, 52.0), 0xc1945a)
  expect not is_near(pixel(tab, 125.0, 121.0), 0x17806a)
  wait(2500ms)
  expect is_near(pixel(tab, 125.0, 121.0), 0x17806a)
}

test "colonies that share gene B are drawn with a wall, until the dish is cleared" {
  set_time_limit(120s)
  var planted = known_garden()
  plant(edit planted, "Hedge 4", "Stable 4")
  tab = open_garden(planted)
  dusty_wall = 0x36271a
  seam = [92.0, 96.0, 100.0, 104.0, 134.0, 138.0, 142.0]
  straw = seam.map(y => pixel(tab, 112.0, y))
  tab.click("Fast")
  wait(3s)
  expect first_condition(tab) == "Those that met only touched"
  expect seam.count(y => is_near(pixel(tab, 112.0, y), dusty_wall)) >= 4
  expect straw.count(it => is_near(it, dusty_wall)) < 4

  tab.click("Clear dish 1")
  tab.click("Pause")
  helpers.sow(tab, 1, ["Barn 1"])
  tab.click("Mist dish 1")
  expect seam[..4].map(y => pixel(tab, 112.0, y)) == straw[..4]
}

// Whether a meeting's label shows its own paper all along the foot of its words.
fn is_label_clear(tab: BrowserTab, at: Point) -> Bool {
  [-11.0, -5.5, 0.0, 5.5, 11.0].all(across => {
    found = pixel(tab, 112.0 + at.x + across, 118.0 + 0.66 * at.y + 3.9)
    (found.r, found.g, found.b) == (0xf6, 0xec, 0xd6)
  })
}

test "a cap doesn't hide what the colonies behind it did" {
  set_time_limit(120s)
  planted = grown([[0, 1, 2, 3]], time_at(1, 20))
  behind = planted.dishes[0].meeting_of(1, 3) else panic("they're side by side")
  expect is_label_clear(open_garden(planted), behind.at)
}

// Between them, these orders raise a cap at each of the five places where colonies meet.
test "every label can be read, wherever the caps stand and whether they're ripe or ink" {
  set_time_limit(120s)
  spores: List<Size> = each([0, 3, 1, 2], [0, 1, 3, 2], [0, 1, 2, 3])
  planted = grown([spores], each(time_at(1, 20), time_at(2, 3)))
  tab = open_garden(planted)
  touches = planted.dishes[0].meetings.filter(meeting => meeting.cap is none)
  expect touches.size >= 3 and touches.all(meeting => is_label_clear(tab, meeting.at))
}

// The colors along a line through the name of a colony that's sown here.
fn lettering(tab: BrowserTab, at: Point) -> List<TestColor> {
  List.filled_by(10, step => pixel(tab, 103.0 + at.x + 2.0 * F64(step), 127.2 + 0.66 * at.y))
}

// A name's paper lets a fifth of what's behind it show through.
fn is_alike(one: [TestColor], other: [TestColor]) -> Bool {
  for index, found in one {
    wanted = other[index]
    channels = [found.r - wanted.r, found.g - wanted.g, found.b - wanted.b]
    if channels.any(gap => gap.abs() > 52) { return false }
  }

  true
}

// Hedge 4 is sown second, and matches the other three.
test "caps don't hide the name of the colony behind them" {
  set_time_limit(120s)
  bare = open_garden(grown([[0, 7, 1, 8]], time_at(1, 8)))
  as_sown = lettering(bare, Point(14.0, -40.0))
  bare.close()
  tab = open_garden(grown([[0, 7, 1, 8]], time_at(1, 20)))
  expect is_alike(lettering(tab, Point(14.0, -40.0)), as_sown)
}

// The second spore matches the other three, or else the first does.
test "every name reads as it did when it was sown, at every stage of the caps" {
  set_time_limit(120s)
  spores: List<Size> = each([0, 7, 1, 8], [7, 0, 1, 8])
  sown = grown([spores], time_at(1, 8))
  bare = open_garden(sown)
  as_sown = sown.dishes[0].colonies.map(colony => lettering(bare, colony.at))
  bare.close()

  later = grown([spores], each(time_at(1, 16), time_at(1, 20), time_at(1, 23), time_at(2, 6)))
  tab = open_garden(later)
  for index, colony in later.dishes[0].colonies {
    expect is_alike(lettering(tab, colony.at), as_sown[index])
  }

  touches = later.dishes[0].meetings.filter(meeting => meeting.cap is none)
  expect touches.size == 2 and touches.all(meeting => is_label_clear(tab, meeting.at))
}

// The second and third colonies mingle, at a spot that the start of the second's name reaches.
fn open_long_names(time: Size) -> BrowserTab {
  var planted = grown([[3, 0, 4, 1]], time)
  expect planted.rename(0, "Hayloft Window") is none
  open_garden(planted)
}

test "a label makes way for a long name" {
  set_time_limit(120s)
  start_of_name = Point(-6.0, -40.0)
  bare = open_long_names(time_at(1, 8))
  as_sown = lettering(bare, start_of_name)
  bare.close()
  tab = open_long_names(time_at(1, 20))
  expect is_alike(lettering(tab, start_of_name), as_sown)
  expect is_label_clear(tab, Point(-28.0, -41.15))
}

test "a colony's tag follows a name that's changed in another tab" {
  var planted = known_garden()
  planted.sow(0, 0, Point(0.0, 0.0))
  tab = open_garden(planted)
  straw = pixel(tab, 88.0, 127.0)
  expect planted.rename(0, "Hayloft Window") is none
  tab.store(:local, "garden", json.encode(planted))
  wait(1s)
  followed = pixel(tab, 88.0, 127.0)
  tab.reload()
  expect followed == pixel(tab, 88.0, 127.0) and followed != straw
}

test "the clock waits while the player decides whether to clear a dish" {
  set_time_limit(120s)
  var planted = known_garden()
  plant(edit planted, "Barn 4", "Stable 4")
  tab = open_garden(planted)
  wait(4500ms)
  tab.click("Clear dish 1")
  wait(5s)
  tab.click("Cancel")
  expect clock_face(tab) == "Day 1, 12:00"
  wait(1s)
  expect clock_face(tab) == "Day 1, 13:00"
}

test "with no room in any dish, the guide asks for one to be cleared, and then goes by the hand" {
  set_time_limit(120s)
  tab = open_garden(helpers.varied_garden())
  tab.click("Fast")
  for dish in 1..=3 { helpers.sow(tab, dish, ["Barn 4"]) }
  while tab.texts(css(".condition")).any(caption => caption != "No room for a partner") {
    for dish in 1..=3 { tab.click("Mist dish {dish}") }
    wait(3s)
  }

  expect tab.texts(css(".guide")) == ["Clear a dish to make room for another pair."]
  tab.click("Clear dish 1")
  expect tab.texts(css(".guide")) == ["Barn 4 has left no room for a partner. Clear dish 2."]
  tab.click("Barn 1")
  expect tab.texts(css(".guide")) == ["Choose a place on the straw for Barn 1."]
}

test "random clicks break nothing" {
  set_time_limit(120s)
  var planted = known_garden()
  plant(edit planted, "Barn 4", "Stable 4")
  open_garden(planted).run_random_steps(60)
}
