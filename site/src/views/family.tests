import json
import random
import test_tabs { BoundingBox, BrowserTab, css, role, wait }
import ../helpers { clock_face, cross, is_near, known_garden, open_garden, sow }
import ../rules/garden { Garden }
import ../rules/genes

with test_tabs

fn open_album() -> BrowserTab {
  var garden = known_garden()
  cross(edit garden, "Barn 4", "Stable 4")
  tab = open_garden(garden)
  tab.click("Album")
  tab
}

fn shows(tab: BrowserTab, x: F64, y: F64, hex: Int) -> Bool {
  scale = tab.bounding_box(css("#cards")).width / layout.page_width
  card = tab.color_at(css("#cards"), x * scale, y * scale)
  is_near(if card.a > 0 { card } else { tab.color_at(css("#lines"), x * scale, y * scale) }, hex)
}

test "each strain is drawn in its ink, with a line from each parent in the pigment it gave" {
  tab = open_album()
  expect tab.is_visible(role(:button, "Agatha, Verdigris Thistledown"))
  expect shows(tab, 290.0, 148.0, 0x1b2750) and shows(tab, 460.0, 148.0, 0x561a22)
  expect shows(tab, 460.0, 410.0, 0x17806a)

  // Woad comes from Barn on the left, ochre from Stable on the right, and nothing from Hedge.
  expect shows(tab, 361.0, 313.0, 0x3f6dc7)
  expect shows(tab, 539.0, 313.0, 0xd5a72b)
  expect shows(tab, 446.0, 300.0, 0xf7efdb) and shows(tab, 454.0, 300.0, 0xf7efdb)

  tab.hover("Hedge, Oxblood Drizzle")
  expect shows(tab, 361.0, 313.0, 0xddddd8)
  tab.hover("Agatha, Verdigris Thistledown")
  expect shows(tab, 361.0, 313.0, 0x1f56c4)
}

// Its first generation has this many strains, and its second has one.
fn open_family(children: Size) -> BrowserTab {
  var garden = known_garden()
  pairs = [
    ("Hedge 3", "Stable 4"), ("Barn 1", "Barn 4"), ("Barn 2", "Barn 3"), ("Stable 1", "Stable 4"),
    ("Barn 4", "Stable 4"), ("Barn 1", "Hedge 4"), ("Hedge 1", "Hedge 4"), ("Hedge 2", "Hedge 3"),
    ("Stable 2", "Stable 3"), ("Barn 1", "Stable 4"), ("Barn 2", "Hedge 4"),
  ]
  for (one, other) in pairs[..children] { cross(edit garden, one, other) }
  garden.take_spores(3, helpers.known_deal)
  cross(edit garden, "Agatha 1", "Barn 2")
  tab = open_garden(garden)
  tab.click("Album")
  tab
}

// Whether a line is ruled above this row of cards, out to the right margin.
fn is_ruled_above(tab: BrowserTab, row: Int) -> Bool {
  shows(tab, 884.0, 64.0 + 262.0 * F64(row), 0xb3a381)
}

test "a generation's second row doesn't look like the start of another" {
  set_time_limit(120s)
  tab = open_family(6)
  expect [1, 2, 3].map(row => is_ruled_above(tab, row)) == [true, false, true]
}

// Whether there's writing in the left margin above this row.
fn is_labeled_above(tab: BrowserTab, row: Int) -> Bool {
  List
    .filled_by(24, step => 13.0 + F64(step))
    .any(x => shows(tab, x, 64.0 + 262.0 * F64(row), 0x4a3d2b))
}

test "just the first row of each generation has a label and a line, however many rows it has" {
  set_time_limit(120s)
  children: Size = each(1, 5, 10, 11)
  tab = open_family(children)
  last_row = 1 + children.ceil_div(5)
  for row in 0..=last_row {
    is_first = row <= 1 or row == last_row
    expect is_ruled_above(tab, row) == is_first and is_labeled_above(tab, row) == is_first
  }
}

test "a renamed strain's spores take its name, and a bad name changes nothing" {
  tab = open_album()
  tab.click("Barn, Midnight Willow")
  tab.type("Name", "agatha")
  tab.click("Rename")
  expect tab.texts(css(".closeup .danger")) == ["There's already a strain called agatha."]
  expect tab.texts(css(".strain h3")) == ["Barn"]
  tab.type("Name", " Hayloft ")
  tab.click("Rename")
  expect tab.count(css(".closeup .danger")) == 0
  tab.type("Name", "Half typed")
  tab.click("Close")

  tab.click("Agatha, Verdigris Thistledown")
  expect tab.value("Name") == "Agatha" and tab.is_visible("Hayloft 4 × Stable 4, day 2")
  tab.reload()
  expect tab.is_visible(role(:button, "Hayloft 1"))
}

test "nothing happens on the bench while the player is looking elsewhere" {
  tab = open_garden(known_garden())
  sow(tab, 1, ["Barn 4", "Hedge 4"])
  tab.click("Mist dish 1")
  tab.click("Album")
  wait(20s)
  tab.click("Bench")
  expect clock_face(tab) == "Day 1, 08:00"
}

test "the album survives another tab's starting over while a strain is traced" {
  tab = open_album()
  tab.hover("Agatha, Verdigris Thistledown")
  tab.store(:local, "garden", json.encode(known_garden()))
  wait(1s)
  expect tab.is_visible(role(:img, "Portraits of 3 strains"))
}

// Its album has this many strains, and all but the wild ones are of the first generation.
fn garden_of(strains: Size) -> Garden {
  var garden = known_garden()
  for strain in 0..3 { garden.take_spores(strain, helpers.known_deal) }
  for one in 0..24 {
    for other in 0..one {
      album = copy garden.album
      if album.strains.size < strains and genes.can_fruit(album.genome(one), album.genome(other)) {
        cross(edit garden, album.spore_name(one), album.spore_name(other))
      }
    }
  }

  garden
}

fn open_on_touch_screen(strains: Size, size: (Int, Int)) -> BrowserTab {
  tab = open_garden(garden_of(strains), size: size, has_touch: true)
  tab.click("Album")
  expect tab.count(css(".page button")) == strains
  tab
}

// Whether the point this far down the middle of a box is in the album's frame, and in the window.
fn is_in_sight(tab: BrowserTab, box: BoundingBox, down: F64, window_height: Int) -> Bool {
  frame = tab.bounding_box(css(".tree"))
  (x, y) = (box.x + box.width / 2.0, box.y + down * box.height)
  frame.x <= x <= frame.x + frame.width
    and max(frame.y, 0.0) <= y <= min(frame.y + frame.height, F64(window_height))
}

// Moves a finger between two points of the window.
fn slide(tab: BrowserTab, from: (F64, F64), to: (F64, F64), finger: Int = 1) {
  page = tab.bounding_box(css("html"))
  tab.finger_down(css("html"), from.0 - page.x, from.1 - page.y, finger: finger)
  tab.finger_move(css("html"), to.0 - page.x, to.1 - page.y, finger: finger)
}

fn swipe(tab: BrowserTab, from: (F64, F64), across: F64, down: F64) {
  slide(tab, from, (from.0 + across, from.1 + down))
  tab.finger_up()
}

fn pinch(tab: BrowserTab, y: F64, scale: F64) {
  tab.finger_down(css("html"), 100.0, y - tab.bounding_box(css("html")).y)
  slide(tab, (140.0, y), (100.0 + 40.0 * scale, y), finger: 2)
  for finger in [1, 2] { tab.finger_up(finger: finger) }
  expect (zoom_of(tab) - scale).abs() < 0.1
}

fn zoom_of(tab: BrowserTab) -> F64 {
  tab.bounding_box(css(".page")).width / tab.bounding_box(css(".zoomable-frame")).width
}

fn zoom_in(tab: BrowserTab) {
  for _ in 0..2 { tab.press_in(css(".zoomable-frame"), "+") }
  expect zoom_of(tab) > 2.0
}

test "in a zoomed album, swipes reach the last row's names and the zoom buttons, and come back" {
  set_time_limit(120s)
  tab = open_on_touch_screen(40, helpers.phone)
  tab.scroll_by(css("html"), 0.0, 130.0)
  pinch(tab, 400.0, 3.0)
  var shown = (false, false)
  for _ in 0..10 {
    swipe(tab, (200.0, 500.0), 0.0, -300.0)
    names = tab.bounding_boxes(css(".page button")).max_by(card => card.y.to_int_clamped())
    if names is some(card) and card.y + card.height < 844.0 { shown.0 = true }
    if is_in_sight(tab, tab.bounding_box("Zoom out"), 1.0, 844) { shown.1 = true }
    if shown == (true, true) { break }
  }

  expect shown == (true, true)
  for _ in 0..14 { swipe(tab, (200.0, 200.0), 0.0, 300.0) }
  expect 0.0 < tab.bounding_box("Hedge, Oxblood Drizzle").y < 400.0
  expect (zoom_of(tab) - 3.0).abs() < 0.1
}

// Tabs through every portrait and back, from the album's frame.
fn expect_focus_to_show(tab: BrowserTab, strains: Size, window_height: Int) {
  zoom = zoom_of(tab)
  for key in List.filled(strains, "tab") + List.filled(strains - 1, "shift+tab") {
    tab.press(key)
    expect is_in_sight(tab, tab.bounding_box(css(".page button:focus")), 0.5, window_height)
    expect (zoom_of(tab) - zoom).abs() < 0.001
  }
}

test "in a zoomed album, the portrait that has the focus is in sight" {
  set_time_limit(120s)
  strains: Size = each(3, 14)
  tab = open_on_touch_screen(strains, helpers.desktop)
  zoom_in(tab)
  expect_focus_to_show(tab, strains, 800)
}

test "a click on a portrait that the frame cuts off opens it, and doesn't move the album" {
  tab = open_garden(helpers.varied_garden())
  tab.click("Album")
  zoom_in(tab)
  (frame, barn) = (tab.bounding_box(css(".tree")), tab.bounding_box("Barn, Midnight Willow"))
  expect barn.y < frame.y
  tab.point_at("Barn, Midnight Willow", barn.width - 20.0, barn.height - 20.0)
  tab.pointer_down()
  wait(400ms)
  tab.pointer_up()
  wait(400ms)
  expect tab.texts(css(".closeup h3")) == ["Barn"]
  expect tab.bounding_box(css(".page button:first-of-type")) == barn
}

// Presses the button without moving the focus, and returns the file.
fn saved_picture(tab: BrowserTab) -> List<u8> {
  earlier = tab.downloads().size
  tab.fire_event("Save as a picture", "click")
  helpers.wait_for_downloads(tab, earlier + 1)
  tab.downloads()[earlier].body
}

test "the saved picture is of the whole album, whatever the zoom and the focus" {
  set_time_limit(120s)
  (strains, height) = each((3, 1156), (14, 2204))
  tab = open_garden(garden_of(strains))
  tab.click("Album")
  picture = saved_picture(tab)

  // A PNG's header has its width and height here.
  expect picture.be32(16) == 1800 and picture.be32(20) == u32(height)
  zoom_in(tab)
  expect saved_picture(tab) == picture

  tab.focus("Hedge, Oxblood Drizzle")
  expect saved_picture(tab) == picture and tab.is_focused("Hedge, Oxblood Drizzle")
}

// Swipes toward a target as a player would, first up or down and then sideways, until the point
// this far down it is in sight.
fn swipe_to(tab: BrowserTab, target: Str, down: F64, window_height: Int) {
  for _ in 0..60 {
    (box, frame) = (tab.bounding_box(target), tab.bounding_box(css(".tree")))
    if is_in_sight(tab, box, down, window_height) { return }
    (top, foot) = (max(frame.y, 0.0), min(frame.y + frame.height, F64(window_height)))
    (x, y) = (frame.x + frame.width / 2.0, (top + foot) / 2.0)
    (target_y, reach) = (box.y + down * box.height, (foot - top) / 2.0 - 5.0)
    if top <= target_y <= foot {
      swipe(tab, (x, y), (x - box.x - box.width / 2.0).clamp(-150.0, 150.0), 0.0)
    } else {
      swipe(tab, (x, y), 0.0, if target_y < top { reach } else { -reach })
    }
  }

  expect is_in_sight(tab, tab.bounding_box(target), down, window_height)
}

test "at any zoom and scroll, swipes reach any name and the buttons, and Tab shows any portrait" {
  set_time_limit(240s)
  (strains, width, height) = each((40, 390, 844), (14, 740, 360), (3, 320, 480), (23, 768, 1024))
  var rng = random.new(strains)
  tab = open_on_touch_screen(strains, (width, height))
  tab.scroll_by(css("html"), 0.0, 130.0 + 100.0 * rng.float())
  pinch(tab, 60.0, 1.5 + 2.5 * rng.float())
  for number in [strains, 1, 1 + rng.below(strains)] {
    for down in [0.5, 0.97] {
      swipe_to(tab, css(".page button:nth-of-type({number})"), down, height)
    }
  }

  swipe_to(tab, css(".zoomable-buttons button:first-child"), 1.0, height)
  for _ in 0..1 + rng.below(6) { tab.press_in(css(".zoomable-frame"), "+") }
  expect_focus_to_show(tab, strains, height)
}
