import json
import test_tabs { BrowserTab, css, role, wait }
import ../helpers { clock_face, cross, is_near, known_garden, open_garden, sow }

with test_tabs

fn open_album() -> BrowserTab {
  var garden = known_garden()
  cross(edit garden, "Barn 4", "Stable 4")
  tab = open_garden(garden)
  tab.click("Album")
  tab
}

fn shows(tab: BrowserTab, x: F64, y: F64, hex: Int) -> Bool {
  scale = tab.bounding_box(css("#cards")).width / page_width
  card = tab.color_at(css("#cards"), x * scale, y * scale)
  is_near(if card.a > 0 { card } else { tab.color_at(css("#lines"), x * scale, y * scale) }, hex)
}

test "each strain is drawn in its ink, with a line from each parent in the pigment it gave" {
  tab = open_album()
  expect tab.is_visible(role(:button, "Agatha, Verdigris Thistledown"))
  expect shows(tab, 290.0, 148.0, 0x1b2750) and shows(tab, 460.0, 148.0, 0x561a22)
  expect shows(tab, 460.0, 410.0, 0x17806a)

  // Woad comes from Barn on the left, ochre from Stable on the right, and nothing from Hedge.
  expect shows(tab, 361.0, 313.0, 0x3f6dc7)
  expect shows(tab, 539.0, 313.0, 0xd5a72b)
  expect shows(tab, 446.0, 300.0, 0xf7efdb) and shows(tab, 454.0, 300.0, 0xf7efdb)

  tab.hover("Hedge, Oxblood Drizzle")
  expect shows(tab, 361.0, 313.0, 0xddddd8)
  tab.hover("Agatha, Verdigris Thistledown")
  expect shows(tab, 361.0, 313.0, 0x1f56c4)
}

// Its first generation has this many strains, and its second has one.
fn open_family(children: Size) -> BrowserTab {
  var garden = known_garden()
  pairs = [
    ("Hedge 3", "Stable 4"), ("Barn 1", "Barn 4"), ("Barn 2", "Barn 3"), ("Stable 1", "Stable 4"),
    ("Barn 4", "Stable 4"), ("Barn 1", "Hedge 4"), ("Hedge 1", "Hedge 4"), ("Hedge 2", "Hedge 3"),
    ("Stable 2", "Stable 3"), ("Barn 1", "Stable 4"), ("Barn 2", "Hedge 4"),
  ]
  for (one, other) in pairs[..children] { cross(edit garden, one, other) }
  garden.take_spores(3, helpers.known_deal)
  cross(edit garden, "Agatha 1", "Barn 2")
  tab = open_garden(garden)
  tab.click("Album")
  tab
}

// Whether a line is ruled above this row of cards, out to the right margin.
fn is_ruled_above(tab: BrowserTab, row: Int) -> Bool {
  shows(tab, 884.0, 64.0 + 262.0 * F64(row), 0xb3a381)
}

test "a generation's second row doesn't look like the start of another" {
  set_time_limit(120s)
  tab = open_family(6)
  expect [1, 2, 3].map(row => is_ruled_above(tab, row)) == [true, false, true]
}

// Whether there's writing in the left margin above this row.
fn is_labeled_above(tab: BrowserTab, row: Int) -> Bool {
  List
    .filled_by(24, step => 13.0 + F64(step))
    .any(x => shows(tab, x, 64.0 + 262.0 * F64(row), 0x4a3d2b))
}

test "just the first row of each generation has a label and a line, however many rows it has" {
  set_time_limit(120s)
  children: Size = each(1, 5, 10, 11)
  tab = open_family(children)
  last_row = 1 + children.ceil_div(5)
  for row in 0..=last_row {
    is_first = row <= 1 or row == last_row
    expect is_ruled_above(tab, row) == is_first and is_labeled_above(tab, row) == is_first
  }
}

test "a renamed strain's spores take its name, and a bad name changes nothing" {
  tab = open_album()
  tab.click("Barn, Midnight Willow")
  tab.type("Name", "agatha")
  tab.click("Rename")
  expect tab.texts(css(".closeup .danger")) == ["There's already a strain called agatha."]
  expect tab.texts(css(".strain h3")) == ["Barn"]
  tab.type("Name", " Hayloft ")
  tab.click("Rename")
  expect tab.count(css(".closeup .danger")) == 0
  tab.type("Name", "Half typed")
  tab.click("Close")

  tab.click("Agatha, Verdigris Thistledown")
  expect tab.value("Name") == "Agatha" and tab.is_visible("Hayloft 4 × Stable 4, day 2")
  tab.reload()
  expect tab.is_visible(role(:button, "Hayloft 1"))
}

test "nothing happens on the bench while the player is looking elsewhere" {
  tab = open_garden(known_garden())
  sow(tab, 1, ["Barn 4", "Hedge 4"])
  tab.click("Mist dish 1")
  tab.click("Album")
  wait(20s)
  tab.click("Bench")
  expect clock_face(tab) == "Day 1, 08:00"
}

test "the album survives another tab's starting over while a strain is traced" {
  tab = open_album()
  tab.hover("Agatha, Verdigris Thistledown")
  tab.store(:local, "garden", json.encode(known_garden()))
  wait(1s)
  expect tab.is_visible(role(:img, "Portraits of 3 strains"))
}
