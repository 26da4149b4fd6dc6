import json
import random
import test_tabs { BrowserTab, css, open_tab, role, wait }
import ../helpers { cross, known_garden, open_garden, open_saved, saved_garden, varied_garden }
import ../rules/garden { Garden }
import ../rules/goals { Goal }

with test_tabs

test "the tray can be narrowed to the sets that have a spore with certain looks" {
  tab = open_garden(known_garden())
  tab.type("Pigment", "woad")
  expect tab.texts(css(".tray h3")) == ["Barn Midnight Willow"]
  expect tab.texts(css(".spore:not(.unwanted) b")) == ["3", "4"]

  // Barn has woad spores and spores that run, but none that's both.
  tab.type("Drip", "runs")
  expect tab.count(css(".spore")) == 0
  tab.click("Show them all")
  expect tab.count(css(".spore:not(.unwanted)")) == 12
}

fn first_spores(tab: BrowserTab) -> List<Text> {
  names = tab.texts(css(".tray h3")).map(title => Text(title.cut(' ').0))
  numbers = tab.texts(css(".spore:first-child b"))
  List.filled_by(names.size, place => "{names[place]} {numbers[place]}")
}

test "new spores from elsewhere show first in the tray, even if it was narrowed" {
  var garden = known_garden()
  garden.set_goal(Goal { shade: :cobalt, pattern: :downpour })
  tab = open_garden(garden)
  tab.type("Pigment", "ochre")
  tab.click("Take 4 more from Stable")
  tab.click("Take four spores from Barn")
  expect tab.texts(css(".tray li:first-child b")) == ["5", "6", "7", "8"]
  expect first_spores(tab) == ["Barn 5", "Stable 5", "Stable 1", "Hedge 1", "Barn 1"]
}

test "a +4's set takes its place and its focus, and keeps that place" {
  tab = open_garden(known_garden())
  tab.press_in("Take 4 more from Hedge", "enter")
  tab.press("enter")
  expect first_spores(tab) == ["Stable 1", "Hedge 9", "Hedge 5", "Hedge 1", "Barn 1"]
  expect tab.is_focused(css(".tray li:nth-child(2) .more"))
  tab.type("Pigment", "soot")
  expect first_spores(tab) == ["Stable 1", "Hedge 9", "Hedge 5", "Hedge 1", "Barn 1"]
  tab.reload()
  expect first_spores(tab) == ["Stable 1", "Hedge 9", "Hedge 5", "Hedge 1", "Barn 1"]
}

test "a +4's set shows in its own search even with no match, but not in another" {
  tab = open_tray(3)
  tab.type("Pigment", "woad")
  tab.type("Drip", "runs")
  for _ in 0..20 { tab.click(css(".tray li:first-child .more")) }
  expect tab.count(css(".tray li")) == 21
  expect tab.count(css(".tray li:has(.spore:not(.unwanted))")) < 21
  tab.type("Pigment", "madder")
  expect first_spores(tab) == ["Hedge 1"]
}

test "a +4 that another tab undoes, at once or later, leaves the tray as that tab has it" {
  var theirs = known_garden()
  tab = open_garden(theirs)
  theirs.take_spores(2, helpers.known_deal)
  is_at_once = each(true, false)
  if is_at_once {
    tab.store(:local, "garden", json.encode(theirs), is_heard: false)
  }

  tab.click("Take 4 more from Barn")
  if not is_at_once { tab.store(:local, "garden", json.encode(theirs)) }
  expect first_spores(tab) == ["Stable 5", "Stable 1", "Hedge 1", "Barn 1"]
}

test "starting over in a second window leaves both with a new tray, and says nothing" {
  set_time_limit(120s)
  tab = open_garden(varied_garden())
  for control in ["Take 4 more from Barn", "Album", "Verdigris", "Bench", "Barn 5"] {
    tab.click(control)
  }

  expect tab.count(css(".spore[aria-pressed=true], .plan")) == 2
  other = open_tab("/")
  for control in ["Album", "Start over", "Throw it all out"] { other.click(control) }
  for window in [tab, other] {
    expect first_spores(window) == ["Stable 1", "Hedge 1", "Barn 1"]
    expect window.count(css(".spore[aria-pressed=true], .plan, .toast")) == 0
  }
}

test "a set from another window starts the search and the scroll afresh, but a +4 doesn't" {
  set_time_limit(120s)
  tab = open_tray(20)
  tab.type("Pigment", "soot")
  tab.click(css(".tray li:last-child .more"))
  expect tab.value("Pigment") == "soot" and scroll_of_tray(tab) > 0.0

  tab.focus("Pigment")
  open_tab("/").click(css(".tray li:first-child .more"))
  expect tab.count(css(".tray li")) == 22 and tab.is_focused("Pigment")
  expect tab.value("Pigment") == "" and scroll_of_tray(tab) == 0.0
}

fn scroll_of_tray(tab: BrowserTab) -> F64 {
  tab.bounding_box(css(".tray ul")).y - tab.bounding_box(css(".tray li:first-child")).y
}

fn open_tray(sets: Size) -> BrowserTab {
  var garden = varied_garden()
  for set in 3..sets { garden.take_spores(set % 3, helpers.known_deal) }
  open_garden(garden)
}

// Clicks wherever the pointer is, without moving it.
fn click_again(tab: BrowserTab) {
  tab.pointer_down()
  tab.pointer_up()
  wait(700ms)
}

test "pressing +4 three times on one spot takes all three sets from one strain" {
  tab = open_tray(3)
  if each(false, true) { tab.type("Pigment", "madder") }
  tab.hover("Take 4 more from Hedge")
  for _ in 0..3 { click_again(tab) }
  for number in 5..=16 { expect tab.is_visible(role(:button, "Hedge {number}")) }
  tab.reload()
  expect tab.count(css(".spore")) == 24
}

// What the page saved after the presses in the next test. Players have saves of this form.
const displaced_sets: Str = embed "golden/displaced_sets.json"

test "a reload keeps the tray's order, and not the screen, the pace or the spore in hand" {
  set_time_limit(120s)
  is_played_here = each(true, false)
  tab = if is_played_here { open_garden(varied_garden()) } else { open_saved(displaced_sets) }
  if is_played_here {
    tab.click("Take 4 more from Barn")
    tab.hover("Take 4 more from Stable")
    for _ in 0..2 { click_again(tab) }
    for control in ["Barn 5", "Pause", "Album"] { tab.click(control) }
    tab.reload()
  }

  expect tab.texts(css("[aria-selected=true], [aria-pressed=true]")) == ["Bench", "Steady"]
  expect tab.count(css(".toast")) == 0
  expect first_spores(tab) == ["Stable 9", "Stable 5", "Stable 1", "Hedge 1", "Barn 5", "Barn 1"]
  helpers.sow(tab, 1, ["Barn 1"])
  expect (tab.stored(:local, "garden") else "").contains(`"displaced":[[3,0],[4,2],[5,4]]`)
}

test "that save is written back just as it was read" {
  expect json.encode(json.decode<Garden>(displaced_sets)) == displaced_sets.trim()
}

// Scrolls the tray and then the page, to leave this at the very top or foot of each if they can.
fn scroll_to_edge(tab: BrowserTab, selector: Str, window_height: F64, is_top: Bool) {
  tab.hover(css(selector))
  (box, list) = (tab.bounding_box(css(selector)), tab.bounding_box(css(".tray ul")))
  down = if is_top { box.y - list.y } else { box.y + box.height - list.y - list.height }
  tab.scroll_by(css(selector), 0.0, down.trunc())
  moved = tab.bounding_box(css(selector))
  rest = if is_top { moved.y } else { moved.y + moved.height - window_height }
  tab.scroll_by(css(".tray h2"), 0.0, rest.trunc())
}

test "wherever a +4 is, it stays under the pointer, and each new four are in sight" {
  set_time_limit(240s)
  (width, height) = each((1280, 800), (390, 844))
  sets: Size = each(3, 6, 20)
  var rng = random.new(width + sets)
  for (pigment, drip) in [("", ""), ("madder", ""), ("soot", "runs"), ("", "")] {
    tab = open_tray(sets)
    tab.resize(width, height)
    if pigment != "" { tab.type("Pigment", pigment) }
    if drip != "" { tab.type("Drip", drip) }
    card = ".tray li:nth-child({1 + rng.below(tab.count(css(".tray li")))})"
    strain = tab.texts(css("{card} h3"))[0].cut(' ').0
    scroll_to_edge(tab, "{card} .more", F64(height), is_top: rng.chance(0.3))
    tab.hover(css("{card} .more"))
    spot = tab.bounding_box(css("{card} .more"))
    for count in 1..=3 {
      click_again(tab)
      album = saved_garden(tab).album
      expect album.set_count() == sets + count
      expect tab.bounding_boxes(role(:button, "Take 4 more from {strain}")).has(spot)
      list = tab.bounding_box(css(".tray ul"))
      for spore in album.spore_count() - 4..album.spore_count() {
        expect album.spore_name(spore).starts_with(strain)
        box = tab.bounding_box(role(:button, album.spore_name(spore)))
        expect max(list.y, 0.0) <= box.y + 1.0
        expect box.y + box.height - 1.0 <= min(list.y + list.height, F64(height))
      }
    }

    tab.close()
  }
}

test "more spores from one strain mix its genes in every way, and are kept after a reload" {
  tab = open_garden(known_garden())
  tab.click("Album")
  tab.click("Barn, Midnight Willow")
  for _ in 0..6 { tab.click("Take four spores from Barn") }
  tab.reload()
  looks = tab.texts(css(".spore small"))
  expect looks.size == 36
  expect Set.of(looks[..24])
    == Set<Text>.of(["soot runs", "soot feather", "woad runs", "woad feather"])
}

fn bottom(tab: BrowserTab, selector: Str) -> F64 {
  box = tab.bounding_box(css(selector))
  box.y + box.height
}

test "the tray fills the paper beside a long notebook, and a long tray doesn't stretch the page" {
  set_time_limit(120s)
  var garden = known_garden()
  for spore in 1..12 { cross(edit garden, "Barn 1", garden.album.spore_name(spore)) }
  for _ in 0..each(0, 30) { garden.take_spores(1, helpers.known_deal) }
  tab = open_garden(garden)
  tab.resize(1280, 800)
  expect tab.bounding_box(css(".tray ul")).height <= 240.0
  set_height = tab.bounding_box(css(".tray li:first-child")).height

  tab.click("Barn 1")
  tab.click("Why Barn 2?")
  expect tab.bounding_box(css(".tray ul")).height > 300.0
  expect (bottom(tab, ".tray ul") - bottom(tab, ".notebook")).abs() < 1.0
  expect tab.bounding_box(css(".tray li:first-child")).height == set_height

  // A search that finds nothing says so under its fields, and not at the foot of the paper.
  tab.type("Pigment", "woad")
  tab.type("Drip", "runs")
  expect bottom(tab, ".tray p") - bottom(tab, ".tray .search") < 60.0
}
