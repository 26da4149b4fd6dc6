// Which meetings count as seen, in windows that don't show the whole bench.
import math { tau }
import random
import test_tabs { BoundingBox, BrowserTab, css, open_tab, wait }
import ../helpers {
  before_dawn, dealt_garden, grown, known_garden, open_garden, phone, plant, saved_garden,
  varied_deals,
}
import ../rules/genes { Deal }

with test_tabs

// Barn 1 has the same A as Barn 2 and the same B as Barn 3, and it matches Barn 4. Hedge's spores
// are alike in that.
fn sown_out_of_sight(pairs: [(Int, Text, Text)]) -> BrowserTab {
  tab = open_garden(known_garden(), size: phone)
  tab.click("Pause")
  for (dish, one, other) in pairs {
    helpers.sow(tab, dish, [one, other])
    tab.click("Mist dish {dish}")
  }

  tab.click("Fast")
  scroll_to_first_dish(tab)
  tab
}

fn met_out_of_sight() -> BrowserTab {
  tab = sown_out_of_sight([(3, "Barn 1", "Barn 2")])
  wait(3s)
  tab
}

fn scroll_to_first_dish(tab: BrowserTab) { tab.scroll_by(css(".dishes"), -1000.0, 0.0) }

fn guide(tab: BrowserTab) -> Text { tab.texts(css(".guide"))[0] }

fn offers(tab: BrowserTab) -> List<Text> { tab.texts(css(".prompts button")) }

// The rows of the Results screen. The bench then opens at its first dish.
fn result_rows(tab: BrowserTab) -> List<Text> {
  tab.click("Results")
  rows = tab.texts(css("tbody tr"))
  tab.click("Bench")
  rows
}

const same_a = "1 Barn 1 × Barn 2 thinned out same A 1"

test "the notebook and the guide know nothing of a meeting that was off the screen" {
  set_time_limit(120s)
  tab = met_out_of_sight()
  for _ in 0..2 {
    expect tab.attribute(css("#dish-3"), "aria-label")
      == "Straw sown with Barn 1, Barn 2. Barn 1 and Barn 2 thinned out"
    expect tab.bounding_box(css("#dish-3")).x > 390.0
    for spore in ["Barn 1", "Barn 2"] {
      tab.click(spore)
      expect tab.count(css(".mark")) == 0 and tab.has_text(css(".tally"), "Nothing is settled yet.")
    }

    expect guide(tab) == "Threads have met in dish 3. Have a look."
    expect offers(tab) == ["Look in dish 3"] and result_rows(tab).is_empty()
    tab.reload()
    wait(1s)
  }
}

type Way = button | scroll | wider_window

test "a meeting is seen when its dish comes into view, even with the clock paused, and only once" {
  set_time_limit(120s)
  tab = met_out_of_sight()
  tab.click("Pause")
  match Way.all[each(0..Way.all.size)] {
    :button => {
      tab.press_in("Look in dish 3", "enter")
      tab.press("tab")
      expect tab.is_focused("Sow in dish 3")
    }
    :scroll => tab.scroll_by(css(".dishes"), 1000.0, 0.0)
    :wider_window => tab.resize(1280, 800)
  }

  wait(400ms)
  expect tab.count(css("[aria-label='Barn 1'] .ruled-out")) == 1 and offers(tab).is_empty()
  expect result_rows(tab) == [same_a]
  tab.scroll_by(css(".dishes"), 1000.0, 0.0)
  wait(400ms)
  tab.reload()
  expect offers(tab).is_empty() and result_rows(tab) == [same_a]
}

test "a sliver of a dish's rim shows nothing, and each button looks in its own dish" {
  set_time_limit(120s)
  tab = sown_out_of_sight([(2, "Barn 1", "Barn 2"), (3, "Hedge 1", "Hedge 3")])
  wait(3s)
  expect tab.bounding_box(css("#dish-2")).x < 350.0
  expect offers(tab) == ["Look in dish 2", "Look in dish 3"] and result_rows(tab).is_empty()
  tab.click("Look in dish 2")
  wait(400ms)
  expect offers(tab) == ["Look in dish 3"] and result_rows(tab) == [same_a]
}

test "the morning's dialog shows a join that was off the screen, and nothing else" {
  set_time_limit(120s)
  tab = sown_out_of_sight([(2, "Hedge 1", "Hedge 3"), (3, "Barn 1", "Barn 4")])

  // One misting doesn't ripen a cap this far from its spores, so it gets another before they meet.
  wait(1s)
  tab.click("Mist dish 3")
  scroll_to_first_dish(tab)
  wait(1s)
  while not tab.is_visible("Back to the bench") {
    expect guide(tab) == "Threads have met in dish 2. Have a look."
    expect offers(tab) == ["Look in dish 2", "Look in dish 3"]
    wait(400ms)
  }

  // The result doesn't depend on how the dialog goes away.
  if each(true, false) { tab.click("Back to the bench") } else { tab.reload() }
  expect result_rows(tab) == ["1 Barn 1 × Barn 4 joined A and B both differ Agatha 2"]
  expect offers(tab) == ["Look in dish 2"]
}

// Barn 1 has joined Barn 2 in dish 2 and Barn 3 in dish 3, so it can't fruit with Barn 4. The
// dialog has room for only the first strain's parents.
fn morning_of_two_joins() -> BrowserTab {
  barn = Deal { ..varied_deals[0], mating_a: :outer }
  planted = dealt_garden([barn, varied_deals[1], varied_deals[2]])
  tab = open_garden(grown([[], [0, 1], [0, 2]], before_dawn, garden: planted), size: phone)
  wait(1s)
  expect tab.texts(css(".strain .ink")) == ["Cobalt Willow", "Midnight Lace"]
  tab
}

// The spores that are sure to fruit with Barn 1, and those that are ruled out.
fn verdicts_on_barn_1(tab: BrowserTab) -> (List<Text>, List<Text>) {
  tab.click("Barn 1")
  (tab.texts(css(".partner:has(.sure)")), tab.texts(css(".partner:has(.ruled-out)")))
}

const first_join = "1 Barn 1 × Barn 2 joined A and B both differ Agatha 2"
const second_join = "2 Barn 1 × Barn 3 joined A and B both differ Barnaby 2"

test "a join whose parents were never scrolled to stays unseen, until a look in its dish" {
  set_time_limit(120s)
  tab = morning_of_two_joins()
  tab.click("Back to the bench")
  for _ in 0..2 {
    // Reading the parents in the album doesn't count.
    tab.click("Album")
    expect tab.is_visible("Agatha, Cobalt Willow")
    tab.click("Barnaby, Midnight Lace")
    wait(400ms)
    expect tab.is_visible("Barn 1 × Barn 3, day 2")
    tab.click("Close")
    expect result_rows(tab) == [first_join] and offers(tab) == ["Look in dish 3"]
    expect verdicts_on_barn_1(tab) == (["Barn 2"], [])
    tab.reload()
  }

  tab.click("Look in dish 3")
  wait(400ms)
  expect result_rows(tab) == [second_join, first_join]
  expect verdicts_on_barn_1(tab) == (["Barn 2", "Barn 3"], ["Barn 4"])
}

test "scrolling the morning's dialog to a strain's parents shows their join" {
  set_time_limit(120s)
  tab = morning_of_two_joins()
  tab.scroll_by(css(".newcomers"), 0.0, 1000.0)
  wait(400ms)
  if each(true, false) { tab.click("Back to the bench") } else { tab.reload() }
  expect offers(tab).is_empty() and result_rows(tab) == [second_join, first_join]
  expect verdicts_on_barn_1(tab) == (["Barn 2", "Barn 3"], ["Barn 4"])
}

test "a strain outlasts its unseen join, and the garden still opens" {
  set_time_limit(120s)
  tab = morning_of_two_joins()
  tab.click("Back to the bench")
  tab.fire_event(css("[aria-label='Clear dish 3']"), "click")
  tab.reload()
  expect tab.count(css(".toast")) == 0 and tab.texts(css(".condition"))[2] == "Bare straw"
  expect offers(tab).is_empty() and result_rows(tab) == [first_join]
  tab.click("Album")
  expect tab.is_visible("Agatha, Cobalt Willow") and tab.is_visible("Barnaby, Midnight Lace")
}

test "clearing a dish drops its unseen meeting" {
  set_time_limit(120s)
  tab = sown_out_of_sight([(3, "Barn 1", "Barn 2")])
  tab.focus("Clear dish 3")
  scroll_to_first_dish(tab)
  wait(3s)
  expect offers(tab) == ["Look in dish 3"]
  tab.press("enter")
  expect offers(tab).is_empty() and result_rows(tab).is_empty()

  helpers.sow(tab, 1, ["Barn 1", "Barn 2"])
  tab.click("Mist dish 1")
  wait(3s)
  expect result_rows(tab) == ["1 Barn 1 × Barn 2 thinned out same A 2"]
}

test "with every dish in view, a result is written as its meeting happens" {
  set_time_limit(120s)
  var planted = known_garden()
  for place, partner in ["Barn 2", "Barn 3", "Barn 4"] {
    plant(edit planted, "Barn 1", partner, place: place)
    for _ in 0..20 { planted.tick() }
  }

  tab = open_garden(planted)
  tab.click("Barn 1")
  always(() => offers(tab).is_empty(), () => wait(3500ms))
  expect result_rows(tab).size == 3
}

// A save whose meetings have no `is_seen`, cut down to one strain. Barn 1 and Barn 2 have met in
// dish 3.
const old_save = `{"album":{"strains":[{"name":"Barn","couple":{`
  + `"first":{"mating_a":1,"mating_b":1,"pigment":"soot","drip":"runs"},`
  + `"second":{"mating_a":2,"mating_b":2,"pigment":"woad","drip":"feather"}},`
  + `"generation":0,"day":1}],"sets":[{"strain":0,"sisters":[`
  + `{"mating_a":1,"mating_b":1,"pigment":"soot","drip":"runs"},`
  + `{"mating_a":1,"mating_b":2,"pigment":"soot","drip":"runs"},`
  + `{"mating_a":2,"mating_b":1,"pigment":"woad","drip":"feather"},`
  + `{"mating_a":2,"mating_b":2,"pigment":"woad","drip":"feather"}]}]},"dishes":[`
  + `{"colonies":[],"meetings":[],"age":0,"moisture":0},`
  + `{"colonies":[],"meetings":[],"age":0,"moisture":0},`
  + `{"colonies":[{"spore":0,"at":{"x":-14,"y":40},"sown_at":0},`
  + `{"spore":1,"at":{"x":14,"y":-40},"sown_at":0}],"meetings":[{"one":0,"other":1,`
  + `"at":{"x":1.2521696093232142,"y":0.43825936326312437},"reaction":"thinned"}],`
  + `"age":270,"moisture":0}],"results":[{"one":0,"other":1,"reaction":"thinned","day":1}],`
  + `"time":510}`

test "a garden that was saved before meetings could be unseen opens with its results" {
  tab = helpers.open_saved(old_save, size: phone)
  expect offers(tab).is_empty() and result_rows(tab) == [same_a]
}

test "a pair that has a result can meet unseen again, and gets no second one" {
  set_time_limit(120s)
  tab = sown_out_of_sight([(1, "Barn 1", "Barn 2"), (3, "Barn 2", "Barn 1")])
  wait(3s)
  expect offers(tab) == ["Look in dish 3"]
  tab.click("Look in dish 3")
  wait(400ms)
  tab.reload()
  expect offers(tab).is_empty() and result_rows(tab) == [same_a]
}

test "a meeting that's seen in one tab is seen in all, while both run the clock" {
  set_time_limit(120s)
  tab = sown_out_of_sight([(3, "Barn 1", "Barn 2")])
  other = open_tab("/")
  other.set_frame_rate(5)
  other.scroll_by(css(".dishes"), 1000.0, 0.0)
  wait(4s)
  expect tab.bounding_box(css("#dish-3")).x > 390.0
  for window in [tab, other] {
    expect offers(window).is_empty() and result_rows(window) == [same_a]
  }
}

type Cover = other_screen | hidden_tab | question | morning

test "a spot isn't seen from another screen, in a hidden tab or behind a dialog" {
  set_time_limit(120s)
  cover = Cover.all[each(0..Cover.all.size)]
  var planted = known_garden()
  plant(edit planted, "Hedge 1", "Hedge 4")
  plant(edit planted, "Barn 1", "Barn 2", place: 2)
  while clock.describe(planted.time) != "Day 2, 05:00" { planted.tick() }
  tab = open_garden(planted, size: phone)
  if cover != :morning { tab.click("Pause") }
  wait(2s)
  match cover {
    :other_screen => tab.click("Album")
    :hidden_tab => tab.hide()
    :question => tab.click("Clear dish 1")
    :morning => expect tab.is_visible("Back to the bench")
  }

  tab.resize(1280, 800)
  wait(1s)
  expect saved_garden(tab).results.size == 1
  match cover {
    :other_screen => tab.click("Bench")
    :hidden_tab => tab.show()
    :question => tab.click("Cancel")
    :morning => tab.click("Back to the bench")
  }

  wait(400ms)
  expect saved_garden(tab).results.size == 2
}

// Each dish has a pair of its own, somewhere on the straw, and they're all about to meet.
fn scattered_pairs(edit rng: random.Rng) -> Garden {
  var planted = known_garden()
  for place in 0..3 {
    middle = Point {}.moved(rng.float() * tau, rng.float() * 75.0)
    angle = rng.float() * tau
    planted.sow(place, 4 * place, middle.moved(angle, 20.0))
    planted.sow(place, 4 * place + 1 + rng.below(3), middle.moved(angle, -20.0))
    planted.mist(place)
  }

  for _ in 0..98 { planted.tick() }
  planted
}

// The middle of the straw is at 112, 118 in a picture that's 224 wide.
fn is_in_view(tab: BrowserTab, window_height: Int, place: Size, at: Point) -> Bool {
  (picture, row) = (tab.bounding_box(css("#dish-{place + 1}")), tab.bounding_box(css(".dishes")))
  x = picture.x + (112.0 + at.x) * picture.width / 224.0
  y = picture.y + (118.0 + 0.66 * at.y) * picture.width / 224.0
  row.x <= x < row.x + row.width and 0.0 <= y < F64(window_height)
}

test "however the page is sized and scrolled, the results are of just the spots that have shown" {
  set_time_limit(120s)
  var rng = random.new(each(0..6))
  tab = open_garden(scattered_pairs(edit rng))
  var shown = Set<Size>()
  var height = 0
  for move in 0..12 {
    match move % 3 {
      0 => {
        height = 220 + rng.below(200)
        tab.resize(320 + rng.below(500), height)
      }
      1 => tab.scroll_by(css(".dishes"), rng.float() * 1000.0 - 500.0, 0.0)
      else => tab.scroll_by(css("html"), 0.0, rng.float() * 600.0 - 300.0)
    }

    wait(400ms)
    played = saved_garden(tab)
    for place, dish in played.dishes {
      [meeting] = dish.meetings else panic("each pair should have met")
      if is_in_view(tab, height, place, meeting.at) { shown.add(meeting.one) }
    }

    expect played.results.map(seen => seen.one).sorted() == shown.keys().sorted()
  }
}

// The window is too low to show a meeting's spot before dawn, or a line of the dialog's cards.
fn morning_of_seven_joins() -> BrowserTab {
  tab = open_garden(grown(helpers.seven_joins, before_dawn), size: (390, 140))
  wait(600ms)
  expect tab.count(css(".strain")) == 7 and saved_garden(tab).results.is_empty()
  tab
}

fn is_join_written(tab: BrowserTab, card: Size) -> Bool {
  played = saved_garden(tab)
  (one, other) = played.album.strains[3 + card].parents else panic("it isn't a wild strain")
  played.results.any(seen => seen.is_between(one, other))
}

fn lines_of_parents(tab: BrowserTab) -> List<BoundingBox> {
  tab.bounding_boxes(css(".strain p", showing: "×"))
}

test "however the morning's dialog is sized and scrolled, the joins are of the parents it showed" {
  set_time_limit(120s)
  var rng = random.new(each(0..6))
  tab = morning_of_seven_joins()
  var shown = Set<Size>(), glimpsed = Set<Size>()
  for move in 0..9 {
    if move % 3 == 0 {
      tab.resize(320 + rng.below(700), 300 + rng.below(600))
    } else {
      tab.scroll_by(css(".newcomers"), 0.0, rng.float() * 900.0 - 300.0)
    }

    wait(400ms)
    cards = tab.bounding_box(css(".newcomers"))
    for card, line in lines_of_parents(tab) {
      overhang = max(cards.y - line.y, line.y + line.height - cards.y - cards.height)
      if overhang <= 0.0 { shown.add(card) }

      // The words don't quite fill their line, so they can be whole when it isn't.
      if overhang <= 4.0 { glimpsed.add(card) }
      expect if is_join_written(tab, card) { glimpsed.has(card) } else { not shown.has(card) }
    }
  }

  expect not shown.is_empty()
}

test "a line of parents that's cut off by the dialog's edge isn't seen, from either side" {
  set_time_limit(120s)
  tab = morning_of_seven_joins()
  tab.resize(390, 844)
  cards = tab.bounding_box(css(".newcomers"))
  for edge in [cards.y + cards.height, cards.y] {
    line = lines_of_parents(tab)[2]
    tab.scroll_by(css(".newcomers"), 0.0, (line.y + line.height / 2.0 - edge).round())
    wait(400ms)
    expect not is_join_written(tab, 2)
  }

  tab.scroll_by(css(".newcomers"), 0.0, -12.0)
  wait(400ms)
  expect is_join_written(tab, 2)
}

test "a dish's button shows its meeting wherever that is, even in a small window" {
  set_time_limit(120s)
  var rng = random.new(each(0..3))
  tab = open_garden(scattered_pairs(edit rng))
  tab.resize(320, 280)
  wait(600ms)
  for dish in [3, 1, 2] {
    if offers(tab).has("Look in dish {dish}") { tab.press_in("Look in dish {dish}", "space") }
    wait(400ms)
    expect saved_garden(tab).dishes[dish - 1].meetings.map(it => it.is_seen) == [true]
  }
}

test "a spot that a pinch has pushed off the screen isn't seen" {
  set_time_limit(120s)
  var planted = known_garden()
  plant(edit planted, "Barn 1", "Barn 2")
  tab = open_garden(planted, size: phone)

  // How far a narrow pinch zooms varies from run to run, but this one zooms all the way.
  tab.finger_down(css(".tray"), 10.0, 150.0)
  tab.finger_down(css(".tray"), 40.0, 150.0, finger: 2)
  tab.finger_move(css(".tray"), 360.0, 150.0, finger: 2)
  wait(4s)
  expect saved_garden(tab).unseen_count() == 1
  tab.finger_up()
  tab.finger_up(finger: 2)
  wait(400ms)
  expect saved_garden(tab).results.size == 1
}
