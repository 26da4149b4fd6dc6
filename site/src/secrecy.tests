// No claim can say what a view draws, so this plays two gardens that differ only in their mating
// genes, and compares what the page shows of them.
import json
import test_tabs { BrowserTab, css, wait }
import uuid
import ./helpers { cross, dealt_garden, known_deal, open_garden, pixels, plant, sow, varied_deals }
import ./rules/garden { Garden }
import ./rules/genes { Deal, Split }
import ./rules/goals { Goal }

with test_tabs

// With these deals for Barn, Hedge, Stable and Agatha, the spores look as they do with the known
// one, but most have other mating genes.
const other_deals = [
  Deal { ..known_deal, mating_a: :back, mating_b: :inner },
  Deal { ..known_deal, mating_a: :back, mating_b: :odd },
  Deal { ..known_deal, mating_a: :even, mating_b: :front },
  Deal { ..known_deal, mating_a: :outer, mating_b: :back },
]

// Two pairings have been tried, which come out the same in both gardens. Three that don't are a
// tick from meeting.
fn about_to_meet(deals: [Deal]) -> Garden {
  var planted = dealt_garden(deals[..3])
  cross(edit planted, "Barn 4", "Stable 4")
  cross(edit planted, "Barn 1", "Barn 2")
  planted.take_spores(3, deals[3])

  // In the known garden, this set is `==` to Barn's first.
  planted.take_spores(0, deals[3])
  plant(edit planted, "Hedge 1", "Stable 1", place: 0)
  plant(edit planted, "Barn 2", "Hedge 2", place: 1)
  plant(edit planted, "Hedge 4", "Stable 4", place: 2)
  for _ in 0..99 { planted.tick() }
  planted
}

// What the page says, and all of its markup, with every attribute and style.
fn look(tab: BrowserTab) -> Text {
  tab.fire_event(css(if tab.is_visible(css("dialog")) { "dialog" } else { "main" }), "inspect")
  markup = tab.attribute(css("html"), "data-markup") else ""
  expect markup.contains(`aria-label="Screens"`)
  tab.screen() + markup.split('"').list().map(value => without_uuid(value)).join(`"`)
}

// Stet's table and zoomable frame end their ids with random UUIDs.
fn without_uuid(value: Str) -> Text {
  if not value.starts_with("table-") and not value.starts_with("zoomable-") { return value }
  stem = value.first_bytes(max(value.size - 36, 0))
  if uuid.parse(value[stem.size..]) is none { value } else { stem }
}

fn dish_pictures(tab: BrowserTab) -> List<Text> {
  [1, 2, 3].map(dish => pixels(tab, "#dish-{dish}"))
}

// Everything that can be looked at without letting time pass.
fn look_around(tab: BrowserTab) -> List<Text> {
  var sights = [look(tab)] + dish_pictures(tab)
  for strain in ["Barn", "Hedge", "Stable", "Agatha"] {
    for number in 1..=4 {
      spore = "{strain} {number}"
      tab.click(spore)
      sights.push(look(tab))
    }
  }

  tab.click("Barn 3")
  tab.click("Why Barn 4?")
  sights.push(look(tab))
  tab.click("Results")
  sights.push(look(tab))
  tab.click("Album")
  sights.extend([look(tab), pixels(tab, "#cards"), pixels(tab, "#lines")])
  tab.click("Agatha, Verdigris Thistledown")
  sights.extend([look(tab), pixels(tab, ".strain canvas")])
  tab.click("Close")

  // These goals are reached, or call for sowing, taking spores and breeding a parent.
  for goal in ["Verdigris", "Lampblack", "Crimson Drizzle", "Gold Pearls"] {
    tab.click(goal)
    sights.push(look(tab))
    tab.click("See the plan")
    sights.push(look(tab))
    tab.click("Album")
  }

  tab.click("Bench")
  sights
}

data Visit { before: List<Text>, after: List<Text> }

fn visit(deals: [Deal]) -> Visit {
  tab = open_garden(about_to_meet(deals))
  before = look_around(tab)
  wait(1s)
  after = [look(tab)] + dish_pictures(tab)
  tab.close()
  Visit { before, after }
}

test "the page shows nothing of the mating genes until colonies meet" {
  set_time_limit(240s)
  (ours, theirs) = (visit([known_deal; 4]), visit(other_deals))
  for index, sight in ours.before { expect sight == theirs.before[index] }

  // Once they've met, the same ways of looking do tell the gardens apart.
  for index, sight in ours.after { expect sight != theirs.after[index] }
}

fn plan_markup(tab: BrowserTab) -> Text {
  (_, rest) = look(tab).cut_text(`aria-label="Plan"`)
  (rest else panic("the plan should be on the bench")).cut_text("</section>").0
}

// The one pair for Crimson meets in dish 3, while a phone is showing dish 1.
fn meet_unseen(deals: [Deal], sight: Str) -> BrowserTab {
  tab = open_garden(dealt_garden(deals))
  tab.resize(390, 844)
  for control in ["Album", "Crimson", "Bench", "Pause"] { tab.click(control) }
  expect tab.texts(css(".plan h3, .plan .ink")) == ["Hedge 1 × Hedge 2", "Crimson Drizzle"]
  sow(tab, 3, ["Hedge 1", "Hedge 2"])
  tab.click("Mist dish 3")
  tab.scroll_by(css(".dishes"), -1000.0, 0.0)
  before = plan_markup(tab)
  tab.click("Fast")
  wait(3s)
  expect (tab.attribute(css("#dish-3"), "aria-label") else "").ends_with(sight)
  expect before.contains("dish 3") and plan_markup(tab) == before
  tab
}

test "the plan knows nothing of a meeting until it's seen" {
  set_time_limit(120s)
  swapped = [varied_deals[0], Deal { ..varied_deals[1], mating_a: :outer }, varied_deals[2]]
  twin = meet_unseen(swapped, "joined")
  theirs = plan_markup(twin)
  twin.close()
  tab = meet_unseen(varied_deals, "thinned out")
  expect plan_markup(tab) == theirs

  tab.click("Look in dish 3")
  wait(400ms)
  expect tab.texts(css(".plan p"))
    == ["Take spores from Hedge, hoping for madder: 2 in four on average."]
  tab.click("Take four spores from Hedge")
  expect tab.texts(css(".plan p")) == ["Sow. 5 pairs could give it."]
    and tab.count(css(".plan li")) == 5
}

test "a dish with an unseen meeting isn't free, whatever came of it, until it's seen" {
  set_time_limit(120s)
  (gene_a, caption) = each(
    (Split.front, "Those that met only touched"),
    (Split.outer, "Dry. Mist it to make it grow"),
  )
  deals = [varied_deals[0], Deal { ..varied_deals[1], mating_a: gene_a }, varied_deals[2]]
  var garden = dealt_garden(deals)
  for _ in 0..3 { _ = garden.sow_pair(4, 5) }
  garden.mist(2)
  while garden.is_busy() { garden.tick() }
  garden.set_goal(Goal { shade: :verdigris })
  tab = open_garden(garden, size: helpers.phone)
  expect tab.texts(css(".condition"))[2] == caption
  expect tab.texts(css(".plan .next")) == ["No dish is free"]
  tab.click("Sow Barn 1 × Stable 1")
  expect tab.is_visible("No dish is free.") and tab.stored(:local, "garden") == json.encode(garden)

  tab.click("Look in dish 3")
  wait(400ms)
  expect tab.texts(css(".plan .next")) == [
    if gene_a == :front { "Next pair: dish 3, which will be cleared" } else { "No dish is free" },
  ]
}

// The chart has a tab of its own, since a change of screens is slow.
fn plans_and_charts(deals: [Deal]) -> List<Text> {
  bench = open_garden(dealt_garden(deals))
  album = test_tabs.open_tab("/")
  album.click("Album")
  var sights = List<Text>()
  for row in 0..=10 {
    for column in Int(row == 0)..=10 {
      album.click(css("#chart-{row}-{column}"))
      expect bench.texts(css(".plan h2")) == ["Goal: {album.texts(css(".chart b"))[0]}"]
      sights.push(album.screen() + plan_markup(bench))
    }
  }

  for tab in [album, bench] { tab.close() }
  sights
}

test "for each of the 120 goals, the plan and the chart are the same with other mating genes" {
  set_time_limit(360s)
  ours = plans_and_charts(varied_deals)
  expect Set.of(ours).size == 120
  expect ours
    == plans_and_charts(varied_deals.map(it => Deal { ..it, mating_a: :inner, mating_b: :back }))
}
