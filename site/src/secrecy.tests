// No claim can say what a view draws, so this plays two gardens that differ only in their mating
// genes, and compares what the page shows of them.
import test_tabs { BrowserTab, css, wait }
import uuid
import ./helpers { cross, known_deal, open_garden, pixels, plant }
import ./rules/garden { Garden }
import ./rules/genes { Deal }

with test_tabs

// With these deals for Barn, Hedge, Stable and Agatha, the spores look as they do with the known
// one, but most have other mating genes.
const other_deals = [
  Deal { ..known_deal, mating_a: :back, mating_b: :inner },
  Deal { ..known_deal, mating_a: :back, mating_b: :odd },
  Deal { ..known_deal, mating_a: :even, mating_b: :front },
  Deal { ..known_deal, mating_a: :outer, mating_b: :back },
]

// Two pairings have been tried, which come out the same in both gardens. Three that don't are a
// tick from meeting.
fn about_to_meet(deals: [Deal]) -> Garden {
  var planted = Garden()
  for strain in 0..3 { planted.take_spores(strain, deals[strain]) }
  cross(edit planted, "Barn 4", "Stable 4")
  cross(edit planted, "Barn 1", "Barn 2")
  planted.take_spores(3, deals[3])

  // In the known garden, this set is `==` to Barn's first.
  planted.take_spores(0, deals[3])
  plant(edit planted, "Hedge 1", "Stable 1", place: 0)
  plant(edit planted, "Barn 2", "Hedge 2", place: 1)
  plant(edit planted, "Hedge 4", "Stable 4", place: 2)
  for _ in 0..99 { planted.tick() }
  planted
}

// What the page says, and all of its markup, with every attribute and style.
fn look(tab: BrowserTab) -> Text {
  tab.fire_event(css(if tab.is_visible(css("dialog")) { "dialog" } else { "main" }), "inspect")
  markup = tab.attribute(css("html"), "data-markup") else ""
  expect markup.contains(`aria-label="Screens"`)
  tab.screen() + markup.split('"').list().map(value => without_uuid(value)).join(`"`)
}

// Stet's table and zoomable frame end their ids with random UUIDs.
fn without_uuid(value: Str) -> Text {
  if not value.starts_with("table-") and not value.starts_with("zoomable-") { return value }
  stem = value.first_bytes(max(value.size - 36, 0))
  if uuid.parse(value[stem.size..]) is none { value } else { stem }
}

fn dish_pictures(tab: BrowserTab) -> List<Text> {
  [1, 2, 3].map(dish => pixels(tab, "#dish-{dish}"))
}

// Everything that can be looked at without letting time pass.
fn look_around(tab: BrowserTab) -> List<Text> {
  var sights = [look(tab)] + dish_pictures(tab)
  for strain in ["Barn", "Hedge", "Stable", "Agatha"] {
    for number in 1..=4 {
      spore = "{strain} {number}"
      tab.click(spore)
      sights.push(look(tab))
    }
  }

  tab.click("Barn 3")
  tab.click("Why Barn 4?")
  sights.push(look(tab))
  tab.click("Results")
  sights.push(look(tab))
  tab.click("Album")
  sights.extend([look(tab), pixels(tab, "#cards"), pixels(tab, "#lines")])
  tab.click("Agatha, Verdigris Thistledown")
  sights.extend([look(tab), pixels(tab, ".strain canvas")])
  tab.click("Close")
  tab.click("Bench")
  sights
}

data Visit { before: List<Text>, after: List<Text> }

fn visit(deals: [Deal]) -> Visit {
  tab = open_garden(about_to_meet(deals))
  before = look_around(tab)
  wait(1s)
  after = [look(tab)] + dish_pictures(tab)
  tab.close()
  Visit { before, after }
}

test "the page shows nothing of the mating genes until colonies meet" {
  set_time_limit(120s)
  (ours, theirs) = (visit([known_deal; 4]), visit(other_deals))
  for index, sight in ours.before { expect sight == theirs.before[index] }

  // Once they've met, the same ways of looking do tell the gardens apart.
  for index, sight in ours.after { expect sight != theirs.after[index] }
}
