// Which meetings count as seen, in windows that don't show the whole bench.
import test_tabs { BrowserTab, css, wait }
import ./helpers { known_garden, open_garden, sow }

with test_tabs

fn open_phone() -> BrowserTab {
  tab = open_garden(known_garden())
  tab.resize(390, 844)
  tab
}

fn scroll_to_first_dish(tab: BrowserTab) { tab.scroll_by(css(".dishes"), -1000.0, 0.0) }

// Barn 1 and Barn 2 have the same A, and have met in dish 3 while dish 1 was in view.
fn met_out_of_sight() -> BrowserTab {
  tab = open_phone()
  sow(tab, 3, ["Barn 1", "Barn 2"])
  tab.click("Mist dish 3")
  scroll_to_first_dish(tab)
  wait(10s)
  tab
}

fn guide(tab: BrowserTab) -> Text { tab.texts(css(".guide"))[0] }

test "the notebook and the guide know nothing of a meeting that was off the screen" {
  set_time_limit(120s)
  tab = met_out_of_sight()
  expect tab.attribute(css("#dish-3"), "aria-label")
    == "Straw sown with Barn 1, Barn 2. Barn 1 and Barn 2 thinned out"
  expect tab.bounding_box(css("#dish-3")).x > 390.0
  expect tab.count(css(".mark")) == 0
  expect not guide(tab).contains("touched")
}
