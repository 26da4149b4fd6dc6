import test_tabs { css }
import ../helpers { known_garden, open_garden }

with test_tabs

test "the tray can be narrowed to the sets that have a spore with certain looks" {
  tab = open_garden(known_garden())
  tab.type("Pigment", "woad")
  expect tab.texts(css(".tray h3")) == ["Barn Midnight Willow"]
  expect tab.texts(css(".spore:not(.unwanted) b")) == ["3", "4"]

  // Barn has woad spores and spores that run, but none that's both.
  tab.type("Drip", "runs")
  expect tab.count(css(".spore")) == 0
  tab.click("Show them all")
  expect tab.count(css(".spore:not(.unwanted)")) == 12
}

test "new spores show first in the tray, even if it was narrowed" {
  tab = open_garden(known_garden())
  tab.type("Pigment", "woad")
  tab.click("Take 4 more from Barn")
  expect tab.texts(css(".tray li:first-child b")) == ["5", "6", "7", "8"]
  expect tab.count(css(".spore")) == 16
}
