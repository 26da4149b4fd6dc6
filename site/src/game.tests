import json
import test_tabs { css, open_tab, wait }
import ./helpers { clock_face, first_condition, known_garden, open_garden, plant }

with test_tabs

test "a reload carries on from the same hour" {
  tab = open_garden(known_garden())
  helpers.sow(tab, 1, ["Barn 4", "Hedge 4"])
  tab.click("Mist dish 1")
  wait(10s)
  tab.reload()
  expect clock_face(tab) == "Day 1, 17:00"
  expect tab.attribute(css("#dish-1"), "aria-label")
    == "Straw sown with Barn 4, Hedge 4. Barn 4 and Hedge 4 thinned out"
}

test "two tabs tend the same bench while its clock runs" {
  set_time_limit(120s)
  tab = open_garden(known_garden())
  other = open_tab("/")
  other.set_frame_rate(5)
  helpers.sow(tab, 1, ["Barn 1"])
  tab.click("Mist dish 1")
  wait(1500ms)
  helpers.sow(other, 2, ["Hedge 2"])
  helpers.sow(tab, 2, ["Stable 3"])
  wait(10s)
  for window in [tab, other] {
    expect window.attribute(css("#dish-2"), "aria-label") == "Straw sown with Hedge 2, Stable 3"
    expect clock_face(window) == "Day 1, 17:00"
  }
}

test "a saved garden with a spore from nowhere gives way to a new one" {
  var planted = known_garden()
  plant(edit planted, "Barn 4", "Stable 4")
  tab = open_tab("/")
  tab.store(:local, "garden", json.encode(planted).replace(`"spore":11`, `"spore":12`))
  tab.reload()
  expect first_condition(tab) == "Bare straw" and tab.is_visible("Stable 4")
}

test "clearing a dish asks first if it has caps" {
  var planted = known_garden()
  plant(edit planted, "Barn 4", "Stable 4")
  tab = open_garden(planted)
  wait(9s)
  tab.click("Clear dish 1")
  tab.click("Cancel")
  expect first_condition(tab) == "Ripe, and waiting for night"
  tab.click("Clear dish 1")
  tab.click("Throw them out")
  expect first_condition(tab) == "Bare straw"

  helpers.sow(tab, 1, ["Barn 1"])
  tab.click("Clear dish 1")
  tab.reload()
  expect first_condition(tab) == "Bare straw"
}
