import test_tabs { css }
import ../helpers { cross, known_garden, open_garden, plant }

with test_tabs

test "a pair that has only been sown isn't among the results" {
  var garden = known_garden()
  plant(edit garden, "Barn 1", "Barn 2")
  tab = open_garden(garden)
  tab.click("Results")
  expect tab.is_visible(
    "You haven't seen any colonies meet yet. Sow two spores in a dish, and mist it."
  )
}

test "each meeting is listed once, with the newest first" {
  var garden = known_garden()
  cross(edit garden, "Barn 4", "Stable 4")
  cross(edit garden, "Hedge 2", "Stable 4")
  cross(edit garden, "Stable 4", "Barn 4")
  tab = open_garden(garden)
  tab.click("Results")
  expect tab.texts(css("tbody td")) == [
    "2", "Hedge 2 × Stable 4", "built a wall", "same B", "", "2",
    "1", "Barn 4 × Stable 4", "joined", "A and B both differ", "Agatha", "1",
  ]
}
