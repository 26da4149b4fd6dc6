import json
import test_tabs { wait }
import ../helpers { dealt_garden, first_condition, known_garden, open_garden, plant }
import ../rules/genes { Deal }

with test_tabs

test "clearing a dish asks first if it has caps" {
  var planted = known_garden()
  plant(edit planted, "Barn 4", "Stable 4")
  tab = open_garden(planted)
  wait(9s)
  tab.click("Clear dish 1")
  tab.click("Cancel")
  expect first_condition(tab) == "Ripe, and waiting for night"
  tab.click("Clear dish 1")
  tab.click("Throw them out")
  expect first_condition(tab) == "Bare straw"

  helpers.sow(tab, 1, ["Barn 1"])
  tab.click("Clear dish 1")
  tab.reload()
  expect first_condition(tab) == "Bare straw"
}

test "a yes to clearing a dish doesn't throw out what another tab has sown there since" {
  set_time_limit(120s)
  var planted = known_garden()
  plant(edit planted, "Barn 4", "Stable 4")
  for _ in 0..120 { planted.tick() }
  tab = open_garden(planted)
  tab.click("Clear dish 1")
  planted.clear(0)
  plant(edit planted, "Barn 1", "Hedge 4")
  for _ in 0..270 { planted.tick() }
  tab.store(:local, "garden", json.encode(planted))
  tab.click("Throw them out")
  expect first_condition(tab) != "Bare straw"
}

type Meanwhile = grown | other_dish_sown | added_to | started_over

test "a yes clears a dish exactly if it still has the colonies that were asked about" {
  set_time_limit(120s)
  meanwhile = Meanwhile.all[each(0..Meanwhile.all.size)]
  var planted = known_garden()
  plant(edit planted, "Barn 4", "Stable 4")
  for _ in 0..120 { planted.tick() }
  tab = open_garden(planted)
  tab.click("Clear dish 1")
  match meanwhile {
    :grown => for _ in 0..60 { planted.tick() }
    :other_dish_sown => plant(edit planted, "Barn 1", "Barn 2", place: 1)
    :added_to => planted.sow(0, 0, planted.dishes[0].good_spot())
    :started_over => {
      planted = dealt_garden([Deal { ..helpers.known_deal, drip: :back }; 3])
      plant(edit planted, "Barn 4", "Stable 4")
    }
  }

  tab.store(:local, "garden", json.encode(planted))
  tab.click("Throw them out")
  is_same_dish = meanwhile is :grown | :other_dish_sown
  expect (first_condition(tab) == "Bare straw") == is_same_dish
  expect tab.is_visible("Another tab has changed dish 1, so it wasn't cleared.") != is_same_dish
}
