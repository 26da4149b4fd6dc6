import test_tabs { css, open_tab, wait }
import ./helpers { clock_face, first_condition, known_deal, sow }
import ./rules/genes { Deal, Split }

with test_tabs

test "a spore is sown where the straw is clicked" {
  tab = open_tab("/")
  tab.click("Barn 1")
  tab.click(css("#dish-1"))
  expect tab.attribute(css("#dish-1"), "aria-label") == "Straw sown with Barn 1"
  expect tab.attribute(css("#dish-2"), "aria-label") == "Bare straw"
}

test "a click with no spore in hand, or the same one twice, is explained" {
  tab = open_tab("/")
  tab.click(css("#dish-1"))
  expect tab.is_visible("Pick a spore from the tray first.")
  tab.click("Barn 1")
  tab.click("Sow in dish 1")
  tab.click("Sow in dish 1")
  expect tab.is_visible("That spore is already in this dish. Pick another to be its partner.")
  expect tab.attribute(css("#dish-1"), "aria-label") == "Straw sown with Barn 1"
}

test "a dish says what it needs, from bare straw to ink" {
  set_time_limit(120s)
  tab = open_tab("/")
  tab.set_frame_rate(5)
  expect first_condition(tab) == "Bare straw"
  sow(tab, 1, ["Barn 1"])
  expect first_condition(tab) == "Needs a second spore"

  // Among four sisters, some pair always joins.
  sow(tab, 1, ["Barn 2", "Barn 3", "Barn 4"])
  tab.click("Mist dish 1")
  wait(5s)
  expect first_condition(tab) == "Damp and growing"
  wait(10s)
  expect first_condition(tab) == "Dry. Mist it to make it grow"
  expect clock_face(tab) == "Day 1, 17:00"
  tab.click("Mist dish 1")
  wait(3s)
  expect first_condition(tab) == "Ripe, and waiting for night"
  wait(3s)
  expect first_condition(tab) == "Dissolving into ink"
  wait(8s)
  expect first_condition(tab) == "Its ink is in the album"
}

// Between them, these deals raise each number of strains from one to four.
test "README.md's steps to a first strain work as they're written" {
  set_time_limit(120s)
  (mating_a, mating_b, strains) = each(
    (Split.even, Split.outer, 1),
    (Split.front, Split.even, 2),
    (Split.even, Split.odd, 3),
    (Split.front, Split.front, 4),
  )
  tab = helpers.open_garden(helpers.dealt_garden([Deal { ..known_deal, mating_a, mating_b }; 3]))
  sow(tab, 1, ["Barn 1", "Barn 2", "Barn 3", "Barn 4"])
  tab.click("Mist dish 1")
  wait(10s)
  expect clock_face(tab) == "Day 1, 17:00"
    and first_condition(tab) == "Dry. Mist it to make it grow"
  tab.click("Mist dish 1")
  wait(14s)
  expect clock_face(tab) == "Day 2, 06:00" and tab.count(css(".strain")) == strains
  expect tab.texts(css(".strain h3"))[0] == "Agatha"
  for control in ["Take four spores from Agatha", "Back to the bench"] { tab.click(control) }
  expect tab.texts(css(".tray h3"))[0].starts_with("Agatha ")
  tab.click("Album")
  expect tab.count(css(".page button[aria-label^='Agatha,']")) == 1
}

test "the clock can be paused and hurried" {
  tab = open_tab("/")
  tab.set_frame_rate(10)
  sow(tab, 1, ["Barn 1"])
  tab.click("Pause")
  tab.click("Mist dish 1")
  wait(3s)
  expect clock_face(tab) == "Day 1, 08:00"
  tab.click("Fast")
  wait(1200ms)
  expect clock_face(tab) == "Day 1, 12:00"
}

test "every screen fits a phone" {
  set_time_limit(120s)
  tab = helpers.open_garden(helpers.finished_garden(1))
  tab.resize(360, 740)
  for screen in ["Bench", "Album", "Results"] {
    tab.click(screen)
    expect not tab.overflows_horizontally(css("html"))
  }
}
