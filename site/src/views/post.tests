import test_tabs { css }
import ../helpers { cross, finished_garden, is_near, known_garden, open_garden, varied_garden }

with test_tabs

test "the letters and the shelf follow the album" {
  var garden = known_garden()
  cross(edit garden, "Barn 1", "Barn 4")
  cross(edit garden, "Barn 4", "Stable 4")
  tab = open_garden(garden)
  expect tab.texts(css(".letter b")) == ["Pearls (beads + beads)"]
  tab.click("Album")
  expect tab.texts(css("aside h2")) == ["Ink shelf 4 of 10 shades", "Letters 2 of 9 answered"]
  expect tab.texts(css(".answered small"))
    == ["Aunt Maud has a bottle of Agatha.", "The postmistress has a bottle of Barnaby."]
  expect is_near(tab.color_at(css(".shelf li:last-child canvas"), 26.0, 38.0), 0x17806a)
  expect tab.color_at(css(".shelf li:first-child canvas"), 26.0, 38.0).a == 0
}

test "a finished album can be saved as a picture, and then started over" {
  set_time_limit(120s)
  tab = open_garden(finished_garden(1))
  expect tab.is_visible("Every letter is answered.")
  tab.click("Agatha 1")
  tab.click("Album")
  tab.click("Save as a picture")
  helpers.wait_for_downloads(tab, 1)
  expect tab.downloads().map(file => file.name) == ["ink-cap-album.png"]

  tab.click("Start over")
  tab.click("Cancel")
  expect tab.is_visible("9 of 9 answered") and tab.is_visible("10 of 10 shades")
  tab.click("Start over")
  tab.click("Throw it all out")
  expect tab.count(css(".spore")) == 12 and tab.count(css(".spore[aria-pressed=true]")) == 0
  tab.reload()
  expect tab.texts(css(".letter b")) == ["Any strain of your own"]
}

test "each open letter that asks for looks has a button that makes them the goal" {
  set_time_limit(120s)
  tab = open_garden(varied_garden())
  expect tab.has_text(css(".letter"), "Aunt Maud") and tab.count(css(".letter button")) == 0
  tab.click("Album")
  for row, goal in [
    none, some("Verdigris"), some("Pearls"), some("Crimson"), none, some("Damson Catkins"),
    some("Cobalt Starburst"), some("Gold Lace"), some("Lampblack"),
  ] {
    button = css(".letters li:nth-child({row + 1}) button")
    expect tab.count(button) == Int(goal is not none)
    title = goal else continue
    tab.click(button)
    expect tab.texts(css(".chart [role=status]")) == ["Your goal is {title}."]
    expect tab.texts(css(".letters [aria-pressed=true]")) == ["Plan for {title}"]
  }
}

test "the bench's letter has its button too, an answered one has none, and the museum's moves on" {
  var garden = varied_garden()
  cross(edit garden, "Barn 3", "Barn 4")
  cross(edit garden, "Barn 1", "Stable 2")
  tab = open_garden(garden)
  tab.click("Plan for Pearls")
  tab.click("Album")
  expect tab.texts(css(".chart [role=status]")) == ["Your goal is Pearls."]
  expect tab.count(css(".answered")) == 2 and tab.count(css(".answered button")) == 0
  expect tab.texts(css(".letters li:last-child button")) == ["Plan for Cobalt"]
}
