import test_tabs { BrowserTab, css, role, wait }
import ../helpers {
  cross, first_condition, known_garden, open_garden, plant, seven_joins, sow, tend_until_morning,
}

with test_tabs

test "a match leaves its ink overnight, and that ink gives the next four spores" {
  set_time_limit(120s)
  var garden = known_garden()
  plant(edit garden, "Barn 4", "Stable 4")
  tab = open_garden(garden)
  tab.click("Fast")
  wait(5s)
  expect tab.count(css(".strain")) == 0
  wait(1s)
  expect tab.is_visible("Good morning. The night left 1 new strain.")
  expect tab.texts(css(".strain p")) == [
    "Verdigris Thistledown",
    "woad + ochre, spatter + feather",
    "Barn 4 × Stable 4, day 2",
    "Aunt Maud is delighted",
    "The postmistress is delighted",
    "None in the tray yet",
  ]

  tab.click("Take four spores from Agatha")
  expect tab.is_visible("4 in the tray")
  tab.click("Back to the bench")
  traits = tab.texts(css(".tray li:first-child .spore small"))
  expect traits.size == 4 and tab.is_visible(role(:button, "Agatha 4"))
  for word in ["woad", "ochre", "spatter", "feather"] {
    expect traits.count(it => it.contains(word)) == 2
  }
}

test "a first strain's spores clear the search, and its new name shows everywhere and frees the old" {
  set_time_limit(120s)
  tab = open_garden(helpers.varied_garden())
  tab.click("Fast")
  sow(tab, 1, ["Barn 1", "Barn 2"])
  tab.type("Pigment", "madder")
  expect tab.texts(css(".tray h3")) == ["Hedge Oxblood Drizzle"]
  tend_until_morning(tab)
  tab.click("Take four spores from Agatha")
  tab.press("escape")
  expect not tab.is_visible(css("dialog")) and tab.value("Pigment") == ""
  expect tab.texts(css(".tray h3")).map(title => Text(title.cut(' ').0))
    == ["Agatha", "Stable", "Hedge", "Barn"]

  for control in ["Album", "Cobalt", "Agatha, Cobalt Willow"] { tab.click(control) }
  tab.type("Name", "Hayloft")
  for control in ["Rename", "Close"] { tab.click(control) }
  expect tab.is_visible("Aunt Maud has a bottle of Hayloft.")
  tab.click("Results")
  expect tab.texts(css("tbody tr")) == ["1 Barn 1 × Barn 2 joined A and B both differ Hayloft 1"]
  tab.click("Bench")
  expect tab.texts(css(".plan p")) == ["Reached by Hayloft, whose ink is Cobalt Willow."]

  tab.click("Clear dish 1")
  sow(tab, 1, ["Barn 3", "Barn 4"])
  tend_until_morning(tab)
  expect tab.texts(css(".strain h3, .strain .ink")) == ["Agatha", "Lampblack Willow"]
}

test "pairing the same two spores again makes no new strain" {
  set_time_limit(120s)
  var garden = known_garden()
  cross(edit garden, "Barn 4", "Stable 4")
  plant(edit garden, "Stable 4", "Barn 4")
  tab = open_garden(garden)
  tab.click("Fast")
  wait(7s)
  expect tab.count(css(".strain")) == 0
  expect first_condition(tab) == "Its ink is in the album"
}

// Opens the morning's dialog on the joins in these dishes.
fn open_morning(dishes: [List<Size>]) -> BrowserTab {
  tab = open_garden(helpers.grown(dishes, helpers.before_dawn))
  wait(1s)
  tab
}

test "with seven new strains, the way back to the bench isn't on a portrait" {
  set_time_limit(120s)
  tab = open_morning(seven_joins)
  expect tab.count(css(".strain")) == 7 and tab.is_focused("Take four spores from Agatha")
  expect not tab.bounding_box("Back to the bench").overlaps(tab.bounding_box(css(".newcomers")))
}

test "in any window, the way back is in reach and below the cards, which can all be reached" {
  set_time_limit(120s)
  tab = open_morning(seven_joins[each(0, 1, 2)..])
  for (width, height) in [(1280, 800), (390, 844), (844, 390)] {
    tab.resize(width, height)
    for card in [":first-child", ":last-child"] {
      tab.click(css(".strain{card} button"))
      (back, cards) = (tab.bounding_box("Back to the bench"), tab.bounding_box(css(".newcomers")))
      reached = tab.bounding_box(css(".strain{card} button"))
      expect reached.y + reached.height <= cards.y + cards.height + 1.0
      expect cards.y + cards.height + 8.0 <= back.y and back.y + back.height <= F64(height)
    }
  }
}

// Where there's ink along a line below the rim, in the portrait of these two spores' first child.
fn drips_of(one: Str, other: Str, ink: Str) -> List<Bool> {
  var garden = known_garden()
  cross(edit garden, one, other)
  tab = open_garden(garden)
  tab.click("Album")
  tab.click("Agatha, {ink}")
  inked = List.filled_by(
    50,
    step => tab.color_at(css(".strain canvas"), 40.0 + 5.0 * F64(step), 200.0).a > 0,
  )
  tab.close()
  inked
}

test "a portrait shows both parents' drips" {
  set_time_limit(120s)
  willow = drips_of("Barn 1", "Barn 4", "Midnight Willow")
  expect drips_of("Hedge 1", "Barn 4", "Midnight Willow") == willow
  expect drips_of("Barn 1", "Hedge 4", "Oxblood Drizzle") != willow
  expect drips_of("Stable 4", "Barn 4", "Verdigris Thistledown") != willow
}
