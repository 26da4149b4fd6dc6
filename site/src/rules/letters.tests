import ../helpers { cross, finished_garden, known_garden }

test "a letter is answered by the first strain that has all that it asks for" {
  var garden = known_garden()
  expect unanswered(garden.album).size == 9
  cross(edit garden, "Barn 1", "Barn 4")
  cross(edit garden, "Barn 4", "Stable 4")
  cross(edit garden, "Barn 3", "Stable 4")
  answers = all.filter_map(letter => letter.answer(garden.album).map(id => "{letter.sender}: {id}"))
  expect answers == ["Aunt Maud: 3", "The postmistress: 4"]
}

test "every letter can be answered, whatever the luck" {
  album = finished_garden(each(0..5)).album
  expect unanswered(album).is_empty()
  inks = all.filter_map(letter => letter.answer(album)).map(id => album.strains[id].ink().title())
  expect inks[2].ends_with("Pearls") and inks[3].starts_with("Crimson")
  expect inks[5..8] == ["Damson Catkins", "Cobalt Starburst", "Gold Lace"]
}

test "each wish is described with the recipe of just the looks that it asks for" {
  expect all.map(letter => letter.wish.describe()) == [
    "Any strain of your own",
    "Verdigris (woad + ochre)",
    "Pearls (beads + beads)",
    "Crimson (madder + madder)",
    "A strain 3 generations from the wild",
    "Damson Catkins (woad + madder, beads + feather)",
    "Cobalt Starburst (woad + woad, spatter + spatter)",
    "Gold Lace (ochre + ochre, feather + feather)",
    "All ten shades",
  ]
}
