import ../helpers { cross, known_deal, known_garden }

test "a crowded generation wraps, and the next one starts below it" {
  var garden = known_garden()
  for (one, other) in [
    ("Hedge 3", "Stable 4"), ("Barn 1", "Barn 4"), ("Barn 2", "Barn 3"),
    ("Stable 1", "Stable 4"), ("Barn 4", "Stable 4"), ("Barn 1", "Hedge 4"),
  ] {
    cross(edit garden, one, other)
  }

  garden.take_spores(3, known_deal)
  cross(edit garden, "Agatha 1", "Barn 2")

  places = arrange(garden.album).places.map(at => "{at.x} {at.y}")
  expect places[..3] == ["280 84", "450 84", "620 84"]
  expect places[3..9] == ["790 346", "110 346", "280 346", "450 608", "620 346", "450 346"]
  expect places[9] == "450 870"
  expect arrange(garden.album).generation_tops == [84.0, 346.0, 870.0]

  // Barn's line to its youngest child goes between the cards of both rows above that.
  route = arrange(garden.album).route(0, 9).map(at => "{at.x} {at.y}")
  expect route == ["280 280", "365 346", "365 542", "365 608", "365 804", "450 870"]
}
