// With this deal, a set's first spore is the plain parent again and its last is the rare one.
const deal = Deal { mating_a: :front, mating_b: :front, pigment: :front, drip: :front }

fn album_with_wild_spores() -> Album {
  var album = Album()
  for strain in 0..3 { album.take_spores(strain, deal) }
  album
}

test "a strain's spores are numbered on from one set to the next" {
  var album = album_with_wild_spores()
  album.take_spores(0, deal)
  expect [0, 3, 4, 11, 12, 15].map(spore => album.spore_name(spore))
    == ["Barn 1", "Barn 4", "Hedge 1", "Stable 4", "Barn 5", "Barn 8"]
}

test "a new strain has its parents' ink, and is a generation on from the younger one" {
  var album = album_with_wild_spores()
  album.enter(3, 11, 2)
  album.take_spores(3, deal)
  album.enter(0, 12, 3)
  expect album.descent_of(4) == Set.of([0, 2, 3, 4])
  expect album.strains.map(strain => "{strain.name}, {strain.generation}, {strain.ink().title()}")
    == [
      "Barn, 0, Midnight Willow",
      "Hedge, 0, Oxblood Drizzle",
      "Stable, 0, Sepia Squall",
      "Agatha, 1, Verdigris Thistledown",
      "Barnaby, 2, Midnight Willow",
    ]
}

test "the same two spores are entered once" {
  var album = album_with_wild_spores()
  album.enter(3, 11, 2)
  album.enter(11, 3, 3)
  expect album.strains.size == 4
}

test "an album grows from its own past, and from no other" {
  var album = album_with_wild_spores(), rival = album_with_wild_spores()
  album.enter(3, 11, 2)
  album.take_spores(3, deal)
  expect album.rename(0, "Hayloft") is none
  expect album.grew_from(rival) and not rival.grew_from(album)
  rival.enter(0, 3, 2)
  expect not album.grew_from(rival)

  var redealt = Album()
  redealt.take_spores(0, Deal { ..deal, drip: :back })
  expect not album.grew_from(redealt)
}

test "a strain can keep its name, but can't take another's or have none" {
  var album = Album()
  expect album.rename(0, " BARN ") is none
  expect album.rename(0, "hedge") == "There's already a strain called hedge."
  expect album.rename(0, "  ") == "A strain needs a name."
  expect album.strains[0].name == "BARN"
}

test "a name is refused if it would look blank, or just like another strain's" {
  var album = Album()
  expect album.rename(0, "Old Ren\u{e9}") is none
  expect album.rename(1, each("Old  Ren\u{e9}", "Old Rene\u{301}", "\u{200b}")) is not none
}

test "a saved album that breaks a rule isn't read" {
  text = json.encode(album_with_wild_spores())
  expect json.try_decode<Album>(text) == album_with_wild_spores()
  expect json.try_decode<Album>(text.replace(`"strain":2`, `"strain":1`)) is none
  expect json.try_decode<Album>(text.replace(`"mating_a":3`, `"mating_a":1`)) is none
}
