import random
import ../helpers { known_deal, known_garden, plant, watch }
import ./genes { Split }
import ./wording

fn with_pair(one: Size, other: Size) -> Garden {
  var garden = known_garden()
  plant(edit garden, garden.album.spore_name(one), garden.album.spore_name(other))
  garden
}

fn settle(edit garden: Garden) {
  while garden.is_busy() { watch(edit garden) }
}

fn settle_unwatched(edit garden: Garden) {
  while garden.is_busy() { garden.tick() }
}

test "a match reaches the album at dawn, and then the clock waits" {
  var garden = with_pair(3, 11)
  settle(edit garden)
  expect clock.describe(garden.time) == "Day 2, 06:00"
  expect garden.results == [Result { one: 3, other: 11, reaction: :joined, day: 1 }]
  expect garden.album.strains[3..].map(strain => (strain.parents, strain.day))
    == [(some((3, 11)), 2)]
}

// README.md's steps to a first strain rely on this.
test "four sisters in one dish raise Agatha after two mistings, however they were dealt" {
  (mating_a, mating_b) = (Split.all[each(0..6)], Split.all[each(0..6)])
  var garden = helpers.dealt_garden([Deal { ..known_deal, mating_a, mating_b }])
  for spore in 0..4 { garden.sow(0, spore, garden.dishes[0].good_spot()) }
  garden.mist(0)
  settle(edit garden)
  expect clock.describe(garden.time) == "Day 1, 17:00"
  expect wording.condition(garden.dishes[0]) == :thirsty
  garden.mist(0)
  settle(edit garden)
  expect clock.describe(garden.time) == "Day 2, 06:00"
  expect 1 <= garden.album.strains.size - 3 <= 4 and garden.album.strains[3].name == "Agatha"
}

test "colonies that merely touch leave a result and no strain" {
  var garden = with_pair(3, 7)
  settle(edit garden)
  expect garden.results == [Result { one: 3, other: 7, reaction: :thinned, day: 1 }]
  expect garden.album.strains.size == 3
}

test "a dish that's cleared before its colonies meet leaves nothing in the notebook" {
  var garden = with_pair(3, 7)
  for _ in 0..99 { watch(edit garden) }
  garden.clear(0)
  for _ in 0..99 { watch(edit garden) }
  expect garden.results.is_empty()
}

test "a result is written once, and is dated the day that it's seen" {
  var garden = with_pair(3, 11)
  settle_unwatched(edit garden)
  expect garden.results.is_empty() and garden.unseen_count() == 1
  for _ in 0..2 {
    garden.see(0, 0)
    expect garden.results == [Result { one: 3, other: 11, reaction: :joined, day: 2 }]
    expect garden.unseen_count() == 0
  }
}

test "seeing a strain's join counts for its parents in every dish, and for no other meeting" {
  var garden = with_pair(3, 11)
  plant(edit garden, "Stable 4", "Barn 4", place: 1)
  plant(edit garden, "Barn 4", "Hedge 4", place: 2)
  settle_unwatched(edit garden)
  garden.see_join(3)
  expect garden.results == [Result { one: 3, other: 11, reaction: :joined, day: 2 }]
  expect garden.dishes.map(dish => dish.unseen_count()) == [0, 0, 1]
}

test "a result outlasts its dish, and only seeing a meeting adds another" {
  var garden = with_pair(3, 7)
  settle(edit garden)
  first = Result { one: 3, other: 7, reaction: :thinned, day: 1 }
  garden.clear(0)
  garden.sow(0, 0, Point(-20.0, 0.0))
  garden.sow(0, 2, Point(20.0, 0.0))
  garden.mist(0)
  garden.take_spores(0, known_deal)
  expect garden.rename(0, "Hayloft") is none
  expect garden.results == [first]
  settle(edit garden)
  expect garden.results == [first, Result { one: 0, other: 2, reaction: :walled, day: 1 }]
}

test "a saved garden isn't read if a result or a dish goes against the genes" {
  var garden = with_pair(3, 7)
  settle(edit garden)
  text = json.encode(garden)
  expect json.try_decode<Garden>(text) == garden
  (honest, forged) = each(
    (`"thinned","day"`, `"walled","day"`),
    (`"thinned","is_seen"`, `"walled","is_seen"`),
    (`"thinned","is_seen"`, `"thinned","cap":"ripe","is_seen"`),
    (`"thinned","is_seen"`, `"joined","cap":"ripe","is_seen"`),
  )
  expect text.contains(honest) and json.try_decode<Garden>(text.replace(honest, forged)) is none
}

type Step = sow(u8, u8) | mist(u8) | clear(u8) | dip(u8, Deal) | rest

test "in any game, each pair has one result at most, and each strain comes from a join" (
  steps: List<Step>,
) {
  var garden = with_pair(3, 11)
  for step in steps {
    match step {
      :sow(place, number) => {
        spore = Int(number) % garden.album.spore_count()
        garden.sow(place % 3, spore, garden.dishes[place % 3].good_spot()) catch _ { continue }
      }
      :mist(place) => garden.mist(place % 3)
      :clear(place) => garden.clear(place % 3)
      :dip(number, luck) => garden.take_spores(Int(number) % garden.album.strains.size, luck)
      :rest => settle(edit garden)
    }
  }

  for seen in garden.results {
    expect garden.results.count(it => it.is_between(seen.one, seen.other)) == 1
  }

  for (one, other) in garden.album.strains.filter_map(strain => strain.parents) {
    expect garden.results.any(seen => seen.is_between(one, other) and seen.reaction == :joined)
  }
}

test "a pair goes in the first bare dish, just as two presses of Sow would put it" {
  var garden = known_garden()
  garden.sow(0, 3, garden.dishes[0].good_spot())
  for place in 1..3 {
    var by_hand = copy garden
    for spore in [3, 8] { by_hand.sow(place, spore, by_hand.dishes[place].good_spot()) }
    expect garden.sow_pair(3, 8) == place and garden == by_hand
  }

  expect garden.places_of(8, 3) == [1, 2] and garden.places_of(3, 4).is_empty()
  full = copy garden
  expect garden.sow_pair(0, 1) is none and garden == full
}

test "with no dish bare, a pair goes in the first finished one, just as Clear and Sow would put it" {
  var garden = with_pair(3, 11)
  plant(edit garden, "Barn 1", "Barn 2", place: 1)
  for _ in 0..200 { watch(edit garden) }
  expect garden.vacancy() == Vacancy { place: 2, needs_clearing: false }
  expect garden.sow_pair(4, 5) == 2

  // Dish 1 has a cap, and dish 2 is finished but still damp.
  expect garden.vacancy() == Vacancy { place: 1, needs_clearing: true }
  expect garden.dishes[1].moisture > 0
  var by_hand = copy garden
  by_hand.clear(1)
  for spore in [3, 8] { by_hand.sow(1, spore, by_hand.dishes[1].good_spot()) }
  expect garden.sow_pair(3, 8) == 1 and garden == by_hand
  expect garden.vacancy() is none

  garden.mist(2)
  settle(edit garden)
  expect garden.sow_pair(0, 1) == 0 and garden.sow_pair(0, 1) == 2
}

// A slow model, written from the rules in README.md. It goes by the captions.
fn model_vacancy(garden: Garden) -> Vacancy? {
  captions = garden.dishes.map(dish => Text(wording.condition(dish).caption))
  if captions.find("Bare straw") is some(place) { return Vacancy { place, needs_clearing: false } }
  endings = ["Its ink is in the album", "Those that met only touched", "No room for a partner"]
  for place, caption in captions {
    is_all_seen = garden.dishes[place].meetings.all(meeting => meeting.is_seen)
    if endings.any(it => it == caption) and is_all_seen {
      return Vacancy { place, needs_clearing: true }
    }
  }

  none
}

// Whether a player who kept this dish, and went on misting and watching it, would get any more.
fn has_more_to_give(take garden: Garden, place: Size) -> Bool {
  for other in 0..dish_count {
    if other != place { garden.clear(other) }
  }

  before = copy garden
  for _ in 0..4 {
    garden.mist(place)
    settle(edit garden)
  }

  (garden.results, garden.album, garden.dishes[place].meetings)
    != (before.results, before.album, before.dishes[place].meetings)
}

test "in a garden played at random, a pair goes where the model says, and nothing is lost" {
  set_time_limit(120s)
  var garden = known_garden(), rng = random.new(each(0..12)), clearings = 0
  for _ in 0..200 {
    (place, spore) = (rng.below(dish_count), rng.below(11))
    expect garden.vacancy() == model_vacancy(garden)
    match rng.below(6) {
      0 => garden.sow(place, spore, garden.dishes[place].good_spot()) catch _ { continue }
      1 => garden.mist(place)
      2 => for _ in 0..rng.below(300) { watch(edit garden) }
      3 => for _ in 0..rng.below(300) { garden.tick() }
      4 => if rng.below(8) == 0 { garden.clear(place) }
      else => {
        before = copy garden
        expect garden.sow_pair(spore, 11) == model_vacancy(before)?.place
        if before.vacancy() is some(vacancy) and vacancy.needs_clearing {
          expect not has_more_to_give(before, vacancy.place)
          clearings += 1
        }
      }
    }
  }

  expect clearings > 0
}
