import json
import random
import test_tabs { BrowserTab, TestColor, css, open_blank_tab, wait }
import ./rules/clock
import ./rules/garden { Garden }
import ./rules/genes { Deal, Drip, Pigment, Split }
import ./rules/geometry { Point }
import ./rules/goals { Goal }
import ./rules/inks { Ink, Pattern, Shade }

// A new garden in which Barn, Hedge and Stable, in that order, have had these deals.
pub fn dealt_garden(deals: [Deal]) -> Garden {
  var garden = Garden()
  for strain, deal in deals { garden.take_spores(strain, deal) }
  garden
}

// A garden whose spores are known:
//
//            1, soot runs   2, soot runs   3                       4
//   Barn     A1 B1          A1 B2          A2 B1, woad feather     A2 B2, woad feather
//   Hedge    A1 B1          A1 B3          A2 B1, madder beads     A2 B3, madder beads
//   Stable   A1 B1          A1 B3          A3 B1, ochre spatter    A3 B3, ochre spatter
pub fn known_garden() -> Garden { dealt_garden([known_deal; 3]) }

pub const known_deal = Deal { mating_a: :front, mating_b: :even, pigment: :front, drip: :front }

// A garden in which no two sisters look alike, for tests that go by looks. The numbers are genes A
// and B.
//
//            1                   2                 3                  4
//   Barn     woad feather 1 1    woad runs 2 2     soot feather 1 2   soot runs 2 1
//   Hedge    madder beads 1 1    madder runs 1 3   soot beads 2 1     soot runs 2 3
//   Stable   ochre spatter 1 1   ochre runs 3 3    soot spatter 1 3   soot runs 3 1
pub fn varied_garden() -> Garden { dealt_garden(varied_deals) }

pub const varied_deals = [
  Deal { mating_a: :even, mating_b: :outer, pigment: :back, drip: :odd },
  Deal { mating_a: :front, mating_b: :even, pigment: :back, drip: :odd },
  Deal { mating_a: :even, mating_b: :outer, pigment: :back, drip: :odd },
]

pub fn every_goal() -> List<Goal> {
  var goals = Pattern.all.map(pattern => Goal { pattern })
  for shade in Shade.all {
    goals.push(Goal { shade })
    for pattern in Pattern.all { goals.push(Goal { shade, pattern }) }
  }

  goals
}

pub fn random_deal(edit rng: random.Rng) -> Deal {
  splits = List.filled_by(4, _ => Split.all[rng.below(6)])
  Deal { mating_a: splits[0], mating_b: splits[1], pigment: splits[2], drip: splits[3] }
}

// Sows two spores in a dish, so close that one misting would raise their cap in its middle. They
// meet after three hours and twenty minutes.
pub fn plant(edit garden: Garden, one: Str, other: Str, place: Size = 0) {
  spores = List.filled_by(garden.album.spore_count(), spore => garden.album.spore_name(spore))
  for (name, x) in [(one, -20.0), (other, 20.0)] {
    spore = spores.find_where(it => it == name) else panic("there's no such spore")
    garden.sow(place, spore, Point(x, 0.0))
  }

  garden.mist(place)
}

// Lets a tick pass in front of a player who sees every meeting.
pub fn watch(edit garden: Garden) {
  garden.tick()
  for place in 0..garden.dishes.size {
    for index in 0..garden.dishes[place].meetings.size { garden.see(place, index) }
  }
}

// Sees a pairing through to its end, and clears the dish.
pub fn cross(edit garden: Garden, one: Str, other: Str) {
  plant(edit garden, one, other)
  while garden.is_busy() { watch(edit garden) }
  garden.clear(0)
}

pub fn time_at(day: Size, hour: Size) -> Size {
  (day - 1) * clock.ticks_per_day + hour * clock.ticks_per_hour
}

// A page that opens at this time goes straight into its first morning.
pub const before_dawn: Size = time_at(2, 6) - 1

// Sows these spores a dish at a time, where the Sow button would, and keeps them damp and
// unwatched.
pub fn grown(dishes: [List<Size>], until: Size, take garden: Garden = known_garden()) -> Garden {
  for place, spores in dishes {
    for spore in spores { garden.sow(place, spore, garden.dishes[place].good_spot()) }
  }

  while garden.time < until {
    for place in 0..dishes.size { garden.mist(place) }
    garden.tick()
  }

  garden
}

// Grown overnight in the known garden, these dishes raise seven strains.
pub const seven_joins: List<List<Size>> = [[0, 7, 1, 8], [0, 11, 1, 4], [0, 3]]

// A window's width and height.
pub const desktop = (1280, 800)
pub const phone = (390, 844)

// Opens the page as it would be for a player who had saved this garden.
pub fn open_garden(
  garden: Garden,
  size: (Int, Int) = desktop,
  has_touch: Bool = false,
) -> BrowserTab {
  open_saved(json.encode(garden), size: size, has_touch: has_touch)
}

// The same for any saved text, such as an older page's or a spoiled one.
pub fn open_saved(text: Str, size: (Int, Int) = desktop, has_touch: Bool = false) -> BrowserTab {
  tab = open_blank_tab()
  if has_touch { tab.add_touch_screen() }
  tab.resize(size.0, size.1)
  tab.set_frame_rate(5)
  tab.store(:local, "garden", text)
  tab.visit("/")
  tab
}

pub fn saved_garden(tab: BrowserTab) -> Garden {
  json.decode<Garden>(tab.stored(:local, "garden") else panic("it's saved on the first visit"))
}

pub fn sow(tab: BrowserTab, dish: Int, spores: [Text]) {
  for spore in spores {
    tab.click(spore)
    tab.click("Sow in dish {dish}")
  }
}

// Mists the first dish whenever it's dry, until the morning's dialog opens.
pub fn tend_until_morning(tab: BrowserTab) {
  while not tab.is_visible("Back to the bench") {
    if first_condition(tab).starts_with("Dry") { tab.click("Mist dish 1") }
    wait(400ms)
  }
}

// Encoding a picture takes real time, however much passes on the page's clock.
pub fn wait_for_downloads(tab: BrowserTab, count: Int) {
  while tab.downloads().size < count { wait(1ms) }
}

pub fn first_condition(tab: BrowserTab) -> Text { tab.texts(css(".condition"))[0] }

pub fn clock_face(tab: BrowserTab) -> Text { tab.texts(css("time"))[0] }

// Edges are blended and washes overlap, so a pixel is seldom exactly its ink's color.
pub fn is_near(pixel: TestColor, hex: Int) -> Bool {
  wanted = [(pixel.r, hex >> 16), (pixel.g, (hex >> 8) & 255), (pixel.b, hex & 255)]
  wanted.all(((found, expected)) => (Int(found) - expected).abs() <= 16)
}

// A canvas's colors along five lines across it.
pub fn pixels(tab: BrowserTab, canvas: Str) -> Text {
  box = tab.bounding_box(css(canvas))
  colors = List.filled_by(45, index => {
    (across, down) = (F64(index % 9 + 1) / 10.0, F64(index / 9 + 3) / 8.5)
    tab.color_at(css(canvas), across * box.width, down * box.height)
  })

  "{canvas}: {colors}"
}

// Plays until every letter is answered. Unlike a player, it looks at the mating genes.
pub fn finished_garden(seed: Int) -> Garden {
  var garden = known_garden(), rng = random.new(seed)
  plan: List<(Looks, Looks)> = [
    ((:woad, :feather), (:ochre, :spatter)),
    ((:madder, :beads), (:madder, :beads)),
    ((:woad, :feather), (:madder, :beads)),
    ((:soot, :runs), (:soot, :runs)),
    ((:woad, :spatter), (:woad, :spatter)),
    ((:ochre, :feather), (:ochre, :feather)),
    ((:ochre, :feather), (:madder, :runs)),
  ]
  for (one, other) in plan { breed(edit garden, one, other, edit rng) }
  garden
}

type Looks = (Pigment, Drip)

fn breed(edit garden: Garden, first: Looks, second: Looks, edit rng: random.Rng) {
  loop {
    (one, other) =
      (find_spore(edit garden, first, edit rng), find_spore(edit garden, second, edit rng))
    will_fruit = genes.can_fruit(garden.album.genome(one), garden.album.genome(other))
    cross(edit garden, garden.album.spore_name(one), garden.album.spore_name(other))
    if will_fruit { return }
  }
}

// Takes spores from the latest strain that could give these looks, until one has them.
fn find_spore(edit garden: Garden, looks: Looks, edit rng: random.Rng) -> Size {
  (pigment, drip) = looks
  source = garden.album.strains.find_last_where(strain => {
    Ink { shade, pattern } = strain.ink()
    [shade.first, shade.second].has(pigment) and [pattern.first, pattern.second].has(drip)
  }) else panic("no strain has those genes")

  loop {
    garden.take_spores(source, random_deal(edit rng))
    for spore in garden.album.spore_count() - 4..garden.album.spore_count() {
      genome = garden.album.genome(spore)
      if (genome.pigment, genome.drip) == looks { return spore }
    }
  }
}

// A garden of 400 spores, most of them soot, in which this many pairs have been seen to meet.
pub fn large_garden(meetings: Int) -> Garden {
  var garden = varied_garden(), rng = random.new(1)
  cross(edit garden, "Barn 3", "Barn 4")
  while garden.album.spore_count() < 400 { garden.take_spores(3, random_deal(edit rng)) }
  while garden.results.size < meetings {
    (one, other) = (rng.below(400), rng.below(400))
    if one == other { continue }

    // The dish is cleared before any cap can ripen.
    garden.sow(0, one, Point(-8.0, 0.0))
    garden.sow(0, other, Point(8.0, 0.0))
    garden.mist(0)
    while garden.dishes[0].meetings.is_empty() { watch(edit garden) }
    garden.clear(0)
  }

  garden
}
