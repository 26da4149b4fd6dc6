import random
import ../helpers { cross, dealt_garden, every_goal, random_deal, varied_garden, watch }
import ./genes { Deal, Split }
import ./letters
import ./wording

fn book_of(garden: Garden) -> Notebook { Notebook(garden.album.set_count(), garden.results) }

fn lines(goal: Goal, garden: Garden) -> List<Text> {
  album = garden.album
  match plan_for(goal, garden) {
    :reached(strain) => ["reached by {album.strains[strain].name}"]
    :steps(steps) => steps.flat_map(step => {
      var said = List<Text>()
      if step.parent is some(half) { said.push("breed {wording.looks(half)}") }
      match step.action {
        :take_spores(Source { strain, hope, in_four }) =>
          said.push("{album.strains[strain].name} for {wording.looks(hope)}, {in_four}")
        :sow(listing) => {
          for pair in listing.shown {
            mark = if pair.is_sure { " (sure)" } else { "" }
            said.push("{album.spore_name(pair.one)} × {album.spore_name(pair.other)}{mark}")
          }

          if listing.total > listing.shown.size { said.push("of {listing.total}") }
        }
      }

      said
    })
  }
}

test "five pairs at most are shown, by the older spore and then the other, with the total" {
  expect lines(Goal { shade: :lampblack }, varied_garden())
    == ["Barn 4", "Hedge 3", "Hedge 4", "Stable 3", "Stable 4"].map(other => "Barn 3 × {other}")
      + ["of 15"]
}

test "a pair that's ruled out goes, and a sure one comes first" {
  var garden = varied_garden()
  cross(edit garden, "Barn 1", "Stable 1")
  cross(edit garden, "Barn 1", "Barn 2")
  expect lines(Goal { shade: :verdigris }, garden)
    == ["Barn 2 × Stable 1 (sure)", "Barn 1 × Stable 2", "Barn 2 × Stable 2"]
}

test "both ways to split an ink count" {
  expect lines(Goal { shade: :sepia, pattern: :willow }, varied_garden()) == ["Barn 3 × Stable 2"]
  var garden = varied_garden()
  cross(edit garden, "Barn 1", "Stable 2")
  garden.take_spores(3, helpers.varied_deals[0])
  expect lines(Goal { shade: :sepia, pattern: :willow }, garden) == [
    "Barn 3 × Stable 2",
    "Barn 3 × Agatha 1",
    "Barn 4 × Agatha 2",
    "Hedge 4 × Agatha 2",
    "Stable 4 × Agatha 2",
  ]
}

test "a goal is reached by the earliest strain that meets it" {
  var garden = varied_garden()
  cross(edit garden, "Barn 1", "Stable 2")
  cross(edit garden, "Barn 2", "Stable 1")
  expect lines(Goal { pattern: :willow }, garden) == ["reached by Barn"]
  expect lines(Goal { shade: :verdigris }, garden) == ["reached by Agatha"]
  expect lines(Goal { shade: :verdigris, pattern: :squall }, garden) == ["reached by Barnaby"]
}

test "with no pair left, spores are taken for the split that's shed, and its scarcer half" {
  goal = Goal { shade: :damson, pattern: :catkins }
  var garden = varied_garden()
  expect lines(goal, garden) == ["Barn 1 × Hedge 1"]
  cross(edit garden, "Barn 1", "Hedge 1")
  expect lines(goal, garden) == ["Barn for woad feather, 1"]

  garden.take_spores(0, helpers.varied_deals[0])
  cross(edit garden, "Barn 5", "Hedge 1")
  expect lines(goal, garden) == ["Hedge for madder beads, 1"]
}

test "after the one pair for Crimson fails, a new set from Hedge gives five, whatever the deal" (
  deal: Deal,
) {
  var garden = varied_garden()
  cross(edit garden, "Hedge 1", "Hedge 2")
  expect lines(Goal { shade: :crimson }, garden) == ["Hedge for madder, 2"]
  garden.take_spores(1, deal)
  expect plan_for(Goal { shade: :crimson }, garden)
    is :steps([Step { action: :sow(Listing { total: 5, .. }), .. }])
}

test "spores are taken from the strain that sheds the half most often, and no spore pairs with itself" {
  goal = Goal { shade: :cobalt, pattern: :lace }
  var garden = varied_garden()
  cross(edit garden, "Barn 1", "Stable 2")
  expect lines(goal, garden) == ["Barn for woad feather, 1"]
  cross(edit garden, "Barn 1", "Barn 2")
  expect lines(goal, garden) == ["Barnaby for woad feather, 2"]
}

test "a half that no strain sheds is bred first, and is named once" {
  goal = Goal { shade: :gold, pattern: :lace }
  var garden = varied_garden()
  expect lines(goal, garden) == [
    "breed ochre feather",
    "Barn 1 × Stable 1",
    "Barn 1 × Stable 2",
    "Barn 3 × Stable 1",
    "Barn 3 × Stable 2",
  ]
  cross(edit garden, "Barn 1", "Stable 2")
  expect lines(goal, garden) == ["Agatha for ochre feather, 1"]
}

test "with no pair to breed a parent from, spores are taken for its pigment or its drip" {
  goal = Goal { shade: :verdigris, pattern: :pearls }
  var garden = Garden()
  expect lines(goal, garden)
    == ["breed woad beads", "Barn for woad, 2", "breed ochre beads", "Stable for ochre, 2"]
  garden.take_spores(2, helpers.known_deal)
  expect lines(goal, garden)
    == ["breed woad beads", "Barn for woad, 2", "breed ochre beads", "Hedge for beads, 2"]
}

test "an edited save whose album has lost a pigment gets no step toward it" {
  barn_alone = Stock { spores: [], inks: [Ink { shade: :midnight, pattern: :willow }] }
  expect barn_alone.plan(Notebook(0, []), Goal { shade: :gold }) is :steps([])
}

test "the plan is the same for every goal, however the mating genes were dealt" (
  splits: [(Split, Split); 3],
) {
  twin = dealt_garden([0, 1, 2].map(set => Deal {
    ..helpers.varied_deals[set],
    mating_a: splits[set].0,
    mating_b: splits[set].1,
  }))

  ours = varied_garden()
  for goal in every_goal() { expect plan_for(goal, twin) == plan_for(goal, ours) }
}

// Keeps doing the first thing that the plan says, until the goal is reached. It never clears a
// dish.
fn follow(goal: Goal, edit garden: Garden, edit rng: random.Rng) {
  var sown = Set<(Size, Size)>()
  while plan_for(goal, garden) is :steps(steps) {
    match steps[0].action {
      :take_spores(source) => garden.take_spores(source.strain, random_deal(edit rng))
      :sow(listing) => {
        pair = listing.shown[0]
        expect not sown.has((pair.one, pair.other))
        sown.add((pair.one, pair.other))
        place = garden.dishes.find_where(dish => dish.colonies.is_empty()) else 0
        expect garden.sow_pair(pair.one, pair.other) == place
        while garden.dishes[place].has_growing_to_do() {
          garden.mist(place)
          while garden.is_busy() { watch(edit garden) }
        }

        if garden.album.child_of(pair.one, pair.other) is some(child) {
          expect garden.album.strains[child].ink() == pair.ink
        } else {
          expect not pair.is_sure
        }
      }
    }
  }

  expect garden.album.inks().any(ink => goal.is_met_by(ink))
}

test "following the plan from a new garden reaches every goal, and sows no pair twice" {
  set_time_limit(120s)
  var rng = random.new(each(0..3))
  for goal in every_goal() {
    var garden = Garden()
    for strain in 0..3 { garden.take_spores(strain, random_deal(edit rng)) }
    follow(goal, edit garden, edit rng)
  }
}

test "following the plan for one goal after another fills the chart" {
  set_time_limit(120s)
  var garden = varied_garden(), rng = random.new(1)
  for goal in every_goal() { follow(goal, edit garden, edit rng) }
  expect Set.of(garden.album.inks()).size == 100
}

test "following the plan for each letter in turn answers all seven that ask for inks" {
  set_time_limit(120s)
  var garden = Garden(), rng = random.new(each(0..20))
  for strain in 0..3 { garden.take_spores(strain, random_deal(edit rng)) }
  for letter in letters.all {
    while letter.goal(garden.album) is some(goal) { follow(goal, edit garden, edit rng) }
  }

  expect letters.unanswered(garden.album).all(letter => letter.wish is :generation(_))
}

// A slow model, written from the rules in README.md. A half is a list of words, such as ["woad",
// "runs"].
type Words = List<Text>

fn has_all(looks: Words, half: Words) -> Bool { half.all(word => looks.has(word)) }

fn words_of(garden: Garden, spore: Size) -> Words {
  looks = garden.album.looks_of(spore)
  [looks.pigment.name, looks.drip.name]
}

fn model_meets(goal: Goal, ink: Ink) -> Bool {
  [ink.title(), Text(ink.shade.title), Text(ink.pattern.title)].has(goal.title())
}

fn model_odds(half: Words, ink: Ink) -> Int {
  var count = 0
  for pigment in [ink.shade.first, ink.shade.second] {
    for drip in [ink.pattern.first, ink.pattern.second] {
      if has_all([pigment.name, drip.name], half) { count += 1 }
    }
  }

  count
}

fn model_is_shed(garden: Garden, half: Words) -> Bool {
  garden.album.strains.any(strain => model_odds(half, strain.ink()) > 0)
}

fn model_count(garden: Garden, half: Words) -> Int {
  List
    .filled_by(garden.album.spore_count(), it => words_of(garden, it))
    .count(it => has_all(it, half))
}

fn model_pairs(garden: Garden, is_useful: fn(Ink) -> Bool) -> List<Text> {
  (album, book) = (garden.album, book_of(garden))
  var pairs = List<(Bool, Size, Size)>()
  for other in 0..album.spore_count() {
    for one in 0..other {
      verdict = book.verdict(other, one)
      if is_useful(inks.ink_of(album.looks_of(one), album.looks_of(other)))
          and not verdict.is_ruled_out {
        pairs.push((verdict != :sure, one, other))
      }
    }
  }

  said = pairs.sorted().map(((is_open, one, other)) => {
    "{album.spore_name(one)} × {album.spore_name(other)}{if is_open { "" } else { " (sure)" }}"
  })

  if said.size > 5 { said[..5] + ["of {said.size}"] } else { said }
}

fn model_take(garden: Garden, halves: [Words]) -> Text {
  half = halves.sorted_by(it => model_count(garden, it))[0]
  strain = garden.album.strains.sorted_by(it => -model_odds(half, it.ink()))[0]
  "{strain.name} for {half.join(" ")}, {model_odds(half, strain.ink())}"
}

fn model_split(goal: Goal, is_crossed: Bool) -> List<Words> {
  var halves: List<Words> = [[], []]
  if goal.shade is some(shade) {
    halves[0].push(shade.first.name)
    halves[1].push(shade.second.name)
  }

  if goal.pattern is some(pattern) {
    halves[Int(is_crossed and goal.shade is not none)].push(pattern.first.name)
    halves[Int(not is_crossed or goal.shade is none)].push(pattern.second.name)
  }

  halves
}

fn model(goal: Goal, garden: Garden) -> List<Text> {
  for strain in garden.album.strains {
    if model_meets(goal, strain.ink()) { return ["reached by {strain.name}"] }
  }

  direct = model_pairs(garden, ink => model_meets(goal, ink))
  if not direct.is_empty() { return direct }

  halves = [model_split(goal, false), model_split(goal, true)].sorted_by(
    it => (
      it.count(half => not model_is_shed(garden, half)),
      it.count(half => model_count(garden, half) == 0),
    )
  )[0]
  missing = Set.of(halves.filter(half => not model_is_shed(garden, half))).keys()
  if missing.is_empty() { return [model_take(garden, halves)] }
  missing.flat_map(half => {
    pairs = model_pairs(garden, ink => model_odds(half, ink) > 0)
    advice = if pairs.is_empty() { [model_take(garden, [[half[0]], [half[1]]])] } else { pairs }
    ["breed {half.join(" ")}"] + advice
  })
}

test "the plan agrees with a slow model, for every goal, as a garden is played at random" {
  set_time_limit(120s)
  var garden = Garden(), rng = random.new(each(0..12))
  for _ in 0..25 {
    count = garden.album.spore_count()
    if count == 0 or rng.below(4) == 0 {
      garden.take_spores(rng.below(garden.album.strains.size), random_deal(edit rng))
    } else {
      one = rng.below(count)
      other = (one + 1 + rng.below(count - 1)) % count
      cross(edit garden, garden.album.spore_name(one), garden.album.spore_name(other))
    }

    for goal in every_goal() { expect lines(goal, garden) == model(goal, garden) }
  }
}

test "the plan agrees with the model in a garden of 400 spores" {
  set_time_limit(120s)
  garden = helpers.large_garden(300)
  goal = each(Goal { shade: :lampblack, pattern: :downpour }, Goal { shade: :gold, pattern: :lace })
  expect lines(goal, garden) == model(goal, garden)
}
