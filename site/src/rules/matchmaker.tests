import random
import ../helpers { cross, every_goal, random_deal, ticket_garden, watch }
import ./garden { Garden }
import ./genes { Deal, Split }
import ./wording

fn book_of(garden: Garden) -> Notebook { Notebook(garden.album.set_count(), garden.results) }

fn plan_for(goal: Goal, garden: Garden) -> Plan { Stock(garden.album).plan(book_of(garden), goal) }

fn lines(goal: Goal, garden: Garden) -> List<Text> {
  album = garden.album
  match plan_for(goal, garden) {
    :reached(strain) => ["reached by {album.strains[strain].name}"]
    :steps(steps) => steps.flat_map(step => {
      var said = List<Text>()
      if step.parent is some(half) { said.push("breed {wording.looks(half)}") }
      match step.action {
        :take_spores(Source { strain, hope, in_four }) =>
          said.push("{album.strains[strain].name} for {wording.looks(hope)}, {in_four}")
        :sow(listing) => {
          for pair in listing.shown {
            mark = if pair.is_sure { " (sure)" } else { "" }
            said.push("{album.spore_name(pair.one)} × {album.spore_name(pair.other)}{mark}")
          }

          if listing.total > listing.shown.size { said.push("of {listing.total}") }
        }
      }

      said
    })
  }
}

test "five pairs at most are shown, by the older spore and then the other, with the total" {
  expect lines(Goal { shade: :lampblack }, ticket_garden())
    == ["Barn 4", "Hedge 3", "Hedge 4", "Stable 3", "Stable 4"].map(other => "Barn 3 × {other}")
      + ["of 15"]
}

test "a pair that's ruled out goes, and a sure one comes first" {
  var garden = ticket_garden()
  cross(edit garden, "Barn 1", "Stable 1")
  cross(edit garden, "Barn 1", "Barn 2")
  expect lines(Goal { shade: :verdigris }, garden)
    == ["Barn 2 × Stable 1 (sure)", "Barn 1 × Stable 2", "Barn 2 × Stable 2"]
}

test "both ways to split an ink count" {
  expect lines(Goal { shade: :sepia, pattern: :willow }, ticket_garden()) == ["Barn 3 × Stable 2"]
  var garden = ticket_garden()
  cross(edit garden, "Barn 1", "Stable 2")
  garden.take_spores(3, helpers.ticket_deals[0])
  expect lines(Goal { shade: :sepia, pattern: :willow }, garden) == [
    "Barn 3 × Stable 2",
    "Barn 3 × Agatha 1",
    "Barn 4 × Agatha 2",
    "Hedge 4 × Agatha 2",
    "Stable 4 × Agatha 2",
  ]
}

test "a goal is reached by the earliest strain that meets it" {
  var garden = ticket_garden()
  cross(edit garden, "Barn 1", "Stable 2")
  cross(edit garden, "Barn 2", "Stable 1")
  expect lines(Goal { pattern: :willow }, garden) == ["reached by Barn"]
  expect lines(Goal { shade: :verdigris }, garden) == ["reached by Agatha"]
  expect lines(Goal { shade: :verdigris, pattern: :squall }, garden) == ["reached by Barnaby"]
}

test "with no pair left, spores are taken for the split that's shed, and its scarcer half" {
  goal = Goal { shade: :damson, pattern: :catkins }
  var garden = ticket_garden()
  expect lines(goal, garden) == ["Barn 1 × Hedge 1"]
  cross(edit garden, "Barn 1", "Hedge 1")
  expect lines(goal, garden) == ["Barn for woad feather, 1"]

  garden.take_spores(0, helpers.ticket_deals[0])
  cross(edit garden, "Barn 5", "Hedge 1")
  expect lines(goal, garden) == ["Hedge for madder beads, 1"]
}

test "spores are taken from the strain that sheds the half most often, and no spore pairs with itself" {
  goal = Goal { shade: :cobalt, pattern: :lace }
  var garden = ticket_garden()
  cross(edit garden, "Barn 1", "Stable 2")
  expect lines(goal, garden) == ["Barn for woad feather, 1"]
  cross(edit garden, "Barn 1", "Barn 2")
  expect lines(goal, garden) == ["Barnaby for woad feather, 2"]
}

test "a half that no strain sheds is bred first, and is named once" {
  goal = Goal { shade: :gold, pattern: :lace }
  var garden = ticket_garden()
  expect lines(goal, garden) == [
    "breed ochre feather",
    "Barn 1 × Stable 1",
    "Barn 1 × Stable 2",
    "Barn 3 × Stable 1",
    "Barn 3 × Stable 2",
  ]
  cross(edit garden, "Barn 1", "Stable 2")
  expect lines(goal, garden) == ["Agatha for ochre feather, 1"]
}

test "with no pair to breed a parent from, spores are taken for its pigment or its drip" {
  goal = Goal { shade: :verdigris, pattern: :pearls }
  var garden = Garden()
  expect lines(goal, garden)
    == ["breed woad beads", "Barn for woad, 2", "breed ochre beads", "Stable for ochre, 2"]
  garden.take_spores(2, helpers.known_deal)
  expect lines(goal, garden)
    == ["breed woad beads", "Barn for woad, 2", "breed ochre beads", "Hedge for beads, 2"]
}

test "the plan is the same for every goal, however the mating genes were dealt" (
  splits: [(Split, Split); 3],
) {
  twin = ticket_garden([0, 1, 2].map(set => Deal {
    ..helpers.ticket_deals[set],
    mating_a: splits[set].0,
    mating_b: splits[set].1,
  }))

  ours = ticket_garden()
  for goal in every_goal() { expect plan_for(goal, twin) == plan_for(goal, ours) }
}

// Keeps doing the first thing that the plan says, until the goal is reached.
fn follow(goal: Goal, edit garden: Garden, edit rng: random.Rng) {
  var sown = Set<(Size, Size)>()
  while plan_for(goal, garden) is :steps(steps) {
    match steps[0].action {
      :take_spores(source) => garden.take_spores(source.strain, random_deal(edit rng))
      :sow(listing) => {
        pair = listing.shown[0]
        expect not sown.has((pair.one, pair.other))
        sown.add((pair.one, pair.other))
        expect garden.sow_pair(pair.one, pair.other) == 0
        while garden.dishes[0].has_growing_to_do() {
          garden.mist(0)
          while garden.is_busy() { watch(edit garden) }
        }

        garden.clear(0)
        if garden.album.child_of(pair.one, pair.other) is some(child) {
          expect garden.album.strains[child].ink() == pair.ink
        } else {
          expect not pair.is_sure
        }
      }
    }
  }

  expect garden.album.inks().any(ink => goal.is_met_by(ink))
}

test "following the plan from a new garden reaches every goal, and sows no pair twice" {
  set_time_limit(120s)
  var rng = random.new(each(0..3))
  for goal in every_goal() {
    var garden = Garden()
    for strain in 0..3 { garden.take_spores(strain, random_deal(edit rng)) }
    follow(goal, edit garden, edit rng)
  }
}

test "following the plan for one goal after another fills the chart" {
  set_time_limit(120s)
  var garden = ticket_garden(), rng = random.new(1)
  for goal in every_goal() { follow(goal, edit garden, edit rng) }
  expect Set.of(garden.album.inks()).size == 100
}
