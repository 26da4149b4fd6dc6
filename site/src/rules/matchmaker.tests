import ../helpers { cross, ticket_garden }
import ./garden { Garden }
import ./goals { Goal }

fn book_of(garden: Garden) -> Notebook { Notebook(garden.album.set_count(), garden.results) }

fn listing_for(goal: Goal, garden: Garden) -> Listing? {
  Stock(garden.album).listing(book_of(garden), goal.splits())
}

fn names(goal: Goal, garden: Garden) -> List<Text> {
  listing = listing_for(goal, garden) else return []
  listing.shown.map(pair => {
    mark = if pair.is_sure { " (sure)" } else { "" }
    "{garden.album.spore_name(pair.one)} × {garden.album.spore_name(pair.other)}{mark}"
  })
}

test "five pairs at most are shown, by the older spore and then the other, with the total" {
  lampblack = Goal { shade: :lampblack }
  expect listing_for(lampblack, ticket_garden())?.total == 15
  expect names(lampblack, ticket_garden())
    == ["Barn 4", "Hedge 3", "Hedge 4", "Stable 3", "Stable 4"].map(other => "Barn 3 × {other}")
}

test "a pair that's ruled out goes, and a sure one comes first" {
  var garden = ticket_garden()
  cross(edit garden, "Barn 1", "Stable 1")
  cross(edit garden, "Barn 1", "Barn 2")
  expect names(Goal { shade: :verdigris }, garden)
    == ["Barn 2 × Stable 1 (sure)", "Barn 1 × Stable 2", "Barn 2 × Stable 2"]
}

test "both ways to split an ink count, and no spore is paired with itself" {
  expect names(Goal { shade: :verdigris, pattern: :willow }, ticket_garden())
    == ["Barn 1 × Stable 2"]
  expect names(Goal { shade: :midnight, pattern: :willow }, ticket_garden())
    == ["Barn 1 × Barn 4", "Barn 1 × Hedge 4", "Barn 1 × Stable 4", "Barn 2 × Barn 3"]
  expect names(Goal { shade: :cobalt, pattern: :lace }, ticket_garden()).is_empty()
}
