import test_tabs { BrowserTab, becomes_true, css, open_tab, wait }
import ../helpers { cross, open_garden, sow, ticket_deals, ticket_garden }
import ../rules/garden { Garden }

with test_tabs

fn choose(tab: BrowserTab, control: Str) {
  tab.click("Album")
  tab.click(control)
  tab.click("See the plan")
}

fn open_plan(control: Str, garden: Garden = ticket_garden()) -> BrowserTab {
  tab = open_garden(garden)
  tab.resize(1280, 800)
  tab.click("Fast")
  choose(tab, control)
  tab
}

fn advice(tab: BrowserTab) -> List<Text> { tab.texts(css(".plan p")) }

fn pairs(tab: BrowserTab) -> List<Text> { tab.texts(css(".plan h3")) }

fn notes(tab: BrowserTab) -> List<Text> { tab.texts(css(".plan .notes")) }

fn straw(tab: BrowserTab) -> List<Text> {
  [1, 2, 3].map(dish => tab.attribute(css("#dish-{dish}"), "aria-label") else "")
}

// Colonies that a button has sown meet after seven hours.
fn mist_until_they_meet(tab: BrowserTab, dish: Int) {
  tab.click("Mist dish {dish}")
  wait(3s)
}

fn raise(tab: BrowserTab, dish: Int) {
  tab.click("Mist dish {dish}")
  expect becomes_true(20s, () => tab.is_visible("Back to the bench"))
  tab.click("Back to the bench")
}

test "the bench shows the goal and its plan, in every tab, until it's dropped" {
  set_time_limit(120s)
  tab = open_plan("Midnight Willow, found")
  expect advice(tab) == ["Reached by Barn, whose ink is Midnight Willow."]
  tab.click("Change")
  tab.click("Lampblack")
  tab.reload()
  other = open_tab("/")
  for window in [tab, other] {
    expect window.texts(css(".plan h2")) == ["Goal: Lampblack"]
    expect advice(window) == ["Sow. 15 pairs could give it. Here are the first 5."]
    expect pairs(window)
      == ["Barn 4", "Hedge 3", "Hedge 4", "Stable 3", "Stable 4"].map(it => "Barn 3 × {it}")
  }

  other.click("Drop the goal")
  wait(1s)
  expect tab.count(css(".plan")) == 0
}

test "the postmistress's pairs follow what's sown and seen, until a strain is in the album" {
  set_time_limit(120s)
  tab = open_plan("Plan for Verdigris")
  expect pairs(tab)
    == ["Barn 1 × Stable 1", "Barn 1 × Stable 2", "Barn 2 × Stable 1", "Barn 2 × Stable 2"]
  expect tab.texts(css(".plan .ink"))
    == ["Thistledown", "Willow", "Squall", "Downpour"].map(it => "Verdigris {it}")
  expect notes(tab) == ["", "", "", ""]

  tab.click("Sow Barn 1 × Stable 1")
  wait(1s)
  expect straw(tab) == ["Straw sown with Barn 1, Stable 1", "Bare straw", "Bare straw"]
  expect helpers.first_condition(tab) == "Dry. Mist it to make it grow"
  expect notes(tab) == ["dish 1", "", "", ""]
  mist_until_they_meet(tab, 1)
  expect pairs(tab) == ["Barn 1 × Stable 2", "Barn 2 × Stable 1", "Barn 2 × Stable 2"]

  sow(tab, 2, ["Barn 1", "Barn 2"])
  mist_until_they_meet(tab, 2)
  expect pairs(tab) == ["Barn 2 × Stable 1", "Barn 1 × Stable 2", "Barn 2 × Stable 2"]
  expect notes(tab) == ["sure", "", ""]

  tab.click("Sow Barn 2 × Stable 1")
  mist_until_they_meet(tab, 3)
  expect straw(tab)[2] == "Straw sown with Barn 2, Stable 1. Barn 2 and Stable 1 joined"
  expect advice(tab) == ["Sow. 3 pairs could give it."]
  raise(tab, 3)
  expect advice(tab) == ["Reached by Agatha, whose ink is Verdigris Squall."]
}

test "once the one pair has failed, the plan is to take spores for the split that's shed" {
  set_time_limit(120s)
  tab = open_plan("Damson Catkins")
  expect advice(tab) == ["Sow. 1 pair could give it."]
  tab.click("Sow Barn 1 × Hedge 1")
  mist_until_they_meet(tab, 1)
  expect advice(tab) == ["Take spores from Barn, hoping for woad feather: 1 in four on average."]
}

test "a parent is bred first, and then its spores are taken" {
  set_time_limit(120s)
  tab = open_plan("Gold Lace")
  expect advice(tab)
    == ["Breed a parent first. No strain sheds ochre feather. 4 pairs could give one that does."]
  expect pairs(tab)
    == ["Barn 1 × Stable 1", "Barn 1 × Stable 2", "Barn 3 × Stable 1", "Barn 3 × Stable 2"]
  tab.click("Sow Barn 1 × Stable 2")
  mist_until_they_meet(tab, 1)
  raise(tab, 1)
  expect advice(tab) == ["Take spores from Agatha, hoping for ochre feather: 1 in four on average."]
  tab.click("Change")
  expect tab.is_visible("4 of 100 found") and tab.is_visible("Verdigris Willow, found")
}

test "two parents get a list each, and it all shows with the dishes at 1280 by 800" {
  tab = open_plan("Verdigris Pearls")
  expect advice(tab) == ["woad beads", "ochre beads"].map(
    half => "Breed a parent first. No strain sheds {half}. 4 pairs could give one that does."
  )
  expect pairs(tab) == [
    "Barn 1 × Hedge 1", "Barn 1 × Hedge 3", "Barn 2 × Hedge 1", "Barn 2 × Hedge 3",
    "Hedge 1 × Stable 1", "Hedge 1 × Stable 2", "Hedge 3 × Stable 1", "Hedge 3 × Stable 2",
  ]
  boxes = tab.bounding_boxes(css(".place, .plan"))
  expect boxes.size == 4 and boxes.all(box => box.y >= 0.0 and box.y + box.height <= 800.0)
}

test "a pair's button needs a free dish, and a pair can be sown again" {
  set_time_limit(120s)
  tab = open_plan("Verdigris")
  for dish in 1..=3 { sow(tab, dish, ["Barn 4"]) }
  saved = tab.stored(:local, "garden")
  tab.click("Sow Barn 1 × Stable 2")
  expect tab.is_visible("No dish is free.")
  expect straw(tab) == List<Text>.filled(3, "Straw sown with Barn 4")
  expect tab.stored(:local, "garden") == saved

  for dish in [2, 3] {
    tab.click("Clear dish {dish}")
    tab.click("Sow Barn 1 × Stable 2")
  }

  tab.reload()
  expect straw(tab)
    == ["Barn 4", "Barn 1, Stable 2", "Barn 1, Stable 2"].map(it => "Straw sown with {it}")
  expect tab.texts(css(".plan .notes span")) == ["dish 2", "dish 3"]
}

test "on a phone, a letter's button brings the plan into view, and a pair's button its dish" {
  set_time_limit(120s)
  var garden = ticket_garden()
  cross(edit garden, "Barn 1", "Barn 2")
  for _ in 0..2 { _ = garden.sow_pair(2, 3) }
  tab = open_garden(garden)
  tab.resize(390, 844)
  tab.click("Plan for Verdigris")
  expect is_in_phone(tab, css(".plan")) and not tab.overflows_horizontally(css("html"))

  tab.scroll_by(css("html"), 0.0, 1000.0)
  tab.click("Sow Barn 2 × Stable 2")
  wait(400ms)
  expect is_in_phone(tab, css("#dish-3")) and is_in_phone(tab, "Mist dish 3")
}

fn is_in_phone(tab: BrowserTab, target: Str) -> Bool {
  box = tab.bounding_box(target)
  -1.0 < box.x < 391.0 - box.width and -1.0 < box.y < 845.0 - box.height
}

test "a garden of 400 spores gets its plan, and the plan follows the clock" {
  set_time_limit(120s)
  tab = open_plan("Lampblack Downpour", garden: helpers.large_garden(300))
  first = pairs(tab)[0]
  expect pairs(tab).size == 5 and notes(tab)[0] == "sure"
  tab.click("Sow {first}")
  mist_until_they_meet(tab, 1)
  raise(tab, 1)
  expect advice(tab) == ["Reached by Barnaby, whose ink is Lampblack Downpour."]
}
