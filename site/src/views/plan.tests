import json
import test_tabs { BrowserTab, becomes_true, css, open_tab, wait }
import ../helpers { cross, open_garden, saved_garden, sow, varied_deals, varied_garden }
import ../rules/garden { Garden }
import ../rules/letters

with test_tabs

fn choose(tab: BrowserTab, control: Str) {
  tab.click("Album")
  tab.click(control)
  tab.click("See the plan")
}

fn open_plan(control: Str, garden: Garden = varied_garden()) -> BrowserTab {
  tab = open_garden(garden)
  tab.click("Fast")
  choose(tab, control)
  tab
}

fn advice(tab: BrowserTab) -> List<Text> { tab.texts(css(".plan p")) }

fn pairs(tab: BrowserTab) -> List<Text> { tab.texts(css(".plan h3")) }

fn notes(tab: BrowserTab) -> List<Text> { tab.texts(css(".plan .notes")) }

// Where the next pair would go, as many times as the plan says it.
fn next(tab: BrowserTab) -> List<Text> { tab.texts(css(".plan .next")) }

fn captions(tab: BrowserTab) -> List<Text> { tab.texts(css(".condition")) }

fn straw(tab: BrowserTab) -> List<Text> {
  [1, 2, 3].map(dish => tab.attribute(css("#dish-{dish}"), "aria-label") else "")
}

// Colonies that a button has sown meet after seven hours.
fn mist_until_they_meet(tab: BrowserTab, dish: Int) {
  tab.click("Mist dish {dish}")
  wait(3s)
}

fn raise(tab: BrowserTab, dish: Int) {
  tab.click("Mist dish {dish}")
  expect becomes_true(20s, () => tab.is_visible("Back to the bench"))
  tab.click("Back to the bench")
}

test "the bench shows the goal and its plan, in every tab, until it's dropped" {
  set_time_limit(120s)
  tab = open_plan("Midnight Willow, found")
  expect advice(tab) == ["Reached by Barn, whose ink is Midnight Willow."]
  expect next(tab).is_empty()
  tab.click("Change")
  tab.click("Lampblack")
  tab.reload()
  other = open_tab("/")
  for window in [tab, other] {
    expect window.texts(css(".plan h2")) == ["Goal: Lampblack"]
    expect advice(window) == ["Sow. 15 pairs could give it. Here are the first 5."]
    expect pairs(window)
      == ["Barn 4", "Hedge 3", "Hedge 4", "Stable 3", "Stable 4"].map(it => "Barn 3 × {it}")
  }

  other.click("Drop the goal")
  wait(1s)
  expect tab.count(css(".plan")) == 0
}

test "the postmistress's pairs follow what's sown and seen, until a strain is in the album" {
  set_time_limit(120s)
  tab = open_plan("Plan for Verdigris")
  expect pairs(tab)
    == ["Barn 1 × Stable 1", "Barn 1 × Stable 2", "Barn 2 × Stable 1", "Barn 2 × Stable 2"]
  expect tab.texts(css(".plan .ink"))
    == ["Thistledown", "Willow", "Squall", "Downpour"].map(it => "Verdigris {it}")
  expect notes(tab) == ["", "", "", ""]

  tab.click("Sow Barn 1 × Stable 1")
  wait(1s)
  expect straw(tab) == ["Straw sown with Barn 1, Stable 1", "Bare straw", "Bare straw"]
  expect helpers.first_condition(tab) == "Dry. Mist it to make it grow"
  expect notes(tab) == ["dish 1", "", "", ""]
  mist_until_they_meet(tab, 1)
  expect pairs(tab) == ["Barn 1 × Stable 2", "Barn 2 × Stable 1", "Barn 2 × Stable 2"]

  sow(tab, 2, ["Barn 1", "Barn 2"])
  mist_until_they_meet(tab, 2)
  expect pairs(tab) == ["Barn 2 × Stable 1", "Barn 1 × Stable 2", "Barn 2 × Stable 2"]
  expect notes(tab) == ["sure", "", ""]

  tab.click("Sow Barn 2 × Stable 1")
  mist_until_they_meet(tab, 3)
  expect straw(tab)[2] == "Straw sown with Barn 2, Stable 1. Barn 2 and Stable 1 joined"
  expect advice(tab) == ["Sow. 3 pairs could give it."]
  raise(tab, 3)
  expect advice(tab) == ["Reached by Agatha, whose ink is Verdigris Squall."]
}

test "once the one pair has failed, the plan is to take spores for the split that's shed" {
  set_time_limit(120s)
  tab = open_plan("Damson Catkins")
  expect advice(tab) == ["Sow. 1 pair could give it."]
  tab.click("Sow Barn 1 × Hedge 1")
  mist_until_they_meet(tab, 1)
  expect advice(tab) == ["Take spores from Barn, hoping for woad feather: 1 in four on average."]
  expect next(tab).is_empty()
}

test "a parent is bred first, and then its spores are taken" {
  set_time_limit(120s)
  tab = open_plan("Gold Lace")
  expect advice(tab)
    == ["Breed a parent first. No strain sheds ochre feather. 4 pairs could give one that does."]
  expect pairs(tab)
    == ["Barn 1 × Stable 1", "Barn 1 × Stable 2", "Barn 3 × Stable 1", "Barn 3 × Stable 2"]
  tab.click("Sow Barn 1 × Stable 2")
  mist_until_they_meet(tab, 1)
  raise(tab, 1)
  expect advice(tab) == ["Take spores from Agatha, hoping for ochre feather: 1 in four on average."]
  tab.click("Change")
  expect tab.is_visible("4 of 100 found") and tab.is_visible("Verdigris Willow, found")
}

test "two parents get a list each, and it all shows with the dishes at 1280 by 800" {
  tab = open_plan("Verdigris Pearls")
  expect advice(tab) == ["woad beads", "ochre beads"].map(
    half => "Breed a parent first. No strain sheds {half}. 4 pairs could give one that does."
  )
  expect pairs(tab) == [
    "Barn 1 × Hedge 1", "Barn 1 × Hedge 3", "Barn 2 × Hedge 1", "Barn 2 × Hedge 3",
    "Hedge 1 × Stable 1", "Hedge 1 × Stable 2", "Hedge 3 × Stable 1", "Hedge 3 × Stable 2",
  ]
  expect next(tab) == ["Next pair: dish 1"] and shows_dishes_and_plan(tab)
}

fn shows_dishes_and_plan(tab: BrowserTab) -> Bool {
  boxes = tab.bounding_boxes(css(".place, .plan"))
  boxes.size == 4 and boxes.all(box => box.y >= 0.0 and box.y + box.height <= 800.0)
}

test "the next pair's dish is named even if only the second step lists pairs" {
  var garden = Garden()
  for strain in [1, 2] { garden.take_spores(strain, varied_deals[strain]) }
  tab = open_plan("Verdigris Pearls", garden: garden)
  expect advice(tab).map(it => it.contains("Take spores")) == [true, false]
  expect next(tab) == ["Next pair: dish 1"]
}

test "a pair's button needs a free dish, and a pair can be sown again" {
  set_time_limit(120s)
  tab = open_plan("Verdigris")
  for dish in 1..=3 { sow(tab, dish, ["Barn 4"]) }
  saved = tab.stored(:local, "garden")
  tab.click("Sow Barn 1 × Stable 2")
  expect tab.is_visible("No dish is free.")
  expect straw(tab) == List<Text>.filled(3, "Straw sown with Barn 4")
  expect tab.stored(:local, "garden") == saved

  for dish in [2, 3] {
    tab.click("Clear dish {dish}")
    tab.click("Sow Barn 1 × Stable 2")
  }

  tab.reload()
  expect straw(tab)
    == ["Barn 4", "Barn 1, Stable 2", "Barn 1, Stable 2"].map(it => "Straw sown with {it}")
  expect tab.texts(css(".plan .notes span")) == ["dish 2", "dish 3"]
}

test "on a phone, a letter's button brings the plan into view, and a pair's button its dish" {
  set_time_limit(120s)
  var garden = varied_garden()
  cross(edit garden, "Barn 1", "Barn 2")
  for _ in 0..2 { _ = garden.sow_pair(2, 3) }
  tab = open_garden(garden)
  tab.resize(390, 844)
  tab.click("Plan for Verdigris")
  expect is_in_phone(tab, css(".plan")) and not tab.overflows_horizontally(css("html"))

  tab.scroll_by(css("html"), 0.0, 1000.0)
  tab.click("Sow Barn 2 × Stable 2")
  wait(400ms)
  expect is_in_phone(tab, css("#dish-3")) and is_in_phone(tab, "Mist dish 3")
}

fn is_in_phone(tab: BrowserTab, target: Str) -> Bool {
  box = tab.bounding_box(target)
  -1.0 < box.x < 391.0 - box.width and -1.0 < box.y < 845.0 - box.height
}

test "a garden of 400 spores gets its plan, and the plan follows the clock" {
  set_time_limit(120s)
  tab = open_plan("Lampblack Downpour", garden: helpers.large_garden(300))
  first = pairs(tab)[0]
  expect pairs(tab).size == 5 and notes(tab)[0] == "sure"
  tab.click("Sow {first}")
  mist_until_they_meet(tab, 1)
  raise(tab, 1)
  expect advice(tab) == ["Reached by Barnaby, whose ink is Lampblack Downpour."]
}

const none_free: List<Text> = ["No dish is free"]

fn will_clear(dish: Int) -> List<Text> { ["Next pair: dish {dish}, which will be cleared"] }

fn expect_refusal(tab: BrowserTab, pair: Str) {
  (before, saved) = (straw(tab), saved_garden(tab))
  expect next(tab) == none_free and not tab.is_visible("No dish is free.")
  tab.click("Sow {pair}")
  expect tab.is_visible("No dish is free.") and straw(tab) == before and saved_garden(tab) == saved
}

test "pairs fill the bare dishes, and then take each dish as it's finished" {
  set_time_limit(240s)
  tab = open_plan("Verdigris")
  for index, pair in ["Barn 1 × Stable 1", "Barn 2 × Stable 1", "Barn 2 × Stable 2"] {
    expect next(tab) == ["Next pair: dish {index + 1}"]
    tab.click("Sow {pair}")
    expect straw(tab)[index] == "Straw sown with {pair.replace(" ×", ",")}"
  }

  unsprouted = helpers.pixels(tab, "#dish-1")
  expect_refusal(tab, "Barn 1 × Stable 2")

  // The first pair mingles, and its dish is taken while it's still damp.
  tab.click("Steady")
  for dish in 1..=3 { tab.click("Mist dish {dish}") }
  wait(8s)
  tab.click("Pause")
  expect straw(tab).map(it => it.cut_last(' ').1 else "") == ["mingled", "joined", "joined"]
  expect next(tab) == will_clear(1) and shows_dishes_and_plan(tab)
  expect saved_garden(tab).dishes[0].moisture > 0 and helpers.pixels(tab, "#dish-1") != unsprouted
  others = straw(tab)[1..]
  tab.click("Sow Barn 1 × Stable 2")
  expect not tab.is_visible(css("dialog"))
  for _ in 0..2 {
    expect straw(tab) == ["Straw sown with Barn 1, Stable 2"] + others
    expect captions(tab) == ["Dry. Mist it to make it grow", "Damp and growing", "Damp and growing"]
    expect helpers.pixels(tab, "#dish-1") == unsprouted
    expect not pairs(tab).has("Barn 1 × Stable 1") and saved_garden(tab).results.size == 3
    tab.reload()
  }

  // The other two are kept until their ink is in the album.
  tab.click("Fast")
  choose(tab, "Crimson")
  for dish in [2, 3] { tab.click("Mist dish {dish}") }
  var stages = Set<Text>()
  while not tab.is_visible("Back to the bench") {
    expect next(tab) == none_free
    stages.add(captions(tab)[1])
    wait(200ms)
  }

  expect stages.keys() == ["Damp and growing", "Ripe, and waiting for night", "Dissolving into ink"]
  tab.click("Back to the bench")
  expect next(tab) == will_clear(2)
  tab.click("Sow Hedge 1 × Hedge 2")
  expect straw(tab)[1] == "Straw sown with Hedge 1, Hedge 2" and next(tab) == will_clear(3)
  expect saved_garden(tab).album.inks()[3..].map(ink => ink.title())
    == ["Verdigris Squall", "Verdigris Downpour"]
}

test "a bare dish is taken before an earlier one that's finished" {
  set_time_limit(120s)
  tab = open_plan("Verdigris")
  tab.click("Sow Barn 1 × Stable 1")
  mist_until_they_meet(tab, 1)
  expect next(tab) == ["Next pair: dish 2"]
  for pair in ["Barn 1 × Stable 2", "Barn 2 × Stable 1"] { tab.click("Sow {pair}") }
  expect straw(tab)
    == [
      "Barn 1, Stable 1. Barn 1 and Stable 1 mingled",
      "Barn 1, Stable 2",
      "Barn 2, Stable 1",
    ].map(it => "Straw sown with {it}")
  tab.click("Sow Barn 2 × Stable 2")
  expect straw(tab)[0] == "Straw sown with Barn 2, Stable 2"
}

test "a dish with no room for a partner is cleared by a pair's button, and not by its own Sow" {
  set_time_limit(120s)
  tab = open_plan("Verdigris")
  for dish in 1..=3 { sow(tab, dish, ["Barn 4"]) }
  while captions(tab)[2] != "No room for a partner" {
    expect next(tab) == none_free
    tab.click("Mist dish 3")
    wait(3s)
  }

  expect next(tab) == will_clear(3)
  tab.click("Sow in dish 3")
  expect tab.is_visible("That spore is already in this dish. Pick another to be its partner.")
  expect straw(tab) == List<Text>.filled(3, "Straw sown with Barn 4") and next(tab) == will_clear(3)
  tab.click("Sow Barn 1 × Stable 1")
  expect straw(tab) == ["Barn 4", "Barn 4", "Barn 1, Stable 1"].map(it => "Straw sown with {it}")
  expect tab.attribute("Barn 4", "aria-pressed") == "true"
}

test "a dry dish with half-grown caps isn't free, though one of its pairs only touched" {
  set_time_limit(120s)
  tab = open_plan("Verdigris")
  for dish in [2, 3] { sow(tab, dish, ["Barn 4"]) }
  sow(tab, 1, ["Barn 1", "Stable 1", "Barn 2"])
  mist_until_they_meet(tab, 1)
  dish = saved_garden(tab).dishes[0]
  expect dish.moisture == 0 and dish.meetings.count(it => it.reaction == :mingled) == 1
  expect dish.meetings.count(it => it.cap is some(:growing(_))) == 2
  expect_refusal(tab, "Barn 1 × Stable 2")
}

// Each dish has a pair that has been seen to mingle.
fn three_finished() -> Garden {
  var garden = varied_garden()
  for place in 0..3 {
    helpers.plant(edit garden, "Barn 1", "Stable 1", place: place)
  }

  while garden.is_busy() { helpers.watch(edit garden) }
  garden
}

test "two tabs take turns with the finished dishes, and both name the same one" {
  set_time_limit(120s)
  tab = open_plan("Verdigris", garden: three_finished())
  other = open_tab("/")
  for index, window in [tab, other, tab] {
    expect next(tab) == will_clear(index + 1) and next(other) == will_clear(index + 1)
    window.click("Sow Barn 2 × Stable 2")
  }

  expect next(tab) == none_free and next(other) == none_free
  expect straw(other) == List<Text>.filled(3, "Straw sown with Barn 2, Stable 2")
}

test "a tab that has fallen behind clears neither the dish that it named nor another" {
  set_time_limit(120s)
  tab = open_plan("Verdigris", garden: three_finished())
  var played = saved_garden(tab)
  expect played.sow_pair(1, 8) == 0
  tab.store(:local, "garden", json.encode(played), is_heard: false)
  expect next(tab) == will_clear(1)
  tab.click("Sow Barn 2 × Stable 2")
  expect tab.is_visible("Another tab has played on, so that wasn't done. Here is its garden.")
  expect saved_garden(tab) == played and next(tab) == will_clear(2)
  expect straw(tab)[0] == "Straw sown with Barn 2, Stable 1"
}

test "on a phone, a finished dish comes into view as it's sown again" {
  set_time_limit(120s)
  var garden = three_finished()
  for _ in 0..2 { _ = garden.sow_pair(2, 3) }
  tab = open_plan("Verdigris", garden: garden)
  tab.resize(390, 844)
  expect next(tab) == will_clear(3) and not tab.overflows_horizontally(css("html"))
  expect not is_in_phone(tab, css("#dish-3"))
  tab.click("Sow Barn 2 × Stable 2")
  wait(400ms)
  expect is_in_phone(tab, css("#dish-3")) and straw(tab)[2] == "Straw sown with Barn 2, Stable 2"
}

// Presses the plan's first button. If that sows a pair, it mists and watches until nothing more
// comes of it.
fn take_first_step(tab: BrowserTab) {
  if advice(tab)[0].contains("Take spores") {
    tab.click(css(".plan header + .step button"))
    return
  }

  (pair, named, before) = (pairs(tab)[0], next(tab), straw(tab))
  place = [0, 1, 2].first_where(it => named[0].starts_with("Next pair: dish {it + 1}"))
    else panic("a dish should be free")
  tab.click(css(".plan header + .step li:first-child button"))
  for index, sown in straw(tab) {
    expect sown
      == if index == place { "Straw sown with {pair.replace(" ×", ",")}" } else { before[index] }
  }

  while captions(tab)[place] is not "Its ink is in the album" | "Those that met only touched" {
    if captions(tab)[place].starts_with("Dry") { tab.click("Mist dish {place + 1}") }
    wait(2500ms)
  }

  if tab.is_visible("Back to the bench") { tab.click("Back to the bench") }
}

test "a new garden's seven letters that ask for inks are answered without a press of Clear" {
  set_time_limit(600s)
  tab = open_tab("/")
  tab.set_frame_rate(4)
  tab.resize(1280, 800)
  tab.click("Fast")

  // Starting over draws another garden.
  if each(false, true) {
    for control in ["Album", "Start over", "Throw it all out"] { tab.click(control) }
  }

  for letter in letters.all {
    while letter.goal(saved_garden(tab).album) is some(goal) {
      choose(tab, "Plan for {goal.title()}")
      while not advice(tab)[0].starts_with("Reached") { take_first_step(tab) }
    }
  }

  expect letters.unanswered(saved_garden(tab).album).all(letter => letter.wish is :generation(_))
}
