import json
import random
import test_tabs { BrowserTab, css, open_tab, wait }
import ../helpers {
  clock_face, cross, dealt_garden, first_condition, known_garden, open_garden, plant, saved_garden,
}
import ../rules/genes { Deal }

with test_tabs

test "a new garden's spores are the same after a reload, and in a second tab" {
  tab = open_tab("/")
  dealt = tab.texts(css(".spore small"))
  expect dealt.size == 12 and open_tab("/").texts(css(".spore small")) == dealt
  tab.reload()
  expect tab.texts(css(".spore small")) == dealt
}

test "a reload carries on from the same hour" {
  tab = open_garden(known_garden())
  helpers.sow(tab, 1, ["Barn 4", "Hedge 4"])
  tab.click("Mist dish 1")
  wait(10s)
  tab.reload()
  expect clock_face(tab) == "Day 1, 17:00"
  expect tab.attribute(css("#dish-1"), "aria-label")
    == "Straw sown with Barn 4, Hedge 4. Barn 4 and Hedge 4 thinned out"
}

test "two tabs tend the same bench while its clock runs" {
  set_time_limit(120s)
  tab = open_garden(known_garden())
  other = open_tab("/")
  other.set_frame_rate(5)
  helpers.sow(tab, 1, ["Barn 1"])
  tab.click("Mist dish 1")
  wait(1500ms)
  helpers.sow(other, 2, ["Hedge 2"])
  helpers.sow(tab, 2, ["Stable 3"])
  wait(10s)
  for window in [tab, other] {
    expect window.attribute(css("#dish-2"), "aria-label") == "Straw sown with Hedge 2, Stable 3"
    expect clock_face(window) == "Day 1, 17:00"
  }
}

test "a tab that slept through another's play doesn't save over it" {
  var played = known_garden()
  tab = open_garden(played)
  cross(edit played, "Barn 4", "Stable 4")
  tab.store(:local, "garden", json.encode(played), is_heard: false)
  helpers.sow(tab, 1, ["Barn 1"])
  tab.reload()
  tab.click("Album")
  expect tab.is_visible("Agatha, Verdigris Thistledown")
}

const not_done = "Another tab has played on, so that wasn't done. Here is its garden."

test "a refused press in a tab that has fallen behind gets both messages, and saves nothing" {
  tab = open_garden(helpers.varied_garden())
  helpers.sow(tab, 1, ["Barn 1"])
  var theirs = saved_garden(tab)
  theirs.sow(0, 4, theirs.dishes[0].good_spot())
  tab.store(:local, "garden", json.encode(theirs), is_heard: false)
  tab.click("Sow in dish 1")
  expect tab.is_visible("That spore is already in this dish. Pick another to be its partner.")
  expect tab.is_visible(not_done)
  expect tab.attribute(css("#dish-1"), "aria-label") == "Straw sown with Barn 1, Hedge 1"
  expect tab.attribute("Barn 1", "aria-pressed") == "true"
  expect tab.stored(:local, "garden") == json.encode(theirs)
}

// Another window's clock runs on for an hour from this garden, and knows of no later save.
fn run_other_clock(tab: BrowserTab, take theirs: Garden) {
  for _ in 0..clock.ticks_per_hour { theirs.tick() }
  tab.store(:local, "garden", json.encode(theirs))
}

test "a window says so if another's clock saves over its press" {
  var planted = known_garden()
  plant(edit planted, "Barn 4", "Stable 4")
  tab = open_garden(planted)
  helpers.sow(tab, 2, ["Barn 2"])
  run_other_clock(tab, planted)
  expect tab.texts(css(".condition"))[1] == "Bare straw" and tab.is_visible(not_done)
}

test "once both windows are paused, they show the same dishes" {
  set_time_limit(120s)
  var planted = known_garden()
  plant(edit planted, "Barn 4", "Stable 4")
  tab = open_garden(planted)
  other = open_tab("/")
  other.set_frame_rate(5)
  for window in [tab, other] {
    wait(800ms)
    window.click("Pause")
  }

  expect clock_face(tab) == clock_face(other)
  expect tab.bounding_boxes(css(".water"))[0] == other.bounding_boxes(css(".water"))[0]
  expect helpers.pixels(tab, "#dish-1") == helpers.pixels(other, "#dish-1")
}

type Deed = sow | mist | clear | take_spores | rename | set_goal | start_over | let_time_pass

fn carry_out(deed: Deed, tab: BrowserTab) {
  match deed {
    :sow => helpers.sow(tab, 2, ["Barn 1"])
    :mist => tab.click("Mist dish 1")
    :clear => tab.click("Clear dish 1")
    :take_spores => tab.click("Take 4 more from Barn")
    :rename => {
      tab.click("Album")
      tab.click("Barn, Midnight Willow")
      tab.type("Name", "Hayloft")
      tab.click("Rename")
    }
    :set_goal => {
      tab.click("Album")
      tab.click("Gold Lace")
    }
    :start_over => {
      tab.click("Album")
      tab.click("Start over")
      tab.click("Throw it all out")
    }
    :let_time_pass => wait(2s)
  }
}

test "a tab saves only over the garden that it knows, and otherwise takes up the newer one" {
  set_time_limit(120s)
  (deed, is_behind) = (Deed.all[each(0..Deed.all.size)], each(false, true))
  var played = known_garden()
  plant(edit played, "Barn 4", "Stable 4")
  played.tick()
  tab = open_garden(played)
  if is_behind {
    while played.is_busy() { helpers.watch(edit played) }
    tab.store(:local, "garden", json.encode(played), is_heard: false)
  }

  carry_out(deed, tab)
  expect (tab.stored(:local, "garden") == json.encode(played)) == is_behind
  expect (clock_face(tab) == "Day 2, 06:00") == is_behind
  expect tab.is_visible(not_done) == (is_behind and deed != :let_time_pass)
}

test "whatever is done, it outlasts another window's clock exactly if nothing is said" {
  set_time_limit(120s)
  (deed, has_heard) = (Deed.all[each(0..Deed.all.size)], each(false, true))
  var planted = known_garden()
  plant(edit planted, "Barn 4", "Stable 4")
  planted.tick()
  tab = open_garden(planted)

  // An earlier press, which the other window did hear of, mustn't pass for this one.
  tab.click("Take 4 more from Hedge")
  before = saved_garden(tab)
  carry_out(deed, tab)
  run_other_clock(tab, if has_heard { saved_garden(tab) } else { before })
  expect tab.is_visible(not_done) == (not has_heard and deed != :let_time_pass)
}

test "however far behind another window's save is, the player is told how much was undone" {
  set_time_limit(120s)
  var rng = random.new(each(0..3))
  tab = open_garden(known_garden())
  other = open_tab("/")
  var saves: List<Garden> = [saved_garden(tab)]
  for _ in 0..4 {
    for _ in 0..1 + rng.below(3) {
      window = [tab, other][rng.below(2)]
      window.click("Album")
      window.click(css("#chart-{1 + rng.below(10)}-{1 + saves.size % 10}"))
      saves.push(saved_garden(tab))
    }

    undone = rng.below(min(saves.size, 4))
    saves.truncate(saves.size - undone)
    run_other_clock(tab, saves[saves.size - 1])
    expect tab.texts(css(".toast")).map(toast => toast.cut('.').0) == match undone {
      0 => []
      1 => ["Another tab has played on, so that wasn't done"]
      2 => ["Another tab has played on, so that wasn't done, nor the change before it"]
      else => ["Another tab has played on, so that wasn't done, nor the 2 changes before it"]
    }

    wait(6s)
  }
}

test "whatever is done on a first visit, a reload shows the same bench" {
  set_time_limit(120s)
  deed = Deed.all[each(0..Deed.all.size)]
  tab = open_tab("/")
  if deed is :mist | :clear { helpers.sow(tab, 1, ["Barn 2", "Barn 3"]) }
  carry_out(deed, tab)
  if deed == :rename { tab.click("Close") }
  tab.click("Bench")
  bench = tab.texts(css(".place, .tray"))
  tab.reload()
  expect tab.texts(css(".place, .tray")) == bench
}

test "a game that can't be saved plays on, and is saved once there's room" {
  set_time_limit(120s)
  tab = open_garden(known_garden())
  tab.set_storage_full(true)
  helpers.sow(tab, 1, ["Barn 4", "Hedge 4"])
  tab.click("Mist dish 1")
  wait(10s)
  expect tab.is_visible("Your changes couldn't be saved on this device.")
  tab.set_storage_full(false)
  tab.click("Take 4 more from Barn")
  tab.reload()
  expect first_condition(tab) == "Those that met only touched" and tab.is_visible("Barn 8")
}

test "a tab keeps its garden if the saved one is erased or spoiled behind its back" {
  set_time_limit(120s)
  (text, is_heard) = (each(none, some("spoiled")), each(false, true))
  tab = open_garden(known_garden())
  tab.store(:local, "garden", text, is_heard: is_heard)
  tab.click("Take 4 more from Barn")
  tab.reload()
  expect tab.is_visible("Barn 8") and tab.stored(:local, "garden.unread") == text
}

// It has one strain of its own, and two colonies that have met in the first dish.
fn played_garden(deal: Deal, parents: (Text, Text)) -> Garden {
  var planted = dealt_garden([deal; 3])
  cross(edit planted, parents.0, parents.1)
  plant(edit planted, "Barn 4", "Hedge 4")
  while planted.dishes[0].moisture > 0 { planted.tick() }
  planted
}

fn sights(tab: BrowserTab, shown: Screen) -> List<Text> {
  [tab.screen(), helpers.pixels(tab, if shown == :bench { "#dish-1" } else { "#lines" })]
}

// The new garden's spores and strains have the old one's numbers, and even its places in the dish.
test "after another tab starts over, a tab shows just what a reload would" {
  set_time_limit(120s)
  (shown, control) = each((Screen.bench, "Barn 4"), (Screen.album, "Agatha, Verdigris Thistledown"))
  tab = open_garden(played_garden(helpers.known_deal, ("Barn 4", "Stable 4")))
  tab.click("Pause")
  tab.click(shown.label)
  tab.click(control)
  deal = Deal { mating_a: :front, mating_b: :odd, pigment: :back, drip: :even }
  tab.store(:local, "garden", json.encode(played_garden(deal, ("Barn 2", "Hedge 3"))))
  wait(1s)
  followed = sights(tab, shown)

  tab.reload()
  tab.click("Pause")
  tab.click(shown.label)
  expect followed == sights(tab, shown)
}

const unread_warning = "Your saved garden couldn't be read, so this is a new one."

test "a saved garden with a spore from nowhere gives way to a new one" {
  var planted = known_garden()
  plant(edit planted, "Barn 4", "Stable 4")
  tab = open_tab("/")
  tab.store(:local, "garden", json.encode(planted).replace(`"spore":11`, `"spore":12`))
  tab.reload()
  expect first_condition(tab) == "Bare straw" and tab.is_visible("Stable 4")
  expect tab.is_visible(unread_warning)
}

test "a saved garden is opened, or else left alone with a warning, and then set aside" {
  set_time_limit(120s)
  whole = json.encode(known_garden())
  text = each(
    whole,
    whole.first_bytes(whole.size / 2),
    whole.replace("woad", "indigo"),
    whole.replace(`"mating_a":3`, `"mating_a":1`),
  )
  tab = helpers.open_saved(text)
  wait(1m)
  expect tab.is_visible(unread_warning) == (text != whole)
  expect tab.stored(:local, "garden") == text
  tab.click("Take 4 more from Barn")
  expect (tab.stored(:local, "garden.unread") == text) == (text != whole)
}
