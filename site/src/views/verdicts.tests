import test_tabs { BrowserTab, css, wait }
import ../helpers { cross, known_garden, open_garden, sow }

with test_tabs

fn listed(tab: BrowserTab, title: Str) -> List<Text> {
  tab.texts(css("[aria-label='{title}'] button"))
}

test "a doomed pairing isn't ruled out until its colonies have touched" {
  tab = open_garden(known_garden())
  sow(tab, 1, ["Barn 4", "Hedge 4"])
  tab.click("Mist dish 1")
  wait(6s)
  expect listed(tab, "Ruled out").is_empty() and tab.count(css(".mark")) == 0
  wait(2s)
  expect listed(tab, "Ruled out") == ["Barn 4"]
  expect tab.count(css(".spore .mark")) == 1
  expect tab.count(css("[aria-label='Barn 4'] .ruled-out")) == 1
}

test "the notebook reasons from results, and cites just those that it needs" {
  var garden = known_garden()
  cross(edit garden, "Barn 1", "Barn 2")
  cross(edit garden, "Stable 3", "Hedge 4")
  cross(edit garden, "Barn 3", "Hedge 3")
  tab = open_garden(garden)
  tab.click("Barn 4")
  expect listed(tab, "Ruled out") == ["Barn 3", "Hedge 3"]
  expect listed(tab, "Sure to fruit").is_empty()
  expect tab.texts(css(".tally")) == ["9 pairings still open. Choose a name for the reason."]

  tab.click("Why Hedge 3?")
  expect tab.texts(css(".reason li")) == [
    "Day 1: Barn 1 and Barn 2 thinned out (same A).",
    "Day 2: Barn 3 and Hedge 3 mingled (same A and B).",
    "So Barn 4 and Hedge 3 have the same A. Remember that four sisters split each gene two and two.",
  ]

  tab.click("Hedge 4")
  expect listed(tab, "Sure to fruit") == ["Stable 3"] and tab.count(css(".reason")) == 0
  expect tab.count(css("[aria-label='Stable 3'] .sure")) == 1
}

test "a conclusion names the right genes" {
  set_time_limit(120s)
  var garden = known_garden()
  cross(edit garden, "Barn 1", "Hedge 1")
  cross(edit garden, "Hedge 1", "Stable 1")
  cross(edit garden, "Hedge 1", "Stable 3")
  cross(edit garden, "Hedge 1", "Stable 4")
  tab = open_garden(garden)
  tab.click("Barn 1")
  for (other, conclusion) in [
    ("Stable 1", "have the same A and B"),
    ("Stable 3", "have the same B"),
    ("Stable 4", "differ at both A and B"),
  ] {
    tab.click("Why {other}?")
    expect tab.has_text(css(".reason"), "So Barn 1 and {other} {conclusion}.")
  }
}

// Barn 1 has met every other spore, and is in hand.
fn open_full_page(name: Str) -> BrowserTab {
  var garden = known_garden()
  for spore in 1..12 { cross(edit garden, "Barn 1", garden.album.spore_name(spore)) }
  expect garden.rename(1, name) is none
  tab = open_garden(garden)
  tab.click("Barn 1")
  tab
}

// Where each line of a group's names starts.
fn line_starts(tab: BrowserTab, title: Str) -> List<F64> {
  var starts = List<F64>(), line: F64? = none
  for name in tab.bounding_boxes(css("[aria-label='{title}'] button")) {
    if line != name.y { starts.push(name.x) }
    line = name.y
  }

  starts
}

test "a second line of names starts under the first" {
  set_time_limit(120s)
  starts = line_starts(open_full_page("Hedge"), "Ruled out")
  expect starts.size >= 2 and starts[1] == starts[0]
}

test "every line of names starts at one place, clear of its heading, whatever the widths" {
  set_time_limit(120s)
  tab = open_full_page(each("H", "Hayloft Window"))
  for width in [320, 390, 700, 1280] {
    tab.resize(width, 800)
    for title in ["Sure to fruit", "Ruled out"] {
      heading = tab.bounding_box(css(".notebook h3", text: title))
      starts = line_starts(tab, title)
      expect starts.all(start => start == starts[0] and start >= heading.x + heading.width)
    }

    expect not tab.overflows_horizontally(css(".notebook, .notebook [role=group]"))
  }
}
