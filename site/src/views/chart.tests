import test_tabs { BrowserTab, css, open_tab, wait }
import ../helpers { cross, is_near, open_garden, varied_garden }

with test_tabs

fn open_chart() -> BrowserTab {
  tab = open_garden(varied_garden())
  tab.click("Album")
  tab
}

fn status(tab: BrowserTab) -> Text { tab.texts(css(".chart [role=status]"))[0] }

const no_goal = "Choose an ink, a shade or a pattern as your goal."

test "a garden that was saved with no goal opens with none, and the chart has its three inks" {
  tab = open_chart()
  expect status(tab) == no_goal and tab.count(css(".chart [aria-pressed=true]")) == 0
  expect tab.texts(css(".chart h2")) == ["Ink chart 3 of 100 found"]
  expect tab.count(css(".chart td button")) == 100 and tab.count(css(".chart canvas")) == 3
  for ink in ["Midnight Willow", "Oxblood Drizzle", "Sepia Squall"] {
    expect tab.is_visible("{ink}, found")
  }
}

// The colors down a swatch, at this share of its width.
fn streak(tab: BrowserTab, ink: Str, across: F64) -> List<test_tabs.TestColor> {
  canvas = css("canvas[aria-label='{ink}, found']")
  box = tab.bounding_box(canvas)
  x = box.width / 2.0 + (across - 0.5) * box.height
  List.filled_by(20, step => tab.color_at(canvas, x, box.height * F64(step + 4) / 28.0))
}

test "an ink is counted once, and is drawn in its shade with both of its drips" {
  var garden = varied_garden()
  cross(edit garden, "Barn 1", "Barn 2")
  cross(edit garden, "Barn 1", "Stable 2")
  cross(edit garden, "Barn 2", "Stable 1")
  cross(edit garden, "Barn 1", "Hedge 4")
  expect garden.album.strains.size == 7
  tab = open_garden(garden)
  tab.click("Album")
  expect tab.texts(css(".chart h2")) == ["Ink chart 6 of 100 found"]
  expect is_near(streak(tab, "Cobalt Willow", 0.5)[0], 0x1f56c4)
  expect is_near(streak(tab, "Verdigris Willow", 0.5)[0], 0x17806a)

  // Both have runs on the left, and they differ on the right.
  expect streak(tab, "Verdigris Willow", 0.28) == streak(tab, "Verdigris Squall", 0.28)
  expect streak(tab, "Verdigris Willow", 0.68) != streak(tab, "Verdigris Squall", 0.68)
}

test "the keys reach inks, shades and patterns, and the chart is one stop for Tab" {
  set_time_limit(120s)
  tab = open_chart()
  tab.press_in("Go to the ink chart", "enter")
  tab.press("tab")
  for (keys, goal) in [
    ("down right right right enter", "Midnight Willow"),
    ("up up up space", "Willow"),
    ("home left enter", "Downpour"),
    ("down left up enter", "Lampblack"),
    ("end right enter", "Lampblack Lace"),
  ] {
    for key in keys.split(' ') { tab.press(key) }
    expect status(tab) == "Your goal is {goal}."
    expect tab.count(css(".chart [aria-pressed=true]")) == 1
  }

  expect tab.count(css(".chart table [tabindex='0']")) == 1
}

test "the chart fits a phone, and a finger can choose from it" {
  set_time_limit(120s)
  tab = open_garden(varied_garden(), size: (360, 740), has_touch: true)
  tab.click("Album")
  expect not tab.overflows_horizontally(css("html, .chart, .chart table"))
  expect tab.bounding_boxes(css(".chart button")).all(box => min(box.width, box.height) >= 24.0)
  for goal in ["Verdigris Lace", "Marmalade", "Thistledown"] {
    tab.tap(goal)
    expect status(tab) == "Your goal is {goal}."
  }
}

test "the goal is kept through a reload and in every tab, until it's dropped or started over" {
  set_time_limit(120s)
  tab = open_chart()
  other = open_tab("/")
  other.click("Album")
  other.click("Gold Lace")
  tab.click("Lampblack")
  tab.reload()
  tab.click("Album")
  for window in [tab, other] { expect status(window) == "Your goal is Lampblack." }

  for control in each<List<Text>>(["Drop the goal"], ["Start over", "Throw it all out"]) {
    other.click(control)
  }

  wait(1s)
  expect status(tab) == no_goal
  other.reload()
  other.click("Album")
  expect status(other) == no_goal
}
