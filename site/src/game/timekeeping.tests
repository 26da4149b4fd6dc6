import test_tabs { BrowserTab, css, wait }
import ../helpers { clock_face, known_garden, open_garden, plant }

with test_tabs

// Barn 4 is in hand, and in the second dish it's about to meet Hedge 4, which has the same gene A.
fn open_doomed_pair(take planted: Garden) -> BrowserTab {
  plant(edit planted, "Barn 4", "Hedge 4", place: 1)
  tab = open_garden(planted)
  tab.click("Barn 4")
  tab
}

fn is_pair_ruled_out(tab: BrowserTab) -> Bool {
  tab.count(css("[aria-label='Hedge 4'] .ruled-out")) == 1
}

test "no meeting happens while another screen is open" {
  set_time_limit(120s)
  tab = open_doomed_pair(known_garden())
  for elsewhere in Screen.all.filter(it => it != :bench) {
    tab.click(elsewhere.label)
    wait(10s)
    expect clock_face(tab) == "Day 1, 08:00"
  }

  tab.click("Bench")
  wait(3s)
  expect not is_pair_ruled_out(tab)
  wait(1s)
  expect is_pair_ruled_out(tab)
}

test "no meeting happens behind the morning's dialog" {
  set_time_limit(120s)
  var planted = known_garden()
  plant(edit planted, "Barn 1", "Stable 4")
  while clock.describe(planted.time) != "Day 2, 05:00" { planted.tick() }
  tab = open_doomed_pair(planted)
  wait(10s)
  expect tab.is_visible("Good morning. The night left 1 new strain.")
  expect clock_face(tab) == "Day 2, 06:00"

  tab.click("Back to the bench")
  wait(2s)
  expect not is_pair_ruled_out(tab)
  wait(1s)
  expect is_pair_ruled_out(tab)
}

test "the bench doesn't catch up on the time that its tab was hidden" {
  set_time_limit(120s)
  tab = open_doomed_pair(known_garden())
  wait(1s)
  tab.hide()
  wait(10m)
  tab.show()
  wait(400ms)
  expect clock_face(tab) == "Day 1, 09:00"
  wait(1s)
  expect not is_pair_ruled_out(tab)
  wait(1500ms)
  expect is_pair_ruled_out(tab)
}
