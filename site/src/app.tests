import test_tabs { css, open_tab }

with test_tabs

test "a spore is sown where the straw is clicked" {
  tab = open_tab("/")
  tab.click("Barn 1")
  tab.click(css("#dish-1"))
  expect tab.attribute(css("#dish-1"), "aria-label") == "Straw sown with Barn 1"
  expect tab.attribute(css("#dish-2"), "aria-label") == "Bare straw"
}

test "a click with no spore in hand, or the same one twice, is explained" {
  tab = open_tab("/")
  tab.click(css("#dish-1"))
  expect tab.is_visible("Pick a spore from the tray first.")
  tab.click("Barn 1")
  tab.click("Sow in dish 1")
  tab.click("Sow in dish 1")
  expect tab.is_visible("That spore is already in this dish. Pick another to be its partner.")
  expect tab.attribute(css("#dish-1"), "aria-label") == "Straw sown with Barn 1"
}
