import test_tabs { BrowserTab, css }

pub fn sow(tab: BrowserTab, dish: Int, spores: [Text]) {
  for spore in spores {
    tab.click(spore)
    tab.click("Sow in dish {dish}")
  }
}

pub fn first_condition(tab: BrowserTab) -> Text { tab.texts(css(".condition"))[0] }

pub fn clock_face(tab: BrowserTab) -> Text { tab.texts(css("time"))[0] }
