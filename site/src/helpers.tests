import test_tabs { BrowserTab, css }

// The four clearances beside the plan: left, right, front and back.
pub fn gaps(tab: BrowserTab) -> List<Text> { tab.texts(css(".readout .numeral")) }
pub fn tightest_landings(tab: BrowserTab) -> List<Text> { tab.texts(css(".readout .where")) }
pub fn verdict_lines(tab: BrowserTab) -> List<Text> { tab.texts(css(".position .verdict p")) }

pub fn position(tab: BrowserTab) -> Text {
  "{tab.value("Car center, right of T1")}, {tab.value("Car sill, behind T1")}"
}

pub fn enter(tab: BrowserTab, label: Str, text: Str) {
  tab.type(label, text)
  tab.press("enter")
}
