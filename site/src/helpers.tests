import test_tabs { BrowserTab, css }

// The four clearances beside the plan: left, right, front and back.
pub fn gaps(tab: BrowserTab) -> List<Text> { tab.texts(css(".readout .numeral")) }
pub fn tightest_landings(tab: BrowserTab) -> List<Text> { tab.texts(css(".readout .where")) }
