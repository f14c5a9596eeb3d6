import test_tabs { BrowserTab, css }

// The species, the birds, the effort and the birds per hour.
pub fn totals(tab: BrowserTab) -> List<Text> { tab.texts(css(".masthead dd")) }
