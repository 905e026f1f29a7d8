import test_tabs { BrowserTab, css, open_tab }

pub fn search_for(query: Str) -> BrowserTab {
  tab = open_tab("/")
  tab.type("Word or message", query)
  tab
}

// The English names of the results, from the top.
pub fn results(tab: BrowserTab) -> List<Text> { tab.texts(css(".entry .english")) }
