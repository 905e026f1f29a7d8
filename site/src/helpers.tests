import test_tabs { BrowserTab, css, open_tab }

pub fn search_for(query: Str) -> BrowserTab {
  tab = open_tab("/")
  tab.type("Word or message", query)
  tab
}

// The English names of the results, from the top.
pub fn results(tab: BrowserTab) -> List<Text> { tab.texts(css(".entry .english")) }

// Opens the glossary's table, with these saved entries in place of the starter ones.
pub fn open_glossary(saved: Str) -> BrowserTab {
  tab = open_tab("/?tab=glossary")
  tab.store(:local, "glossary", saved)
  tab
}

pub const two_terms = `
  [
    {"term":"ملف","english":"file","subject":"Files","roots":["لفف"],"avoid":["فايل"]},
    {"term":"قاعدة بيانات","english":"database","subject":"Data","roots":["قعد","بين"]}
  ]
  `
