import test_tabs { BrowserTab, css, open_tab }

pub fn search_for(query: Str) -> BrowserTab {
  tab = open_tab("/")
  tab.type("Word or message", query)
  tab
}

// The English names of the results, from the top.
pub fn results(tab: BrowserTab) -> List<Text> { tab.texts(css(".entry .english")) }

// Opens the glossary's table, with these saved entries in place of the starter ones.
pub fn open_glossary(saved: Str) -> BrowserTab {
  tab = open_tab("/?tab=glossary")
  tab.store(:local, "glossary", saved)
  tab
}

pub const two_terms = `
  [
    {"term":"ملف","english":"file","subject":"Files","roots":["لفف"],"avoid":["فايل"]},
    {"term":"قاعدة بيانات","english":"database","subject":"Data","roots":["قعد","بين"]}
  ]
  `

pub fn choose_file(tab: BrowserTab, contents: [u8]) {
  tab.add_file("terms.csv", "text/csv", contents)
  tab.type(css("input[type=file]"), "terms.csv")
}

// Imports the sheet into an empty glossary.
pub fn open_sheet(sheet: Str) -> BrowserTab {
  tab = open_glossary("[]")
  choose_file(tab, sheet.bytes)
  tab
}

pub fn search_sheet(sheet: Str, query: Str) -> BrowserTab {
  tab = open_sheet(sheet)
  tab.visit("/")
  tab.paste("Word or message", query)
  tab
}

pub const verb_sheet = """
  term,english,roots,avoid,verbs,adjectives
  حذف,deletion,ح ذ ف,,حذف، يحذف,محذوف
  إلغاء,cancellation,ل غ و,,ألغى، يلغي,
  تشفير,encryption,ش ف ر,,شفّر، يشفّر,مشفّر
  تحديث,update,ح د ث,,حدّث، يحدّث,
  حدث,event,ح د ث,,,
  سجل,log,س ج ل,,,
  تسجيل دخول,sign-in,س ج ل، د خ ل,,سجّل دخول، يسجّل دخول,
  جدول,table,ج د و ل,,,
  ملف,file,ل ف ف,فايل,,
  """
