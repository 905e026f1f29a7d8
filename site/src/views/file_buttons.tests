import test_tabs { BrowserTab, css, open_tab }
import ../helpers { choose_file, open_glossary, open_sheet, results, two_terms, verb_sheet }

with test_tabs

fn subjects(tab: BrowserTab) -> List<Text> { tab.texts(css("td .badge")) }

test "the file in README.md adds two terms to the starter" {
  tab = open_tab("/?tab=glossary")
  rows = ["term,english,roots,avoid", "طابعة,printer,ط ب ع,برنتر", "حاوية,container,ح و ي,كونتينر"]
  choose_file(tab, rows.join("\n").bytes)
  expect tab.is_visible("Added 2 terms, and replaced 0.")
  tab.visit("/?q=بالبرنتر")
  expect tab.texts(css(".advice")) == ["Write طابعة in place of برنتر."]
}

test "an exported glossary can be imported into an empty one" {
  tab = open_glossary(two_terms)
  tab.click("Export CSV")
  exported = tab.downloads()[0]
  expect exported.text().lines()[1..]
    == ["قاعدة بيانات,database,Data,ق ع د، ب ي ن,,,,,,", "ملف,file,Files,ل ف ف,,فايل,,,,"]

  tab.store(:local, "glossary", "[]")
  choose_file(tab, exported.body)
  expect tab.is_visible("Added 2 terms, and replaced 0.")
  choose_file(tab, exported.body)
  expect tab.is_visible("Added 0 terms, and replaced 0.")
  expect subjects(tab) == ["Data", "Files"]
}

test "verbs and adjectives are exported last, and a file without them keeps them" {
  tab = open_sheet(verb_sheet)
  tab.click("Export CSV")
  exported = tab.downloads()[0]
  lines = exported.text().trim_prefix("\u{feff}").lines()
  expect lines[0] == "term,english,subject,roots,forms,avoid,note,example,verbs,adjectives"
  expect lines.has("حذف,deletion,General,ح ذ ف,,,,,حذف، يحذف,محذوف")

  choose_file(tab, each(exported.body, "term,english\nحذف,deletion".bytes.list()))
  expect tab.is_visible("Added 0 terms, and replaced 0.")
  tab.click("Export CSV")
  expect tab.downloads()[1].body == exported.body
  tab.visit("/?q=يحذف")
  expect tab.texts(css(".tier-exact .english")) == ["deletion"]
}

test "an import asks before it replaces anything" {
  tab = open_glossary(two_terms)
  sheet_text = "term,english,subject\nملف,file,Storage\nقرص,disk,Disks"
  choose_file(tab, sheet_text.bytes)
  expect tab.is_visible("Replace 1 entry?")
  tab.press("escape")
  expect subjects(tab) == ["Data", "Files"]

  choose_file(tab, sheet_text.bytes)
  tab.click("Replace")
  expect tab.is_visible("Added 1 term, and replaced 1.")
  expect subjects(tab) == ["Data", "Disks", "Storage"]
}

test "a list of just terms and English names doesn't erase the rest of an entry" {
  tab = open_glossary(two_terms)
  choose_file(tab, "term,english\nملف,file\nقرص,disk".bytes)
  expect tab.is_visible("Added 1 term, and replaced 0.")
  expect subjects(tab) == ["Data", "General", "Files"]
  expect tab.texts(css("td .muted")).join("") == "فايل"
}

// An optional column, with what the glossary has in it and what a file has.
const cells: List<(Text, Text, Text)> = [
  ("subject", "Files", "Storage"),
  ("roots", "ل ف ف", "ل ف و"),
  ("forms", "أضابير", "لفائف"),
  ("avoid", "فايل", "دوسيه"),
  ("note", "Old.", ""),
  ("example", "افتح الملف", "أغلق الملف"),
  ("verbs", "لفّ، يلفّ", ""),
  ("adjectives", "ملفوف", "ملفّف"),
]

fn sheet_of(columns: [(Text, Text)]) -> Text {
  names = columns.map(((name, _)) => name).join(",")
  "term,english,{names}\nملف,file,{columns.map(((_, cell)) => cell).join(",")}"
}

test "an import changes just the columns that its file has" {
  (from, size) = (each(0..8), each(1, 7))
  given = List.filled_by(size, i => cells[(from + i) % 8])
  tab = open_sheet(sheet_of(cells.map(((name, kept, _)) => (name, kept))))
  choose_file(tab, sheet_of(given.map(((name, _, new)) => (name, new))).bytes)
  tab.click("Replace")
  tab.click("Export CSV")
  expected = cells.map(cell => if given.has(cell) { cell.2 } else { cell.1 })
  expect tab.downloads()[0].text().lines()[1..] == ["ملف,file,{expected.join(",")}"]
}

test "an import keeps what another tab changed while its question was open" {
  tab = open_glossary(two_terms)
  choose_file(tab, "term,english,subject\nملف,file,Storage".bytes)
  tab.store(:local, "glossary", two_terms.replace("فايل", "دوسيه"))
  tab.click("Replace")
  expect subjects(tab) == ["Data", "Storage"] and tab.texts(css("td .muted")).join("") == "دوسيه"
}

test "a file with a mistake changes nothing" {
  tab = open_glossary(two_terms)
  choose_file(tab, "term,english\nقرص,disk\nخادم,".bytes)
  expect tab.is_visible("Nothing was imported. Row 3: Give the term's English name.")
  choose_file(tab, [0xe3, 0xe1, 0xdd])
  expect tab.screen().contains("It isn't UTF-8 text.")
  expect subjects(tab) == ["Data", "Files"]
}

const usable_headings = "The headings that can be used, once each, are term, english, subject, "
  + "roots, forms, avoid, note, example, verbs, adjectives."

test "a file with text in a column that can't be read is refused" {
  (text, reason) = each(
    (
      "term,english,avoid,avoid\nمجلد,folder,فولدر,دايركتوري",
      "Column 4, “avoid”, repeats an earlier heading.",
    ),
    (
      "term,english,definition,words to avoid\nمجلد,folder,Holds files.,فولدر",
      "Column 3, “definition”, has an unknown heading.",
    ),
    ("term,english,\nمجلد,folder,فولدر", "Column 3 has text but no heading."),
  )

  tab = open_sheet(text)
  expect tab.stored(:local, "glossary") == "[]"
  expect tab.is_visible("Nothing was imported. {reason} {usable_headings}")
}

test "an empty column is ignored, and a heading may have capitals, spaces or a direction mark" {
  mark = each("", "\u{200f}")
  tab = open_sheet("Term, English ,{mark}AVOID,reviewer,\nمجلد,folder,فولدر,,")
  expect tab.is_visible("Added 1 term, and replaced 0.")
  expect tab.texts(css("td .muted")).join("") == "فولدر"
}

test "a file with one entry on two rows is refused" {
  tab = open_tab("/?tab=glossary")
  rows = ["term,english,avoid", "طابعة,printer,برنتر", "شاشة,screen,", "طابعه,Printer,برينتر"]
  choose_file(tab, rows.join("\n").bytes)
  expect tab.is_visible(
    "Nothing was imported. Rows 2 and 4 are the same entry, “printer”. Make them one row."
  )

  expect tab.is_visible("127 terms, kept in this browser.")
  tab.visit("/?q=screen")
  expect results(tab).is_empty()
}

test "one term with two English names is two entries, and so is one name with two terms" {
  tab = open_tab("/?tab=glossary")
  choose_file(tab, "term,english\nشاشة,screen\nشاشة,monitor\nمرقاب,monitor".bytes)
  expect tab.is_visible("Added 3 terms, and replaced 0.")
  tab.visit("/?q=screen")
  expect results(tab) == ["screen"]
}

test "identical rows are refused too, with no question about replacing" {
  tab = open_glossary(two_terms)
  choose_file(tab, "term,english,subject\nملف,file,Storage\nملف,file,Storage".bytes)
  expect tab.screen().contains("Rows 2 and 3 are the same entry, “file”.")
  expect not tab.is_visible("Replace 1 entry?")
  expect tab.stored(:local, "glossary") == two_terms
}

test "a direction mark doesn't make a row a new entry" {
  tab = open_tab("/?tab=glossary")
  choose_file(tab, "term,english\n\u{200f}ملف,file\nخادم,server\u{200e}".bytes)
  expect tab.is_visible("Replace 2 entries?")
  tab.click("Replace")
  expect tab.is_visible("127 terms, kept in this browser.")
  tab.visit("/?q=ملف")
  expect tab.texts(css(".tier-exact .english")) == ["file"]
  tab.visit("/?q=فايل")
  expect results(tab) == ["file"] and tab.count(css(".advice")) == 1
}

test "saved look-alikes open as one entry, which can be exported and imported" {
  saved = `
    [
      {"term":"ملف","english":"file","subject":"Files","avoid":["فايل","إضبارة"],
       "note":"Stored data."},
      {"term":"\u200fملف","english":"file\u200e","subject":"General","roots":["لفف"],
       "forms":["إضبارة"],"avoid":["دوسيه","فايل"],"note":"A named document.","example":"افتح الملف"}
    ]
    `

  tab = open_glossary(saved)
  tab.reload()
  expect tab.is_visible("1 term, kept in this browser.")
  tab.click("Export CSV")
  exported = tab.downloads()[0]
  expect exported.text().lines()[1..]
    == ["ملف,file,Files,ل ف ف,إضبارة,فايل، دوسيه,Stored data. / A named document.,افتح الملف,,"]

  choose_file(tab, exported.body)
  expect tab.is_visible("Added 0 terms, and replaced 0.")
}

test "starting over needs a yes" {
  tab = open_glossary(two_terms)
  tab.click("Start over")
  tab.press("escape")
  expect tab.is_visible("2 terms, kept in this browser.")
  tab.click("Start over")
  tab.click("Discard my changes")
  expect tab.is_visible("127 terms, kept in this browser.")
}
