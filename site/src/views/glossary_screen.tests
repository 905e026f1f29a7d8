import test_tabs { BrowserTab, css, role }
import ../helpers { open_glossary, results, search_for, two_terms }

with test_tabs

fn listed(tab: BrowserTab) -> List<Text> { tab.texts(css("td .english")) }

test "the table lists every entry, in English order" {
  tab = open_glossary(two_terms)
  expect tab.is_visible("2 terms, kept in this browser.")
  expect listed(tab) == ["database", "file"]
  expect tab.texts(css("td .term")) == ["قاعدة بيانات", "ملف"]
  expect tab.texts(css("td .roots")) == ["ق ع د، ب ي ن", "ل ف ف"]
  expect tab.texts(css("td .muted")).join("") == "فايل"
}

test "a row edits its own entry, and a term leads to its search" {
  tab = open_glossary(two_terms)
  tab.click("Edit database")
  tab.type("English", "store")
  tab.click("Save")
  expect listed(tab) == ["file", "store"]
  tab.click("قاعدة بيانات")
  expect results(tab) == ["store"]
}

test "an empty glossary says so, and can be added to" {
  tab = open_glossary("[]")
  expect tab.is_visible("The glossary is empty. Add a term to begin.")
  tab.click("Add a term")
  tab.type("Agreed term", "حاوية")
  tab.type("English", "container")
  tab.click("Save")
  expect listed(tab) == ["container"] and tab.is_visible("1 term, kept in this browser.")
}

test "a search waits while the glossary is looked at" {
  tab = search_for("القرص")
  tab.click("Glossary")
  expect results(tab).is_empty()
  tab.click(role(:tab, "Search"))
  expect results(tab) == ["disk"]
}
