import test_tabs { css, open_tab }
import ../helpers { results }

with test_tabs

test "the first screen takes a word apart" {
  tab = open_tab("/")
  expect tab.texts(css(".hero .meaning")) == ["and", "with", "file", "plural", "their"]
  expect tab.is_focused("Word or message")
}

test "each example finds what it's there to show, and Back returns" {
  (example, first_result) = each(
    ("A whole error message", "failure"),
    ("A message with verbs", "failure"),
    ("Spelling that changes at the join", "cancellation"),
    ("One word with two readings", "copy"),
    ("Arabic on a Latin word", "cache"),
    ("Vowel marks and Egyptian spelling", "administrator"),
    ("A word that's known only by its root", "storage"),
  )

  tab = open_tab("/")
  tab.click(example)
  expect results(tab)[0] == first_result
  tab.back()
  expect tab.is_visible(example) and tab.value("Word or message") == ""
}

test "the example with verbs lists them, and the one with a root has nothing closer" {
  tab = open_tab("/")
  tab.click("A message with verbs")
  expect tab.texts(css(".gloss"))
    == ["failure", "synchronization", "deletion", "file", "encryption"]
  tab.back()
  tab.click("A word that's known only by its root")
  expect tab.texts(css(".tiers h3")) == ["Relatives by root"]
}

test "the largest family comes first, and leads to its members" {
  tab = open_tab("/")
  expect tab.texts(css(".families small"))[0] == "server · service · user · username · usage"
  tab.click("Root خ د م")
  expect results(tab) == ["server", "service", "user", "username", "usage"]
}
