import test_tabs { css, role, wait }
import ../helpers { search_for }

with test_tabs

test "a result shows all that the glossary has on it" {
  tab = search_for("قاعدة بيانات")
  expect tab.texts(css(".tier-exact .term")) == ["قاعدة بيانات"]
  expect tab.texts(css(".tier-exact .note")) == ["An organized store of data."]
  expect tab.texts(css(".tier-exact .badge")) == ["Data", "ق ع د", "ب ي ن"]
  expect tab.texts(css(".tier-exact .forms")) == ["Also قواعد بيانات"]
}

test "the starter doesn't take a past for a command with an ending" {
  expect search_for("ألغت").texts(css(".reason")) == ["Found by its verb ألغى."]
}

test "a shared word is highlighted in the name that has it" {
  tab = search_for("سر")
  expect tab.texts(css(".reason")) == ["Found in كلمة سر, which isn't the agreed term"]
  expect tab.texts(css(".reason mark")) == ["سر"]
}

test "a term that's found without its article says so" {
  tab = search_for("كلمة مرور")
  tab.store(
    :local,
    "glossary",
    `[{"term":"كلمة المرور","english":"password","subject":"Security"}]`,
  )
  expect tab.texts(css(".tier-peeled .reason")) == ["The glossary writes المرور with the article."]
  tab.type("Word or message", "بكلمة المرور")
  expect tab.count(css(".tier-peeled .entry")) == 1 and tab.count(css(".reason")) == 0
}

test "an Arabic example that starts in Latin letters still reads from the right" {
  tab = search_for("قرص")
  tab.click("Edit disk")
  tab.type("Example message", "sda1 على القرص ممتلئ")
  tab.click("Save")
  expect tab.attribute(css(".example bdi"), "dir") == "rtl"
  expect tab.attribute(css(".note bdi"), "dir") == "ltr"
  expect tab.texts(css(".example mark")) == ["ال", "قرص"]
}

test "a button that's only an icon says what it does" {
  tab = search_for("قرص")
  tab.hover("Copy قرص")
  wait(1s)
  expect tab.texts(role(:tooltip)) == ["Copy the term"]
}
