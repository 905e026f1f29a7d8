import test_tabs { css, role, wait }
import ../helpers { search_for }

with test_tabs

test "a result shows all that the glossary has on it" {
  tab = search_for("قاعدة بيانات")
  expect tab.texts(css(".tier-exact .term")) == ["قاعدة بيانات"]
  expect tab.texts(css(".tier-exact .note")) == ["An organized store of data."]
  expect tab.texts(css(".tier-exact .badge")) == ["Data", "ق ع د", "ب ي ن"]
  expect tab.texts(css(".tier-exact .forms")) == ["Also قواعد بيانات"]
}

test "a shared word is highlighted in the name that has it" {
  tab = search_for("سر")
  expect tab.texts(css(".reason")) == ["Found in كلمة سر, which isn't the agreed term"]
  expect tab.texts(css(".reason mark")) == ["سر"]
}

test "an Arabic example that starts in Latin letters still reads from the right" {
  tab = search_for("قرص")
  tab.click("Edit disk")
  tab.type("Example message", "sda1 على القرص ممتلئ")
  tab.click("Save")
  expect tab.attribute(css(".example bdi"), "dir") == "rtl"
  expect tab.attribute(css(".note bdi"), "dir") == "ltr"
  expect tab.texts(css(".example mark")) == ["ال", "قرص"]
}

test "a button that's only an icon says what it does" {
  tab = search_for("قرص")
  tab.hover("Copy قرص")
  wait(1s)
  expect tab.texts(role(:tooltip)) == ["Copy the term"]
}
