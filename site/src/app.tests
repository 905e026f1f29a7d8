import test_tabs { css, open_tab }
import ./helpers { results, search_for, search_sheet, verb_sheet }

with test_tabs

test "a word with particles finds its term, and then its relatives" {
  tab = search_for("وبالخوادم")
  expect tab.texts(css(".tiers h3")) == ["After peeling", "Relatives by root"]
  expect results(tab) == ["server", "service", "user", "username", "usage"]
  expect tab.texts(css(".reason")) == ["Found by its form خوادم."]
}

test "the tiers come in order, each under its own heading" {
  tab = search_for("نسخه")
  expect tab.texts(css(".tiers h3")) == ["Exact matches", "After peeling", "Sharing a word"]
  expect results(tab) == ["copy", "copying", "backup"]
  expect tab.texts(css(".tier-exact .reason")) == ["Your ه is written ة in the glossary."]
  expect tab.texts(css(".tier-partial .term mark")) == ["نسخة"]
}

test "a term comes before an entry that only has it as a form" {
  expect results(search_for("بالنسخ")) == ["copying", "copy", "backup"]
}

test "an adjective is exact as it's listed, and is otherwise peeled" {
  (word, tier) = each(
    ("مشفر", "exact"),
    ("المشفرة", "peeled"),
    ("مشفره", "peeled"),
    ("مشفرتان", "peeled"),
    ("وبالمشفرات", "peeled"),
  )

  tab = search_sheet(verb_sheet, word)
  expect tab.texts(css(".tier-{tier} .english")) == ["encryption"]
  expect tab.texts(css(".reason")) == ["Found by its adjective مشفّر."]
}

test "a word that the team avoids points to the agreed one" {
  tab = search_for("السيرفر")
  expect tab.texts(css(".advice")) == ["Write خادم in place of سيرفر."]
  tab.click("Copy خادم")
  expect tab.copied() == "خادم"
}

test "the example and the relatives are highlighted on the right letters" {
  tab = search_for("مكتبة")
  expect tab.texts(css(".example")) == ["لم يُعثر على المكتبة libssl.so."]
  expect tab.texts(css(".example mark.tone-particle")) == ["ال"]
  expect tab.texts(css(".example mark.tone-stem")) == ["مكتبة"]
  expect tab.texts(css(".tier-relative .term mark.tone-root")) == ["كت", "ب"]
}

test "a shared word is highlighted where it stands in the term" {
  expect search_for("تشغيل").texts(css(".tier-partial .term mark")) == ["تشغيل"]
}

test "a term that's wrapped over two lines still shares a word" {
  tab = open_tab("/")
  tab.paste("Word or message", "نظام\nالتشغيل")
  expect tab.texts(css(".tier-partial .english")) == ["operating system"]
}

test "a word's signs are searched for and highlighted with it" {
  tab = search_for("main.c ليس بالـC#")
  tab.store(
    :local,
    "glossary",
    `[{"term":"سي++","english":"C++","subject":"Code"},{"term":"سي#","english":"C#","subject":"Code"}]`,
  )
  expect tab.texts(css(".message .text")) == ["main.c ليس بالـC#"]
  expect tab.texts(css(".text mark.tone-stem")) == ["C#"]
  expect tab.texts(css(".gloss")) == ["C#"] and results(tab) == ["C#"]
}

test "a search is kept in the address, and can be cleared" {
  tab = search_for("ملف")
  tab.reload()
  expect results(tab) == ["file"]
  tab.click("Clear")
  expect results(tab).is_empty() and tab.is_focused("Word or message")
}

test "a search that's too long for the address still works" {
  tab = open_tab("/")
  tab.paste("Word or message", "القرص{"!".repeat(3000)}")
  expect results(tab) == ["disk"] and tab.address() == "/"
  tab.click("Arabic Glossary Search")
  expect tab.value("Word or message") == ""
}

test "a root finds its family when it's typed as the page shows it" {
  tab = search_for("ن ف ذ")
  expect results(tab) == ["execution", "port", "window"]
  expect tab.count(css(".guess")) == 0
}

test "a root finds its family when it's copied from a dictionary" {
  expect results(search_for(each("و ج هـ", "و-ج-ه", "و ج ه\n"))) == ["interface", "API"]
}

test "a root may be typed with ھ, but the Urdu ہ isn't read as ه" {
  expect search_for("ج \u{6be} ز").texts(css(".tier-relative .english")) == ["device"]
  expect search_for("الج\u{6c1}از").is_visible("Nothing in the glossary matches this word.")
}

const unreadable_warning = "Your saved glossary couldn't be read, so this is the starter one."

test "a glossary that can't be read is reported, and can be downloaded just as it was saved" {
  saved = each(
    `[{"term":"طابعة","english":"printer","subject":"X"},{"term":`,
    "\u{feff} [\u{200f}1,\r\n\u{0}😀\n",
    `[{"term":"طابعة"}]`,
    "[1",
  )

  tab = open_tab("/")
  expect not tab.is_visible("Download what was saved")
  tab.store(:local, "glossary", saved)
  tab.reload()
  expect tab.is_visible(unreadable_warning)
  tab.click("Download what was saved")
  expect tab.downloads().size == 1 and tab.downloads()[0].body == saved.bytes
  expect tab.stored(:local, "glossary") == saved

  tab.reload()
  expect tab.is_visible(unreadable_warning)
  expect tab.is_visible("Download what was saved")
}

test "no screen is wider than a phone" {
  address = each("/", "/?tab=glossary", "/?q=وللمستخدمين", "/?q=تعذّر فتح {"x".repeat(80)}")
  tab = open_tab(address)
  tab.resize(360, 740)
  expect not tab.overflows_horizontally(css("html"))
}

test "the background fills the window on a short page" {
  tab = open_tab("/?q=قرص")
  tab.resize(1100, 1400)
  expect tab.bounding_box(css("main")).height < 1000.0
  body = tab.bounding_box(css("body"))
  expect (body.y, body.height) == (0.0, 1400.0)
}

test "nothing that's done at random breaks the page" {
  set_time_limit(120s)
  tab = open_tab(each("/", "/?tab=glossary", "/?q=نسختك من الملفات على السيرفر"))
  tab.run_random_steps(60)
}
