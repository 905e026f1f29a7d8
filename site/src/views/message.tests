import json
import test_tabs { BrowserTab, css }
import ../helpers { results, search_for, search_sheet, verb_sheet }
import ../rules/entry { Entry }
import ../rules/name { NameKind }

with test_tabs

const message = "تعذّر الاتصال بقاعدة البيانات على السيرفر db-1 (connection refused)."

fn left_edge(tab: BrowserTab, word: Str) -> F64 { tab.bounding_box(css(".word", text: word)).x }

test "a message is shown unchanged, with its terms listed in order" {
  tab = search_for(message)
  expect tab.texts(css(".message .text")) == [message]
  expect tab.texts(css(".gloss")) == ["could not", "connection", "database", "server", "connection"]
  expect tab.texts(css(".agreed")) == ["تعذّر", "اتصال", "قاعدة بيانات", "خادم", "اتصال"]
  expect tab.texts(css(".instead")) == ["not سيرفر"]
  expect tab.texts(css(".text mark.tone-particle")) == ["ال", "ب", "ال", "ال"]
  expect tab.texts(css(".text mark.tone-stem"))
    == ["تعذّر", "اتصال", "قاعدة", "بيانات", "سيرفر", "connection"]
}

test "the message in README.md lists five terms, and warns of one" {
  tab = search_for("فشل الاتصال بقاعدة البيانات على السيرفر (timeout)")
  expect tab.texts(css(".terms :is(.gloss, .instead)"))
    == ["failure", "connection", "database", "server", "not سيرفر", "timeout"]
}

test "a verb of several words is listed only where the rest of it follows" {
  (text, listed) = each(
    ("سجّل الدخول", "sign-in"),
    ("وسجلت دخولك", "sign-in"),
    ("سجّل\nالدخول", "log"),
    ("سجل الملف", "log, file"),
    ("سجلت والدخول", ""),
  )

  expect search_sheet(verb_sheet, text).texts(css(".gloss")).join(", ") == listed
}

test "verbs and adjectives are listed and highlighted like any term" {
  tab = search_sheet(verb_sheet, "حُذفت فايلاتك المشفرة")
  expect tab.texts(css(".gloss")) == ["deletion", "file", "encryption"]
  expect tab.texts(css(".instead")) == ["not فايل"]
  expect tab.texts(css(".text mark.tone-stem")) == ["حُذف", "فايل", "مشفر"]
  expect tab.texts(css(".text mark.tone-particle")) == ["ت", "اتك", "ال", "ة"]
}

test "English plurals are listed and highlighted like any term" {
  tab = search_for("3 files on 2 operating systems, فشلت الـqueries")
  expect tab.texts(css(".gloss")) == ["file", "operating system", "failure", "query"]
  expect tab.texts(css(".text mark.tone-stem")) == ["file", "operating", "system", "فشل", "quer"]
  expect tab.texts(css(".text mark.tone-particle")) == ["s", "s", "ت", "الـ", "ies"]
}

const plural_sheet = """
  term,english
  جديد,new
  أخبار,news
  بروتوكول نقل,HTTP
  نقطة فشل,point of failure
  """

test "a word that looks plural is taken for one, unless it's in capitals or has an entry" {
  tab = search_sheet(plural_sheet, "HTTPS")
  expect tab.is_visible("Nothing in the glossary matches this word.")
  tab.type("Word or message", "https")
  expect tab.texts(css(".tier-peeled .english")) == ["HTTP"]
  tab.type("Word or message", "no news")
  expect tab.texts(css(".gloss")) == ["news"]
  tab.type("Word or message", "points of failure")
  expect tab.texts(css(".gloss")) == ["point of failure"]
}

const joined_sheet = """
  term,english
  سحب وإفلات,drag and drop
  اتصال بخادم,server connection
  اسم مستخدم,username
  """

test "a term may have the article after its own و, whichever word is picked" {
  (text, first, particles) =
    each(("استخدم السحب والإفلات", "السحب", "ال وال"), ("بالسحب والإفلات", "بالسحب", "بال وال"))
  tab = search_sheet(joined_sheet, text)
  expect tab.texts(css(".gloss")) == ["drag and drop"]
  expect tab.texts(css(".text mark.tone-stem")) == ["سحب", "إفلات"]
  expect tab.texts(css(".text mark.tone-particle")).join(" ") == particles
  for word in ["والإفلات", first] {
    tab.click(css(".word", text: word))
    expect tab.texts(css(".tier-peeled .english")) == ["drag and drop"]
    expect tab.texts(css(".results h2")) == ["{first} والإفلات"] and tab.count(css(".reason")) == 0
  }
}

test "a term may have the article after its own ب, and is still exact without it" {
  expect search_sheet(joined_sheet, "تعذر الاتصال بالخادم").texts(css(".gloss"))
    == ["server connection"]
  expect search_sheet(joined_sheet, "سحب وإفلات").texts(css(".tier-exact .english"))
    == ["drag and drop"]
}

test "a term's own و is part of the stem, unless the article comes after it" {
  tab = search_sheet(joined_sheet, "والإفلات")
  expect tab.texts(css(".tier-partial .english")) == ["drag and drop"]
  expect tab.texts(css(".offered .piece")) == ["و", "ال", "إفلات"]
  tab.type("Word or message", "سحبك وإفلاتك")
  expect tab.texts(css(".gloss")) == ["drag and drop"]
  expect tab.texts(css(".text mark.tone-stem")) == ["سحب", "وإفلات"]
}

test "a و or ب that a term lacks still ends it" {
  text = each("الاسم والمستخدم", "السحب بالإفلات", "الاسم مستخدم")
  tab = search_sheet(joined_sheet, text)
  expect tab.texts(css(".message .text")) == [text] and tab.count(css(".gloss")) == 0
}

test "the plural of an avoided word is warned of" {
  tab = search_for("two repos")
  entry = Entry { term: "مستودع", english: "repository", subject: "Code", avoid: ["repo"] }
  tab.store(:local, "glossary", json.encode([entry].list()))
  expect tab.texts(css(".terms :is(.gloss, .instead)")) == ["repository", "not repo"]
}

test "Arabic words run from the right, and the Latin ones among them from the left" {
  tab = search_for("main.c تعذّر فتح الملف file not found هنا")
  edges = ["هنا", "file", "not", "found", "الملف", "فتح", "تعذّر", "main", "c"].map(
    word => left_edge(tab, word)
  )
  for i in 1..edges.size { expect edges[i - 1] < edges[i] }
}

test "a particle's highlight is on the right of its Latin stem's" {
  tab = search_for("استعن بالـserver الآن")
  particle = tab.bounding_box(css(".text mark.tone-particle"))
  stem = tab.bounding_box(css(".text mark.tone-stem"))
  expect (particle.x - stem.x - stem.width).abs() < 1.0
}

test "the lam of a particle isn't fused with the alef of a stem" {
  tab = search_for("الاتصال بالملف للإصدار")
  expect tab.texts(css(".text .after-lam")) == ["اتصال", "إصدار"]
}

test "the first term is looked up until another word is picked" {
  tab = search_for("لا يمكن حذف الملفات من المجلد")
  expect results(tab) == ["deletion"]
  tab.click(css(".word", text: "الملفات"))
  expect results(tab) == ["file"]
  tab.press_in(css(".word", text: "يمكن"), "enter")
  expect tab.is_visible("Nothing in the glossary matches this word.")
  tab.click(css(".terms li:nth-child(3) button"))
  expect results(tab) == ["folder, directory"]
  expect tab.texts(css(".word[aria-pressed=true]")) == ["المجلد"]
}

test "a word of a longer term looks up the whole term" {
  tab = search_for(message)
  tab.click(css(".word", text: "البيانات"))
  expect tab.texts(css(".results h2")) == ["بقاعدة البيانات"]
  expect tab.texts(css(".terms [aria-pressed=true] .gloss")) == ["database"]
  expect results(tab) == ["database", "data"]
}

test "the picked word and its filters don't outlive the message" {
  tab = search_for("ملف على الخادم")
  tab.click(css(".word", text: "الخادم"))
  tab.click("Security 2")
  tab.click(css(".word", text: "ملف"))
  expect results(tab) == ["file"]
  tab.click(css(".word", text: "الخادم"))
  tab.type("Word or message", "قرص")
  expect results(tab) == ["disk"] and tab.count(css(".message")) == 0
}

test "the page says when it reads something other than what was pasted" {
  tab = search_for("\u{fee3}\u{fee0}\u{fed2}")
  expect results(tab) == ["file"]
  expect tab.has_text(css(".notice"), "as from a PDF")

  tab.click("Clear")
  tab.paste("Word or message", "ملف ".repeat(200))
  expect tab.count(css(".notice")) == 0
  tab.paste("Word or message", "ملف")
  expect tab.texts(css(".notice")) == ["Only the first 200 words are read."]
  expect tab.count(css(".word")) == 200

  tab.type("Word or message", "؟!")
  expect tab.texts(css(".notice")) == ["There's no word here to look up."]
}

test "a word that two terms share shows each meaning under its own term" {
  tab = search_for("فشلت كل المعاملات")
  expect tab.texts(css(".agreed")) == ["فشل", "معامل", "معاملة"]
  expect tab.texts(css(".gloss")) == ["failure", "parameter", "transaction"]
}

// An entry that goes by the word ريبو in this way, and what a message's list should say of it.
fn entry_with_name(kind: NameKind, term: Str, english: Str) -> (Entry, Text) {
  plain = Entry { term, english, subject: "Code" }
  match kind {
    :term => (Entry { ..plain, term: "ريبو" }, "ريبو|{english}")
    :form => (Entry { ..plain, forms: ["ريبو"] }, "{term}|{english}")
    :english => (Entry { ..plain, english: "{english}, ريبو" }, "{term}|{english}, ريبو")
    :avoided => (Entry { ..plain, avoid: ["ريبو"] }, "{term}|{english}|not ريبو")
    :verb => (Entry { ..plain, verbs: ["ريبو"] }, "{term}|{english}")
    :adjective => (Entry { ..plain, adjectives: ["ريبو"] }, "{term}|{english}")
  }
}

test "each entry that a word may mean is listed with its own term, meaning and warning" {
  (one, said_of_one) = entry_with_name(NameKind.all[each(0..4)], "مستودع", "repository")
  (other, said_of_other) = entry_with_name(NameKind.all[each(0..4)], "مخزن", "store")
  tab = search_for("افتح الريبو")
  tab.store(:local, "glossary", json.encode([one, other].list()))
  expect tab.texts(css(".terms :is(.agreed, .gloss, .instead)")).join("|")
    == "{said_of_one}|{said_of_other}"
}

test "a verb or an adjective gives way to another kind of name, and not to its own kind" {
  (kind, other_kind) = (each(NameKind.verb, :adjective), NameKind.all[each(0..6)])
  (one, said_of_one) = entry_with_name(kind, "مستودع", "repository")
  (other, said_of_other) = entry_with_name(other_kind, "مخزن", "store")
  tab = search_for("افتح {each("ريبو", "وريبوها")}")
  tab.store(:local, "glossary", json.encode([one, other].list()))

  said = tab.texts(css(".terms :is(.agreed, .gloss, .instead)")).join("|")
  if other_kind is :verb | :adjective {
    expect said == "{said_of_one}|{said_of_other}"
  } else {
    expect said == said_of_other and results(tab) == [other.english, one.english]
  }
}

test "a word that's both a term and a verb is the term first" {
  expect search_sheet(verb_sheet, "حدث خطأ").texts(css(".gloss")) == ["event"]
  expect search_sheet(verb_sheet, "حدث").texts(css(".tier-exact .english")) == ["event", "update"]

  tab = search_sheet(verb_sheet, "حدثت")
  expect tab.texts(css(".tier-peeled .english")) == ["update"]
  expect tab.texts(css(".tier-relative .english")) == ["event"]
}

test "a huge word isn't read, and the words before it are" {
  tab = search_for("")
  tab.paste("Word or message", "الملف {"x".repeat(50_000)}")
  expect tab.count(css(".word")) == 0 and results(tab) == ["file"]
  expect tab.texts(css(".notice")) == ["This is too long, so only its start is read."]
}

test "nothing past a paste's first 10,000 bytes is read, whatever fills them" {
  filler = each("x", "ي", "\u{64e}", " ", "=", "+", "\n").repeat(10_000)
  tab = search_for("")
  tab.paste("Word or message", "القرص ممتلئ {filler} الخادم \u{fee3}\u{fee0}\u{fed2}")
  expect tab.texts(css(".gloss")) == ["disk"]
  expect tab.texts(css(".notice")) == ["This is too long, so only its start is read."]
}
