import test_tabs { BrowserTab, css }
import ../helpers { results, search_for, search_sheet, verb_sheet }

with test_tabs

fn facet(tab: BrowserTab, title: Str) -> List<Text> {
  tab.texts(css("[aria-label={title}] button"))
}

test "a reading shows its pieces and what each means" {
  tab = search_for("وبملفاتهم")
  expect tab.texts(css(".offered .piece")) == ["و", "ب", "ملف", "ات", "هم"]
  expect tab.texts(css(".offered .meaning")) == ["and", "with", "file", "plural", "their"]
  expect tab.count(css(".offered .difference")) == 0
}

test "the feminine ending is a piece, and says so if it's typed without its dots" {
  (word, differences) =
    each(("المشفرة", ""), ("المشفره", "ه → ة A final ة is often written without its dots."))
  tab = search_sheet(verb_sheet, word)
  expect tab.texts(css(".offered .piece")) == ["ال", "مشفر", "ة"]
  expect tab.texts(css(".offered .meaning")) == ["the", "encryption", "feminine"]
  expect tab.texts(css(".offered .difference")).join("") == differences
}

test "a noun with the feminine ending is only a relative, and that reading isn't listed" {
  tab = search_sheet(verb_sheet, "جدولة")
  expect results(tab) == ["table"] and tab.texts(css(".tiers h3")) == ["Relatives by root"]
  expect tab.texts(css(".offered .piece")) == ["جدولة"] and tab.count(css("summary")) == 0
}

// The pieces of each reading that finds something.
fn offered(tab: BrowserTab) -> List<Text> {
  List.filled_by(tab.count(css(".offered > button")), at => {
    tab.texts(css(".offered > button:nth-child({at + 1}) .piece")).join("+")
  })
}

test "a final ى is offered both as a pronoun and as an ending" {
  tab = search_for(each("لمستخدمي", "لمستخدمى"))
  expect tab.texts(css(".tier-peeled .english")) == ["user"]
  expect offered(tab) == ["ل+مستخدم+ي", "ل+مستخدم+ين"]
}

test "an ending that has lost its ن and its dots says so" {
  expect search_for("كلمتى مرور")
    .texts(css(".offered .difference"))
    .has("ى → ين The ending loses its ن when an owner follows, and often its dots.")
}

test "a final ى that's the term's own is still exact" {
  expect search_for("محتوى").texts(css(".tier-exact .english")) == ["content"]
}

test "a PDF's ھ is read as ه, and is shown as a look-alike" {
  tab = search_for("\u{627}\u{fedf}\u{fea0}\u{fbad}\u{fe8e}\u{632}")
  expect tab.texts(css(".tier-peeled .english")) == ["device"]
  expect tab.texts(css(".offered .difference"))
    == ["ج\u{6be}از → جهاز A look-alike letter is read as the usual Arabic one."]
}

test "a conjugated verb is peeled, and says which verb it is" {
  (word, english, verb, pieces) = each(
    ("حُذفت", "deletion", "حذف", "حذف+ت"),
    ("وسيحذفونها", "deletion", "يحذف", "و+س+ي+حذف+ون+ها"),
    ("لتحذف", "deletion", "يحذف", "ل+ت+حذف"),
    ("احذفه", "deletion", "يحذف", "ا+حذف+ه"),
    ("إحذف", "deletion", "يحذف", "ا+حذف"),
    ("حذفتموها", "deletion", "حذف", "حذف+تم+ها"),
    ("ألغيت", "cancellation", "ألغى", "ألغي+ت"),
    ("ألغت", "cancellation", "ألغى", "ألغى+ت"),
    ("يلغون", "cancellation", "يلغي", "ي+لغي+ون"),
    ("ألغاها", "cancellation", "ألغى", "ألغى+ها"),
  )

  tab = search_sheet(verb_sheet, word)
  expect tab.texts(css(".tier-peeled .english")) == [english]
  expect tab.texts(css(".reason"))[0] == "Found by its verb {verb}."
  expect offered(tab)[0] == pieces
}

test "a present's first letter is a piece of its own, except in an exact match" {
  (text, tier, pieces, verb) = each(
    ("يحذف", "exact", "يحذف", "Found by its verb يحذف."),
    ("ويحذف", "peeled", "و+ي+حذف", "Found by its verb يحذف."),
    ("يسجل دخول", "exact", "يسجل", "Found by its verb يسجّل دخول."),
    ("يسجل الدخول", "peeled", "ي+سجل", "Found by its verb يسجّل دخول."),
    ("يسجل", "partial", "ي+سجل", "Found in يسجّل دخول"),
  )

  tab = search_sheet(verb_sheet, text)
  expect tab.texts(css(".tier-{tier} .reason")) == [verb]
  expect offered(tab) == [pieces]
}

const connect_sheet = "term,english,verbs\nربط,connect,يتصل بخادم"

test "a present isn't left whole once the article is inside its later word" {
  (text, tier, pieces) = each(
    ("يتصل بخادم", "exact", "يتصل"),
    ("يتصل بالخادم", "peeled", "ي+تصل"),
    ("وسيتصلون بالخادم", "peeled", "و+س+ي+تصل+ون"),
    ("وسيتصلون بالخوادم", "partial", "و+س+ي+تصل+ون"),
  )

  tab = search_sheet(connect_sheet, text)
  expect tab.texts(css(".tier-{tier} .english")) == ["connect"] and offered(tab) == [pieces]
  expect tab.count(css(".gloss")) == Int(tier != "partial")
}

test "a present that's written as it stands is peeled if it gives way to a longer name" {
  tab = search_sheet("{connect_sheet}\nوصل,link,يتصل", "يتصل بخادم")
  expect tab.texts(css(".tier-exact .english")) == ["connect"]
  expect tab.texts(css(".tier-partial .english")) == ["link"]
  expect offered(tab) == ["يتصل", "ي+تصل"]
}

test "a present that's listed as a form takes the future, but isn't conjugated" {
  tab = search_sheet("term,english,forms\nعجز,inability,يتعذر", "سيتعذر")
  expect tab.texts(css(".tier-peeled .english")) == ["inability"] and offered(tab) == ["س+يتعذر"]
  tab.type("Word or message", each("تتعذر", "ستتعذر"))
  expect tab.is_visible("Nothing in the glossary matches this word.")
}

test "each of a verb's pieces says what it means" {
  expect search_sheet(verb_sheet, "وسيحذفونها").texts(css(".offered .meaning"))
    == ["and", "will", "he, it, they", "deletion", "plural", "its, her, their"]
}

test "a letter that a verb gains or loses is shown as a difference" {
  (word, difference) = each(
    ("حذفتموها", "تمو → تم The ending gains a و before a pronoun."),
    ("حذفوها", "و → وا The ending loses its alef before a pronoun."),
    ("ألغت", "ألغ → ألغى A final ى drops before a verb's ending."),
    ("يلغون", "لغ → لغي A final ي drops before a verb's ending."),
  )

  expect search_sheet(verb_sheet, word).texts(css(".offered .difference")).has(difference)
}

test "a verb's pieces don't go on a noun, a noun's on a verb, or a past's on a present" {
  word = each("جدولة", "تجدول", "ملفت", "اليحذف", "كيحذف", "سحذفت", "يحذفت", "نحذفون")
  tab = search_sheet(verb_sheet, word)
  expect tab.texts(css(".results h2")) == [word]
  expect tab.count(css(".tier-exact, .tier-peeled")) == 0
}

test "a verb that only shares a word isn't offered as a term to add" {
  tab = search_sheet(verb_sheet, "سجلت")
  expect tab.texts(css(".tier-partial .reason")) == ["Found in سجّل دخول"]
  expect offered(tab) == ["سجل+ت"] and tab.count(css(".additions button")) == 0
}

test "the pieces are laid out from the right, as the word is" {
  edges = search_for("والملف").bounding_boxes(css(".offered .piece")).map(box => box.x)
  expect edges.size == 3 and edges[0] > edges[1] > edges[2]
}

test "an English plural is peeled, and its ending is a piece" {
  (word, english, pieces, difference) = each(
    ("servers", "server", "server+s", ""),
    ("Servers", "server", "Server+s", ""),
    ("indexes", "index", "index+es", ""),
    ("queries", "query", "query+ies", "quer → query A final y gives way to the plural ending."),
  )

  tab = search_for(word)
  expect tab.texts(css(".tiers h3"))[0] == "After peeling"
  expect tab.texts(css(".tier-peeled .english")) == [english]
  expect offered(tab) == [pieces]
  expect tab.texts(css(".offered .meaning")) == [english, "plural"]
  expect tab.texts(css(".offered .difference")).join("") == difference
}

test "an English ending is on the right of its stem, and Arabic pieces still run from the right" {
  (word, from_the_left) =
    each(("servers", "server s"), ("بالـservers", "server s ال ب"), ("وserversهم", "هم server s و"))

  tab = search_for(word)
  edges =
    from_the_left.words().map(piece => tab.bounding_box(css(".offered .piece", text: piece)).x)
  for i in 1..edges.size { expect edges[i - 1] < edges[i] }
}

test "the readings that find nothing are counted" {
  expect search_for("والملف").texts(css("summary")) == ["2 other readings find nothing"]
}

test "a piece that's spelled differently says how and why" {
  tab = search_for("لِنسختك")
  expect tab.texts(css(".offered .piece")) == ["ل", "نسخة", "ك"]
  expect tab.texts(css(".offered .difference")) == [
    "لِ → ل Vowel marks are ignored.",
    "نسخت → نسخة A final ة opens into ت when something follows it.",
  ]
}

test "every reading on the page joins back into the word, given its differences" {
  word = each(
    "وللغاتِهم",
    "للغة",
    "بالـAPI",
    "إنشاؤه",
    "مستخدموها",
    "فمحتواهُ",
    "حسابى",
    "خطآن",
    "وسيحذفونها",
    "حذفتموها",
    "حُذِفوه",
    "ألغت",
    "يلغون",
    "يقرآن",
    "إحذفه",
    "المشفره",
    "مشفرتيها",
    "ملغاة",
    "indexes",
    "بالـqueries",
    "وserversهم",
  )
  tab = search_for(word)
  tab.click(css("summary"))
  for list in [".offered > button", ".fruitless > li"] {
    for n in 1..=tab.count(css(list)) {
      reading = "{list}:nth-child({n})"
      var changes = tab.texts(css("{reading} .change")).map(change => change.split_text(" → "))
      var joined = ""
      for piece in tab.texts(css("{reading} .piece")) {
        is_changed = changes.first() is some(change) and change[1] == piece
        joined.add(if is_changed { changes.remove(0)[0] } else { piece })
      }

      expect joined.replace("unwritten", "") == word
    }
  }
}

test "choosing a reading ranks by that reading, and choosing it again lets go" {
  tab = search_for("نسخه")
  expect tab.texts(css(".offered .count")) == ["3 entries", "3 entries"]
  expect tab.texts(css(".offered .stem .meaning")) == ["copy", "copy, copying"]
  tab.click(css(".offered > button:nth-child(2)"))
  expect tab.texts(css(".tiers h3")) == ["After peeling", "Sharing a word"]
  tab.click(css(".offered > button:nth-child(2)"))
  expect tab.texts(css(".tiers h3")) == ["Exact matches", "After peeling", "Sharing a word"]
}

test "subject and root narrow together, and their counts say what's left" {
  tab = search_for("الخادم")
  expect facet(tab, "Subject") == ["Network 2", "Security 2", "System 1"]
  expect facet(tab, "Root") == ["خ د م 5", "س م و 1"]
  expect tab.texts(css(".results [role=status]")) == ["5 entries"]

  tab.click("Security 2")
  expect results(tab) == ["user", "username"]
  expect facet(tab, "Root") == ["خ د م 2", "س م و 1"]

  tab.click("س م و 1")
  expect results(tab) == ["username"]
  expect facet(tab, "Subject") == ["Network 0", "Security 1", "System 0"]
  expect tab.is_disabled("Network 0")
  expect tab.texts(css(".results [role=status]")) == ["1 of 5 entries"]
  expect tab.texts(css(".offered .count")) == ["1 entry"]

  tab.click("Clear filters")
  expect results(tab).size == 5
}

test "a new search doesn't inherit the last one's filters" {
  tab = search_for("الخادم")
  tab.click("Security 2")
  tab.type("Word or message", "ملف")
  expect results(tab) == ["file"]
}

test "a guessed root is called a guess" {
  tab = search_for("المخزونة")
  expect tab.texts(css(".guess"))
    == ["Not in the glossary. The pattern مفعول suggests the root خ ز ن."]
  expect results(tab) == ["storage", "cache"]
}

test "each guess is shown under the reading that it came from" {
  tab = search_for("وزنك")
  tab.store(
    :local,
    "glossary",
    `
      [
        {"term":"ميزان","english":"balance","subject":"Tools","roots":["وزن"]},
        {"term":"مزنك","english":"galvanized","subject":"Metals","roots":["زنك"]}
      ]
      `,
  )
  expect tab.texts(css(".offered .stem .piece")) == ["زنك", "وزن"]
  expect tab.texts(css(".guess bdi")) == ["فعل", "ز ن ك", "فعل", "و ز ن"]
}

test "a word that finds nothing shows what was tried" {
  tab = search_for("والبرتقال")
  expect tab.is_visible("Nothing in the glossary matches this word.")
  expect tab.is_visible("Tried 3 readings")
  expect tab.texts(css(".fruitless .stem .piece")) == ["والبرتقال", "البرتقال", "برتقال"]
}
