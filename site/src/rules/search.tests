import ./entry { Draft, Entry }
import ./highlight { occurrence_marks, runs_of, term_marks }
import ./matches { Tier }
import ./mention { mentions }
import ./ranking { Filter, rank, reading_choices, root_choices, subject_choices }
import ./roots { unspaced }
import ./sheet { starter }

const starter_index = Index.of(starter)
const nouns_index = Index.of(starter.map(entry => Entry { ..entry, verbs: [], adjectives: [] }))

fn look_up(text: Str, at: Int = 0) -> Search { search(starter_index, Passage.of(text), at) }

// The English names of the entries that are reached in this tier, and in none that's closer.
fn Search.reached(self, tier: Tier) -> List<Text> {
  var names = List<Text>()
  for found in @matches {
    is_closest = not @matches.any(it => it.entry == found.entry and Int(it.tier) < Int(tier))
    if found.tier == tier and is_closest { names.push_unique(found.entry.english) }
  }

  names.sorted()
}

test "a word as it stands is exact, whatever its marks and letter variants" {
  (word, english) = each(
    ("خادم", "server"),
    ("خَادِم", "server"),
    ("خوادم", "server"),
    ("سيرفر", "server"),
    ("Server", "server"),
    ("directory", "folder, directory"),
    ("اعداد", "setting"),
    ("مسئول", "administrator"),
    ("شبكه", "network"),
  )

  expect look_up(word).reached(:exact) == [english]
}

test "a word with particles is peeled, and never exact" {
  found = look_up(each("وللمستخدمين", "مستخدموها", "باليوزر", "الـuser"))
  expect found.reached(:exact).is_empty()
  expect found.reached(:peeled) == ["user"]
  expect found.reached(:relative).has("server")
}

test "a starter verb or adjective has its entry first" {
  (word, english) = each(
    ("أُرسلت", "sending"),
    ("مثبتة", "installation"),
    ("يستجيب", "response"),
    ("تتعارض", "conflict"),
    ("أُنشئت", "creation"),
    ("رُفض", "denied"),
    ("ملغاة", "cancellation"),
    ("ألغِ", "cancellation"),
  )

  first = rank(look_up(word).matches, Filter {})[0]
  expect first.entry.english == english and first.tier is :exact | :peeled
}

test "two errors are found, though the hamza and the ending share a letter" {
  expect look_up(each("خطآن", "والخطآن")).reached(:peeled) == ["error"]
}

test "one word can reach every tier" {
  found = look_up("نسخه")
  expect found.reached(:exact) == ["copy"]
  expect found.reached(:peeled) == ["copying"]
  expect found.reached(:partial) == ["backup"]
  expect look_up("خادم").reached(:relative) == ["service", "usage", "user", "username"]
}

test "any word of a longer term searches for all of it" {
  passage = Passage.of("حدّث نظام التشغيل الآن")
  found = search(starter_index, passage, each(1, 2))
  expect passage.text_at(found.span) == "نظام التشغيل"
  expect found.reached(:exact).is_empty()
  expect found.reached(:peeled) == ["operating system"]
  expect found.reached(:partial).size == 1
  expect look_up("نظام تشغيل").reached(:exact) == ["operating system"]
}

test "a word isn't taken for part of a term that the text doesn't use" {
  expect look_up("الاسم مستخدم", at: each(0, 1)).reached(:partial) == ["username"]
  expect look_up("الاسم مستخدم", at: 1).reached(:exact) == ["user"]
  expect look_up("النظام\nتشغيل", at: each(0, 1)).reached(:partial) == ["operating system"]
  expect look_up("نظامي تشغيل", at: each(0, 1)).reached(:peeled) == ["operating system"]
}

test "the article goes inside only a later word, and its و or ب can't be left off" {
  index = Index.of([
    Entry { term: "سحب وإفلات", english: "drag and drop", subject: "Words" },
    Entry { term: "بحث نصي", english: "text search", subject: "Words" },
  ])

  expect search(index, Passage.of(each("إفلات", "الإفلات", "بالإفلات", "بالحث النصي")), 0).matches
    .is_empty()
  expect search(index, Passage.of("السحب\nوالإفلات"), 1).reached(:partial) == ["drag and drop"]
  expect mentions(index, Passage.of(each("السحب الإفلات", "السحب وبالإفلات", "السحب فالإفلات")))
    .is_empty()
}

test "a word whose و or ب is its own letter may have the article after it too" {
  expect look_up("قاعدة باليانات", at: each(0, 1)).reached(:peeled) == ["database"]
  expect look_up("قاعدة بالبيانات", at: each(0, 1)).reached(:partial) == ["database"]
}

test "a verb's later word may have the article after its ب" {
  expect mentions(index_of_verb("اتصل بخادم"), Passage.of("واتصلت بالخادم")).size == 1
}

table Joiner | text: Str {
  nothing    | ""
  wa         | "و"
  bi         | "ب"
}

// Two of these start with a joiner's letter themselves.
table Noun | text: Str {
  server   | "خادم"
  drop     | "إفلات"
  receipt  | "وصل"
  search   | "بحث"
  latin    | "ـhost"
}

// A later word of a name, and what a text has before its article.
data Joined { noun: Noun, listed: Joiner, typed: Joiner?, has_ending: Bool }

type LaterWords = List<Joined> where 1 <= it.size <= 3

test "a name with the article on each word is found just when its own و and ب are there" (
  later: LaterWords,
  is_avoided: Bool,
) {
  var name = "سحب", text = "بالسحب"
  for word in later {
    name.add(" {word.listed.text}{word.noun.text}")
    text.add(" {(word.typed else word.listed).text}ال{word.noun.text}")
    if word.has_ending { text.add("ات") }
  }

  plain = Entry { term: name, english: "it", subject: "Words" }
  index = Index.of([if is_avoided { Entry { ..plain, term: "آخر", avoid: [name] } } else { plain }])
  is_used = later.all(word => (word.typed else word.listed) == word.listed)
  passage = Passage.of(text)
  expect (text, mentions(index, passage).size) == (text, Int(is_used))
  for at in 0..passage.words.size {
    expect search(index, passage, at).reached(:peeled).size == Int(is_used)
  }
}

test "a longer term lends only the root of the searched word" {
  expect look_up("اسم المستخدم", at: 0).kinships.map(it => it.root) == ["سمو"]
  expect look_up("file").kinships.map(it => it.root) == ["لفف"]
}

test "a word that isn't in the glossary finds its relatives by its pattern" {
  (word, root, pattern) =
    each(("والمحذوفات", "حذف", "مفعول"), ("سيحفظها", "حفظ", "يفعل"), ("متصل", "وصل", "مفتعل"))

  found = search(nouns_index, Passage.of(word), 0)
  expect found.kinships.map(it => (it.root, it.guessed_from)) == [(root, some(pattern))]
  expect found.matches.all(it => it.tier == :relative)
}

test "a root that fits as it is rules out one that only fits with a changed letter" {
  entries = [
    Entry { term: "قول", english: "saying", subject: "Words", roots: ["قول"] },
    Entry { term: "قيلولة", english: "nap", subject: "Words", roots: ["قيل"] },
  ]

  expect search(Index.of(entries), Passage.of("مقيل"), 0).kinships.map(it => it.root) == ["قيل"]
  expect search(Index.of(entries), Passage.of("مقال"), 0).kinships.size == 2
}

test "a term that only starts with the letters of the article isn't found without them" {
  index = Index.of([
    Entry { term: "التزام", english: "commitment", subject: "Words", roots: each([], ["لزم"]) },
    Entry { term: "عدم التزام", english: "breach", subject: "Words" },
  ])

  expect search(index, Passage.of(each("تزام", "بتزامك")), 0).matches.is_empty()
  expect search(index, Passage.of("التزام"), 0).reached(:exact) == ["commitment"]

  found = search(index, Passage.of(each("الالتزام", "والتزام", "لالتزامك")), 0)
  expect found.reached(:peeled) == ["commitment"] and found.reached(:partial) == ["breach"]
  expect found.matches.all(it => found.readings[it.reading].stem.text() == "التزام")
}

test "a term whose root starts with its ال isn't found without those letters" {
  index = Index.of([Entry { term: "الية", english: "mechanism", subject: "Code", roots: ["ءول"] }])
  expect search(index, Passage.of("فيه"), 0).matches.is_empty()
  expect search(index, Passage.of("بالالية"), 0).reached(:peeled) == ["mechanism"]
}

test "a ه before a suffix isn't taken for a ة" {
  index = Index.of([Entry { term: "وجهة", english: "destination", subject: "Network" }])
  expect search(index, Passage.of(each("وجهك", "وجهها", "وجههك")), 0).matches.is_empty()
  expect search(index, Passage.of(each("وجهتك", "الوجهه", "وجهات")), 0).reached(:peeled)
    == ["destination"]
}

test "C, C++ and C# each find only their own entry" {
  index = Index.of([
    Entry { term: "سي++", english: "C++", subject: "Code" },
    Entry { term: "سي#", english: "C#", subject: "Code" },
    Entry { term: "سي", english: "C", subject: "Code" },
  ])

  (text, english, tier) = each(
    ("C#", "C#", Tier.exact),
    ("c++", "C++", Tier.exact),
    ("C", "C", Tier.exact),
    ("سي#", "C#", Tier.exact),
    ("بالـC++.", "C++", Tier.peeled),
    ("والسي++", "C++", Tier.peeled),
  )

  matches = search(index, Passage.of(text), 0).matches
  expect matches.map(it => (it.entry.english, it.tier)) == [(english, tier)]
}

test "a name with signs and the same name without them only share a word" {
  index = Index.of([
    Entry { term: "شبكة", english: "net", subject: "Code" },
    Entry { term: "دوت نت", english: ".NET", subject: "Code" },
  ])

  (text, other) = each((".NET", "net"), ("net", ".NET"))
  passage = Passage.of("({text})")
  found = search(index, passage, 0)
  expect found.reached(:exact) == [text] and found.reached(:partial) == [other]
  expect passage.text_at(found.span) == text
  expect mentions(index, passage).map(it => (it.occurrence.name.text, it.entries().size))
    == [(text, 1)]
}

test "a small or unknown word finds nothing" {
  expect look_up(each("في", "على", "هذه", "وبين", "لم", "برتقال", "banana", "404")).matches
    .is_empty()
}

test "each root finds its whole family" {
  for root, family in starter_index.families {
    found = look_up(root).matches.map(it => it.position)
    expect (root, family.filter(position => not found.has(position))) == (root, [])
  }
}

test "the editor and the search take the same spellings for a root" {
  (before, after) = (each("", " ", "\u{200f}"), each("", "\n", "\u{200f}", "ـ"))
  gap = each(" ", "-", " - ", "\u{a0}", "\u{64e} ", "ـ ")
  typed = "{before}و{gap}ج{gap}ه{after}"
  expect Draft { term: "وجهة", english: "destination", roots: typed }.entry().roots == ["وجه"]
  expect look_up(unspaced(typed)).reached(:relative) == ["API", "interface"]
}

// This writes a noun with its particles as a person would. It shares no code with the peeling,
// which has to undo it. It returns what comes before the stem, the stem as written, and what comes
// after.
fn attach(before: Str, noun: Str, after: Str) -> (Text, Text, Text) {
  front = if before.ends_with("لال") {
    before.replace("لال", if noun.starts_with("ل") { "ل" } else { "لل" })
  } else {
    "{before}"
  }

  if after.is_empty() { return (front, noun, after) }
  if noun.strip_suffix("ة") is some(rest) {
    return (front, if after.starts_with("ات") { "{rest}" } else { "{rest}ت" }, after)
  }

  if after.starts_with("ات") { return (front, noun, after) }
  if noun.strip_suffix("ى") is some(rest) { return (front, "{rest}ا", after) }
  if noun.strip_suffix("اء") is some(rest) { return (front, "{rest}ائ", after) }
  if noun.strip_suffix("أ") is some(rest) { return (front, "{rest}ئ", after) }
  (front, noun, after)
}

test "every one-word term is found, and its stem is highlighted, whatever is attached" {
  (before, after) = each(
    ("ال", ""),
    ("وبال", ""),
    ("فلال", ""),
    ("كال", "ات"),
    ("", "ه"),
    ("ول", "ها"),
    ("ب", "كم"),
    ("ف", "نا"),
    ("وب", "اتهم"),
  )

  for entry in starter {
    if entry.term.contains(" ") { continue }
    (front, stem, back) = attach(before, entry.term, after)
    text = "v2 {front}{stem}{back} OK"
    found = rank(look_up(text, at: 1).matches, Filter {}).first_where(it => it.entry == entry)

    // With ه and ة evened out, تالفه is also the listed feminine تالفة, which is the closer match.
    if after == "ه" and entry.forms.has("{stem}ة") {
      expect (text, found?.tier) == (text, some(:exact))
      continue
    }

    expect (text, found?.tier) == (text, some(:peeled))

    some(:whole(occurrence)) = found?.basis else panic("a peeled match is a whole one")
    stems = runs_of(text, occurrence_marks(Passage.of(text), occurrence))
      .filter(run => run.tone == some(:stem))
    expect stems.map(run => run.text) == [stem]
  }
}

// There's a noun here for each way in which one can end, with its forms as a grammar book has them.
const paradigms: List<(Text, Text)> = [
  ("طلب", "طلبان طلبين طلبات طلباتها طلبه"),
  ("نسخة", "نسختان نسختين نسخات نسخاتها نسخته نسختيه"),
  ("مستوى", "مستويان مستويين مستويات مستوياتها مستواه"),
  ("إجراء", "إجراءان إجراءين إجراءات إجراءاتها إجراؤه إجراءه إجرائه"),
  ("مبدأ", "مبدآن مبدأين مبدؤه مبدأه مبدئه مبدأيه"),
  ("منشأة", "منشأتان منشأتين منشآت منشآتها منشأته"),
  ("جزء", "جزآن جزءان جزأين جزؤه جزأه جزئه جزأيه"),
  ("قارئ", "قارئان قارئين قارئون قارئات قارئه"),
  ("تنبؤ", "تنبؤان تنبؤين تنبؤات تنبؤه"),
]

test "a noun is found from each of its forms, whatever letter it ends in" {
  before = each("", "و")
  var missed = List<Text>()
  for (noun, forms) in paradigms {
    index = Index.of([Entry { term: noun, english: "it", subject: "Words" }])
    for form in forms.words() {
      found = search(index, Passage.of("{before}{form}"), 0)
      if found.reached(:peeled) != ["it"] { missed.push(form) }
    }
  }

  expect missed == []
}

const pronouns: List<Text> = ["ني", "نا", "ك", "كما", "كم", "كن", "ه", "ها", "هما", "هم", "هن"]

// Each text that's one choice from each of the lists, in order.
fn products(lists: [List<Text>]) -> List<Text> {
  var texts: List<Text> = [""]
  for list in lists {
    texts = texts.flat_map(text => list.map(next => "{text}{next}"))
  }

  texts
}

// This writes out all that a listed verb can become, by the rules in README.md. It shares no code
// with the peeling.
fn conjugations(verb: Str) -> List<Text> {
  stem = verb.strip_prefix("ي")
    else return products([["", "و", "ف"], with_endings(verb, "ت تا ا نا تم وا")])
  [("ي", "ون ان وا"), ("ت", "ون ان وا ين"), ("ن", ""), ("أ", ""), ("ا", "")].flat_map(
    ((person, endings)) => {
      products([["", "و", "ف"], ["", "س", "ل"], [person], with_endings(stem, endings)])
    }
  )
}

fn with_endings(stem: Str, endings: Str) -> List<Text> {
  var alone: List<Text> = [stem]
  var before_ending: List<Text> = [stem]
  var before_pronoun: List<Text> = [stem]
  if stem.strip_suffix("ي") is some(rest) {
    before_ending.push(rest)
    before_pronoun.push("{rest}ا")
  }

  last = endings.words().map(ending => "{ending}")
  inner = last.map(ending => ending.replace("وا", "و").replace("تم", "تمو"))
  alone
    + products([before_ending, last])
    + products([before_pronoun + products([before_ending, inner]), pronouns])
}

fn is_found(index: Index, word: Str) -> Bool {
  spelled_matches(index, Passage.of(word), 0).any(found => found.tier is :exact | :peeled)
}

fn index_of_verb(verb: Str) -> Index {
  Index.of([Entry { term: "فعل", english: "it", subject: "Words", verbs: [verb] }])
}

test "a verb is found from each of its conjugations" {
  verb = each("حذف", "يحذف", "نسي", "يلغي", "تعارض", "يتعارض", "التقط", "وقف")
  index = index_of_verb(verb)
  expect conjugations(verb).filter(word => not is_found(index, word)) == []
}

test "a verb is found from nothing else, whatever is put around it" {
  (verb, stems) =
    each(("حذف", "حذف"), ("يحذف", "حذف"), ("نسي", "نسي نس نسا"), ("يلغي", "لغي لغ لغا"))
  (index, expected) = (index_of_verb(verb), Set.of(conjugations(verb)))
  words = products([
    [each("", "و", "س", "ل", "سل", "ب", "ك", "ال")],
    ["", "ي", "ت", "ن", "أ"],
    stems.words().map(stem => "{stem}"),
    ["", "ت", "تا", "ا", "نا", "تم", "تمو", "وا", "و", "ون", "ان", "ين", "ات", "تون"],
    ["", "ها", "ي"],
  ])

  expect words.filter(word => is_found(index, word) != expected.has(word)) == []
}

test "a verb's last hamza changes as a noun's does, and its last ه is never a ة" {
  (verb, found, missed) = each(
    ("قرأ", "قرأت قرؤوا قرئت قرآ قرأوه", "قرت قراءة"),
    ("يقرأ", "يقرآن يقرؤون تقرئين يقرؤه", "نقرآن يقرن"),
    ("يجيء", "يجيئان يجيئون يجيآن تجيأين", "يجيأون"),
    ("وجّه", "وجهت وجهه وجهتك", "وجتك وجات"),
    ("يرى", "نرى يراه يريان", "يرون"),
  )

  index = index_of_verb(verb)
  expect found.words().all(word => is_found(index, word))
  expect not missed.words().any(word => is_found(index, word))
}

test "a verb that starts with the letters of the article isn't found without them" {
  expect not is_found(index_of_verb("التقط"), each("تقط", "تقطت", "للتقط"))
}

test "an adjective takes all that a noun takes, and is a noun again with its ة" {
  (masculine, feminine) = ("مشفر", "مشفرة")
  plain = Entry { term: "فعل", english: "it", subject: "Words" }
  adjective = Index.of([Entry { ..plain, adjectives: [masculine] }])
  nouns = Index.of([Entry { ..plain, forms: [masculine, feminine] }])
  words = products([
    [each("", "و", "ب", "ال", "فلل", "س", "ي")],
    [masculine],
    ["", "ة", "ه", "ت"],
    ["", "ات", "ون", "ين", "ان", "ا", "ي", "و", "وا", "تم"],
    ["", "ها", "ي", "ني"],
  ])

  expect words.filter(word => is_found(adjective, word) != is_found(nouns, word)) == []
}

test "the feminine ending leads to no other kind of name, and suggests no root" {
  plain = Entry { term: "مصفوفة", english: "table", subject: "Data" }
  index = Index.of([
    each(
      Entry { ..plain, term: "جدول" },
      Entry { ..plain, term: "جدول بيانات" },
      Entry { ..plain, forms: ["جدول"] },
      Entry { ..plain, avoid: ["جدول"] },
    ),
    Entry { term: "حذف", english: "deletion", subject: "Files", roots: ["حذف"] },
  ])

  expect search(index, Passage.of(each("جدولة", "الجدوله", "جدولتان", "محذوفتك")), 0).matches
    .filter(it => it.entry.english == "table" or it.tier != :relative)
    .is_empty()
  expect search(index, Passage.of("حذفتة"), 0).kinships.is_empty()
}

test "an English plural is peeled, and never exact" {
  (word, english) = each(
    ("servers", "server"),
    ("Servers", "server"),
    ("keys", "key"),
    ("caches", "cache"),
    ("APIs", "API"),
    ("indexes", "index"),
    ("branches", "branch"),
    ("addresses", "address"),
    ("processes", "process, operation"),
    ("directories", "folder, directory"),
    ("بالـservers", "server"),
  )

  expect look_up(word).reached(:exact) == [] and look_up(word).reached(:peeled) == [english]
}

test "a name that ends in s is still exact" {
  word = each("address", "access")
  expect look_up(word).reached(:exact) == [word] and look_up(word).reached(:peeled) == []
}

test "a wrong, doubled, capital or irregular plural finds nothing" {
  expect look_up(each("keyes", "portes", "serveries", "serverss", "SERVERS", "indices")).matches
    .is_empty()
}

test "an irregular plural is exact once it's listed" {
  entries = starter.map(entry => {
    if entry.english == "index" {
      Entry { ..entry, forms: entry.forms + ["indices"] }
    } else {
      entry
    }
  })

  expect search(Index.of(entries), Passage.of("indices"), 0).reached(:exact) == ["index"]
}

test "an English plural leads to any kind of name but a verb or an adjective" {
  plain = Entry { term: "مستودع", english: "it", subject: "Code" }
  (entry, is_expected) = each(
    (Entry { ..plain, term: "repo" }, true),
    (Entry { ..plain, forms: ["repo"] }, true),
    (Entry { ..plain, english: "it, repo" }, true),
    (Entry { ..plain, avoid: ["repo"] }, true),
    (Entry { ..plain, verbs: ["repo"] }, false),
    (Entry { ..plain, adjectives: ["repo"] }, false),
  )

  expect is_found(Index.of([entry]), "repo")
  expect is_found(Index.of([entry]), "repos") == is_expected
}

// This writes out a word's plurals, by the rules in README.md. It shares no code with the peeling.
fn plurals(word: Str) -> List<Text> {
  small = word.lower_ascii()
  var written: List<Text> = ["{word}s"]
  if "s x z ch sh".words().any(end => small.ends_with(end)) { written.push("{word}es") }
  if small.ends_with("y") { written.push("{word.first_bytes(word.size - 1)}ies") }
  written
}

test "every English name in the starter is found with a plural on any of its words" {
  before = each("", "وبالـ")
  for name in starter_index.names {
    if name.kind != :english { continue }
    words = name.text.replace("-", " ").split_text(" ").map(word => "{word}")
    for at, word in words {
      for plural in plurals(word) {
        text = "{before}{(words[..at].list() + [plural] + words[at + 1..]).join(" ")}"
        tier =
          rank(look_up(text).matches, Filter {}).first_where(it => it.position == name.entry)?.tier
        expect (text, tier) == (text, some(:peeled))
      }
    }
  }
}

test "a name is found from its plurals, and from no other ending" {
  name = each("port", "cache", "path", "bus", "index", "quiz", "branch", "hash", "key", "query")
  index = Index.of([Entry { term: "اسم", english: name, subject: "Words" }])
  start = each(name, name.upper_ascii())
  endings: List<Text> = ["", "s", "es", "ies", "S", "ES", "Es", "IES", "Ies", "e", "i"]
  stems: List<Text> = [start, start.first_bytes(start.size - 1)]
  for word in products([stems, endings, ["", "s", "es"]]) {
    // Only the ending's case counts, so the word is compared with a plural of its own letters.
    singular = word.first_bytes(name.size)
    is_plural = plurals(start).has(word)
      or (singular.equals_no_case_ascii(name) and plurals(singular).has(word))
    expect (word, is_found(index, word)) == (word, is_plural or word.equals_no_case_ascii(name))
  }
}

test "every name in the glossary finds its own entry exactly" {
  for name in starter_index.names {
    ranked = rank(look_up(name.text).matches, Filter {})
    tier = ranked.first_where(it => it.position == name.entry)?.tier
    expect (name.text, tier) == (name.text, some(:exact))
  }
}

test "a facet's count is the number of results that choosing it leaves" (term: u8, subject: u8) {
  matches = look_up("و{starter[Int(term) % starter.size].term}ه").matches
  chosen = Filter { subject: subject_choices(matches, Filter {}).get(subject % 4)?.value }
  for choice in reading_choices(matches, chosen) {
    expect choice.count == rank(matches, Filter { ..chosen, reading: choice.value }).size
  }

  for choice in root_choices(matches, chosen) {
    expect choice.count == rank(matches, Filter { ..chosen, root: choice.value }).size
  }

  for choice in subject_choices(matches, chosen) {
    expect choice.count == rank(matches, Filter { subject: choice.value }).size
  }
}

// Texts that are made of these are dense with particles, signs and changes of script.
const scraps =
  "و|بِ|ل|ال|ة|ات|ه|ي|اء|آ|ملف|Go|C|s|ies|4|ـ| | |+|#|.|-|*|(|\u{200f}|\u{fe70}|\u{fefb}|\u{654}"

type Scraps = List<u8> where it.size <= 7

fn joined(picks: [u8]) -> Text {
  choices = scraps.split_text("|")
  picks.map(pick => "{choices[Int(pick) % choices.size]}").join("")
}

test "any term that can be saved finds itself, and any text around it can be searched" (
  term: Scraps,
  around: Scraps,
) {
  entry = Draft { term: joined(term), english: "it", roots: "لفف" }.entry() catch _ { return }
  index = Index.of([entry])
  expect search(index, Passage.of(entry.term), 0).reached(:exact) == ["it"]

  passage = Passage.of("{joined(around)}{entry.term}{joined(around)}")
  for at in 0..passage.words.size {
    found = search(index, passage, at)
    expect passage.text_at(found.span).contains(passage.text_at(passage.words[at].span))
    for one in found.matches {
      expect runs_of(entry.term, term_marks(one)).map(run => run.text).join("") == entry.term
    }
  }
}
