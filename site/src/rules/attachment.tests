import ./entry { Entry }
import ./helpers { is_found, look_up, products, reached }
import ./highlight { occurrence_marks, runs_of }
import ./index { Index }
import ./passage { Passage }
import ./ranking { Filter, rank }
import ./search { search }
import ./sheet { starter }

test "two errors are found, though the hamza and the ending share a letter" {
  expect reached(look_up(each("خطآن", "والخطآن")), :peeled) == ["error"]
}

// This writes a noun with its particles as a person would. It shares no code with the peeling,
// which has to undo it. It returns what comes before the stem, the stem as written, and what comes
// after.
fn attach(before: Str, noun: Str, after: Str) -> (Text, Text, Text) {
  front = if before.ends_with("لال") {
    before.replace("لال", if noun.starts_with("ل") { "ل" } else { "لل" })
  } else {
    "{before}"
  }

  if after.is_empty() { return (front, noun, after) }
  if noun.strip_suffix("ة") is some(rest) {
    return (front, if after.starts_with("ات") { "{rest}" } else { "{rest}ت" }, after)
  }

  if after.starts_with("ات") { return (front, noun, after) }
  if noun.strip_suffix("ى") is some(rest) { return (front, "{rest}ا", after) }
  if noun.strip_suffix("اء") is some(rest) { return (front, "{rest}ائ", after) }
  if noun.strip_suffix("أ") is some(rest) { return (front, "{rest}ئ", after) }
  (front, noun, after)
}

test "every one-word term is found, and its stem is highlighted, whatever is attached" {
  (before, after) = each(
    ("ال", ""),
    ("وبال", ""),
    ("فلال", ""),
    ("كال", "ات"),
    ("", "ه"),
    ("ول", "ها"),
    ("ب", "كم"),
    ("ف", "نا"),
    ("وب", "اتهم"),
  )

  for entry in starter {
    if entry.term.contains(" ") { continue }
    (front, stem, back) = attach(before, entry.term, after)
    text = "v2 {front}{stem}{back} OK"
    found = rank(look_up(text, at: 1).matches, Filter {}).first_where(it => it.entry == entry)

    // With ه and ة evened out, تالفه is also the listed feminine تالفة, which is the closer match.
    if after == "ه" and entry.forms.has("{stem}ة") {
      expect (text, found?.tier) == (text, some(:exact))
      continue
    }

    expect (text, found?.tier) == (text, some(:peeled))

    some(:whole(occurrence)) = found?.basis else panic("a peeled match is a whole one")
    stems = runs_of(text, occurrence_marks(Passage.of(text), occurrence))
      .filter(run => run.tone == some(:stem))
    expect stems.map(run => run.text) == [stem]
  }
}

// There's a noun here for each way in which one can end, with its forms as a grammar book has them.
const paradigms: List<(Text, Text)> = [
  ("طلب", "طلبان طلبين طلبات طلباتها طلبه"),
  ("نسخة", "نسختان نسختين نسخات نسخاتها نسخته نسختيه"),
  ("مستوى", "مستويان مستويين مستويات مستوياتها مستواه"),
  ("إجراء", "إجراءان إجراءين إجراءات إجراءاتها إجراؤه إجراءه إجرائه"),
  ("مبدأ", "مبدآن مبدأين مبدؤه مبدأه مبدئه مبدأيه"),
  ("منشأة", "منشأتان منشأتين منشآت منشآتها منشأته"),
  ("جزء", "جزآن جزءان جزأين جزؤه جزأه جزئه جزأيه"),
  ("قارئ", "قارئان قارئين قارئون قارئات قارئه"),
  ("تنبؤ", "تنبؤان تنبؤين تنبؤات تنبؤه"),
]

test "a noun is found from each of its forms, whatever letter it ends in" {
  before = each("", "و")
  var missed = List<Text>()
  for (noun, forms) in paradigms {
    index = Index.of([Entry { term: noun, english: "it", subject: "Words" }])
    for form in forms.words() {
      found = search(index, Passage.of("{before}{form}"), 0)
      if reached(found, :peeled) != ["it"] { missed.push(form) }
    }
  }

  expect missed == []
}

test "an adjective takes all that a noun takes, and is a noun again with its ة" {
  (masculine, feminine) = ("مشفر", "مشفرة")
  plain = Entry { term: "فعل", english: "it", subject: "Words" }
  adjective = Index.of([Entry { ..plain, adjectives: [masculine] }])
  nouns = Index.of([Entry { ..plain, forms: [masculine, feminine] }])
  words = products([
    [each("", "و", "ب", "ال", "فلل", "س", "ي")],
    [masculine],
    ["", "ة", "ه", "ت"],
    ["", "ات", "ون", "ين", "ان", "ا", "ي", "و", "وا", "تم"],
    ["", "ها", "ي", "ني"],
  ])

  expect words.filter(word => is_found(adjective, word) != is_found(nouns, word)) == []
}

test "the feminine ending leads to no other kind of name, and suggests no root" {
  plain = Entry { term: "مصفوفة", english: "table", subject: "Data" }
  index = Index.of([
    each(
      Entry { ..plain, term: "جدول" },
      Entry { ..plain, term: "جدول بيانات" },
      Entry { ..plain, forms: ["جدول"] },
      Entry { ..plain, avoid: ["جدول"] },
    ),
    Entry { term: "حذف", english: "deletion", subject: "Files", roots: ["حذف"] },
  ])

  expect search(index, Passage.of(each("جدولة", "الجدوله", "جدولتان", "محذوفتك")), 0).matches
    .filter(it => it.entry.english == "table" or it.tier != :relative)
    .is_empty()
  expect search(index, Passage.of("حذفتة"), 0).kinships.is_empty()
}
