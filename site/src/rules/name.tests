import ./entry { Entry }
import ./helpers { index_of_verb, look_up, reached }
import ./index { Index }
import ./matches { Tier }
import ./mention { mentions }
import ./passage { Passage }
import ./search { search }

test "the article goes inside only a later word, and its و or ب can't be left off" {
  index = Index.of([
    Entry { term: "سحب وإفلات", english: "drag and drop", subject: "Words" },
    Entry { term: "بحث نصي", english: "text search", subject: "Words" },
  ])

  expect search(index, Passage.of(each("إفلات", "الإفلات", "بالإفلات", "بالحث النصي")), 0).matches
    .is_empty()
  expect reached(search(index, Passage.of("السحب\nوالإفلات"), 1), :partial) == ["drag and drop"]
  expect mentions(index, Passage.of(each("السحب الإفلات", "السحب وبالإفلات", "السحب فالإفلات")))
    .is_empty()
}

test "a word whose و or ب is its own letter may have the article after it too" {
  expect reached(look_up("قاعدة باليانات", at: each(0, 1)), :peeled) == ["database"]
  expect reached(look_up("قاعدة بالبيانات", at: each(0, 1)), :partial) == ["database"]
}

test "a verb's later word may have the article after its ب" {
  expect mentions(index_of_verb("اتصل بخادم"), Passage.of("واتصلت بالخادم")).size == 1
}

table Joiner | text: Str {
  nothing    | ""
  wa         | "و"
  bi         | "ب"
}

// Two of these start with a joiner's letter themselves.
table Noun | text: Str {
  server   | "خادم"
  drop     | "إفلات"
  receipt  | "وصل"
  search   | "بحث"
  latin    | "ـhost"
}

// A later word of a name, and what a text has before its article.
data Joined { noun: Noun, listed: Joiner, typed: Joiner?, has_ending: Bool }

type LaterWords = List<Joined> where 1 <= it.size <= 3

test "a name with the article on each word is found just when its own و and ب are there" (
  later: LaterWords,
  is_avoided: Bool,
) {
  var name = "سحب", text = "بالسحب"
  for word in later {
    name.add(" {word.listed.text}{word.noun.text}")
    text.add(" {(word.typed else word.listed).text}ال{word.noun.text}")
    if word.has_ending { text.add("ات") }
  }

  plain = Entry { term: name, english: "it", subject: "Words" }
  index = Index.of([if is_avoided { Entry { ..plain, term: "آخر", avoid: [name] } } else { plain }])
  is_used = later.all(word => (word.typed else word.listed) == word.listed)
  passage = Passage.of(text)
  expect (text, mentions(index, passage).size) == (text, Int(is_used))
  for at in 0..passage.words.size {
    expect reached(search(index, passage, at), :peeled).size == Int(is_used)
  }
}

test "a term that only starts with the letters of the article isn't found without them" {
  index = Index.of([
    Entry { term: "التزام", english: "commitment", subject: "Words", roots: each([], ["لزم"]) },
    Entry { term: "عدم التزام", english: "breach", subject: "Words" },
  ])

  expect search(index, Passage.of(each("تزام", "بتزامك")), 0).matches.is_empty()
  expect reached(search(index, Passage.of("التزام"), 0), :exact) == ["commitment"]

  found = search(index, Passage.of(each("الالتزام", "والتزام", "لالتزامك")), 0)
  expect reached(found, :peeled) == ["commitment"] and reached(found, :partial) == ["breach"]
  expect found.matches.all(it => found.readings[it.reading].stem.text() == "التزام")
}

test "a term whose root starts with its ال isn't found without those letters" {
  index = Index.of([Entry { term: "الية", english: "mechanism", subject: "Code", roots: ["ءول"] }])
  expect search(index, Passage.of("فيه"), 0).matches.is_empty()
  expect reached(search(index, Passage.of("بالالية"), 0), :peeled) == ["mechanism"]
}

test "a ه before a suffix isn't taken for a ة" {
  index = Index.of([Entry { term: "وجهة", english: "destination", subject: "Network" }])
  expect search(index, Passage.of(each("وجهك", "وجهها", "وجههك")), 0).matches.is_empty()
  expect reached(search(index, Passage.of(each("وجهتك", "الوجهه", "وجهات")), 0), :peeled)
    == ["destination"]
}

test "C, C++ and C# each find only their own entry" {
  index = Index.of([
    Entry { term: "سي++", english: "C++", subject: "Code" },
    Entry { term: "سي#", english: "C#", subject: "Code" },
    Entry { term: "سي", english: "C", subject: "Code" },
  ])

  (text, english, tier) = each(
    ("C#", "C#", Tier.exact),
    ("c++", "C++", Tier.exact),
    ("C", "C", Tier.exact),
    ("سي#", "C#", Tier.exact),
    ("بالـC++.", "C++", Tier.peeled),
    ("والسي++", "C++", Tier.peeled),
  )

  matches = search(index, Passage.of(text), 0).matches
  expect matches.map(it => (it.entry.english, it.tier)) == [(english, tier)]
}

test "a name with signs and the same name without them only share a word" {
  index = Index.of([
    Entry { term: "شبكة", english: "net", subject: "Code" },
    Entry { term: "دوت نت", english: ".NET", subject: "Code" },
  ])

  (text, other) = each((".NET", "net"), ("net", ".NET"))
  passage = Passage.of("({text})")
  found = search(index, passage, 0)
  expect reached(found, :exact) == [text] and reached(found, :partial) == [other]
  expect passage.text_at(found.span) == text
  expect mentions(index, passage).map(it => (it.occurrence.name.text, it.entries().size))
    == [(text, 1)]
}
