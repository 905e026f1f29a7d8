import ./entry { Draft }
import ./helpers { look_up, reached, starter_index }
import ./highlight { runs_of, term_marks }
import ./ranking { Filter, rank }

test "a word as it stands is exact, whatever its marks and letter variants" {
  (word, english) = each(
    ("خادم", "server"),
    ("خَادِم", "server"),
    ("خوادم", "server"),
    ("سيرفر", "server"),
    ("Server", "server"),
    ("directory", "folder, directory"),
    ("اعداد", "setting"),
    ("مسئول", "administrator"),
    ("شبكه", "network"),
  )

  expect reached(look_up(word), :exact) == [english]
}

test "a word with particles is peeled, and never exact" {
  found = look_up(each("وللمستخدمين", "مستخدموها", "باليوزر", "الـuser"))
  expect reached(found, :exact).is_empty()
  expect reached(found, :peeled) == ["user"]
  expect reached(found, :relative).has("server")
}

test "a starter verb or adjective has its entry first" {
  (word, english) = each(
    ("أُرسلت", "sending"),
    ("مثبتة", "installation"),
    ("يستجيب", "response"),
    ("تتعارض", "conflict"),
    ("أُنشئت", "creation"),
    ("رُفض", "denied"),
    ("ملغاة", "cancellation"),
    ("ألغِ", "cancellation"),
  )

  first = rank(look_up(word).matches, Filter {})[0]
  expect first.entry.english == english and first.tier is :exact | :peeled
}

test "one word can reach every tier" {
  found = look_up("نسخه")
  expect reached(found, :exact) == ["copy"]
  expect reached(found, :peeled) == ["copying"]
  expect reached(found, :partial) == ["backup"]
  expect reached(look_up("خادم"), :relative) == ["service", "usage", "user", "username"]
}

test "any word of a longer term searches for all of it" {
  passage = Passage.of("حدّث نظام التشغيل الآن")
  found = search(starter_index, passage, each(1, 2))
  expect passage.text_at(found.span) == "نظام التشغيل"
  expect reached(found, :exact).is_empty()
  expect reached(found, :peeled) == ["operating system"]
  expect reached(found, :partial).size == 1
  expect reached(look_up("نظام تشغيل"), :exact) == ["operating system"]
}

test "a word isn't taken for part of a term that the text doesn't use" {
  expect reached(look_up("الاسم مستخدم", at: each(0, 1)), :partial) == ["username"]
  expect reached(look_up("الاسم مستخدم", at: 1), :exact) == ["user"]
  expect reached(look_up("النظام\nتشغيل", at: each(0, 1)), :partial) == ["operating system"]
  expect reached(look_up("نظامي تشغيل", at: each(0, 1)), :peeled) == ["operating system"]
}

test "a small or unknown word finds nothing" {
  expect look_up(each("في", "على", "هذه", "وبين", "لم", "برتقال", "banana", "404")).matches
    .is_empty()
}

test "every name in the glossary finds its own entry exactly" {
  for name in starter_index.names {
    ranked = rank(look_up(name.text).matches, Filter {})
    tier = ranked.first_where(it => it.position == name.entry)?.tier
    expect (name.text, tier) == (name.text, some(:exact))
  }
}

// Texts that are made of these are dense with particles, signs and changes of script.
const scraps =
  "و|بِ|ل|ال|ة|ات|ه|ي|اء|آ|ملف|Go|C|s|ies|4|ـ| | |+|#|.|-|*|(|\u{200f}|\u{fe70}|\u{fefb}|\u{654}"

type Scraps = List<u8> where it.size <= 7

fn joined(picks: [u8]) -> Text {
  choices = scraps.split_text("|")
  picks.map(pick => "{choices[Int(pick) % choices.size]}").join("")
}

test "any term that can be saved finds itself, and any text around it can be searched" (
  term: Scraps,
  around: Scraps,
) {
  entry = Draft { term: joined(term), english: "it", roots: "لفف" }.entry() catch _ { return }
  index = Index.of([entry])
  expect reached(search(index, Passage.of(entry.term), 0), :exact) == ["it"]

  passage = Passage.of("{joined(around)}{entry.term}{joined(around)}")
  for at in 0..passage.words.size {
    found = search(index, passage, at)
    expect passage.text_at(found.span).contains(passage.text_at(passage.words[at].span))
    for one in found.matches {
      expect runs_of(entry.term, term_marks(one)).map(run => run.text).join("") == entry.term
    }
  }
}
