import ./helpers { starter_index }
import ./letters { text_of }
import ./ranking { Filter, rank }
import ./search { search }
import ./sheet { starter }

// Puts a stem in [ ], a particle in ( ) and a root's letters in < >.
fn drawn(text: Str, marks: [Mark]) -> Text {
  runs_of(text, marks)
    .map(run => match run.tone {
      some(:stem) => "[{run.text}]"
      some(:particle) => "({run.text})"
      some(:root) => "<{run.text}>"
      none => run.text
    })
    .join("")
}

fn drawn_message(text: Str) -> Text {
  passage = Passage.of(text)
  drawn(text, mention_marks(passage, mentions(starter_index, passage)))
}

test "a stem and its particles are marked apart" {
  expect drawn_message("وبملفاتهم") == "(وب)[ملف](اتهم)"
  expect drawn_message("للغة") == "(ل)[لغة]"
  expect drawn_message("بكلمة مرورك") == "(ب)[كلمة] [مرور](ك)"
}

test "marks, emoji and Latin letters before a word don't shift its highlight" {
  before = each("", "İß.txt ", "👩‍💻 ", "\u{200f}\u{2066}x\u{2069} ", "مُـــهِمٌّ: ", "e\u{301} 404 ")
  expect drawn_message("{before}بالخادم v2") == "{before}(بال)[خادم] v2"
}

test "a vowel mark stays with its own letter" { expect drawn_message("وَالْمِلَفُّ") == "(وَالْ)[مِلَفُّ]" }

test "a Latin stem is marked inside an Arabic word" {
  expect drawn_message("افحص الـServer والـcommitات") == "افحص (الـ)[Server] (والـ)[commit](ات)"
}

test "a present's first letter is marked as a particle, except in an exact match" {
  sign_in = Entry { term: "دخول", english: "sign-in", subject: "Security", verbs: ["يسجّل دخول"] }
  (example, drawing) = each(
    ("يسجل دخول", "[يسجل] [دخول]"),
    ("يسجل الدخول", "(ي)[سجل] (ال)[دخول]"),
    ("وستسجلون دخولكم", "(وست)[سجل](ون) [دخول](كم)"),
  )

  expect drawn(example, example_marks(Entry { ..sign_in, example })) == drawing

  passage = Passage.of(example)
  [found, ..] = rank(search(Index.of([sign_in]), passage, each(0, 1)).matches, Filter {})
    else panic("it's found")
  :whole(occurrence) = found.basis else panic("all of the verb is there")
  expect drawn(example, occurrence_marks(passage, occurrence)) == drawing
}

test "an example marks its own term, and no other" {
  entry = Entry { term: "ملف", english: "file", subject: "Files", example: "ملفك a.txt على الخادم" }
  expect drawn(entry.example, example_marks(entry)) == "[ملف](ك) a.txt على الخادم"
}

// The term of the entry with this English name, as it's drawn when word `at` is looked up.
fn drawn_term(text: Str, at: Int, english: Str) -> Text? {
  ranked = rank(search(starter_index, Passage.of(text), at).matches, Filter {})
  found = try ranked.first_where(it => it.entry.english == english)
  drawn(found.entry.term, term_marks(found))
}

test "a term marks the word that it shares, wherever that is" {
  expect drawn_term("تشغيل", 0, "operating system") == "نظام [تشغيل]"
  expect drawn_term("بالنظام", 0, "operating system") == "[نظام] تشغيل"
  expect drawn_term("disk التخزين", 1, "cache") == "ذاكرة [تخزين] مؤقت"
  expect drawn_term("حدّث نظام التشغيل", 2, "running") == "[تشغيل]"
}

test "a term is marked in whole if it matched, and not at all if another name did" {
  expect drawn_term("نظام التشغيل", each(0, 1), "operating system") == "[نظام] [تشغيل]"
  expect drawn_term(each("أنظمة التشغيل", "operating"), 0, "operating system") == "نظام تشغيل"
}

test "a word that's a term as it stands isn't drawn as a shorter term with a particle" {
  expect drawn_message("نسخه تالفه") == "[نسخه] [تالفه]"
}

test "a relative marks just the letters of the root" {
  (term, root, expected) = each(
    ("استخدام", "خدم", "است<خد>ا<م>"),
    ("مُسْتَخْدِم", "خدم", "مُسْتَ<خْدِم>"),
    ("اسم المستخدم", "خدم", "اسم المست<خدم>"),
    ("SDK مكتبة", "كتب", "SDK م<كتب>ة"),
    ("برنامج", "برمج", "برنامج"),
  )

  expect drawn(term, root_marks(term, root)) == expected
}

test "highlighting never changes a text" (before: Text, after: Text) {
  text = "{before} والملفات {after}"
  passage = Passage.of(text)
  marks = mention_marks(passage, mentions(Index.of(starter[..1]), passage))
  expect runs_of(text, marks).map(run => run.text).join("") == text
  expect runs_of(text, marks).any(run => run.text == "ملف" and run.tone == some(:stem))
}

// Each is written out by hand, as it should be drawn.
table Clause | drawing: Str {
  plural     | "(وب)[ملف](اتهم)"
  voweled    | "(لِلْ)[مُسْتَخْدِمِ](ينَ)"
  seam       | "[نسخت](ك)"
  latin      | "(بالـ)[Cache]"
  system     | "(ال)[نظام]"
  running    | "[تشغيل] (ال)[خدمة]"
  long_term  | "(ب)[ذاكرة] (ال)[تخزين] (ال)[مؤقت]"
  sentence   | "الاسم [مستخدم] بالفعل"
  code       | "İß.c++ 👩‍💻 404"
}

table Break | text: Str {
  line      | "\n"
  comma     | "، "
  dash      | " - "
  isolate   | " \u{2066}v2\u{2069} "
}

type Clauses = List<(Clause, Break)> where it.size <= 6

test "a clause is drawn the same, whatever comes around it" (clauses: Clauses) {
  drawing = clauses.map(((clause, after)) => "{clause.drawing}{after.text}").join("")
  text = text_of(drawing.char_list().filter(c => c is not '(' | ')' | '[' | ']'))
  passage = Passage.of(text)
  expect drawn(text, mention_marks(passage, mentions(starter_index, passage))) == drawing
}

test "the letters that a starter term marks spell its root, if that has no weak letter" {
  (before, after) = each(("", ""), ("SDK e\u{301} ", " v2"), ("ال", ""))
  for entry in starter {
    for root in entry.roots {
      letters = root.char_list()
      if letters.any(c => c is 'و' | 'ي' | 'ء') or letters[1] == letters[2] { continue }
      term = "{before}{entry.term}{after}"
      marked = runs_of(term, root_marks(term, root)).filter(run => run.tone == some(:root))
      expect (term, bare(letters_of(marked.map(run => run.text).join("")))) == (term, letters)
    }
  }
}
