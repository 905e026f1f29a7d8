import ./letters { is_layout_mark }

const server = Draft { term: "خادم", english: "server" }

test "a draft is tidied into an entry" {
  draft = Draft {
    term: "  قاعدة \n بيانات ",
    english: "database ",
    roots: "ق ع د، بين, قعد",
    forms: "قواعد بيانات؛ ،",
    avoid: "داتابيز, داتا بيز",
  }

  expect draft.entry() == Entry {
    term: "قاعدة بيانات",
    english: "database",
    subject: "General",
    roots: ["قعد", "بين"],
    forms: ["قواعد بيانات"],
    avoid: ["داتابيز", "داتا بيز"],
  }

  expect draft.entry().draft().entry() == draft.entry()
}

test "a draft that couldn't be found, or that contradicts itself, is refused" {
  expect Draft { ..server, term: " ـ؟ " }.entry() fails Problem.no_term
  expect Draft { ..server, english: "" }.entry() fails Problem.no_english
  expect Draft { ..server, roots: "خدم، خد" }.entry() fails Problem.bad_root("خد")
  expect Draft { ..server, avoid: "خادِم" }.entry() fails Problem.avoids_itself("خادِم")
}

test "a mark inside a word doesn't let an entry avoid it, but one before it does" {
  file = Draft { term: "ملف", english: "file" }
  expect Draft { ..file, avoid: "مِلف" }.entry() fails Problem.avoids_itself("مِلف")
  expect Draft { ..file, avoid: "مل\u{2060}ف" }.entry() fails Problem.avoids_itself("ملف")
  expect Draft { ..file, avoid: "\u{200f}ملف" }.entry().avoid == ["\u{200f}ملف"]
}

test "verbs and adjectives are tidied as forms are, and can't be avoided" {
  draft = Draft { ..server, verbs: " خدم, يخدم؛ خدم، قدّم  خدمة", adjectives: "مخدوم، ،" }
  expect draft.entry()
    == Entry { ..server.entry(), verbs: ["خدم", "يخدم", "قدّم خدمة"], adjectives: ["مخدوم"] }
  expect draft.entry().draft().entry() == draft.entry()

  avoid = each("يَخدم", "مخدوم", "قدم خدمه")
  expect Draft { ..draft, avoid }.entry() fails Problem.avoids_itself(avoid)
}

test "an adjective of several words is refused" {
  words = each("غير مخدوم", "غير-مخدوم", "مخدوم/خادم")
  expect Draft { ..server, adjectives: "مخدوم، {words}" }.entry() fails Problem.long_adjective(
    words
  )
}

test "a byte order mark doesn't cut a word in two" {
  expect Draft { term: "خا\u{feff}دم", english: "ser\u{feff}ver" }.entry() == server.entry()
}

test "twins have the same term and the same English name, however they're spelled" {
  expect server.entry().is_twin_of(Draft { term: "خادِم", english: "Server" }.entry())
  expect not server.entry().is_twin_of(Draft { term: "خادم", english: "daemon" }.entry())
  expect not server.entry().is_twin_of(Draft { term: "مخدم", english: "server" }.entry())
}

// The text with `extra` put in, at each place in turn.
fn with_anywhere(text: Str, extra: Char) -> List<Text> {
  chars = text.char_list()
  List.filled_by(chars.size + 1, at => text_of(chars[..at].list() + [extra] + chars[at..]))
}

test "no invisible character tells two entries apart, wherever it stands" {
  draft = Draft { term: "مسو\u{654}ول نظام", english: "system admin" }
  for code in 0..0x10000 {
    c = Char.of(u32(code)) else continue
    if not (is_layout_mark(c) or unicode.is_default_ignorable(c)) { continue }

    // One that stands alone mustn't leave a space behind.
    for term in with_anywhere(draft.term, c) + ["{c} مسؤول {c} نظام {c}{c}"] {
      expect Draft { ..draft, term }.entry().is_twin_of(draft.entry())
    }

    for english in with_anywhere(draft.english, c) + ["{c} System {c} Admin {c}{c}"] {
      expect Draft { ..draft, english }.entry().is_twin_of(draft.entry())
    }
  }
}

test "a space, a sign or an accent in a name can be seen, and does tell two entries apart" {
  (one, other) = each(("log in", "login"), ("C#", "C"), ("re\u{301}sume", "resume"))
  expect not Draft { ..server, english: one }.entry()
    .is_twin_of(Draft { ..server, english: other }.entry())
}
