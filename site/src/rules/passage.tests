fn words_of(text: Str) -> List<Text> {
  passage = Passage.of(text)
  passage.words.map(word => passage.text_at(word.span))
}

test "spaces and the punctuation of both scripts part words" {
  expect words_of("خطأ: تعذّر فتح «config.json»، لماذا؟")
    == ["خطأ", "تعذّر", "فتح", "config", "json", "لماذا"]
  expect words_of(" \u{200f}… ـ ").is_empty()
  expect words_of("").is_empty()
}

test "particles stay on a foreign word, and a whole Arabic word doesn't" {
  expect words_of("بالـAPI الcommitات") == ["بالـAPI", "الcommitات"]
  expect words_of("ملفJSON APIالخادم خطأ404") == ["ملف", "JSON", "API", "الخادم", "خطأ", "404"]
  expect words_of("APIة") == ["API", "ة"]
}

test "a word keeps the plus signs or the hash that end it" {
  expect words_of("C++ (C#), بالـC++/F# سي++ C++17 C#10")
    == ["C++", "C#", "بالـC++", "F#", "سي++", "C++", "17", "C#", "10"]
  expect words_of("Ctrl+C error#42 a+b 18+ #ملف")
    == ["Ctrl", "C", "error", "42", "a", "b", "18", "ملف"]
}

test "a foreign word keeps the same signs with particles on it as without" {
  (particles, name) = (each("بالـ", "وال", "لـ"), each("C", "Go", "Ctrl", "x86"))
  text = "{name}{each("", "#", "+", "++", "##")}{each("", "10", "x", "ملف", " ")}"
  expect words_of("{particles}{text}").join("") == "{particles}{words_of(text).join("")}"
}

test "a term can't run over punctuation" {
  passage = Passage.of("كلمة المرور، sign-in")
  expect [0, 1, 2].map(word => passage.runs_on_after(word, [' '])) == [true, false, true]
}

test "a long text is cut between words" {
  expect first_words("ملفٌ، وخادم.", 1) == "ملفٌ"
  expect first_words("ملفٌ، وخادم.", 2) == "ملفٌ، وخادم."
  expect first_part("use C++ here", each(4..8)) == "use "
  expect first_part("use C++", 7) == "use C++"
}

test "a text reads in the direction of its language" {
  expect direction_of("config.json غير موجود") == "rtl"
  expect direction_of("افتح a/b/c/d/e.txt") == "rtl"
  expect direction_of("The usual word for this is ملف") == "ltr"
  expect direction_of("2027-01-09 12:30:45 فشل الاتصال.") == "rtl"
  expect direction_of("") == "ltr"
}

test "numbers don't change a text's direction" (before: List<u16>, after: List<u16>) {
  text = each("فشل", "main.c غير موجود", "The usual word is ملف", "افتح a/b/c/d/e.txt", "OK", "")
  (first, last) = (before.map(n => "{n}").join(":"), after.map(n => "{n}").join("."))
  expect direction_of("{first} {text} {last}") == direction_of(text)
}

test "words come in order, and never overlap" (text: Text, other: Text) {
  spans = word_spans(letters_of("{text}وال{other}ات"))
  for i in 1..spans.size {
    expect spans[i - 1].start < spans[i - 1].end <= spans[i].start
  }
}
