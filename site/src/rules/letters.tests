test "a letter keeps its marks" {
  expect letters_of("مُلَفٌّ a").map(letter => letter.marks.size) == [1, 1, 2, 0, 0]
  expect letters_of("\u{200f}لا").map(letter => letter.base) == ['\u{200f}', 'ل', 'ا']
  expect letters_of("").is_empty()
}

test "any text is put back together exactly" (text: Text) {
  expect typed_text(letters_of(text)) == text
}

test "spellings that writers mix up have one key" {
  (one, other) = each(
    ("مِلَفّ", "ملف"),
    ("مـــلف", "ملف"),
    ("مل\u{200d}ف\u{200f}", "ملف"),
    ("إعداد", "اعداد"),
    ("آمن", "أمن"),
    ("مسؤول", "مسئول"),
    ("نسخة", "نسخه"),
    ("رقمي", "رقمى"),
    ("\u{6a9}ل\u{6cc}", "كلي"),
    ("API", "api"),
  )

  expect key_of_text(one) == key_of_text(other)
}

test "different words keep different keys" {
  (one, other) = each(("حذف", "حدف"), ("نسخة", "نسخت"), ("سؤال", "سوال"), ("ملف", "ملفا"))
  expect key_of_text(one) != key_of_text(other)
}

test "shapes from a PDF become ordinary letters, and the rest is left alone" {
  expect unshaped("\u{fee3}\u{fee0}\u{fed2}") == "ملف"
  expect unshaped("\u{fefb}") == "لا"
  expect unshaped("مسو\u{654}ول") == "مسؤول"
  expect unshaped("ملف\u{651}\u{64e}") == "ملف\u{651}\u{64e}"
  expect unshaped("x² … ملف") == "x² … ملف"
}

test "a hamza that's apart from its seat is kept, even past a vowel" {
  expect unshaped("قاي\u{650}\u{654}مة") == "قائ\u{650}مة"
  expect unshaped("قاى\u{654}مة") == "قائمة"
}

test "a word is the same word when Unicode takes its letters apart" {
  letter = each("أ", "إ", "آ", "ؤ", "ئ")
  word = "س{letter}{each("", "\u{64e}", "\u{64f}", "\u{650}", "\u{652}", "\u{651}\u{64b}")}ل"
  expect bare(letters_of(unshaped(unicode.nfd(word)))) == "س{letter}ل".char_list()
  expect unicode.nfc(unshaped(unicode.nfd(word))) == unicode.nfc(word)
}
