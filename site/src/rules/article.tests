fn has_article(word: Str, roots: [Text] = [], is_first: Bool = true) -> Bool {
  starts_with_article(word.char_list(), roots, is_first)
}

test "a word's shape tells the article from its own letters" {
  expect has_article(each("المرور", "الإنترنت", "السر", "التشغيل", "التزامن", "الدالة", "اللغات"))
  expect has_article("العام", is_first: false)
}

test "a word that only starts with those letters has no article" {
  expect not has_article(
    each("التزام", "التقاطات", "التفات", "الغاء", "الوان", "الكتروني", "الى", "ألوان")
  )
  expect not has_article("التزام", is_first: false)
}

test "an entry's root overrules the shape" {
  expect has_article("التيار", roots: ["تير"]) and has_article("الباب", roots: ["بوب"])
  expect not has_article("الزامي", roots: ["لزم"])
  expect not has_article("التزام", roots: ["لزم"])
  expect has_article("اللغة", roots: ["لغو"])
}

test "Arabic nouns and adjectives take the article" {
  expect takes_article(each("مستخدم", "تشغيل", "سر", "حماية", "احتياطية").char_list(), [])
  expect takes_article("بيانات".char_list(), ["بين"])
}

test "prepositions and borrowed words don't" {
  word = each("من", "على", "في", "باسم", "للتنفيذ", "أب", "أوت", "فاي", "ديسك", "system")
  expect not takes_article(word.char_list(), [])
}

test "a word that's made from its entry's root has the article just when it was given one" {
  root = each("لزم", "لحق", "ءلف", "ءلم", "بلغ", "لعب")
  pattern = each("123", "123ة", "12ا3", "ا12ا3", "ا1ت2ا3", "ا1ت2ا3ي", "12و3ات", "م12و3")

  // It's typed without any hamza, as it often is in Egypt.
  var word = "{pattern}"
  for i, letter in root.char_list() { word = word.replace("{i + 1}", "{letter}").replace("ء", "ا") }

  is_first = each(true, false)
  expect (word, has_article(word, roots: [root], is_first: is_first)) == (word, false)
  expect (word, has_article("ال{word}", roots: [root], is_first: is_first)) == (word, true)
}
