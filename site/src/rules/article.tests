fn has_article(word: Str, roots: [Text] = [], is_first: Bool = true) -> Bool {
  starts_with_article(word.char_list(), roots, is_first)
}

test "a word's shape tells the article from its own letters" {
  expect has_article(each("المرور", "الإنترنت", "السر", "التشغيل", "التزامن", "الدالة", "اللغات"))
  expect has_article("العام", is_first: false)
}

test "a word that only starts with those letters has no article" {
  expect not has_article(each("التزام", "التقاطات", "الغاء", "الوان", "الكتروني", "الى", "ألوان"))
  expect not has_article("التزام", is_first: false)
}

test "an entry's root overrules the shape" {
  expect has_article("التيار", roots: ["تير"]) and has_article("الباب", roots: ["بوب"])
  expect not has_article("الزامي", roots: ["لزم"])
  expect not has_article("التزام", roots: ["لزم"])
  expect has_article("اللغة", roots: ["لغو"])
}
