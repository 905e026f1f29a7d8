import ./passage { Passage }
import ./sheet { starter }

test "a regular word's likeliest root and pattern are the ones in a dictionary" {
  (word, root, pattern) = each(
    ("مكتوب", "كتب", "مفعول"),
    ("مكتبة", "كتب", "مفعل"),
    ("استخدام", "خدم", "استفعال"),
    ("خوادم", "خدم", "فواعل"),
    ("يحذف", "حذف", "يفعل"),
    ("قراءة", "قرء", "فعال"),
    ("صلاحية", "صلح", "فعال"),
  )

  best = analyses(word.char_list())[0]
  expect (best.root, best.pattern) == (root, pattern)
}

test "the root's own letters are found, and not others that look the same" {
  (word, root, positions) = each(
    ("مستخدم", "خدم", [3, 4, 5].list()),
    ("تتبع", "تبع", [1, 2, 3].list()),
    ("متتبع", "تبع", [2, 3, 4].list()),
    ("ممنوع", "منع", [1, 2, 4].list()),
    ("مترجم", "ترجم", [1, 2, 3, 4].list()),
    ("اتصال", "وصل", [2, 4].list()),
    ("ملف", "لفف", [1, 2].list()),
    ("إلغاء", "لغو", [1, 2, 4].list()),
  )

  expect analysis_for(word.char_list(), root)?.positions.map(at => Int(at)) == some(positions)
}

// The digits stand for the root's letters, and each root has some that patterns add too.
test "a word that's built from a pattern has its root where it was put" {
  root = each("تبع", "تلف", "ملك", "سلم", "نمط", "فتح", "ستر").char_list()
  var shapes = "123 1ا23 م12و3 ت12ي3 م123 ت123 مت123 يت123 تت123 ت1ا23 مت1ا23 است12ا3 مست123 ان12ا3"

  // A root that starts with ت merges it with this pattern's, as in متّبع.
  if root[0] != 'ت' { shapes.add(" ا1ت2ا3 م1ت23 ي1ت23") }

  for shape in shapes.words() {
    slots = shape.char_list()
    word = slots.map(c => c.to_digit(10).map(digit => root[digit - 1]) else c)
    positions = ['1', '2', '3'].filter_map(digit => slots.find(digit))
    found = analysis_for(word, text_of(root))?.positions.map(at => Int(at))
    expect (text_of(word), found) == (text_of(word), some(positions.map(at => Int(at))))
  }
}

test "the patterns explain every root in the starter glossary" {
  var unexplained = List<Text>()
  for entry in starter {
    passage = Passage.of(entry.term)
    words = passage.words.map(word => bare(passage.letters[word.span.start..word.span.end]))
    for root in entry.roots {
      if not words.any(word => analysis_for(word, root) is not none) {
        unexplained.push(entry.term)
      }
    }
  }

  expect unexplained == []
}

test "having a root's letters in order isn't enough" {
  expect analysis_for("كتائب".char_list(), "كتب") is not none
  expect analysis_for("كستناب".char_list(), "كتب") is none
  expect analyses("file".char_list()).is_empty()
  expect analyses([]).is_empty()
}

test "a root is three or four Arabic letters, however it's typed" {
  expect parse_root("ك ت ب".char_list()) == "كتب"
  expect parse_root("ق-ر-أ".char_list()) == "قرء"
  expect parse_root("برمج".char_list()) == "برمج"
  expect parse_root(each("", "كت", "استخدم", "ktb", "لغة").char_list()) is none
  expect spaced("كتب") == "ك ت ب"
}

test "only single letters are closed up into a root" {
  expect unspaced("ك ت ب") == "كتب"
  expect unspaced("لا بد") == "لا بد" and unspaced("a b c") == "a b c"
}
