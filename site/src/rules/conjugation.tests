import ./helpers { index_of_verb, is_found, products }

const pronouns: List<Text> = ["ني", "نا", "ك", "كما", "كم", "كن", "ه", "ها", "هما", "هم", "هن"]

// This writes out all that a listed verb can become, by the rules in README.md. It shares no code
// with the peeling.
fn conjugations(verb: Str) -> List<Text> {
  stem = verb.strip_prefix("ي")
    else return products([["", "و", "ف"], with_endings(verb, "ت تا ا نا تم وا")])
  [("ي", "ون ان وا"), ("ت", "ون ان وا ين"), ("ن", ""), ("أ", ""), ("ا", "")].flat_map(
    ((person, endings)) => {
      products([["", "و", "ف"], ["", "س", "ل"], [person], with_endings(stem, endings)])
    }
  )
}

fn with_endings(stem: Str, endings: Str) -> List<Text> {
  var alone: List<Text> = [stem]
  var before_ending: List<Text> = [stem]
  var before_pronoun: List<Text> = [stem]
  if stem.strip_suffix("ي") is some(rest) {
    before_ending.push(rest)
    before_pronoun.push("{rest}ا")
  }

  last = endings.words().map(ending => "{ending}")
  inner = last.map(ending => ending.replace("وا", "و").replace("تم", "تمو"))
  alone
    + products([before_ending, last])
    + products([before_pronoun + products([before_ending, inner]), pronouns])
}

test "a verb is found from each of its conjugations" {
  verb = each("حذف", "يحذف", "نسي", "يلغي", "تعارض", "يتعارض", "التقط", "وقف")
  index = index_of_verb(verb)
  expect conjugations(verb).filter(word => not is_found(index, word)) == []
}

test "a verb is found from nothing else, whatever is put around it" {
  (verb, stems) =
    each(("حذف", "حذف"), ("يحذف", "حذف"), ("نسي", "نسي نس نسا"), ("يلغي", "لغي لغ لغا"))
  (index, expected) = (index_of_verb(verb), Set.of(conjugations(verb)))
  words = products([
    [each("", "و", "س", "ل", "سل", "ب", "ك", "ال")],
    ["", "ي", "ت", "ن", "أ"],
    stems.words().map(stem => "{stem}"),
    ["", "ت", "تا", "ا", "نا", "تم", "تمو", "وا", "و", "ون", "ان", "ين", "ات", "تون"],
    ["", "ها", "ي"],
  ])

  expect words.filter(word => is_found(index, word) != expected.has(word)) == []
}

test "a verb's last hamza changes as a noun's does, and its last ه is never a ة" {
  (verb, found, missed) = each(
    ("قرأ", "قرأت قرؤوا قرئت قرآ قرأوه", "قرت قراءة"),
    ("يقرأ", "يقرآن يقرؤون تقرئين يقرؤه", "نقرآن يقرن"),
    ("يجيء", "يجيئان يجيئون يجيآن تجيأين", "يجيأون"),
    ("وجّه", "وجهت وجهه وجهتك", "وجتك وجات"),
    ("يرى", "نرى يراه يريان", "يرون"),
  )

  index = index_of_verb(verb)
  expect found.words().all(word => is_found(index, word))
  expect not missed.words().any(word => is_found(index, word))
}

test "a verb that starts with the letters of the article isn't found without them" {
  expect not is_found(index_of_verb("التقط"), each("تقط", "تقطت", "للتقط"))
}
