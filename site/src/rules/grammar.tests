import ./letters { letters_of, typed_text }

fn cuts_of(word: Str) -> List<Text> {
  readings(letters_of(word)).map(reading => reading.pieces().map(piece => piece.text()).join("+"))
}

test "every reading of a word is found, and the whole word comes first" {
  expect cuts_of("والملف") == ["والملف", "و+الملف", "و+ال+ملف", "و+ا+لملف"]
  expect cuts_of("للغة") == ["للغة", "ل+لغة", "ل+ال+غة", "ل+ال+لغة", "للغ+ة", "ل+لغ+ة", "ل+ال+لغ+ة"]
  expect cuts_of("خطأ") == ["خطأ"]
  expect cuts_of("server") == ["server"]
  expect cuts_of("") == [""]
}

test "a reading that Arabic allows is offered" {
  (word, cut) = each(
    ("وبملفاتهم", "و+ب+ملف+ات+هم"),
    ("فبالخادم", "ف+ب+ال+خادم"),
    ("كالعادة", "ك+ال+عادة"),
    ("وللمستخدمين", "و+ل+ال+مستخدم+ين"),
    ("لالتزام", "ل+التزام"),
    ("لـالملف", "ل+ال+ملف"),
    ("نسختك", "نسخة+ك"),
    ("نسختين", "نسخة+ين"),
    ("صلاحياتكم", "صلاحية+ات+كم"),
    ("محتواها", "محتوى+ها"),
    ("إنشاؤه", "إنشاء+ه"),
    ("لإلغائها", "ل+إلغاء+ها"),
    ("خطئه", "خطأ+ه"),
    ("خطآن", "خطأ+ان"),
    ("لمنشآتهم", "ل+منشأة+ات+هم"),
    ("مستخدموه", "مستخدم+ون+ه"),
    ("مستخدمي", "مستخدم+ين"),
    ("ملفًا", "ملف+ا"),
    ("حسابى", "حساب+ي"),
    ("وسيحذفها", "و+س+يحذف+ها"),
    ("يحفظونه", "يحفظ+ون+ه"),
    ("تذكرني", "تذكر+ني"),
    ("المشفرة", "ال+مشفر+ة"),
    ("بالمشفره", "ب+ال+مشفر+ة"),
    ("مشفرتان", "مشفر+ة+ان"),
    ("مشفرتيها", "مشفر+ة+ين+ها"),
    ("مشفرتك", "مشفر+ة+ك"),
    ("ملغاة", "ملغى+ة"),
    ("وَبِالْمِلَفِّ", "و+ب+ال+ملف"),
    ("بالـAPI", "ب+ال+API"),
    ("الـcommitات", "ال+commit+ات"),
  )

  expect cuts_of(word).has(cut)
}

test "a reading that Arabic doesn't allow isn't offered" {
  (word, cut) = each(
    ("الملفهم", "ال+ملف+هم"),
    ("بوملف", "ب+و+ملف"),
    ("البملف", "ال+ب+ملف"),
    ("ألوان", "ال+وان"),
    ("لملف", "ال+ملف"),
    ("لالملف", "ل+ال+ملف"),
    ("لملف", "ل+ال+ملف"),
    ("سملف", "س+ملف"),
    ("بسيحذف", "ب+س+يحذف"),
    ("بالمستخدمون", "ب+ال+مستخدم+ون"),
    ("المستخدمي", "ال+مستخدم+ين"),
    ("المستخدمى", "ال+مستخدم+ين"),
    ("مستخدمىه", "مستخدم+ين+ه"),
    ("مستخدمونه", "مستخدم+ون+ه"),
    ("الملفا", "ال+ملف+ا"),
    ("نسخة", "نسخ+ه"),
    ("ونسخت", "و+نسخة"),
    ("نسخةك", "نسخة+ك"),
    ("نسخك", "نسخة+ك"),
    ("إنشاؤه", "إنشاؤ+ه"),
    ("ملفت", "ملف+ات"),
    ("نسختن", "نسخة+ان"),
    ("خطآه", "خطأ+ه"),
    ("وبه", "و+ب+ه"),
    ("مشفرت", "مشفر+ة"),
    ("مشفرهك", "مشفر+ة+ك"),
    ("مشفرتات", "مشفر+ة+ات"),
    ("مشفرتن", "مشفر+ة+ان"),
    ("مشفرتني", "مشفر+ة+ني"),
    ("ستالفة", "س+تالف+ة"),
    ("تالفتانه", "تالف+ة+ان+ه"),
  )

  expect not cuts_of(word).has(cut)
}

// Words made of these are dense with things that look like particles.
table Scrap | text: Str {
  wa        | "و"
  bi        | "بِ"
  li        | "ل"
  sa        | "س"
  al        | "ال"
  ta        | "ت"
  aat       | "ات"
  ya        | "ى"
  nun       | "ن"
  ha        | "ه"
  hum       | "هُم"
  hamza     | "ائ"
  madda     | "آ"
  person    | "ي"
  tum       | "تم"
  alef      | "ا"
  stem      | "ملف"
  latin     | "Go"
  s         | "s"
  ies       | "ies"
  stretch   | "ـ"
  mark      | "\u{200f}"
}

test "the pieces are the word as typed, and no reading comes twice" (scraps: List<Scrap>) {
  word = scraps.map(scrap => "{scrap.text}").join("")
  found = readings(letters_of(word))
  for i, reading in found {
    expect reading.pieces().map(piece => typed_text(piece.letters)).join("") == word
    expect found.find(reading) == i
  }
}

// Each reading's particles, and what it looks up.
fn senses_of(word: Str) -> List<(List<Particle?>, Text)> {
  readings(letters_of(word)).map(it => (it.pieces().map(piece => piece.particle), it.key()))
}

// That's enough for a stem with every kind of particle on it.
type Scraps = List<Scrap> where it.size <= 12

test "a word has the same readings whether it ends in ي or ى" (scraps: Scraps) {
  start = scraps.map(scrap => "{scrap.text}").join("")
  for inner in ["", "ت", "ن", "ي", "أ", "ات"] {
    for mark in ["", "\u{652}"] {
      expect senses_of("{start}{inner}ى{mark}") == senses_of("{start}{inner}ي{mark}")
    }
  }
}
