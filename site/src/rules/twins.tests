const file = Entry { term: "ملف", english: "file", subject: "Files" }

test "twins have the first one's names and subject, and the rest of all, in order and once" {
  twins = [
    Entry { ..file, roots: ["لفف"], avoid: ["فايل"], example: "افتح الملف" },
    Entry { ..file, term: "مِلف", subject: "Data", forms: ["لفائف"], note: "B." },
    Entry { ..file, english: "File", roots: ["لفو", "لفف"], avoid: ["دوسيه", "فايل"], note: "A." },
    Entry { ..file, forms: ["أضابير", "لفائف"], note: "B.", example: "أغلق الملف" },
  ]

  expect combined(twins) == Entry {
    ..file,
    roots: ["لفف", "لفو"],
    forms: ["لفائف", "أضابير"],
    avoid: ["فايل", "دوسيه"],
    note: "B. / A.",
    example: "افتح الملف / أغلق الملف",
  }
}

test "a word that one twin avoids and another has as a form is a form, whichever comes first" {
  avoider = Entry { ..file, avoid: ["اضباره", "فايل"] }
  user = Entry { ..file, forms: ["إضبارة"] }
  expect combined(each([avoider, user], [user, avoider]))
    == Entry { ..file, forms: ["إضبارة"], avoid: ["فايل"] }
}

test "no invisible character leaves twins avoiding their own form" {
  (form, avoided) = each(
    ("مسؤول", "\u{200f}مسؤول"),
    ("مسؤول", "مسو\u{200d}\u{654}ول"),
    ("مسوول", "مسو\u{200d}\u{654}ول"),
  )

  expect combined([Entry { ..file, avoid: [avoided] }, Entry { ..file, forms: [form] }]).avoid == []
}

test "an avoided word isn't dropped as a repeat of one that's no longer avoided" {
  avoider = Entry { ..file, avoid: ["مسو\u{200d}\u{654}ول", "مسؤول"] }
  expect combined([avoider, Entry { ..file, forms: ["مسوول"] }]).avoid == ["مسؤول"]
}
