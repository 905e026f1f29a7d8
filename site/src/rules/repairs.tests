import json
import ./glossary { Glossary }
import ./sheet

const file = Entry { term: "ملف", english: "file", subject: "Files" }

test "an entry with no twin only stops avoiding a word if an import would refuse it" {
  (word, is_kept) = each(("\u{200f}ملف", true), ("مل\u{2060}ف", false))
  opened = json.decode<Glossary>(json.encode([Entry { ..file, avoid: [word] }].list()))
  expect opened.entries[0].avoid.has(word) == is_kept
  expect sheet.read(sheet.write(opened.entries)) == opened.entries
}

test "an entry that avoids itself stops avoiding look-alikes too, unless it lacks a name" {
  avoid: List<Text> = ["\u{200f}ملف", "ملف", "فايل"]
  (english, kept) = each(("file", avoid[2..].list()), ("?", avoid))
  opened = json.decode<Glossary>(json.encode([Entry { ..file, english, avoid }].list()))
  expect opened.entries[0].avoid == kept
}

test "entries that were saved with both ه and ھ open as one, and can be shared" {
  plain = Entry { term: "جهاز", english: "device", subject: "System", roots: ["جهز"] }
  saved: List<Entry> = [
    Entry { ..plain, roots: ["ج\u{6be}ز", "جهز"], avoid: ["ج\u{6be}از", "ديفايس"] },
    Entry { ..plain, term: "ج\u{6be}از", note: "Hardware." },
  ]

  count = each(1, 2)
  opened = json.decode<Glossary>(json.encode(saved[..count].list()))
  expect opened.entries == [Entry { ..plain, avoid: ["ديفايس"], note: saved[count - 1].note }]
  expect sheet.read(sheet.write(opened.entries)) == opened.entries
}
