import ./sheet

const file = Entry { term: "ملف", english: "file", subject: "Files" }
const server = Entry { term: "خادم", english: "server", subject: "Network" }

test "an edit replaces its original, even if it renames it" {
  var glossary = Glossary.of([file, server])
  renamed = Entry { ..file, english: "document" }
  glossary.save(renamed, file)
  expect glossary.entries == [server, renamed]
}

test "neither a new entry nor an edit can take the place of another" {
  var glossary = Glossary.of([file, server])
  expect glossary.save(Entry { ..server, english: "SERVER" }, none) fails Problem.duplicate
  expect glossary.save(server, file) fails Problem.duplicate
  expect glossary.entries == [file, server]
}

test "an edit of an entry that's gone is refused, and can then be added" {
  var glossary = Glossary.of([file, server])
  expect glossary.delete(Entry { ..file, note: "Older." }) == file
  expect glossary.delete(file) fails Problem.gone
  expect glossary.save(each(Entry { ..file, note: "Kept." }, server), file) fails Problem.gone
  glossary.save(Entry { ..file, note: "Kept." }, none)
  expect glossary.entries.map(entry => entry.note) == ["", "Kept."]
}

test "twins open as one entry, where the first of them was" {
  saved = [Entry { ..file, note: "One." }, server, Entry { ..file, english: "FILE", note: "Two." }]
  expect Glossary.of(saved).entries == [Entry { ..file, note: "One. / Two." }, server]
}

test "a merge replaces twins, and adds the rest" {
  var glossary = Glossary.of([file, server])
  incoming = Glossary.of([Entry { ..file, english: "document" }, Entry { ..file, term: "مِلف" }])
  expect glossary.changes_from(incoming) == Changes { added: 1, replaced: 1 }
  glossary.merge(incoming)
  expect glossary.entries == [server] + incoming.entries
}

test "each subject is listed once, in order" {
  folder = Entry { ..file, term: "مجلد", english: "folder" }
  expect Glossary.of([file, server, folder]).subjects() == ["Files", "Network"]
}

// Each word has a second spelling. Those with a Quranic sign or a loose hamza are as an earlier
// version of the page saved them.
table Word | plain: Str | other: Str     | root: Str {
  file     | "ملف"      | "مل\u{6e1}ف"   | "لفف"
  admin    | "مسؤول"    | "مسو\u{654}ول" | "سءل"
  server   | "خادم"     | "خادِم"         | "خدم"
}

table Unseen | before: Str | after: Str {
  nothing    | ""          | ""
  direction  | "\u{200f}"  | "\u{200e}"
  alone      | "\u{2067} " | " \u{2069}"
  no_width   | "\u{200b}"  | "\u{2060}"
}

fn Unseen.around(self, text: Str) -> Text { "{@before}{text}{@after}" }

data Saved {
  term: Word,
  is_respelled: Bool,
  unseen: Unseen,
  root: Word,
  form: Word?,
  verb: Word?,
  adjective: Word?,
  avoided: Word?,
  note: Word?,
  example: Word?,
}

fn Saved.entry(self, subject: Str) -> Entry {
  Entry {
    term: @unseen.around(if @is_respelled { @term.other } else { @term.plain }),
    english: @unseen.around("name"),
    subject,
    roots: [@root.root],
    forms: if @form is some(word) { [@unseen.around(word.plain)] } else { [] },
    verbs: if @verb is some(word) { [@unseen.around(word.plain)] } else { [] },
    adjectives: if @adjective is some(word) { [@unseen.around(word.plain)] } else { [] },
    avoid: if @avoided is some(word) { [@unseen.around(word.plain)] } else { [] },
    note: @note.map(word => @unseen.around(word.name)) else "",
    example: @example.map(word => @unseen.around(word.plain)) else "",
  }
}

// What the twins of one term should open as. It compares the drawn words, and never their text.
fn expected_entry(twins: [(Saved, Entry)]) -> Entry {
  first = twins[0].1
  var entry = Entry { term: first.term, english: first.english, subject: first.subject }
  var notes = List<Text>(), examples = List<Text>()
  for at, (drawn, twin) in twins {
    earlier = twins[..at].map(it => it.0)
    is_own =
      twins.any(it => [some(it.0.term), it.0.form, it.0.verb, it.0.adjective].has(drawn.avoided))
    if earlier.all(it => it.root != drawn.root) { entry.roots.extend(twin.roots) }
    if earlier.all(it => it.form != drawn.form) { entry.forms.extend(twin.forms) }
    if earlier.all(it => it.verb != drawn.verb) { entry.verbs.extend(twin.verbs) }
    if earlier.all(it => it.adjective != drawn.adjective) {
      entry.adjectives.extend(twin.adjectives)
    }

    if earlier.all(it => it.avoided != drawn.avoided) and not is_own {
      entry.avoid.extend(twin.avoid)
    }

    if earlier.all(it => it.note != drawn.note) and twin.note != "" { notes.push(twin.note) }
    if earlier.all(it => it.example != drawn.example) and twin.example != "" {
      examples.push(twin.example)
    }
  }

  Entry { ..entry, note: notes.join(" / "), example: examples.join(" / ") }
}

test "any saved list opens with its look-alikes as one, and can be shared" (saved: List<Saved>) {
  pairs = List.filled_by(saved.size, at => (saved[at], saved[at].entry("Subject {at}")))
  opened = json.decode<Glossary>(json.encode(pairs.map(pair => pair.1)))
  expect opened.entries
    == pairs.group_by(pair => pair.0.term).map((_, twins) => expected_entry(twins))
  expect json.decode<Glossary>(json.encode(opened)) == opened

  imported = Glossary.of(sheet.read(sheet.write(opened.entries), known: opened))
  expect imported.entries.size == opened.entries.size and opened.changes_from(imported).added == 0
}
