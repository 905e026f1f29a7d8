const file = Entry { term: "ملف", english: "file", subject: "Files" }
const server = Entry { term: "خادم", english: "server", subject: "Network" }

test "an edit replaces its original, even if it renames it" {
  var glossary = Glossary.of([file, server])
  renamed = Entry { ..file, english: "document" }
  glossary.save(renamed, file)
  expect glossary.entries == [server, renamed]
}

test "neither a new entry nor an edit can take the place of another" {
  var glossary = Glossary.of([file, server])
  expect glossary.save(Entry { ..server, english: "SERVER" }, none) fails Problem.duplicate
  expect glossary.save(server, file) fails Problem.duplicate
  expect glossary.entries == [file, server]
}

test "an edit is kept even if its original has been deleted" {
  var glossary = Glossary.of([file, server])
  glossary.remove(file)
  glossary.save(Entry { ..file, note: "Kept." }, file)
  expect glossary.entries.map(entry => entry.note) == ["", "Kept."]
}

test "twins open as one entry, where the first of them was" {
  saved = [Entry { ..file, note: "One." }, server, Entry { ..file, english: "FILE", note: "Two." }]
  expect Glossary.of(saved).entries == [Entry { ..file, note: "One. / Two." }, server]
}

test "a merge replaces twins, and adds the rest" {
  var glossary = Glossary.of([file, server])
  incoming = Glossary.of([Entry { ..file, english: "document" }, Entry { ..file, term: "مِلف" }])
  expect glossary.changes_from(incoming) == Changes { added: 1, replaced: 1 }
  glossary.merge(incoming)
  expect glossary.entries == [server] + incoming.entries
}

test "each subject is listed once, in order" {
  folder = Entry { ..file, term: "مجلد", english: "folder" }
  expect Glossary.of([file, server, folder]).subjects() == ["Files", "Network"]
}
