test "the starter glossary survives a trip through a file" {
  expect Glossary.of(starter).entries.size == starter_sheet.lines().size - 1
  expect read(write(starter)) == starter
}

test "any entry survives a trip through a file" (draft: Draft) {
  entry = Draft {
    ..draft,
    term: "{draft.term} ملف",
    english: "{draft.english}x",
    roots: "",
  }.entry() catch _ {
    return
  }

  expect read(write([entry])) == [entry]
}

test "a row with an adjective of several words is refused" {
  expect read("term,english,adjectives\nتشفير,encryption,غير مشفّر") fails Unreadable {
    reason: "Row 2: “غير مشفّر” is more than one word. An adjective is one word, and commas go between adjectives.",
  }
}

test "a spreadsheet can't run a cell as a formula" {
  entry = Entry { term: "ملف", english: "=cmd()", subject: "Files" }
  expect not write([entry]).contains(",=cmd")
  expect read(write([entry])) == [entry]
}

test "columns can be missing, empty or in any order" {
  expect read("English;Owner; Term\r\nfile;;ملف\r\n;;\r\n")
    == [Entry { term: "ملف", english: "file", subject: "General" }]
}

fn refusal_of(text: Str) -> Text {
  _ = read(text) catch unreadable { return unreadable.reason }
  panic("it was accepted")
}

test "a refusal names the first stray column that has text, on whichever row" {
  expect refusal_of("English;Owner; Term\r\nfile;Mona;ملف").starts_with("Column 2, “Owner”, has an")
  expect refusal_of("term,english,a,b,c\nملف,file,,,x\nقرص,disk\n,,,y").starts_with("Column 4, “b”")
  expect refusal_of("term,english,note, NOTE\nملف,file,,x").starts_with("Column 4, “NOTE”, repeats")
  expect refusal_of("term,meaning\nملف,file")
    .starts_with("Its first row has to name the columns “term” and “english”. Column 2, “meaning”")
}

test "a list's cell that has only signs is refused" {
  column = each("roots", "forms", "avoid", "verbs", "adjectives")
  expect refusal_of("term,english,{column}\nملف,file,{each("-", "&", "؟، ؟")}")
    == "Row 2 has no word in its “{column}” cell. Write a word there, or leave it empty."
}

test "of two mistakes, a refusal gives the column's, the earlier row's, or the cell's" {
  expect refusal_of("term,english,roots,owner\nمجلد,folder,جل,\nقرص,disk,,Mona")
    == "Column 4, “owner”, has an unknown heading. The headings that can be used, once each, are "
      + "term, english, subject, roots, forms, avoid, note, example, verbs, adjectives."
  expect refusal_of("term,english,roots\nمجلد,folder,جل\nقرص,disk,,Mona")
    == "Row 2: {Problem.bad_root("جل").sentence()}"
  expect refusal_of("term,english,avoid\nمجلد,folder,\nمجلد,Folder,-")
    == "Row 3 has no word in its “avoid” cell. Write a word there, or leave it empty."
}

test "a row of spaces is skipped, but one with a direction mark is refused" {
  expect read("term,english\nمجلد,folder\n , \nقرص,disk").size == 2
  expect refusal_of("term,english\nمجلد,folder\n\u{200f},\nقرص,disk")
    == "Row 3: The term needs at least one word."
}

test "a sheet that can't be read says why" {
  expect read("term,english\nملف,file\n\nخادم,\n") fails Unreadable {
    reason: "Row 4: Give the term's English name.",
  }

  expect read(each("", "ملف,file")) fails Unreadable {
    reason: "Its first row has to name the columns “term” and “english”.",
  }

  expect read("term,english\n\"ملف,file") fails Unreadable { .. }
}

test "a row with more cells than there are columns is refused" {
  expect read("term,english,subject\nمجلد,folder, directory,Files") fails Unreadable {
    reason: "Row 2 has more cells than the first row. Put quotes around a cell that has a comma.",
  }
}

test "a comma that's typed into any cell of an export is refused, wherever it shifts the rest" {
  entry = each(starter[0], Entry { term: "ملف", english: "file", subject: "Files" })
  [names, row] = write([entry]).lines() else panic("there's one row under the names")
  var cells = row.split(',').map(it => "{it}")
  cells[each(0..10)].add(", more")
  expect read("{names}\n{cells.join(",")}") fails Unreadable { .. }
}

// With so few terms and names, two rows are often the same entry.
table Term | usual: Str | other: Str {
  printer  | "طابعة"    | "طابِعه"
  screen   | "شاشة"     | " شاشـة"
}

table English | usual: Str | other: Str {
  printer     | "printer"  | "Printer"
  screen      | "screen"   | "SCREEN"
  monitor     | "monitor"  | "Monitor"
}

data Row { term: Term, english: English, is_respelled: Bool }

fn Row.name(self) -> Str {
  if @is_respelled { @english.other } else { @english.usual }
}

fn Row.line(self, note: Str) -> Text {
  "{if @is_respelled { @term.other } else { @term.usual }},{@name()},{note}"
}

test "an import takes in every row, or names the first that repeats another" (rows: List<Row?>) {
  var text = "term,english,note", notes = List<Text>(), reasons = List<Text>()
  for at, drawn in rows {
    text.add("\n")
    row = drawn else continue
    text.add(row.line("Note {at}"))
    notes.push("Note {at}")
    for before, other in rows[..at] {
      if other is some(earlier) and earlier.term == row.term and earlier.english == row.english {
        reasons.push(
          "Rows {before + 2} and {at + 2} are the same entry, “{earlier.name()}”. Make them one row."
        )
      }
    }

    if reasons.first() is some(reason) {
      expect read(text) fails Unreadable { reason }
    } else {
      expect Glossary.of(read(text)).entries.map(entry => entry.note) == notes
    }
  }
}

table Heading | text: Str        | is_known: Bool {
  english     | "english"        | true
  subject     | "subject"        | true
  roots       | "roots"          | true
  avoid       | "avoid"          | true
  note        | "note"           | true
  verbs       | "verbs"          | true
  unknown     | "words to avoid" | false
  blank       | ""               | false
}

table Padding | text: Str {
  nothing     | ""
  space       | " "
  no_break    | "\u{a0}"
  unseen      | "\u{200f}\u{2060}"
}

type Filling = nothing | word | signs

data Column { heading: Heading, padding: Padding, is_upper: Bool, upper: Filling, lower: Filling }

fn Column.title(self) -> Text {
  text = if @is_upper { @heading.text.upper_ascii() } else { "{@heading.text}" }
  "{@padding.text}{text}{@padding.text}"
}

// The word is a root too, and no other column has it.
fn Filling.text(self, at: Int) -> Text {
  match self {
    :nothing => ""
    :word => "ح ذ {"بتجدرز".char_list()[at]}"
    :signs => "?".repeat(at + 1)
  }
}

type Columns = List<Column> where it.size <= 6

test "an import keeps the text of every cell, or says which it can't" (drawn: Columns) {
  var lines: List<Text> = ["term,english", "ملف,file", "قرص,disk"]
  var used: List<Heading> = [:english]
  var stray: Int? = none, has_wordless_list = false
  for at, column in drawn {
    lines[0].add(",{column.title()}")
    lines[1].add(",{column.padding.text}{column.upper.text(at)}")
    lines[2].add(",{column.lower.text(at)}")
    fillings = [column.upper, column.lower]
    is_usable = column.heading.is_known and not used.has(column.heading)
    if not is_usable and fillings != [:nothing, :nothing] and stray is none { stray = at + 3 }
    if column.heading is :roots | :avoid | :verbs and fillings.has(:signs) {
      has_wordless_list = true
    }

    used.push(column.heading)
  }

  entries = read(lines.join("\n")) catch refusal {
    match stray {
      some(number) => expect refusal.reason.starts_with("Column {number}")
      none => expect has_wordless_list and refusal.reason.contains("has no word")
    }

    return
  }

  expect stray is none
  exported = read_rows(write(entries))
  for at, column in drawn {
    for row, filling in [column.upper, column.lower] {
      if filling == :nothing { continue }
      place = export_headings.find("{column.heading.text}") else panic("there's no stray column")
      expect look_of(exported[row + 1][place]) == filling.text(at)
    }
  }
}
