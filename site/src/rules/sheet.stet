// Reads and writes the glossary as CSV, so that a team can share it or edit it in a spreadsheet.
import csv
import ./entry { Draft, Entry, Identity, Problem, visible }
import ./glossary { Glossary }

pub data Unreadable { reason: Text }

// Without this at its start, Excel doesn't read a file as UTF-8.
const byte_order_mark = "\u{feff}"

const starter_sheet: Str = embed "starter.csv"

// What a first visit starts with.
pub const starter: List<Entry> = read(starter_sheet) catch _ { panic("the starter is valid") }

// One bad row refuses the whole sheet, so that an import is never left half done. Where a row has
// no cell for a field, its entry keeps what it has in the `known` glossary.
pub fn read(text: Str, known: Glossary = Glossary.of([])) -> List<Entry> fails Unreadable {
  rows = read_rows(text.trim_prefix(byte_order_mark)) catch e {
    fail Unreadable { reason: "It isn't valid CSV ({e})." }
  }

  entries_in(rows, known.by_identity())
}

data FirstSeen { row_number: Int, english: Text }

fn entries_in(rows: [List<Text>], known: Map<Identity, Entry>) -> List<Entry> fails Unreadable {
  // Each row that isn't blank is an entry of its own, so none can take the place of another.
  claim if succeeds { result.size == rows[1..].count(row => not is_blank(row)) }
  claim if succeeds {
    every later in 0..result.size {
      every earlier in 0..later { not result[earlier].is_twin_of(result[later]) }
    }
  }

  // No text is in a column that isn't read.
  claim if succeeds {
    every row in rows[1..] {
      every at in 0..row.size {
        if has_text(row[at]) { is_read(rows[0], at) }
      }
    }
  }

  names = (rows.first() else []).map(name => name_of(name))
  var mistakes = List<Text>()
  if not names.has("term") or not names.has("english") {
    mistakes.push("Its first row has to name the columns “term” and “english”.")
  }

  if first_stray_column(names, rows) is some(at) { mistakes.push(why_stray(at, rows[0][at])) }
  if not mistakes.is_empty() { fail Unreadable { reason: mistakes.join(" ") } }

  var entries = List<Entry>(), seen = Map<Identity, FirstSeen>()
  for index, row in rows {
    invariant entries.size == rows[1..max(index, 1)].count(it => not is_blank(it))
    invariant every it in entries { seen.has(it.identity()) }
    invariant every it in rows[1..max(index, 1)] { is_blank(it) or it.size <= names.size }

    if index == 0 or is_blank(row) { continue }
    if row.size > names.size {
      advice = "Put quotes around a cell that has a comma."
      fail Unreadable { reason: "Row {index + 1} has more cells than the first row. {advice}" }
    }

    entry = entry_of(names, row, known) catch problem {
      fail Unreadable { reason: "Row {index + 1}: {problem.sentence()}" }
    }

    if wordless_column(names, row, entry) is some(column) {
      advice = "Write a word there, or leave it empty."
      fail Unreadable { reason: "Row {index + 1} has no word in its “{column}” cell. {advice}" }
    }

    identity = entry.identity()
    if seen.get(identity) is some(first) {
      both = "Rows {first.row_number} and {index + 1}"
      fail Unreadable { reason: "{both} are the same entry, “{first.english}”. Make them one row." }
    }

    seen[identity] = FirstSeen { row_number: index + 1, english: entry.english }
    entries.push(entry)
  }

  entries
}

// The column has one of the export's headings, and is the first that has it.
spec fn is_read(headings: [Text], at: Int) -> Bool {
  at < headings.size
    and columns.has(name_of(headings[at]))
    and every earlier in 0..at { name_of(headings[earlier]) != name_of(headings[at]) }
}

fn name_of(heading: Str) -> Text { visible(heading).lower_ascii() }

fn has_text(cell: Str) -> Bool { not cell.is_blank() and not visible(cell).is_empty() }

// A stray column has text in it, under a heading that isn't read.
fn first_stray_column(names: [Text], rows: [List<Text>]) -> Size? {
  claim if result is none and not rows.is_empty() {
    every row in rows[1..] {
      every at in 0..min(row.size, names.size) {
        if has_text(row[at]) { is_usable(names, at) }
      }
    }
  }

  for at in 0..names.size {
    if is_usable(names, at) { continue }
    if rows[1..].any(row => row.get(at) is some(text) and has_text(text)) { return at }
  }

  none
}

fn is_usable(names: [Text], at: Int) -> Bool {
  columns.has(names[at]) and not names[..at].has(names[at])
}

fn why_stray(at: Size, heading: Str) -> Text {
  fault = if not has_text(heading) {
    " has text but no heading"
  } else if columns.has(name_of(heading)) {
    ", “{visible(heading)}”, repeats an earlier heading"
  } else {
    ", “{visible(heading)}”, has an unknown heading"
  }

  "Column {at + 1}{fault}. The headings that can be used, once each, are {columns.join(", ")}."
}

// A list keeps only the items that have a word, so a cell such as "?" would leave nothing behind.
fn wordless_column(names: [Text], row: [Text], entry: Entry) -> Text? {
  for at, field in row_of(entry) {
    if field.is_empty() and cell(names, row, columns[at]) is some(text) and has_text(text) {
      return columns[at]
    }
  }

  none
}

fn is_blank(row: [Text]) -> Bool { row.all(cell => cell.is_blank()) }

fn read_rows(text: Str) -> List<List<Text>> {
  var reader = csv.reader_with_blank_lines(text, csv.guess_separator(text))
  reader.read_all()
}

const columns: List<Text> = [
  "term", "english", "subject", "roots", "forms", "avoid", "note", "example", "verbs", "adjectives",
]

fn entry_of(names: [Text], row: [Text], known: Map<Identity, Entry>) -> Entry fails Problem {
  alone = draft_of(names, row, Draft {}).entry()
  twin = known.get(alone.identity()) else return alone
  draft_of(names, row, twin.draft()).entry()
}

fn draft_of(names: [Text], row: [Text], kept: Draft) -> Draft {
  Draft {
    term: cell(names, row, "term") else kept.term,
    english: cell(names, row, "english") else kept.english,
    subject: cell(names, row, "subject") else kept.subject,
    roots: cell(names, row, "roots") else kept.roots,
    forms: cell(names, row, "forms") else kept.forms,
    avoid: cell(names, row, "avoid") else kept.avoid,
    note: cell(names, row, "note") else kept.note,
    example: cell(names, row, "example") else kept.example,
    verbs: cell(names, row, "verbs") else kept.verbs,
    adjectives: cell(names, row, "adjectives") else kept.adjectives,
  }
}

fn cell(names: [Text], row: [Text], column: Text) -> Text? {
  csv.unescape_formula(try row.get(try names.find(column)))
}

pub fn write(entries: [Entry]) -> Text {
  var writer = csv.Writer.for_people(',')
  writer.write_row(columns)
  for entry in entries { writer.write_row(row_of(entry)) }
  "{byte_order_mark}{writer.take_text()}"
}

// The entry's cells, in the order of `columns`.
fn row_of(entry: Entry) -> List<Text> {
  Draft { term, english, subject, roots, forms, avoid, note, example, verbs, adjectives } =
    entry.draft()
  [term, english, subject, roots, forms, avoid, note, example, verbs, adjectives]
}
