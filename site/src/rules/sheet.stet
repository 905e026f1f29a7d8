// Reads and writes the glossary as CSV, so that a team can share it or edit it in a spreadsheet.
import csv
import ./entry { Draft, Entry, Identity, Problem, look_of }
import ./glossary { Glossary }

pub data Unreadable { reason: Text }

// Without this at its start, Excel doesn't read a file as UTF-8.
const byte_order_mark = "\u{feff}"

const starter_sheet: Str = embed "starter.csv"

// What a first visit starts with.
pub const starter: List<Entry> = read(starter_sheet) catch _ { panic("the starter is valid") }

// An export has a column for each of these, in this order, with its name as the heading.
type Field = term | english | subject | roots | forms | avoid | note | example | verbs | adjectives

fn text_in(draft: Draft, field: Field) -> edit Text {
  match field {
    :term => draft.term
    :english => draft.english
    :subject => draft.subject
    :roots => draft.roots
    :forms => draft.forms
    :avoid => draft.avoid
    :note => draft.note
    :example => draft.example
    :verbs => draft.verbs
    :adjectives => draft.adjectives
  }
}

pub fn write(entries: [Entry]) -> Text {
  var writer = csv.Writer.for_people(',')
  writer.write_row(export_headings)
  for entry in entries {
    draft = entry.draft()
    writer.write_row(Field.all.map(field => text_in(draft, field)))
  }

  "{byte_order_mark}{writer.take_text()}"
}

const export_headings: List<Text> = Field.all.map(field => "{field.name}")

// One bad row refuses the whole sheet, so that an import is never left half done. Where a row has
// no cell for a field, its entry keeps what it has in the `known` glossary.
pub fn read(text: Str, known: Glossary = Glossary.of([])) -> List<Entry> fails Unreadable {
  rows = read_rows(text.trim_prefix(byte_order_mark)) catch e {
    fail Unreadable { reason: "It isn't valid CSV ({e})." }
  }

  entries_in(rows, known.by_identity())
}

fn read_rows(text: Str) -> List<List<Text>> {
  var reader = csv.reader_with_blank_lines(text, csv.guess_separator(text))
  reader.read_all()
}

data FirstSeen { row_number: Int, english: Text }

fn entries_in(rows: [List<Text>], known: Map<Identity, Entry>) -> List<Entry> fails Unreadable {
  // Each row that isn't blank is an entry of its own, so none can take the place of another.
  claim if succeeds {
    result.size == rows[1..].count(row => not is_only_spaces(row))
  }

  claim if succeeds {
    every later in 0..result.size {
      every earlier in 0..later { not result[earlier].is_twin_of(result[later]) }
    }
  }

  // No text is in a column that isn't read.
  claim if succeeds {
    every row in rows[1..] {
      every at in 0..row.size {
        if has_text(row[at]) { is_read(rows[0], at) }
      }
    }
  }

  fields = checked_fields(rows)
  var entries = List<Entry>(), seen = Map<Identity, FirstSeen>()
  for index, row in rows {
    invariant entries.size == rows[1..max(index, 1)].count(it => not is_only_spaces(it))
    invariant every it in entries { seen.has(it.identity()) }
    invariant every it in rows[1..max(index, 1)] { is_only_spaces(it) or it.size <= fields.size }

    if index == 0 or is_only_spaces(row) { continue }
    entry = checked_entry(row, index + 1, fields, known)
    identity = entry.identity()
    if seen.get(identity) is some(first) {
      both = "Rows {first.row_number} and {index + 1}"
      fail Unreadable { reason: "{both} are the same entry, “{first.english}”. Make them one row." }
    }

    seen[identity] = FirstSeen { row_number: index + 1, english: entry.english }
    entries.push(entry)
  }

  entries
}

// The column has one of the export's headings, and is the first that has it.
spec fn is_read(headings: [Text], at: Int) -> Bool {
  at < headings.size
    and field_for(headings[at]) is not none
    and every earlier in 0..at { field_for(headings[earlier]) != field_for(headings[at]) }
}

fn field_for(heading: Str) -> Field? { Field.from_name(look_of(heading).lower_ascii()) }

// A cell with nothing to see is empty, since nobody could find what to take out of it.
fn has_text(cell: Str) -> Bool { not cell.is_blank() and not look_of(cell).is_empty() }

// Such a row is skipped. This is stricter than having no text, since a row that isn't skipped can't
// be lost: one with just a direction mark is read, and refused by its number for having no term.
fn is_only_spaces(row: [Text]) -> Bool { row.all(cell => cell.is_blank()) }

// The field that each column is read into. One that has none may have no text.
fn checked_fields(rows: [List<Text>]) -> List<Field?> fails Unreadable {
  claim if succeeds { not rows.is_empty() and result.size == rows[0].size }
  claim if succeeds {
    every row in rows[1..] {
      every at in 0..min(row.size, result.size) {
        if has_text(row[at]) { is_read(rows[0], at) }
      }
    }
  }

  headings = rows.first() else []
  fields = fields_under(headings)
  var mistakes = List<Text>()
  if not fields.has(some(:term)) or not fields.has(some(:english)) {
    mistakes.push("Its first row has to name the columns “term” and “english”.")
  }

  if first_stray_column(fields, rows) is some(at) { mistakes.push(why_stray(at, headings[at])) }
  if not mistakes.is_empty() { fail Unreadable { reason: mistakes.join(" ") } }
  fields
}

// A column has no field if its heading is unknown, or repeats an earlier one.
fn fields_under(headings: [Text]) -> List<Field?> {
  claim result.size == headings.size
  claim every at in 0..result.size { (result[at] is not none) == is_read(headings, at) }

  named = headings.map(heading => field_for(heading))
  List.filled_by(named.size, at => if named[..at].has(named[at]) { none } else { named[at] })
}

// A stray column has text in it, and no field.
fn first_stray_column(fields: [Field?], rows: [List<Text>]) -> Size? {
  claim if result is none and not rows.is_empty() {
    every row in rows[1..] {
      every at in 0..min(row.size, fields.size) {
        if has_text(row[at]) { fields[at] is not none }
      }
    }
  }

  for at, field in fields {
    if field is not none { continue }
    if rows[1..].any(row => row.get(at) is some(text) and has_text(text)) { return at }
  }

  none
}

fn why_stray(at: Size, heading: Str) -> Text {
  fault = if not has_text(heading) {
    " has text but no heading"
  } else if field_for(heading) is not none {
    ", “{look_of(heading)}”, repeats an earlier heading"
  } else {
    ", “{look_of(heading)}”, has an unknown heading"
  }

  usable = export_headings.join(", ")
  "Column {at + 1}{fault}. The headings that can be used, once each, are {usable}."
}

fn checked_entry(row: [Text], number: Int, fields: [Field?], known: Map<Identity, Entry>) -> Entry
    fails Unreadable {
  claim if succeeds { row.size <= fields.size }

  if row.size > fields.size {
    advice = "Put quotes around a cell that has a comma."
    fail Unreadable { reason: "Row {number} has more cells than the first row. {advice}" }
  }

  entry = entry_of(row, fields, known) catch problem {
    fail Unreadable { reason: "Row {number}: {problem.sentence()}" }
  }

  if wordless_field(row, fields, entry.draft()) is some(field) {
    advice = "Write a word there, or leave it empty."
    fail Unreadable { reason: "Row {number} has no word in its “{field.name}” cell. {advice}" }
  }

  entry
}

fn entry_of(row: [Text], fields: [Field?], known: Map<Identity, Entry>) -> Entry fails Problem {
  alone = filled_in(Draft {}, row, fields).entry()
  twin = known.get(alone.identity()) else return alone
  filled_in(twin.draft(), row, fields).entry()
}

fn filled_in(take draft: Draft, row: [Text], fields: [Field?]) -> Draft {
  for at, cell in row {
    if fields[at] is some(field) { text_in(edit draft, field) = csv.unescape_formula(cell) }
  }

  draft
}

// A list keeps only the items that have a word, so a cell such as "?" would leave nothing behind.
fn wordless_field(row: [Text], fields: [Field?], kept: Draft) -> Field? {
  var wordless = List<Field>()
  for at, cell in row {
    field = fields[at] else continue
    if text_in(kept, field).is_empty() and has_text(csv.unescape_formula(cell)) {
      wordless.push(field)
    }
  }

  wordless.min_by(field => Int(field))
}
