// Reads and writes the glossary as CSV, so that a team can share it or edit it in a spreadsheet.
import csv
import ./entry { Draft, Entry }

pub data Unreadable { reason: Text }

// Without this at its start, Excel doesn't read a file as UTF-8.
const byte_order_mark = "\u{feff}"

const starter_sheet: Str = embed "starter.csv"

// What a first visit starts with.
pub const starter: List<Entry> = read(starter_sheet) catch _ { panic("the starter is valid") }

// One bad row refuses the whole sheet, so that an import is never left half done.
pub fn read(text: Str) -> List<Entry> fails Unreadable {
  rows = read_rows(text.trim_prefix(byte_order_mark)) catch e {
    fail Unreadable { reason: "It isn't valid CSV ({e})." }
  }

  names = (rows.first() else []).map(name => name.trim().lower_ascii())
  if not names.has("term") or not names.has("english") {
    fail Unreadable { reason: "Its first row has to name the columns “term” and “english”." }
  }

  var entries = List<Entry>()
  for index, row in rows {
    if index == 0 or row.all(cell => cell.is_blank()) { continue }
    entry = draft_of(names, row).entry() catch problem {
      fail Unreadable { reason: "Row {index + 1}: {problem.sentence()}" }
    }

    entries.push(entry)
  }

  entries
}

fn read_rows(text: Str) -> List<List<Text>> {
  var reader = csv.reader_with_blank_lines(text, csv.guess_separator(text))
  reader.read_all()
}

const columns: List<Text> = [
  "term", "english", "subject", "roots", "forms", "avoid", "note", "example",
]

fn draft_of(names: [Text], row: [Text]) -> Draft {
  Draft {
    term: cell(names, row, "term"),
    english: cell(names, row, "english"),
    subject: cell(names, row, "subject"),
    roots: cell(names, row, "roots"),
    forms: cell(names, row, "forms"),
    avoid: cell(names, row, "avoid"),
    note: cell(names, row, "note"),
    example: cell(names, row, "example"),
  }
}

// A column that's left out counts as blank.
fn cell(names: [Text], row: [Text], column: Text) -> Text {
  at = names.find(column) else return ""
  csv.unescape_formula(row.get(at) else "")
}

pub fn write(entries: [Entry]) -> Text {
  var writer = csv.Writer.for_people(',')
  writer.write_row(columns)
  for entry in entries {
    Draft { term, english, subject, roots, forms, avoid, note, example } = entry.draft()
    writer.write_row([term, english, subject, roots, forms, avoid, note, example])
  }

  "{byte_order_mark}{writer.take_text()}"
}
