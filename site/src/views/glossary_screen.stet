// The whole glossary, as a table.
import fields
import icons { Icon }
import extra/data_table { DataTable }
import ../rules/entry { Entry }
import ../store
import ./editor { EditButton, add_entry }
import ./file_buttons { FileButtons }
import ./text { Phrase }

// The table sorts and filters by text, so an entry's lists are written out.
data Row { position: Int, term: Text, english: Text, subject: Text, roots: Text, avoid: Text }
Row is fields.Fields

fn rows_of(entries: [Entry]) -> List<Row> {
  List.filled_by(entries.size, position => {
    draft = entries[position].draft()
    Row {
      position,
      term: draft.term,
      english: draft.english,
      subject: draft.subject,
      roots: draft.roots,
      avoid: draft.avoid,
    }
  })
}

pub view GlossaryScreen() {
  live entries = store.current.entries
  live columns = [
    data_table.column("english", "English"),
    data_table.column("term", "Agreed term"),
    data_table.column("roots", "Roots"),
    data_table.column("avoid", "Words to avoid", sortable: false),
    data_table.column("subject", "Subject", filter: true),
    data_table.actions_column("Edit"),
  ]
  live table =
    data_table.table(rows_of(@entries), row => "{row.position}", @columns, default_sort: "english")

  <div class="screen">
    <header>
      <hgroup>
        <h2>"Your glossary"</h2>
        <p>"{@entries.size.with_noun("term", "terms")}, kept in this browser."</p>
      </hgroup>
      <div class="row">
        <FileButtons/>
        <button class="primary" on.click={add_entry()}>
          <Icon name={icons.plus}/> "Add a term"
        </button>
      </div>
    </header>
    <div class="sheet entries">
      <DataTable table={@table} label="Terms" empty="The glossary is empty. Add a term to begin.">
        view cell(row, field) { <Cell row={row} field={field}/> }
      </DataTable>
    </div>
  </div>
}

view Cell(row: Row, field: Str) {
  match field {
    "english" => <span class="english">{row.english}</span>
    "term" => <a class="term" href="/?q={row.term}"><Phrase text={row.term}/></a>
    "roots" => <span class="roots"><Phrase text={row.roots}/></span>
    "avoid" => <span class="muted"><Phrase text={row.avoid}/></span>
    "subject" => <span class="badge">{row.subject}</span>
    else => if store.current.entries.get(row.position) is some(entry) {
      <EditButton entry={entry}/>
    }
  }
}
