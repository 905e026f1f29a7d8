// Shares the glossary as a file, or puts it back as it began.
import browser
import icons { Icon }
import uploads
import widgets/dialog
import widgets/toasts
import ../rules/glossary { Glossary }
import ../rules/sheet
import ../store

// A file's text, and its entries as they were first read.
data Import { text: Text, incoming: Glossary }

pub view FileButtons() {
  // An import that would replace entries waits here for a yes.
  var waiting: Import? = none

  action import_file(file: File) {
    queue if running

    text =
      await Files.read_text(file) else return refuse("It isn't UTF-8 text. Save it as “CSV UTF-8”.")
    incoming = read_sheet(text) else return
    if store.current.changes_from(incoming).replaced == 0 {
      store.merge(incoming)
    } else {
      @waiting = Import { text, incoming }
    }
  }

  <button class="ghost" on.click={start_over()}>
    <Icon name={icons.rotate_ccw}/> "Start over"
  </button>
  <uploads.FileButton
    class="ghost"
    accept=".csv,text/csv"
    multiple={false}
    on.files={for file in value { import_file(file) }}
  >
    <Icon name={icons.upload}/>
    "Import CSV"
  </uploads.FileButton>
  <button class="ghost" on.click={export_file()}><Icon name={icons.download}/> "Export CSV"</button>
  if @waiting is some(asked) {
    <ReplaceQuestion
      incoming={asked.incoming}
      on.answer={
        // It's read again, since another tab may have changed a field that the file leaves out.
        if value and read_sheet(asked.text) is some(incoming) { store.merge(incoming) }
        @waiting = none
      }
    />
  }
}

// If the file can't be imported, this says why and returns none.
fn read_sheet(text: Str) -> Glossary? {
  Glossary.of(sheet.read(text, known: store.current)) catch unreadable {
    refuse(unreadable.reason)
    return none
  }
}

fn export_file() {
  entries = store.current.entries.sorted_by(entry => (entry.subject[..], entry.english[..]))
  Files.download(File([sheet.write(entries)], "glossary.csv"))
}

view ReplaceQuestion(incoming: Glossary, on.answer: Bool) {
  live replaced = store.current.changes_from(incoming).replaced

  <dialog.AlertDialog class="confirm" aria-label="Import" on.close={on.answer(false)}>
    <h2>"Replace {@replaced.with_noun("entry", "entries")}?"</h2>
    <p>"Where the file and your glossary differ about a term, the file's version will be kept."</p>
    <div class="confirm-buttons">
      <button on.click={on.answer(false)}>"Cancel"</button>
      <button class="primary" on.click={on.answer(true)}>"Replace"</button>
    </div>
  </dialog.AlertDialog>
}

fn refuse(reason: Str) {
  toasts.show("Nothing was imported. {reason}", kind: :error, duration: 0s)
}

action start_over() {
  skip if running

  is_sure = await dialog.confirm(
    "Go back to the starter glossary?",
    detail: "Your additions and changes will be lost. Export them first if you want to keep them.",
    accept: "Discard my changes",
    is_destructive: true,
  )

  if is_sure { store.start_over() }
}
