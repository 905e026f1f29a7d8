// The glossary that this browser keeps, and the changes that can be made to it.
import storage
import widgets/toasts
import ./rules/entry { Entry, Problem }
import ./rules/glossary { Glossary }
import ./rules/index { Index }
import ./rules/sheet { starter }

const storage_key = "glossary"

live saved = storage.slot(storage_key, Glossary.of(starter))

pub live current = @saved.value
pub live lookup = Index.of(@current.entries)
pub live is_unreadable = @saved.is_unreadable

// Just what the browser has, whether or not it can be read.
pub fn saved_text() -> Text? { Storage.get(:local, storage_key) }

pub fn save(entry: Entry, original: Entry?) fails Problem {
  @saved.change(it => it.save(entry, original))
  report("Saved “{entry.english}”.")
}

pub fn delete(entry: Entry) fails Problem {
  // Another tab may have edited it, and it's that version that Undo should bring back.
  offer_undo(@saved.change(it => it.delete(entry)))
}

action offer_undo(removed: Entry) {
  overlap if running

  if await toasts.show_with_button("Deleted “{removed.english}”.", "Undo") {
    @saved.change(it => it.save(removed, none)) catch _ {
      toasts.show("“{removed.english}” has been added again since, so it was left as it is.")
    }
  }
}

pub fn merge(incoming: Glossary) {
  changes = @current.changes_from(incoming)
  @saved.change(it => it.merge(incoming))
  report("Added {changes.added.with_noun("term", "terms")}, and replaced {changes.replaced}.")
}

pub fn start_over() {
  @saved.set(Glossary.of(starter))
  report("This is the starter glossary again.")
}

// If the browser wouldn't keep a change, the slot says so by itself.
fn report(success: Str) {
  if not @saved.has_failed { toasts.show(success, kind: :success) }
}
