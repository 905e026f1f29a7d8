// The glossary that this browser keeps, and the changes that can be made to it.
import storage
import widgets/toasts
import ./rules/entry { Entry, Problem }
import ./rules/index { Index }
import ./rules/sheet { starter }

live saved = storage.slot("glossary", starter)

pub live glossary = @saved.value
pub live lookup = Index.of(@glossary.entries)
pub live is_unreadable = @saved.is_unreadable

pub fn save(entry: Entry, original: Entry?) fails Problem {
  @saved.change(it => it.save(entry, original))
  report("Saved “{entry.english}”.")
}

pub action delete(entry: Entry) {
  overlap if running

  // Another tab may have edited it, and it's that version that Undo should bring back.
  removed = copy (@glossary.twin_of(entry) else return)
  @saved.change(it => it.remove(removed))
  if await toasts.show_with_button("Deleted “{removed.english}”.", "Undo") {
    @saved.change(it => it.save(removed, none)) catch _ {
      toasts.show("“{removed.english}” has been added again since, so it was left as it is.")
    }
  }
}

// If the browser wouldn't keep a change, the slot says so by itself.
fn report(success: Str) {
  if not @saved.has_failed { toasts.show(success, kind: :success) }
}
