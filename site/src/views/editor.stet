// The dialog in which an entry is added, changed or deleted.
import icons { Icon }
import router
import text_search
import widgets/combobox
import widgets/dialog
import ../rules/entry { Draft, Entry, Problem, items_of }
import ../rules/letters { letters_of }
import ../rules/name { words_of }
import ../rules/passage { direction_of }
import ../rules/relatives { suggested_roots }
import ../rules/roots { spaced }
import ../store
import ./text { Phrase }

// `original` is none for a new entry.
data Editing { original: Entry?, first_draft: Draft }

var editing: Editing? = none

pub fn add_entry(term: Str = "") {
  @editing = Editing { original: none, first_draft: Draft { term } }
}

fn edit_entry(entry: Entry) {
  @editing = Editing { original: entry, first_draft: entry.draft() }
}

pub view EditButton(entry: Entry) {
  <button
    class="ghost icon small"
    aria-label="Edit {entry.english}"
    data-tip="Edit"
    on.click={edit_entry(entry)}
  >
    <Icon name={icons.pencil}/>
  </button>
}

pub view Editor() {
  if @editing is some(opened) {
    <EntryForm original={opened.original} first_draft={opened.first_draft}/>
  }
}

view EntryForm(original: Entry?, first_draft: Draft) {
  var draft = copy first_draft
  var replaced = copy original  // The latest version that's in the draft, until the entry is gone.
  var problem: Problem? = none
  live title = if original is none { "Add a term" } else { "Edit the term" }

  fn save() {
    store.save(@draft.entry(), @replaced) catch refusal { return stay_open(refusal) }
    @editing = none
  }

  fn delete(entry: Entry) {
    store.delete(entry) catch refusal { return stay_open(refusal) }
    @editing = none
  }

  fn stay_open(refusal: Problem) {
    if refusal is :outdated(newer) and @replaced is some(older) {
      @draft = @draft.with_changes(older.draft(), newer.draft())
      @replaced = newer
    }

    if refusal is :gone { (@replaced, @problem) = (none, none) } else { @problem = refusal }
  }

  task guard_the_draft {
    run while @draft != first_draft

    await router.ask_before_leaving("Leave without saving this term?")
  }

  action cancel() {
    skip if running

    if @draft == first_draft
        or await dialog.confirm(
          "Discard your changes?",
          accept: "Discard",
          decline: "Keep editing",
        ) {
      @editing = none
    }
  }

  <dialog.AlertDialog class="editor" aria-label={@title} on.close={cancel()}>
    <form on.submit={save()} on.input={@problem = none}>
      <h2>{@title}</h2>
      <Fields draft={edit @draft}/>
      // This stays for as long as Save would add. Its focus brings it into view on a small screen.
      if original is not none and @replaced is none {
        <p class="alert warning" role="alert" tabindex="-1" autofocus>{Problem.gone.sentence()}</p>
      }
      if @problem is some(refusal) {
        <p class="alert danger" role="alert">{refusal.sentence()}</p>
      }
      <footer>
        if original is some(entry) {
          <button type="button" class="ghost danger delete" on.click={delete(entry)}>
            "Delete"
          </button>
        }
        <button type="button" on.click={cancel()}>"Cancel"</button>
        <button class="primary">"Save"</button>
      </footer>
    </form>
  </dialog.AlertDialog>
}

view Fields(edit draft: Draft) {
  <div class="fields">
    <Field
      label="Agreed term"
      hint="Leave off its opening article, and write any hamza."
      text={edit @draft.term}
      autofocus
    />
    <label>"English" <input value={edit @draft.english}/></label>
    <div>
      <Field label="Roots" text={edit @draft.roots}/>
      <RootSuggestions term={@draft.term} roots={edit @draft.roots}/>
    </div>
    <SubjectField subject={edit @draft.subject}/>
    <Field
      label="Other forms"
      hint="Such as a broken plural. Put commas between them."
      text={edit @draft.forms}
    />
    <Field
      label="Words to avoid"
      hint="A search for one points to the agreed term."
      text={edit @draft.avoid}
    />
    <Field
      label="Verbs"
      hint="As for “he”, in the past and the present. Put commas between them."
      text={edit @draft.verbs}
    />
    <Field
      label="Adjectives"
      hint="One word each, in the masculine. Put commas between them."
      text={edit @draft.adjectives}
    />
    <label class="across">"Definition" <input dir="auto" value={edit @draft.note}/></label>
    <div class="across"><Field label="Example message" text={edit @draft.example}/></div>
  </div>
}

// A field that's expected to hold Arabic.
view Field(label: Str, edit text: Text, hint: Str = "", ...input) {
  <label>
    {label}
    <input
      class="arabic"
      dir={if @text.is_blank() { "rtl" } else { direction_of(@text) }}
      aria-label={label}
      spellcheck="false"
      value={edit @text}
      ...
    />
    if not hint.is_empty() { <small>{hint}</small> }
  </label>
}

view RootSuggestions(term: Str, edit roots: Text) {
  live given = items_of(@roots)
  live suggestions = suggested_roots(store.lookup, term)
    .map(root => spaced(root))
    .filter(root => not @given.has(root))

  // A word has just one root.
  if @given.size >= words_of(letters_of(term)).size { return }
  <p class="suggestions">
    if not @suggestions.is_empty() { <small>"Perhaps"</small> }
    for root in @suggestions {
      <button
        type="button"
        class="small"
        aria-label="Add the root {root}"
        on.click={@roots = if @roots.is_blank() { root } else { "{@roots}، {root}" }}
      >
        <Phrase text={root}/>
      </button>
    }
  </p>
}

view SubjectField(edit subject: Text) {
  live known = store.current.subjects().filter(it => text_search.contains(it, @subject))

  <label>
    "Subject"
    <combobox.Combobox
      text={@subject}
      options={@known}
      no_options=""
      placeholder="General"
      on.input={@subject = value}
      on.pick={@subject = value}
    >
      view row(option) { {option} }
    </combobox.Combobox>
  </label>
}
