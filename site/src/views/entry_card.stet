// One result, with the reason that it was found.
import icons { Icon }
import widgets/toasts
import ../rules/entry { Entry }
import ../rules/highlight { Mark, example_marks, term_marks }
import ../rules/passage { direction_of }
import ../rules/matches { Match }
import ../rules/occurrence { Occurrence }
import ../rules/roots { spaced }
import ./editor { EditButton }
import ./text { Phrase }

pub view EntryCard(found: Match) {
  entry = found.entry
  is_direct = found.basis is :whole(_)

  <li class="entry sheet" class.direct={is_direct}>
    <div class="names">
      <h4 class="english">{entry.english}</h4>
      <p class="term"><Phrase text={entry.term} marks={term_marks(found)}/></p>
    </div>
    if not entry.note.is_empty() { <p class="note"><Phrase text={entry.note}/></p> }
    <Reason found={found}/>
    if is_direct and not entry.example.is_empty() {
      <p class="example" dir={direction_of(entry.example)}>
        <Phrase text={entry.example} marks={example_marks(entry)}/>
      </p>
    }
    <footer>
      <span class="badge subject">{entry.subject}</span>
      for root in entry.roots {
        <span class="badge root"><Phrase text={spaced(root)}/></span>
      }
      if is_direct and not entry.forms.is_empty() {
        <span class="forms">"Also " <Phrase text={entry.forms.join("، ")}/></span>
      }
      if is_direct and not entry.verbs.is_empty() {
        <span class="verbs">"Verbs " <Phrase text={entry.verbs.join("، ")}/></span>
      }
      if is_direct and not entry.adjectives.is_empty() {
        <span class="adjectives">"Adjectives " <Phrase text={entry.adjectives.join("، ")}/></span>
      }
      <span class="buttons">
        <button
          class="ghost icon small"
          aria-label="Copy {entry.term}"
          data-tip="Copy the term"
          on.click={copy_term(entry)}
        >
          <Icon name={icons.files}/>
        </button>
        <EditButton entry={entry}/>
      </span>
    </footer>
  </li>
}

// Says what the highlight in the term can't, which is when some other name matched.
view Reason(found: Match) {
  match found.basis {
    :whole(occurrence) => <WholeReason entry={found.entry} occurrence={occurrence}/>
    :shared_word(name, word) => if name.kind != :term {
      <p class="reason">
        "Found in "
        <Phrase text={name.text} marks={[Mark { span: name.words[word].span, tone: :stem }]}/>
        if name.kind == :avoided { ", which isn't the agreed term" }
      </p>
    }
    :shared_root(_) => {}
  }
}

view WholeReason(entry: Entry, occurrence: Occurrence) {
  name = occurrence.name

  if name.kind == :avoided {
    <p class="reason advice">
      <Icon name={icons.triangle_alert}/>
      <span>
        "Write " <Phrase text={entry.term}/> " in place of " <Phrase text={name.text}/> "."
      </span>
    </p>
  }
  if name.kind is :form | :verb | :adjective {
    <p class="reason">"Found by its {name.kind.name} " <Phrase text={name.text}/> "."</p>
  }
  for i, word in occurrence.missing_articles() key i {
    <p class="reason">"The glossary writes " <Phrase text={word}/> " with the article."</p>
  }
  for respelling in occurrence.respellings() key "{respelling.typed}{respelling.agreed}" {
    <p class="reason">
      "Your "
      <Phrase text="{respelling.typed}"/>
      " is written "
      <Phrase text="{respelling.agreed}"/>
      " in the glossary."
    </p>
  }
}

action copy_term(entry: Entry) {
  restart if running

  if await Clipboard.write(entry.term) {
    toasts.show("Copied the term for “{entry.english}”.", kind: :success)
  } else {
    toasts.show("This browser wouldn't copy it.", kind: :error)
  }
}
