// A pasted message, with its terms highlighted. Any word of it can be picked to look up.
import icons { Icon }
import ../rules/entry { Entry }
import ../rules/highlight { Mark, mention_marks, runs }
import ../rules/letters { Span }
import ../rules/mention { Mention }
import ../rules/passage { Passage }
import ../store
import ./text { Phrase, Runs }

pub view Message(
  passage: Passage,
  direction: Literal,
  mentioned: List<Mention>,
  word: Size,
  on.pick: Size,
) {
  live marks = mention_marks(passage, mentioned)

  <section class="message sheet" aria-label="Message">
    <h2 class="caption">"Pick any word to look it up"</h2>
    <p class="text arabic" dir={direction}>
      for at, shown in passage.words key at {
        {passage.gap_before(at)}
        <Word
          passage={passage}
          span={shown.span}
          marks={@marks}
          is_picked={at == word}
          on.pick={on.pick(at)}
        />
      }
      {passage.gap_before(passage.words.size)}
    </p>
    if not mentioned.is_empty() {
      <ul class="terms" dir={direction} aria-label="Terms in this message">
        for mention in mentioned key mention.occurrence.first_word {
          first = mention.occurrence.first_word
          <Term
            mention={mention}
            is_picked={first <= word < first + mention.occurrence.size()}
            on.pick={on.pick(first)}
          />
        }
      </ul>
    }
  </section>
}

// A <button> is laid out as one neutral box, so the Latin words in an Arabic message would come out
// backward. A <span> leaves its letters in the flow of the text.
view Word(passage: Passage, span: Span, marks: [Mark], is_picked: Bool, on.pick) {
  <span
    class="word"
    role="button"
    tabindex="0"
    aria-pressed={is_picked}
    on.click={on.pick()}
    on.keydown.enter={on.pick()}
    on.keydown.space.prevent={on.pick()}
  >
    <Runs runs={runs(passage.letters, span, marks)}/>
  </span>
}

view Term(mention: Mention, is_picked: Bool, on.pick) {
  <li>
    <button class="plain" aria-pressed={is_picked} on.click={on.pick()}>
      for position in mention.entries() {
        entry = store.lookup.entries.get(position) else continue
        <Meaning entry={entry} avoided={mention.avoided_for(position)}/>
      }
    </button>
  </li>
}

view Meaning(entry: Entry, avoided: Text?) {
  <span class="meaning">
    <span class="agreed"><Phrase text={entry.term}/></span>
    <span class="gloss" dir="ltr">{entry.english}</span>
    if avoided is some(word) {
      <span class="instead" dir="ltr">
        <Icon name={icons.triangle_alert}/> "not " <Phrase text={word}/>
      </span>
    }
  </span>
}
