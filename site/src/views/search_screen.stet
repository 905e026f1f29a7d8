import icons { Icon }
import ../rules/letters { unshaped }
import ../rules/mention { mentions }
import ../rules/passage { Passage, direction_of, first_part, first_words }
import ../rules/roots { unspaced }
import ../rules/search { search }
import ../store
import ./message { Message }
import ./results { Results }
import ./welcome { Welcome }

// A message is read again at every key press, so a pasted log mustn't be read in full.
const most_words = 200
const most_bytes = 10_000

pub view SearchScreen(query: Str, on.search: Text) {
  live start = "{first_part(query, most_bytes)}"
  live plain = unshaped(@start)
  live text = first_words(@plain, most_words)
  live passage = Passage.of(unspaced(@text))
  live direction = direction_of(@text)

  <div class="screen">
    <SearchBox query={query} direction={@direction} on.search={on.search(value)}/>
    if @plain != @start {
      <p class="notice">
        "Some letters came in special codes, as from a PDF, and are read as ordinary ones."
      </p>
    }
    if @text != @plain {
      <p class="notice">"Only the first {most_words} words are read."</p>
    } else if @start != query {
      <p class="notice">"This is too long, so only its start is read."</p>
    }
    if not @passage.words.is_empty() {
      // The key drops the chosen word and the filters of one search when the next begins.
      <Findings key={query} passage={@passage} direction={@direction}/>
    } else if query.is_blank() {
      <Welcome/>
    } else {
      <p class="notice">"There's no word here to look up."</p>
    }
  </div>
}

view Findings(passage: Passage, direction: Literal) {
  var picked: Size? = none
  live mentioned = mentions(store.lookup, passage)
  live word = @picked else @mentioned.first()?.occurrence.first_word else 0
  live found = search(store.lookup, passage, @word)

  if passage.words.size > 1 {
    <Message
      passage={passage}
      direction={direction}
      mentioned={@mentioned}
      word={@word}
      on.pick={@picked = value}
    />
  }
  <Results key={@word} found={@found} searched={passage.text_at(@found.span)}/>
}

view SearchBox(query: Str, direction: Literal, on.search: Text) {
  <div class="box sheet" role="search">
    <Icon name={icons.search}/>
    <textarea
      id="query"
      class="arabic"
      aria-label="Word or message"
      placeholder="Paste an Arabic word, or a whole message"
      rows="1"
      dir={direction}
      spellcheck="false"
      autofocus
      value={query}
      on.input={on.search(value)}
      on.keydown.enter.prevent={}
      on.keydown.escape={on.search("")}
    ></textarea>
    if not query.is_empty() {
      <button
        class="ghost icon"
        aria-label="Clear"
        on.click={
          on.search("")
          Window.focus("query")
        }
      >
        <Icon name={icons.x}/>
      </button>
    }
  </div>
}
