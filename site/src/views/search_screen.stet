import icons { Icon }
import ../rules/passage { Passage, direction_of }
import ../rules/search { search }
import ../store
import ./results { Results }

pub view SearchScreen(query: Str, on.search: Text) {
  live passage = Passage.of(query)

  <div class="screen">
    <SearchBox query={query} on.search={on.search(value)}/>
    if not @passage.words.is_empty() {
      found = search(store.lookup, @passage, 0)

      // The key drops the filters of one search when the next begins.
      <Results key={query} found={found} searched={@passage.text_at(found.span)}/>
    }
  </div>
}

view SearchBox(query: Str, on.search: Text) {
  <div class="box sheet" role="search">
    <Icon name={icons.search}/>
    <textarea
      id="query"
      class="arabic"
      aria-label="Word or message"
      placeholder="Paste an Arabic word, or a whole message"
      rows="1"
      dir={direction_of(query)}
      spellcheck="false"
      autofocus
      value={query}
      on.input={on.search(value)}
      on.keydown.enter.prevent={}
      on.keydown.escape={on.search("")}
    ></textarea>
    if not query.is_empty() {
      <button
        class="ghost icon"
        aria-label="Clear"
        on.click={
          on.search("")
          Window.focus("query")
        }
      >
        <Icon name={icons.x}/>
      </button>
    }
  </div>
}
