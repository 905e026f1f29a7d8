// A glossary that finds the agreed term behind an Arabic word, whatever is attached to it.
import browser
import widgets/dialog
import widgets/tabs
import widgets/toasts
import widgets/tooltips
import ./store
import ./views/editor { Editor }
import ./views/glossary_screen { GlossaryScreen }
import ./views/search_screen { SearchScreen }

table Tab  | label: Str {
  search   | "Search"
  glossary | "Glossary"
}

// Hosts refuse a long address, so a longer search than this, in bytes, isn't kept in it.
const longest_in_address = 2000

view Page(edit q: Text = "", edit tab: Tab = :search) at "/" {
  var long_query = ""
  live query = if @q.is_empty() { @long_query } else { @q }

  fn search_for(text: Str) {
    (@q, @long_query) = if text.size <= longest_in_address { (text, "") } else { ("", text) }
  }

  <header class="masthead">
    <a class="brand" href="/" on.click={@long_query = ""}>
      <img src="/icon.svg" alt=""/><h1>"Arabic Glossary Search"</h1>
    </a>
    <tabs.Tabs
      id="screens"
      aria-label="Screens"
      items={Tab.all}
      selected={@tab}
      on.select={@tab = value}
    >
      view label(shown) { {shown.label} }
    </tabs.Tabs>
  </header>
  <main>
    if store.is_unreadable { <UnreadableWarning/> }
    <tabs.Panel id="screens">
      match @tab {
        :search => <SearchScreen query={@query} on.search={search_for(value)}/>
        :glossary => <GlossaryScreen/>
      }
    </tabs.Panel>
  </main>
  <Editor/>
  <dialog.ConfirmDialog/>
  <toasts.ToastList/>
  <tooltips.Tooltips/>
}

view UnreadableWarning() {
  fn download() {
    if store.saved_text() is some(text) { Files.download(File([text], "saved-glossary.txt")) }
  }

  <div class="alert warning unreadable" role="alert">
    <span>"Your saved glossary couldn't be read, so this is the starter one."</span>
    <button class="small" on.click={download()}>"Download what was saved"</button>
  </div>
}
