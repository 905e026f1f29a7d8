// A glossary that finds the agreed term behind an Arabic word, whatever is attached to it.
import widgets/toasts
import ./views/search_screen { SearchScreen }

view Page(edit q: Text = "") at "/" {
  <header class="masthead">
    <a class="brand" href="/"><img src="/icon.svg" alt=""/><h1>"Arabic Glossary Search"</h1></a>
  </header>
  <main>
    <SearchScreen query={@q} on.search={@q = value}/>
  </main>
  <toasts.ToastList/>
}
