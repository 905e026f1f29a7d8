// Lists every name that each entry goes by, so that a stem can be looked up.
import ./entry { Entry, items_of }
import ./letters { Span, bare, key_of, letters_of }
import ./passage { word_spans }

pub type NameKind = term | form | english | avoided

// `keys` has the word's own key first. If the word starts with the article, the rest of it follows,
// so that كلمة مرورك finds a term that was entered as كلمة المرور.
pub data NameWord { span: Span, spelling: List<Char>, keys: List<Text> } where keys.size > 0

pub data Name { entry: Size, kind: NameKind, text: Text, words: List<NameWord> }

// One word of one name.
pub data Place { name: Size, word: Size }

pub type Index {
  pub readonly entries: List<Entry>,
  pub readonly names: List<Name> = [],
  places: Map<Text, List<Place>> = Map(),
  pub readonly families: Map<Text, List<Size>> = Map(),  // The entries that have each root.
}

pub fn Index.of(entries: [Entry]) -> Index {
  var index = Index { entries }
  for position, entry in entries {
    for name in names_of(entry, position) { index.add(name) }
    for root in entry.roots { index.families.get_or_insert(root, []).push(position) }
  }

  index
}

fn Index.add(edit self, name: Name) {
  for position, word in name.words {
    for key in word.keys {
      @places.get_or_insert(key, []).push(Place { name: @names.size, word: position })
    }
  }

  @names.push(name)
}

pub fn Index.places_of(self, key: Str) -> List<Place> { @places.get(key) else [] }

// The roots that the most entries share, with those entries. One entry alone isn't a family.
pub fn Index.largest_families(self, most: Size) -> List<(Text, List<Entry>)> {
  var largest =
    @families.map((root, members) => (root, members.map(position => @entries[position])))
  largest.retain(((_, members)) => members.size > 1)
  largest.sort_by(((_, members)) => -members.size)
  largest.truncate(most)
  largest
}

fn names_of(entry: Entry, position: Size) -> List<Name> {
  [name_of(position, :term, entry.term)]
    + entry.forms.map(form => name_of(position, :form, form))
    + items_of(entry.english).map(english => name_of(position, :english, english))
    + entry.avoid.map(word => name_of(position, :avoided, word))
}

fn name_of(entry: Size, kind: NameKind, text: Str) -> Name {
  Name { entry, kind, text, words: words_of(text) }
}

pub fn words_of(text: Str) -> List<NameWord> {
  letters = letters_of(text)
  word_spans(letters).map(span => {
    spelling = bare(letters[span.start..span.end])
    var keys = [key_of(spelling)].list()
    if spelling.strip_prefix(['ا', 'ل']) is some(rest) and rest.size >= 2 {
      keys.push(key_of(rest))
    }

    NameWord { span, spelling, keys }
  })
}
