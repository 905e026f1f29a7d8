// Lists every name that each entry goes by, so that a stem can be looked up.
import ./entry { Entry, items_of }
import ./name { Name }

// One word of one name.
pub data Place { name: Size, word: Size }

pub type Index {
  pub readonly entries: List<Entry>,
  pub readonly names: List<Name> = [],
  places: Map<Text, List<Place>> = Map(),
  pub readonly families: Map<Text, List<Size>> = Map(),  // The entries that have each root.
}

pub fn Index.of(entries: [Entry]) -> Index {
  var index = Index { entries }
  for position, entry in entries {
    for name in names_of(entry, position) { index.add(name) }
    for root in entry.roots { index.families.get_or_insert(root, []).push(position) }
  }

  index
}

fn Index.add(edit self, name: Name) {
  for position, word in name.words {
    place = Place { name: @names.size, word: position }
    @places.get_or_insert(word.key, []).push(place)
    if word.short_key is some(key) { @places.get_or_insert(key, []).push(place) }
  }

  @names.push(name)
}

pub fn Index.places_of(self, key: Str) -> List<Place> { @places.get(key) else [] }

// The roots that the most entries share, with those entries. One entry alone isn't a family.
pub fn Index.largest_families(self, most: Size) -> List<(Text, List<Entry>)> {
  var largest =
    @families.map((root, members) => (root, members.map(position => @entries[position])))
  largest.retain(((_, members)) => members.size > 1)
  largest.sort_by(((_, members)) => -members.size)
  largest.truncate(most)
  largest
}

fn names_of(entry: Entry, position: Size) -> List<Name> {
  [Name(position, :term, entry.term, entry.roots)]
    + entry.forms.map(form => Name(position, :form, form, entry.roots))
    + items_of(entry.english).map(english => Name(position, :english, english, entry.roots))
    + entry.avoid.map(word => Name(position, :avoided, word, entry.roots))
}
