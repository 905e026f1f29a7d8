// Lists every name that each entry goes by, so that a stem can be looked up.
import ./entry { Entry, items_of }
import ./name { Name, NameWord }

// One word of one name.
pub data Place { name: Size, word: Size }

pub type Index {
  pub readonly entries: List<Entry>,
  pub readonly names: List<Name>,
  places: Map<Text, List<Place>>,
  pub readonly families: Map<Text, List<Size>>,  // The entries that have each root.
}
  claim every name in @names {
    name.entry < @entries.size and is_name_of(name, @entries[name.entry])
  }
  // A key leads to the words that have it, and to no others.
  claim every key, places in @places {
    every place in places { has_key_at(@names, place, key) }
  }
  claim every name in 0..@names.size {
    every word in 0..@names[name].words.size {
      is_filed(@places, @names[name].words[word], name, word)
    }
  }
  claim every root, family in @families {
    every member in family { member < @entries.size and @entries[member].roots.has(root) }
  }
  claim has_all_members(@families, @entries)

pub spec fn is_name_of(name: Name, entry: Entry) -> Bool {
  match name.kind {
    :term => name.text == entry.term
    :form => entry.forms.has(name.text)
    :english => items_of(entry.english).has(name.text)
    :avoided => entry.avoid.has(name.text)
    :verb => entry.verbs.has(name.text)
    :adjective => entry.adjectives.has(name.text)
  }
}

spec fn has_all_names(names: [Name], entry: Entry, position: Int) -> Bool {
  has_name(names, position, entry.term)
    and (every form in entry.forms { has_name(names, position, form) })
    and (every english in items_of(entry.english) { has_name(names, position, english) })
    and (every word in entry.avoid { has_name(names, position, word) })
    and (every verb in entry.verbs { has_name(names, position, verb) })
    and (every adjective in entry.adjectives { has_name(names, position, adjective) })
}

spec fn has_name(names: [Name], position: Int, text: Str) -> Bool {
  any name in names { name.entry == position and name.text == text }
}

spec fn has_all_members(families: Map<Text, List<Size>>, entries: [Entry]) -> Bool {
  every i in 0..entries.size {
    every root in entries[i].roots {
      families.get(root) is some(family) and any member in family { member == i }
    }
  }
}

spec fn has_key_at(names: [Name], place: Place, key: Str) -> Bool {
  place.name < names.size
    and place.word < names[place.name].words.size
    and names[place.name].words[place.word].keys().has(key)
}

spec fn is_filed(places: Map<Text, List<Place>>, filed: NameWord, name: Int, word: Int) -> Bool {
  every key in filed.keys() { is_filed_under(places, key, name, word) }
}

spec fn is_filed_under(places: Map<Text, List<Place>>, key: Str, name: Int, word: Int) -> Bool {
  places.get(key) is some(found)
    and any place in found { place.name == name and place.word == word }
}

pub fn Index.of(entries: [Entry]) -> Index {
  claim result.entries == entries
  claim every i in 0..entries.size { has_all_names(result.names, entries[i], i) }

  var names = List<Name>()
  for position, entry in entries { names.append(names_of(entry, position)) }

  Index { entries, places: places_in(names), names, families: families_in(entries) }
}

fn places_in(names: [Name]) -> Map<Text, List<Place>> {
  claim every key, places in result {
    every place in places { has_key_at(names, place, key) }
  }

  claim every name in 0..names.size {
    every word in 0..names[name].words.size {
      is_filed(result, names[name].words[word], name, word)
    }
  }

  var places = Map<Text, List<Place>>()
  for number, name in names {
    for position, word in name.words {
      place = Place { name: number, word: position }
      for key in word.keys() { places.get_or_insert(key, []).push(place) }
    }
  }

  places
}

fn families_in(entries: [Entry]) -> Map<Text, List<Size>> {
  claim every root, family in result {
    every member in family { member < entries.size and entries[member].roots.has(root) }
  }

  claim has_all_members(result, entries)

  var families = Map<Text, List<Size>>()
  for position, entry in entries {
    for root in entry.roots { families.get_or_insert(root, []).push(position) }
  }

  families
}

pub fn Index.places_of(self, key: Str) -> List<Place> {
  claim every place in result { has_key_at(@names, place, key) }
  claim every name in 0..@names.size {
    every word in 0..@names[name].words.size {
      if @names[name].words[word].keys().has(key) {
        any place in result { place.name == name and place.word == word }
      }
    }
  }

  @places.get(key) else []
}

// The roots that the most entries share, with those entries. One entry alone isn't a family.
pub fn Index.largest_families(self, most: Size) -> List<(Text, List<Entry>)> {
  var largest =
    @families.map((root, members) => (root, members.map(position => @entries[position])))
  largest.retain(((_, members)) => members.size > 1)
  largest.sort_by(((_, members)) => -members.size)
  largest.truncate(most)
  largest
}

fn names_of(entry: Entry, position: Size) -> List<Name> {
  claim every name in result { name.entry == position and is_name_of(name, entry) }
  claim has_all_names(result, entry, position)

  [Name(position, :term, entry.term, entry.roots)]
    + entry.forms.map(form => Name(position, :form, form, entry.roots))
    + items_of(entry.english).map(english => Name(position, :english, english, entry.roots))
    + entry.avoid.map(word => Name(position, :avoided, word, entry.roots))
    + entry.verbs.map(verb => Name(position, :verb, verb, entry.roots))
    + entry.adjectives.map(adjective => Name(position, :adjective, adjective, entry.roots))
}
