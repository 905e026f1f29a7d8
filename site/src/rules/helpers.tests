import ./entry { Entry }
import ./index { Index }
import ./matches { Tier, spelled_matches }
import ./passage { Passage }
import ./search { Search, search }
import ./sheet { starter }

pub const starter_index = Index.of(starter)

pub fn look_up(text: Str, at: Int = 0) -> Search { search(starter_index, Passage.of(text), at) }

// The English names of the entries that are reached in this tier, and in none that's closer.
pub fn reached(searched: Search, tier: Tier) -> List<Text> {
  var names = List<Text>()
  for found in searched.matches {
    is_closest =
      not searched.matches.any(it => it.entry == found.entry and Int(it.tier) < Int(tier))
    if found.tier == tier and is_closest { names.push_unique(found.entry.english) }
  }

  names.sorted()
}

pub fn is_found(index: Index, word: Str) -> Bool {
  spelled_matches(index, Passage.of(word), 0).any(found => found.tier is :exact | :peeled)
}

pub fn index_of_verb(verb: Str) -> Index {
  Index.of([Entry { term: "فعل", english: "it", subject: "Words", verbs: [verb] }])
}

// Each text that's one choice from each of the lists, in order.
pub fn products(lists: [List<Text>]) -> List<Text> {
  var texts: List<Text> = [""]
  for list in lists {
    texts = texts.flat_map(text => list.map(next => "{text}{next}"))
  }

  texts
}
