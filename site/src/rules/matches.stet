// Finds every way in which one word of a passage leads to an entry.
import ./entry { Entry }
import ./index { Index, Name }
import ./occurrence { Occurrence, occurrence_around }
import ./passage { Passage }

// The closest come first.
pub type Tier = exact | peeled | partial | relative

pub type Basis =
  | whole(Occurrence)                    // One of the entry's names is what was searched for.
  | shared_word(name: Name, word: Size)  // A name has the searched word, but is longer or shorter.
  | shared_root(root: Text)

// `position` is the entry's place in the glossary, and `reading` is a place among the word's
// readings.
pub data Match { entry: Entry, position: Size, reading: Size, basis: Basis }

pub fn Match.tier(self) -> Tier {
  match @basis {
    :whole(occurrence) => if occurrence.is_exact() { :exact } else { :peeled }
    :shared_word(_, _) => :partial
    :shared_root(_) => :relative
  }
}

// Finds the entries that have the word in one of their names. If the word is part of a term of
// several words, then it's that term that is being searched for.
pub fn spelled_matches(index: Index, passage: Passage, at: Int) -> List<Match> {
  var found = List<Match>()
  for number, reading in passage.words[at].readings {
    for place in index.places_of(reading.key()) {
      name = index.names[place.name]
      basis: Basis = match occurrence_around(passage, at, reading, name, place.word) {
        some(occurrence) => :whole(occurrence)
        none => :shared_word(name, place.word)
      }

      found.push(Match {
        entry: index.entries[name.entry],
        position: name.entry,
        reading: number,
        basis,
      })
    }
  }

  longest = found.map(words_matched).max() else 0
  for edit shorter in found {
    if shorter.basis is :whole(occurrence) and occurrence.size() < longest {
      shorter.basis = :shared_word(copy occurrence.name, at - occurrence.first_word)
    }
  }

  found
}

fn words_matched(found: Match) -> Int {
  if found.basis is :whole(occurrence) { occurrence.size() } else { 0 }
}
