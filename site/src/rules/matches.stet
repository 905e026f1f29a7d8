// Finds every way in which one word of a passage leads to an entry.
import ./entry { Entry }
import ./index { Index }
import ./name { Name }
import ./occurrence { Occurrence, is_written_as_it_stands, occurrence_around }
import ./passage { Passage }

// The closest come first.
pub type Tier = exact | peeled | partial | relative

pub type Basis =
  | whole(Occurrence)                    // One of the entry's names is what was searched for.
  | shared_word(name: Name, word: Size)  // A name has the searched word, but is longer or shorter.
  | shared_root(root: Text)

// `position` is the entry's place in the glossary, and `reading` is a place among the word's
// readings.
pub type Match {
  pub readonly entry: Entry,
  pub readonly position: Size,
  pub readonly reading: Size,
  pub readonly basis: Basis,
  pub readonly tier: Tier,
}
  // A match can't claim to be closer, or further, than it is.
  claim (@tier == :exact) == (@basis is :whole(occurrence) and is_written_as_it_stands(occurrence))
  claim (@tier is :exact | :peeled) == (@basis is :whole(_))
  claim (@tier == :relative) == (@basis is :shared_root(_))

pub fn Match.new(entry: Entry, position: Size, reading: Size, basis: Basis) -> Match {
  tier: Tier = match basis {
    :whole(occurrence) => if occurrence.is_exact() { :exact } else { :peeled }
    :shared_word(_, _) => :partial
    :shared_root(_) => :relative
  }

  Match { entry, position, reading, basis, tier }
}

// Finds the entries that have the word in one of their names. If the word is part of a term of
// several words, then it's that term that is being searched for.
pub fn spelled_matches(index: Index, passage: Passage, at: Int) -> List<Match> {
  var found = List<Match>()
  for number, reading in passage.words[at].readings {
    for place in index.places_of(reading.key()) {
      name = index.names[place.name]
      basis: Basis = match occurrence_around(passage, at, reading, name, place.word) {
        some(occurrence) => :whole(occurrence)
        none => :shared_word(name, place.word)
      }

      found.push(Match(index.entries[name.entry], name.entry, number, basis))
    }
  }

  longest = found.map(length_matched).max() else (0, 0)
  found.map(one => demoted_if_shorter(one, longest, at))
}

fn demoted_if_shorter(found: Match, longest: (Int, Int), at: Int) -> Match {
  if found.basis is :whole(occurrence) and occurrence.name.length() < longest {
    basis = Basis.shared_word(occurrence.name, at - occurrence.first_word)
    return Match(found.entry, found.position, found.reading, basis)
  }

  found
}

fn length_matched(found: Match) -> (Int, Int) {
  if found.basis is :whole(occurrence) { occurrence.name.length() } else { (0, 0) }
}
